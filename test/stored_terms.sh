#!/bin/sh
# Checks that a proof fails if a refresh ignores the stored pins, margin, limits or last page.
set -e

project=$PWD
work=$(mktemp -d)
trap 'rm -rf "$work"' EXIT
cp -r package.stet front_page.stet src proofs "$work"
cd "$work"

cat > src/slips.stet <<END
import ./limits { Limits, Quota }
import ./pins
import ./slots { Slots }

pub const no_pins = pins.no_pins
pub const no_page: Slots = Map()
pub const no_room = Limits { slots: 0, publishers: Quota { usual: 0 }, topics: Quota { usual: 0 } }
END

# Has one function give a field the wrong value, in the copy of its file.
must_not_prove() {
  file=$1 function=$2 field=$3 value=$4
  echo "import /src/slips" > "$file"
  sed "/fn $function(/,/^}/ s/$field: [@a-z_.]*/$field: $value/" "$project/$file" >> "$file"
  if stet prove "$function" > verdict 2>&1 || ! grep -E "claim is false|not proved" verdict; then
    cat verdict
    echo "No claim fails when $function ignores the stored $field."
    exit 1
  fi
  cp "$project/$file" "$file"
}

must_keep_terms() {
  must_not_prove "$1" "$2" pins slips.no_pins
  must_not_prove "$1" "$2" margin 0
  must_not_prove "$1" "$2" limits slips.no_room
  must_not_prove "$1" "$2" last_page slips.no_page
}

must_keep_terms front_page.stet FrontPage.terms
must_keep_terms src/seats.stet contest_after
