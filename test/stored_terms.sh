#!/bin/sh
# Checks that a proof fails if a refresh ignores the stored pins, margin, limits or last page.
set -e

project=$PWD
work=$(mktemp -d)
trap 'rm -rf "$work"' EXIT
cp -r package.stet src proofs "$work"
cd "$work"

must_not_prove() {
  sed "/^fn FrontPage.contest(/,/^}/ s/$1: @[a-z_]*/$1: $2/" "$project/front_page.stet" > front_page.stet
  cat >> front_page.stet <<END

const no_page = Map<StoryId, Slot>()
const no_room = Limits { slots: 0, publishers: Quota { usual: 0 }, topics: Quota { usual: 0 } }
END
  if stet prove > verdict 2>&1 || ! grep -E "claim is false|not proved" verdict; then
    cat verdict
    echo "No claim fails when a refresh ignores the stored $1."
    exit 1
  fi
}

must_not_prove pins no_pins
must_not_prove margin 0
must_not_prove limits no_room
must_not_prove previous no_page
