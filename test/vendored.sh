#!/bin/sh
# Runs README.md's example in a module of its own, from its vendored copy of the Go package alone.
set -e

work=$(mktemp -d)
trap 'rm -rf "$work"' EXIT

# This builds its own library, since hosts.sh may be writing the project's at the same time.
mkdir -p "$work/go/frontpage" "$work/server"
cp hosts/go/go.mod "$work/go"
cp hosts/go/frontpage/*.* "$work/go/frontpage"
stet build --lib c front_page.stet -o "$work/go/frontpage/lib"
sed -n '/^```go$/,/^```$/p' README.md | grep -v '^```' > "$work/server/main.go"

cd "$work/server"
go mod init example.com/server
go mod edit -require example.com/fading@v0.0.0 -replace example.com/fading=../go
go mod vendor
rm -r ../go

go run . > printed
diff - printed <<END
slot 0: story 1, 0.5
story 2: its publisher is at its limit
END
