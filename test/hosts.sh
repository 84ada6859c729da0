#!/bin/sh
# Builds the library, and runs the Go package's tests and its demo. It needs go and a C compiler.
set -e

stet build --lib c front_page.stet -o hosts/go/frontpage/lib
cd hosts/go
go vet ./...
go test -race -count=1 ./...
day=$(go run ./demo)
echo "$day" | grep "Otters.*ahead, but within the margin"
echo "$day" | grep "More coverage: Where to see the comet"
echo "$day" | grep "Where to see the comet.*covered by another story"
echo "$day" | grep "More coverage: Comet visible tonight"
echo "$day" | grep "Comet visible tonight.* lapsed: its publisher has no room"
