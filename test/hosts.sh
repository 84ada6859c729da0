#!/bin/sh
# Builds the library, and runs the Go package's tests and its demo. It needs go and a C compiler.
set -e

stet build --lib c front_page.stet -o hosts/go/frontpage/lib
cd hosts/go
go vet ./...
go test -race -count=1 ./...
go run ./demo | grep "Otters.*ahead, but within the margin"
