#!/bin/sh
# Builds the library, and runs the Go package's tests. It needs go and a C compiler.
set -e

stet build --lib c front_page.stet -o hosts/go/frontpage/lib
cd hosts/go
go vet ./...
go test -race -count=1 ./...
