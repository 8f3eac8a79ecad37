#!/bin/sh
# Builds the library, and runs the Go tests against it.
set -e

stet build --lib c tableplan.stet -o hosts/go/tableplan/lib
cd hosts/go
go vet ./...
go test -count=1 ./...
