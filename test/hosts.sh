#!/bin/sh
# Builds the library, and runs the Go tests and README.md's example against it.
set -e

stet build --lib c tableplan.stet -o hosts/go/tableplan/lib
root=$PWD
cd hosts/go
go vet ./...
go test -count=1 ./...

# Prints README.md's block in this language.
block() { sed -n '/^```'"$1"'$/,/^```$/p' "$root/README.md" | grep -v '^```'; }

example=$(mktemp -d)
trap 'rm -r "$example"' EXIT
cd "$example"
block go > main.go
go mod init example
go mod edit -require quinceanera@v0.0.0 -replace "quinceanera=$root/hosts/go"
go run . > printed
block text | diff - printed
