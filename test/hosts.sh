#!/bin/sh
# Builds the library, and runs the Go package's tests and the README's example against it.
set -e

stet build pooler.stet --lib c -o go/lib
cd go
go vet ./...
go test -race ./...

# Prints the README's block of code in a language.
readme=$PWD/../README.md
block() { sed -n '/^```'"$1"'$/,/^```$/p' "$readme" | sed '1d;$d'; }

pooler=$PWD
shop=$(mktemp -d)
trap 'rm -r "$shop"' EXIT
cd "$shop"
go mod init shop
go mod edit -require bookshop/pooler@v0.0.0 -replace "bookshop/pooler=$pooler"
block go > main.go
go run . > printed
block text | diff - printed
