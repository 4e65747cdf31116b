#!/bin/sh
# Builds the library, and runs the Go package's tests against it.
set -e

stet build pooler.stet --lib c -o go/lib
cd go
go vet ./...
go test -race ./...
