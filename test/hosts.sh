#!/bin/sh
set -e

# Builds the library for Go, and runs the Go caller's tests against it.
stet build --lib go poack.stet -o dist/go
cd hosts/go
go vet .
go test -count=1 .
