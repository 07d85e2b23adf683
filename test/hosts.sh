#!/bin/sh
set -e

# Builds the library for Go, and runs the Go caller's tests against it.
stet build --lib go poack.stet -o dist/go
cd hosts/go
go vet ./...
go test -count=1 .

# README.md's example is the one in example/, and prints what README.md says.
block() { sed -n "/^\`\`\`$1\$/,/^\`\`\`\$/p" ../../README.md | sed '1d;$d'; }
block go | diff - example/main.go
printed=$(go run ./example)
test "$printed" = "$(block text)"
