#!/bin/sh
# Runs the old Go module's own tests.
set -eu
export GOCACHE="$PWD/go-cache"
cd "$(dirname "$0")/.."
go test ./legacy
