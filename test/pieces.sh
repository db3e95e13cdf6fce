#!/bin/sh
# The adapter leaves out a reply just if it's the usual one, and otherwise sends enough of it.
set -eu

project=$(dirname "$0")/..
. "$project/test/helpers.sh"
need cc
cc -Wall -O2 -o pieces "$project/test/pieces.c" "$project/example/chain.c"
./pieces
