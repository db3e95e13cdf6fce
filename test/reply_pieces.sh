#!/bin/sh
# The adapter leaves out a reply just if it's the usual one, and otherwise sends enough of it.
set -eu

. "$(dirname "$0")/common.sh"
need cc
cc -Wall -O2 -o pieces "$project/test/reply_pieces.c" "$project/example/chain.c"
./pieces
