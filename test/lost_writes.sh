#!/bin/sh
# Lost writes to one byte don't cancel out, however many there are.
set -eu

. "$(dirname "$0")/common.sh"
use_python_driver lost_writes.py
run_under_make
use_device 512 8 flat

# Takes a volume, and the place and count of its writes of one byte.
rewriting() { printf 'volume %s\ncreate /A 4\nchanges\nwrite /A %s 1 for %s\n' "$@"; }

lost=silent,spread
use_modes 30
rewriting once 0 254 twice 0 508 odd 1 253 > my.recipes
expect_exit 1 corrupt run --list
for each in once twice odd; do listing_of_modes $each $lost; done | diff - out

use_modes 30 31 32 33
rewriting even 0 300 odd 1 300 > my.recipes
expect_exit 1 corrupt run --list
for each in even odd; do listing_of_modes $each $lost $lost $lost $lost; done | diff - out
