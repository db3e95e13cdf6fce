#!/bin/sh
# Tries last.py, a driver that drops its last changes, or has last words before it halts.
set -eu

. "$(dirname "$0")/common.sh"
need python3
need make
cp "$project/test/last.py" .
printf 'driver:\n\t@exec python3 -S last.py\n' > Makefile

# Under another make, this one would print its folder's name, and so break the protocol.
unset MAKEFLAGS MAKELEVEL

# Gives each of these modes in last.py a trial, and adds one that does nothing.
use_modes() {
  cat > last.layout <<END
block_size 512
blocks 8
flat
has knob at 0
structure knob
  0 u8 mode choice 0 $*
END
}

last() { "$PROGRAM" "$@" --driver make --layout last.layout --recipes my.recipes; }

# Takes a volume, and each mode's symptoms.
listing() {
  volume=$1
  shift
  number=1
  for symptoms; do
    printf '%s:%s\tknob.mode\tnone\tanother choice\t%s\n' $volume $number $symptoms
    number=$((number + 1))
  done

  printf '%s:%s\tknob.mode\tnone\tan undefined choice\tharmless\n' $volume $number
}

# Takes a volume, and the place and count of its writes of one byte.
rewriting() { printf 'volume %s\ncreate /A 4\nchanges\nwrite /A %s 1 for %s\n' "$@"; }

# Lost writes don't cancel out.
lost=silent,spread
use_modes 30
rewriting once 0 254 twice 0 508 odd 1 253 > my.recipes
expect_exit 1 last run --list --timeout 60s
for each in once twice odd; do listing $each $lost; done | diff - out

use_modes 30 31 32 33
rewriting even 0 300 odd 1 300 > my.recipes
expect_exit 1 last run --list --timeout 60s
for each in even odd; do listing $each $lost $lost $lost $lost; done | diff - out

printf 'volume log\ncreate /LOG 10\n' > my.recipes

# A halt partway through a message is a crash, whatever its length.
use_modes 10 11 12 13 14 15 16 17
expect_exit 1 last run --list --halt 2 --timeout 60s
listing log noticed crash crash crash crash crash crash noticed | diff - out

expect_exit 1 last replay log:2 --halt 2 --timeout 60s
expect_text out 'crash: mount: the driver left a message unfinished, and exited with code 2'

# A driver that ends is judged at once, though its helper lives.
printf 'driver:\n\t@sleep 30 & exec python3 -S last.py\n' > Makefile
use_modes 10 20 21
expect_exit 1 last run --list --halt 2 --timeout 20s
listing log noticed crash silent | diff - out
expect_exit 1 last run --list --timeout 20s
listing log crash crash silent,crash | diff - out

expect_exit 0 last replay log:1 --halt 2 --timeout 20s
diff - out <<'END'
trial     log:1
field     knob.mode at block 0, byte 0
was       0
is        10 (another choice)
checksum  none

mount  the driver exited with code 2

damage reported: mount: the driver exited with code 2
END

use_modes 10 11 22
expect_exit 1 last run --list --halt 2 --timeout 2s
listing log noticed crash hang | diff - out
