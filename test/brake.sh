#!/bin/sh
# Tries brake.py, a driver that fails some operations, or halts.
set -eu

project=$(dirname "$0")/..
. "$project/test/helpers.sh"
need python3
need make
cp "$project/test/brake.py" .
printf 'driver:\n\t@exec python3 -S brake.py\n' > Makefile

# Under another make, this one would print its folder's name, and so break the protocol.
unset MAKEFLAGS MAKELEVEL

cat > my.recipes <<'END'
volume log
create /LOG 10
changes
append /LOG 10
create /NEW 5
append /NEW 5
END

# Gives each of these modes in brake.py a trial, and adds one that does nothing.
use_modes() {
  cat > brake.layout <<END
block_size 512
blocks 8
flat
has knob at 0
structure knob
  0 u8 mode choice 0 $*
END
}

brake() { "$PROGRAM" "$@" --driver make --layout brake.layout --recipes my.recipes --timeout 60s; }

# Takes each mode's symptoms.
expect_listing() {
  {
    number=1
    for symptoms; do
      printf 'log:%s\tknob.mode\tnone\tanother choice\t%s\n' $number $symptoms
      number=$((number + 1))
    done

    printf 'log:%s\tknob.mode\tnone\tan undefined choice\tharmless\n' $number
  } | diff - out
}

# A file has to be listed unless its create failed.
use_modes 20 21 22 23 24 25
expect_exit 1 brake run --list
expect_listing noticed silent,spread noticed silent,spread noticed silent,spread
