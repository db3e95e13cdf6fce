#!/bin/sh
# Tries brake.py, a driver that fails some operations, or halts.
set -eu

. "$(dirname "$0")/common.sh"
need python3
need make
cp "$project/test/brake.py" .
printf 'driver:\n\t@exec python3 -S brake.py\n' > Makefile

# Under another make, this one would print its folder's name, and so break the protocol.
unset MAKEFLAGS MAKELEVEL

cat > my.recipes <<'END'
volume log
create /LOG 10
changes
append /LOG 10
create /NEW 5
append /NEW 5
END

# Gives each of these modes in brake.py a trial, and adds one that does nothing.
use_modes() {
  cat > brake.layout <<END
block_size 512
blocks 8
flat
has knob at 0
structure knob
  0 u8 mode choice 0 $*
END
}

brake() { "$PROGRAM" "$@" --driver make --layout brake.layout --recipes my.recipes --timeout 60s; }

# Takes each mode's symptoms.
expect_listing() {
  {
    number=1
    for symptoms; do
      printf 'log:%s\tknob.mode\tnone\tanother choice\t%s\n' $number $symptoms
      number=$((number + 1))
    done

    printf 'log:%s\tknob.mode\tnone\tan undefined choice\tharmless\n' $number
  } | diff - out
}

# A file has to be listed unless its create failed.
use_modes 20 21 22 23 24 25
expect_exit 1 brake run --list
expect_listing noticed silent,spread noticed silent,spread noticed silent,spread

# A halt is a crash from the second mount on, and so is any other way to die.
use_modes 10 11 12 13 14 15 16 17 18
expect_exit 1 brake run --list --halt 2
expect_listing noticed noticed noticed noticed noticed crash crash crash crash
for other in '--halt 134' ''; do
  expect_exit 1 brake run --list $other
  expect_listing crash crash crash crash crash crash crash crash crash
done

# Takes the trial's number, its mode and what follows the first survey.
expect_replay() {
  diff - out <<END
trial     log:$1
field     knob.mode at block 0, byte 0
was       0
is        $2 (another choice)
checksum  none

mount        ok: done
list /       ok: 1 name
size /LOG    ok: size 10
read /LOG    ok: 10 bytes
size /NEW    ok: no such file or folder
read /NEW    ok: no such file or folder
$3
END
}

expect_exit 0 brake replay log:4 --halt 2
expect_replay 4 13 'write /LOG   ERROR: no space left
create /NEW  ok: done
write /NEW   ok: done
unmount      the driver exited with code 2

damage reported: unmount: the driver exited with code 2'

expect_exit 0 brake replay log:5 --halt 2
expect_replay 5 14 'write /LOG   ERROR: the volume is damaged
create /NEW  the driver exited with code 2

damage reported: write /LOG: error: the volume is damaged'

expect_exit 1 brake replay log:6 --halt 2
expect_replay 6 15 'write /LOG   ok: done
create /NEW  ok: done
write /NEW   ok: done
unmount      ok: done
mount        the driver exited with code 2

crash: mount: the driver exited with code 2'

use_modes 10 11 12 13 14
expect_exit 0 brake run --halt 2 --steps 500
diff - out <<'END'
log: 1 structure, 1 field, 500 steps allowed per trial

field      checksum  trials  silent  spread  stray  crash  overrun  hang  noticed  misreported  harmless
knob.mode  none           6       .       .      .      .        .     .        5            .         1
total                     6       .       .      .      .        .     .        5            .         1

0 of 6 trials did harm.
END
