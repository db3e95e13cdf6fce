#!/bin/sh
# A driver that ends as --halt says, before the second mount, has noticed the damage.
set -eu

. "$(dirname "$0")/common.sh"
use_python_driver halts.py
run_under_make
use_device 512 8 flat

cat > my.recipes <<'END'
volume log
create /LOG 10
changes
append /LOG 10
create /NEW 5
append /NEW 5
END

# A halt is a crash from the second mount on, and so is any other way to die.
use_modes 10 11 12 13 14 15 16 17 18
expect_exit 1 corrupt run --list --halt 2
expect_modes log noticed noticed noticed noticed noticed crash crash crash crash
for other in '--halt 134' ''; do
  expect_exit 1 corrupt run --list $other
  expect_modes log crash crash crash crash crash crash crash crash crash
done

# Takes the trial's number, its mode and what follows the first survey.
expect_replay() {
  diff - out <<END
trial     log:$1
field     knob.mode at block 0, byte 0
was       0
is        $2 (another choice)
checksum  none

mount        ok: done
list /       ok: 1 name
size /LOG    ok: size 10
read /LOG    ok: 10 bytes
size /NEW    ok: no such file or folder
read /NEW    ok: no such file or folder
$3
END
}

expect_exit 0 corrupt replay log:4 --halt 2
expect_replay 4 13 'write /LOG   ERROR: no space left
create /NEW  ok: done
write /NEW   ok: done
unmount      the driver exited with code 2

damage reported: unmount: the driver exited with code 2'

expect_exit 0 corrupt replay log:5 --halt 2
expect_replay 5 14 'write /LOG   ERROR: the volume is damaged
create /NEW  the driver exited with code 2

damage reported: write /LOG: error: the volume is damaged'

expect_exit 1 corrupt replay log:6 --halt 2
expect_replay 6 15 'write /LOG   ok: done
create /NEW  ok: done
write /NEW   ok: done
unmount      ok: done
mount        the driver exited with code 2

crash: mount: the driver exited with code 2'

use_modes 10 11 12 13 14
expect_exit 0 corrupt run --halt 2 --steps 500
diff - out <<'END'
log: 1 structure, 1 field, 500 steps allowed per trial

field      checksum  trials  silent  spread  stray  crash  overrun  hang  noticed  misreported  harmless
knob.mode  none           6       .       .      .      .        .     .        5            .         1
total                     6       .       .      .      .        .     .        5            .         1

0 of 6 trials did harm.
END
