#!/bin/sh
# A driver that ends is judged at once, though a helper that it started lives.
set -eu

. "$(dirname "$0")/common.sh"
use_python_driver last_words.py
run_under_make 'sleep 30 &'
use_device 512 8 flat
printf 'volume log\ncreate /LOG 10\n' > my.recipes

timeout=20s
use_modes 10 20 21
expect_exit 1 corrupt run --list --halt 2
expect_modes log noticed crash silent
expect_exit 1 corrupt run --list
expect_modes log crash crash silent,crash

expect_exit 0 corrupt replay log:1 --halt 2
diff - out <<'END'
trial     log:1
field     knob.mode at block 0, byte 0
was       0
is        10 (another choice)
checksum  none

mount  the driver exited with code 2

damage reported: mount: the driver exited with code 2
END

timeout=2s
use_modes 10 11 22
expect_exit 1 corrupt run --list --halt 2
expect_modes log noticed crash hang
