#!/bin/sh
# A halt partway through a message is a crash, whatever its length.
set -eu

. "$(dirname "$0")/common.sh"
use_python_driver last_words.py
run_under_make
use_device 512 8 flat
use_modes 10 11 12 13 14 15 16 17
printf 'volume log\ncreate /LOG 10\n' > my.recipes

expect_exit 1 corrupt run --list --halt 2
expect_modes log noticed crash crash crash crash crash crash noticed

expect_exit 1 corrupt replay log:2 --halt 2
expect_text out 'crash: mount: the driver left a message unfinished, and exited with code 2'
