#!/bin/sh
# A file has to be listed unless its create failed.
set -eu

. "$(dirname "$0")/common.sh"
use_python_driver lost_names.py
run_under_make
use_device 512 8 flat
use_modes 20 21 22 23 24 25

cat > my.recipes <<'END'
volume log
create /LOG 10
changes
append /LOG 10
create /NEW 5
append /NEW 5
END

expect_exit 1 corrupt run --list
expect_modes log noticed silent,spread noticed silent,spread noticed silent,spread
