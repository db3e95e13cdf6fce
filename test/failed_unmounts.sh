#!/bin/sh
# An unmount that fails excuses the changes before it, and nothing else.
set -eu

. "$(dirname "$0")/common.sh"
use_device 512 32 flat
use_structures 'has limits at 300' 'structure limits' '  0 u32 room count'

# Takes the driver's manner, the exit code, and the symptoms when it has too little room to save.
check_manner() {
  use_python_driver failed_unmounts.py $1
  expect_exit $2 corrupt run --volume small --list
  expect_listing <<END
small:1|limits.room|none|zero|$3
small:2|limits.room|none|all ones|harmless
small:3|limits.room|none|one more|harmless
small:4|limits.room|none|one less|$3
small:5|limits.room|none|doubled|harmless
small:6|limits.room|none|halved|$3
END
}

# It says so.
check_manner plain 0 noticed

# It says so, but spoils a file that no change named.
check_manner spill 1 silent,spread

# Only its last unmount says so.
check_manner late 1 silent,spread
