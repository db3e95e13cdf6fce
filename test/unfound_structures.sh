#!/bin/sh
# The command warns of each structure that a mistake in the layout leaves untried.
set -eu

. "$(dirname "$0")/common.sh"
use_python_driver failed_unmounts.py plain
use_device 512 32 flat

warning='corrupt: warning: no volume that was used has a structure named'
limits='has limits at 300
structure limits
  0 u32 room count'

use_structures "$limits
  has spare at 420 if room == 7
structure spare
  0 u32 first block"

expect_exit 0 corrupt map --volume small
diff - out <<'END'
small: 1 structure, 1 field, 660 steps allowed per trial
block  byte  field        kind   value
    0   300  limits.room  count  16
END
echo "$warning spare" | diff - err

# One that has no fields counts too. They're named in the layout's order, and change no trial.
use_structures "$limits"
expect_exit 0 corrupt run --volume small --list
mv out unwarned

use_structures "$limits
  has bare at 0
structure unlinked
structure bare
  has never at 0
structure never if 0"

expect_exit 0 corrupt run --volume small --list
diff unwarned out
expect_symptoms noticed harmless harmless noticed harmless noticed
printf '%s\n' "$warning unlinked" "$warning never" | diff - err

# A refusal names none.
use_structures 'structure unlinked'
expect_exit 2 corrupt run --volume small
echo 'corrupt: the layout finds no fields' | diff - err
