#!/bin/sh
# Tests the output and exit codes of the built program, $PROGRAM. It runs in an empty folder.
set -eu

. "$(dirname "$0")/helpers.sh"

expect_exit 0 "$PROGRAM" map --demo trusting
expect_text out 'indirect.blocks[0]'

expect_exit 0 "$PROGRAM" --help
expect_text out usage
