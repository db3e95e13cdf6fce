#!/bin/sh
# Tests the output and exit codes of the built program, $PROGRAM. It runs in an empty folder.
set -eu

. "$(dirname "$0")/common.sh"

expect_exit 0 "$PROGRAM" map --demo trusting
expect_text out 'indirect.blocks[0]'

expect_exit 0 "$PROGRAM" --help
expect_text out usage

# Trials that run at the same time share their clean blocks, and must come out as they do alone.
for driver in trusting careful; do
  expect_exit 1 env STET_CORES=1 "$PROGRAM" run --demo $driver --list
  mv out alone
  expect_exit 1 env STET_CORES=4 "$PROGRAM" run --demo $driver --list
  cmp alone out
  [ "$(wc -l < out)" -gt 7000 ]
  cat out >> listings

  # Both drivers verify every checksum.
  expect_exit 0 "$PROGRAM" run --demo $driver --checksums stale
done

# This is what the drivers gave when they copied every block that they read, and skipped nothing.
[ "$(cksum < listings)" = '1577089255 860411' ]
