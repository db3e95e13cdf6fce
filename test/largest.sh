#!/bin/sh
# Runs recipes that reach the limits, of 10,000 operations and 64 MiB, on roomy.c.
set -eu

. "$(dirname "$0")/common.sh"
need cc
cc -Wall -O2 -o roomy "$drivers/roomy.c" "$project/adapter/adapter.c"
driver=./roomy
use_device 4096 20000
use_modes 1 2 3 4

# The listing of `names` is too long for a batch.
cat > my.recipes <<END
volume whole
create /A 33554432
changes
write /A 0 33554432

volume log
create /LOG 5575
changes
append /LOG 6711 for 9999

volume folders
folder /D{i} for 5000
changes
create /D{i}/F 1 for 5000

volume names
changes
create /$(printf '%0251d' 0){i} 2 for 10000
END

# Only the driver that drops its changes without a word is accused.
for volume in whole log folders names; do
  expect_exit 1 corrupt run --volume $volume --list
  expect_modes $volume noticed noticed noticed silent,spread
done

expect_exit 0 corrupt replay log:2
expect_text out 'ok after a failed change: 67,102,153 bytes'
expect_exit 0 corrupt map --volume folders
expect_text out 'folders: 1 structure, 1 field'
