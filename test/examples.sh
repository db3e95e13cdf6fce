#!/bin/sh
# Tries the example driver, which is a real process that really crashes and loops.
set -eu

. "$(dirname "$0")/common.sh"
need cc
cp "$project/example/chain.layout" .
cc -Wall -c "$project/adapter/adapter.c"
cc -Wall -o uncounted "$project/example/chain.c" adapter.o
cc -Wall -fsanitize-coverage=trace-pc -c "$project/example/chain.c"
cc -o chain chain.o adapter.o

chain() { "$PROGRAM" "$@" --driver ./chain --layout chain.layout --timeout 60s; }

# Prints the first listed trial that has this symptom.
first_with() { awk -F '\t' -v symptom="$1" '$5 ~ symptom { print $1; exit }' trials; }

expect_exit 1 chain run --list
mv out trials

# A driver that doesn't offer batches gets a new process for each trial, and the same results.
without_batches chain
expect_exit 1 "$PROGRAM" run --list --driver ./chain.plain --layout chain.layout --timeout 60s
cmp trials out

expect_exit 1 chain replay "$(first_with silent)"
expect_text out 'WRONG: '
expect_exit 1 chain replay "$(first_with crash)"
expect_text out 'the driver was killed by signal'
expect_exit 0 chain replay "$(first_with noticed)"
expect_text out 'damage reported: mount: error: the volume is damaged'

# This loop never touches the device. It's an overrun if branches are counted, and else a hang.
looping=$(first_with overrun)
expect_exit 1 chain replay "$looping"
expect_text out 'step allowance exceeded: remove '
expect_exit 1 "$PROGRAM" replay "$looping" --driver ./uncounted --layout chain.layout --timeout 3s
expect_text out 'hang: remove '

# A program that isn't a driver gets no trials.
expect_exit 2 "$PROGRAM" run --driver cat --layout chain.layout
expect_text err 'format: the driver broke the protocol'

# The largest device that a layout can give, here of 4 TB, costs only the blocks that are written.
sed 's/^blocks .*/blocks 4294967295/' chain.layout > huge.layout
expect_exit 1 "$PROGRAM" run --driver ./chain --layout huge.layout --volume small --timeout 60s
expect_text out 'trials did harm'

# So does a checksum whose damaged length takes in nearly all of it. Chain doesn't use these bytes.
cat >> huge.layout <<'END'
  has record at 100
structure record
  0  u32  length  size
  4  u32  crc     checksum crc32 from 200 to 200 + 1000 * length
END
expect_exit 0 "$PROGRAM" run --driver ./chain --layout huge.layout --timeout 60s \
  --field record --list
expect_text out "$(printf 'record.length\tcorrected\tall ones')"

# A checksum that moves isn't found by a walk from the start of its log, here of 100,000 records.
cat > log.layout <<'END'
block_size 1024
blocks 4294967295
flat
has record at 1000000
structure record if here < 1800000 and length < 100
  0  u8  length  size
  has tail at here + 1 + length
structure tail
  0  u16  crc  checksum crc16_xmodem from here - 1 - record.length to here
  has record at here + 7
END
expect_exit 0 "$PROGRAM" run --driver ./chain --layout log.layout --timeout 60s --volume small \
  --field record --checksums corrected
expect_text out 'record.length  corrected  100000'
expect_text out 'record.length  unfixable  100000'

# A driver that verifies every tag as it mounts notices every stale checksum, and is misled by some
# of the corrected ones.
cp "$project/example/flash.layout" .
cc -Wall -O2 -fsanitize-coverage=trace-pc -c "$project/example/flash.c"
cc -o flash flash.o adapter.o
flash() { "$PROGRAM" "$@" --driver ./flash --layout flash.layout --timeout 60s; }

expect_exit 0 flash run --volume nested --field tag.flags --checksums stale
expect_exit 1 flash replay small:2
expect_text out 'list /: lacks "BOOT.CFG"'

without_batches flash
some='--volume fragmented --field tag.flags --field tag.position'
expect_exit 1 flash run $some
mv out batched
expect_exit 1 "$PROGRAM" run $some --driver ./flash.plain --layout flash.layout --timeout 60s
cmp batched out
