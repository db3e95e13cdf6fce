#!/bin/sh
# Tries slate.py, a driver whose record ends with its CRC, and which saves its files at unmount.
set -eu

project=$(dirname "$0")/..
. "$project/test/helpers.sh"
need python3
cp "$project/test/slate.py" .

# Takes the driver's mode, the structures of its layout, and a command.
slate() {
  printf '#!/bin/sh\nexec python3 -S slate.py %s\n' "$1" > slate
  chmod +x slate
  printf 'block_size 512\nblocks 32\nflat\n%s\n' "$2" > slate.layout
  shift 2
  "$PROGRAM" "$@" --driver ./slate --layout slate.layout --volume small --timeout 60s
}

# Compares the output with standard input, which has | for a tab.
expect_output() { tr '|' '\t' | diff - out; }

# A length of all ones sends this range off the volume.
note='has note at 400
structure note
  0 u32 length count
  4 u32 crc checksum crc32 from here to here + length'

expect_exit 0 slate plain "$note" run --field note.length
expect_output <<'END'
small: 1 structure, 2 fields, 660 steps allowed per trial

field        checksum   trials  silent  spread  stray  crash  overrun  hang  noticed  misreported  harmless
note.length  stale           6       .       .      .      .        .     .        .            .         6
note.length  corrected       5       .       .      .      .        .     .        .            .         5
note.length  unfixable       1       .       .      .      .        .     .        .            .         1
total                       12       .       .      .      .        .     .        .            .        12

0 of 12 trials did harm.
END

expect_exit 0 slate plain "$note" run --field note.length --checksums corrected --list
expect_text out "$(printf 'small:4\tnote.length\tunfixable\tall ones\tharmless')"
expect_exit 0 slate plain "$note" run --field note.length --checksums stale --list
[ "$(cut -f 3 out | sort -u)" = stale ]
