#!/bin/sh
# Tries slate.py, a driver whose record ends with its CRC, and which saves its files at unmount.
set -eu

. "$(dirname "$0")/common.sh"
need python3
cp "$project/test/slate.py" .

# Takes the driver's mode, the structures of its layout, and a command.
slate() {
  printf '#!/bin/sh\nexec python3 -S slate.py %s\n' "$1" > slate
  chmod +x slate
  printf 'block_size 512\nblocks 32\nflat\n%s\n' "$2" > slate.layout
  shift 2
  [ "$1" = replay ] || set -- "$@" --volume small
  "$PROGRAM" "$@" --driver ./slate --layout slate.layout --timeout 60s
}

# Compares the output with standard input, which has | for a tab.
expect_output() { tr '|' '\t' | diff - out; }

# A length of all ones sends this range off the volume.
note='has note at 400
structure note
  0 u32 length count
  4 u32 crc checksum crc32 from here to here + length'

expect_exit 0 slate plain "$note" run --field note.length
expect_output <<'END'
small: 1 structure, 2 fields, 660 steps allowed per trial

field        checksum   trials  silent  spread  stray  crash  overrun  hang  noticed  misreported  harmless
note.length  stale           6       .       .      .      .        .     .        .            .         6
note.length  corrected       5       .       .      .      .        .     .        .            .         5
note.length  unfixable       1       .       .      .      .        .     .        .            .         1
total                       12       .       .      .      .        .     .        .            .        12

0 of 12 trials did harm.
END

expect_exit 0 slate plain "$note" run --field note.length --checksums corrected --list
expect_text out "$(printf 'small:4\tnote.length\tunfixable\tall ones\tharmless')"
expect_exit 0 slate plain "$note" run --field note.length --checksums stale --list
[ "$(cut -f 3 out | sort -u)" = stale ]

# The driver dies on any wrong length that it believes.
record='structure record
  0 u8 length size
  has tail at here + 1 + length
structure tail
  0 u32 crc checksum crc32 from 0 to 1 + record.length'

expect_exit 1 slate plain "has record at 0
$record" run --field record.length --list
expect_output <<'END'
small:1|record.length|stale|zero|noticed
small:2|record.length|corrected|zero|crash
small:3|record.length|stale|all ones|noticed
small:4|record.length|corrected|all ones|crash
small:5|record.length|stale|one more|noticed
small:6|record.length|corrected|one more|crash
small:7|record.length|stale|one less|noticed
small:8|record.length|corrected|one less|crash
END

# One new place has another field, and one has a byte that isn't blank.
marked="has record at 0
has mark at 13
$record
structure mark
  0 u8 kind number"

expect_exit 1 slate busy "$marked" run --field record.length --checksums corrected --list
expect_output <<'END'
small:2|record.length|corrected|zero|crash
small:4|record.length|unfixable|all ones|noticed
small:6|record.length|unfixable|one more|noticed
small:8|record.length|corrected|one less|crash
END

expect_exit 0 slate busy "$marked" replay small:6
expect_text out 'checksum  unfixable'

# With too little room, the driver saves nothing at unmount.
limits='has limits at 300
structure limits
  0 u32 room count'

expect_symptoms_without_room() {
  expect_output <<END
small:1|limits.room|none|zero|$1
small:2|limits.room|none|all ones|harmless
small:3|limits.room|none|one more|harmless
small:4|limits.room|none|one less|$1
small:5|limits.room|none|doubled|harmless
small:6|limits.room|none|halved|$1
END
}

# It says so.
expect_exit 0 slate plain "$limits" run --list
expect_symptoms_without_room noticed

# It says so, but spoils a file that no change named.
expect_exit 1 slate spill "$limits" run --list
expect_symptoms_without_room silent,spread

# Only its last unmount says so.
expect_exit 1 slate late "$limits" run --list
expect_symptoms_without_room silent,spread

# A mistaken condition leaves a structure untried.
warning='corrupt: warning: no volume that was used has a structure named'
mistaken="$limits
  has spare at 420 if room == 7
structure spare
  0 u32 first block"

expect_exit 0 slate plain "$mistaken" map
expect_output <<'END'
small: 1 structure, 1 field, 660 steps allowed per trial
block  byte  field        kind   value
    0   300  limits.room  count  16
END
echo "$warning spare" | diff - err

# One that has no fields counts too. They're named in the layout's order, but not in a refusal.
several="$limits
  has bare at 0
structure unlinked
structure bare
  has never at 0
structure never if 0"

expect_exit 0 slate plain "$several" run --list
expect_symptoms_without_room noticed
printf '%s\n' "$warning unlinked" "$warning never" | diff - err
expect_exit 2 slate plain 'structure unlinked' run
echo 'corrupt: the layout finds no fields' | diff - err
