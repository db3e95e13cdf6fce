#!/bin/sh
# A corrected checksum follows a damaged length, even to a new address, or the trial is unfixable.
set -eu

. "$(dirname "$0")/common.sh"
use_python_driver moving_checksums.py
use_device 512 32 flat

# A length of all ones sends this range off the volume.
use_structures 'has note at 400
structure note
  0 u32 length count
  4 u32 crc checksum crc32 from here to here + length'

expect_exit 0 corrupt run --volume small --field note.length
diff - out <<'END'
small: 1 structure, 2 fields, 660 steps allowed per trial

field        checksum   trials  silent  spread  stray  crash  overrun  hang  noticed  misreported  harmless
note.length  stale           6       .       .      .      .        .     .        .            .         6
note.length  corrected       5       .       .      .      .        .     .        .            .         5
note.length  unfixable       1       .       .      .      .        .     .        .            .         1
total                       12       .       .      .      .        .     .        .            .        12

0 of 12 trials did harm.
END

expect_exit 0 corrupt run --volume small --field note.length --checksums corrected --list
expect_text out "$(printf 'small:4\tnote.length\tunfixable\tall ones\tharmless')"
expect_exit 0 corrupt run --volume small --field note.length --checksums stale --list
[ "$(cut -f 3 out | sort -u)" = stale ]

# The driver dies on any wrong length that it believes.
record='structure record
  0 u8 length size
  has tail at here + 1 + length
structure tail
  0 u32 crc checksum crc32 from 0 to 1 + record.length'

use_structures 'has record at 0' "$record"
expect_exit 1 corrupt run --volume small --field record.length --list
expect_listing <<'END'
small:1|record.length|stale|zero|noticed
small:2|record.length|corrected|zero|crash
small:3|record.length|stale|all ones|noticed
small:4|record.length|corrected|all ones|crash
small:5|record.length|stale|one more|noticed
small:6|record.length|corrected|one more|crash
small:7|record.length|stale|one less|noticed
small:8|record.length|corrected|one less|crash
END

# One new place has another field, and one has a byte that isn't blank.
use_python_driver moving_checksums.py busy
use_structures "has record at 0
has mark at 13
$record
structure mark
  0 u8 kind number"

expect_exit 1 corrupt run --volume small --field record.length --checksums corrected --list
expect_listing <<'END'
small:2|record.length|corrected|zero|crash
small:4|record.length|unfixable|all ones|noticed
small:6|record.length|unfixable|one more|noticed
small:8|record.length|corrected|one less|crash
END

expect_exit 0 corrupt replay small:6
expect_text out 'checksum  unfixable'
