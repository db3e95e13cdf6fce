#!/bin/sh
# What `map`, `run` and `replay` print for a small big-endian device whose blank bytes are 0xff.
set -eu

. "$(dirname "$0")/common.sh"
use_python_driver reports.py
run_under_make
use_device 64 8 'byte_order big' 'blank 0xff' flat
printf 'volume log\ncreate /LOG 10\n' > my.recipes

use_structures 'has head at 0
structure head
  2    u16 bits 0 to 4   flags  flags
  2    u16 bits 8 to 16  count  count
  4    u8[4]             links  block
  8    bytes 4           label  name
  448  u16               spare  number'

# A field of some bits is shown at the first byte that has them.
expect_exit 0 corrupt map --steps 100
diff - out <<'END'
log: 1 structure, 8 fields, 100 steps allowed per trial
block  byte  field          kind    value
    0     3  head.flags     flags   0x5
    0     2  head.count     count   42
    0     4  head.links[0]  block   3
    0     5  head.links[1]  block   0
    0     6  head.links[2]  block   0
    0     7  head.links[3]  block   5
    0     8  head.label     name    "VOL"
    7     0  head.spare     number  65535
END

# Only the first of two zeros is damaged, and no link is given a neighbor's zero.
expect_exit 0 corrupt run --list --field head.links --steps 100
expect_listing <<'END'
log:11|head.links|none|a neighbor's value|harmless
log:12|head.links|none|zero|harmless
log:13|head.links|none|all ones|harmless
log:14|head.links|none|one more|harmless
log:15|head.links|none|one less|harmless
log:16|head.links|none|just past the end|harmless
log:17|head.links|none|a neighbor's value|harmless
log:18|head.links|none|a neighbor's value|harmless
log:19|head.links|none|all ones|harmless
log:20|head.links|none|one more|harmless
log:21|head.links|none|just past the end|harmless
log:22|head.links|none|a neighbor's value|harmless
log:23|head.links|none|zero|harmless
log:24|head.links|none|all ones|harmless
log:25|head.links|none|one more|harmless
log:26|head.links|none|one less|harmless
log:27|head.links|none|just past the end|harmless
END

use_head_modes() { use_structures 'has head at 0' 'structure head' "  0 u8 mode choice 0 $*"; }

use_head_modes 1 2 3
expect_exit 1 corrupt run --steps 100
diff - out <<'END'
log: 1 structure, 1 field, 100 steps allowed per trial

field      checksum  trials  silent  spread  stray  crash  overrun  hang  noticed  misreported  harmless
head.mode  none           4       .       .      1      .        1     .        .            1         1
total                     4       .       .      1      .        1     .        .            1         1

access beyond the device, with an example for each field:
  head.mode  none  log:1  another choice  asked for block 8

step allowance exceeded, with an example for each field:
  head.mode  none  log:2  another choice  mount: stopped after 100 steps

2 of 4 trials did harm.
END

use_head_modes 5
expect_exit 1 corrupt replay log:1 --halt 2 --steps 100
diff - out <<'END'
trial     log:1
field     head.mode at block 0, byte 0
was       0
is        5 (another choice)
checksum  none

mount  the driver left a message unfinished, and exited with code 2

crash: mount: the driver left a message unfinished, and exited with code 2
END

# "No such file" for a file that exists is only misreported.
use_head_modes 3
expect_exit 0 corrupt replay log:1 --save damaged.img --steps 100
diff - out <<'END'
trial     log:1
field     head.mode at block 0, byte 0
was       0
is        3 (another choice)
checksum  none

mount      ok: done
list /     ok: 1 name
size /LOG  ERROR: no such file or folder
read /LOG  ERROR: no such file or folder
unmount    ok: done
mount      ok: done
list /     ok: 1 name
size /LOG  ERROR: no such file or folder
read /LOG  ERROR: no such file or folder
unmount    ok: done

error that doesn't name damage: size /LOG: error: no such file or folder
END

# Another trial's image doesn't replace that one.
[ $(wc -c < damaged.img) = 512 ]
[ $(od -A n -N 1 -t u1 damaged.img) = 3 ]
cp damaged.img first.img
expect_exit 2 corrupt replay log:2 --save damaged.img --steps 100
expect_text err exists
[ ! -s out ]
cmp first.img damaged.img

# A length that its trailing checksum leaves out has no checksum of its own.
use_structures 'has record at 16
structure record
  0 u8 length size
  has tail at here + 1 + length
structure tail
  0 u8 sum checksum sum8 from 17 to here'

expect_exit 0 corrupt run --list --field record --steps 100
expect_listing <<'END'
log:1|record.length|none|zero|harmless
log:2|record.length|none|all ones|harmless
log:3|record.length|none|one more|harmless
log:4|record.length|none|one less|harmless
log:5|record.length|none|a block more|harmless
END

# A layout can't compute with a u64 whose top bit is set.
use_structures 'has head at 0 if u64[448] != 0' 'structure head' '  0 u8 mode number'
expect_exit 2 corrupt map --steps 100
expect_text err 'line 6 of the layout: 18446744073709551615 is too large to compute with'
[ ! -s out ]
