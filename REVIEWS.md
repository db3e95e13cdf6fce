# Reviews

## 2027-01-09, after `--halt`

Three bugs were found. None hid wrong data.

### What was tried
- About 1,700 random recipes, on both demos and both C examples. Each table agreed with its listing,
  and 66,790 replays agreed with `run`. The C examples listed the same with batches and without, on
  the trials of `small` that were compared.
- Drivers in Python and C that halt at a mount, in mid-message, after a reply, after a stray access
  or wrong data, after closing a pipe, behind a script, and with a helper process running.
- Odd values of `--halt`, `--timeout` and `--steps`. Recipes that are empty, come from a pipe, or have
  CRLF or a byte order mark. `--save` through links, a full disk, and interrupting a run.
- A file of 60 MiB in a FAT, long chains of structures, and 2,000 CRCs that each cover the one before.

### Bug 1: a driver that dies while its helper process lives is reported as a hang
Use test/brake.py, with the recipes `volume log` and `create /LOG 10`, and this layout:

    block_size 512
    blocks 8
    flat
    has knob at 0
    structure knob
      0 u8 mode choice 0 10

Start it from this script, in which `sleep` stands for a helper such as a logger or a simulator:

    #!/bin/sh
    sleep 20 &
    exec python3 -S brake.py

Then `run --halt 1 --list`. In `log:1` the driver exits with 1 at the first mount.

- **Right:** `noticed` and exit code 0, by the ticket, and `crash` without `--halt`, by rule 12. That's
  what it gives without the `sleep` line.
- **Seen:** `hang` and exit code 1, with `--halt` or without, after the whole `--timeout` for each
  such trial. `replay` ends with `hang: mount: stopped at the time limit`. So a halt fails the build,
  and a real crash is filed under the wrong symptom.

A Python driver that starts a `multiprocessing` worker and then aborts does the same. The answer also
depends on the language, against rule 13: test/halt.c behind that script is `noticed`, and is a `hang`
only once batches are turned off.

### Bug 2: mapping a long chain takes minutes, if its link names an outer structure's field
A FAT-like driver with 131,072 blocks of 512 bytes had one file of 60 MiB, which recipes allow. Its
layout followed the file's chain in the natural way:

    structure link
      0 u32 next block
      has link at header.links * header.sector + 4 * next if next > 1 and next < header.count

- **Right:** about a second. With `u32[4]`, `u32[12]` and `u32[16]` in place of those three names,
  `map` prints the same bytes in 0.7 s.
- **Seen:** `map` took 126 s. It took 8 s at 15 MiB and 32 s at 30 MiB. `run` is slow too, even if
  `--field header` chooses only a few trials.

To see it with example/chain.c, try `map --volume small` with this layout. It took 130 s, and 0.1 s
with `u32[4]` and `u32[8]` in place of the names.

    block_size 1024
    blocks 256
    flat
    has header at 0
    structure header
      4 u32 links block
      8 u32 entries block
      has word at 16384
    structure word
      0 u16 value number
      has word at here + header.entries * header.links if here < header.entries * 131000

### Bug 3: a driver that breaks the protocol and then halts can pass as `noticed`
Use bug 1's files without the `sleep`, and have brake.py `print("bad crc")` before its `sys.exit(1)`.

- **Right:** `crash`. NOTES.md says that a driver that breaks the protocol has crashed, however it then
  ends, and DRIVERS.md says that a message on standard output breaks it.
- **Seen:** `noticed`, and exit code 0. With `print("bad magic")` it's `crash`, and exit code 1. So the
  length of an assert's message decides the build. A reply that announces 100 bytes, sends 2 and then
  halts is `noticed` too.

### For the owner to decide
Each of these was tried. All but the last two are gaps that the documents already name.

1. **An accident can pass for a halt.** With `--halt 1`, a Python driver's `IndexError` is `noticed`,
   and the run exits with 0.
2. **A trailing CRC that leaves out its length hides what a wrong length does.** test/slate.py crashes
   in 6 of 6 corrected trials of its length. With the length left out of its CRC, all 6 are `noticed`
   and the run exits with 0. README.md says that such trials are labeled `corrected`, but all 6 were
   `none` with the range written as `from 1 to here`, and 2 were with `from here - rec.length to here`.
3. **Any error from the first unmount excuses every change.** A driver said "no space left" there,
   after cutting a removed file to 3 bytes and leaving a new one empty. It then served both without
   an error. That's `misreported`, which does no harm.
4. **Lost writes of one byte can cancel out.** After `create /A 100`, take the changes
   `write /A 0 1 for 254`. A driver that drops them all without a word is `harmless`, as it is for 508
   and 1,016. For 253 or 255 it's `silent`. Rule 10 says that a lost write always shows.
5. **A script that changes a C driver's status is judged in two ways.** With `./driver || exit 7` and
   `--halt 7`, a halt is a `crash` in a batch, and `noticed` without one.
6. **A neighbor whose value is zero is never planted,** though DRIVERS.md says that the nearest
   different ones are. So a `flags` field of 0x4e beside one of 0 is never cleared.
7. **A layout can't compute with a `u64` whose top bit is set.** So `if u64[…] != 0` is refused on
   blank flash. The message is clear, but DRIVERS.md doesn't give the limit.

## 2027-01-09, a second look

This review looked where the one above didn't, and found three more bugs. They're numbered on from
its three. Bug 4 lets a build pass that should fail.

### What was tried
- About 1,150 random layouts, with both byte orders, bit fields, all six algorithms, and checksums
  that trail, nest or are kept in a parent. 84,000 images from `replay --save` were checked by a
  separate model against rules 2 and 7, and a quarter of the layouts against DRIVERS.md's errors for
  numbers. Nothing was wrong.
- example/chain.c built in twelve ways, including static, with LTO and under three sanitizers, and
  with its own `memcpy`. Each listed the same for `small` with batches and without.
- Drivers with a small stack, unset variables or a time stamp, and one replaced during a run.
- Suspending a run, running on one core, and running with few file descriptors.
- Odd layout text, blocks of 4 MiB, a table of 8 million links, the largest device, 3,000 volumes,
  twelve volumes of 60 MB, and a log with a running CRC.

### Bug 4: `run` misses a C driver's crash if its stack is limited
Build this as README.md builds chain.c, as `small_stack`:

    #define fs_mount chain_mount
    #include "example/chain.c"
    #undef fs_mount
    fs_status fs_mount(void) {
      TRY(chain_mount());
      volatile uint8_t cache[1 + 4096 * header.unused[0]];
      for (size_t at = 0; at < sizeof cache; at += 4096) cache[at] = 0;
      return FS_OK;
    }

Start it from a script that gives it a small stack, as a device would:

    #!/bin/sh
    ulimit -s 256
    exec ./small_stack

Then `run --volume small --list` with this layout. In `small:1` the array takes 1 MB.

    block_size 1024
    blocks 256
    flat
    has header at 0
    structure header
      12 u8 pages count

- **Right:** `small:1` is a `crash`, and the exit code is 1. `replay small:1` says so, with
  `crash: mount: the driver was killed by signal 11`, and so does `run` with batches turned off. The
  driver stays inside its own array, so DRIVERS.md allows no difference between those ways.
- **Seen:** `harmless`, exit code 0, and no warning. Over all the samples it's "0 of 6 trials did harm".

### Bug 5: suspending a run can turn a harmless trial into a hang
Use test/brake.py with `B` set to 131072, the recipes `volume log` and `create /LOG 10`, and this
layout, whose fields the driver ignores:

    block_size 131072
    blocks 8
    flat
    has knob at 100 + 4 * i for 1000
    structure knob
      0 u32 spare number

Start `run --list`. After a second or so, suspend it as Ctrl-Z does, with SIGTSTP. Continue it 6 s
later, which is just past the default `--timeout`.

- **Right:** 2,000 `harmless` trials and exit code 0, as without the pause. The driver never stalled,
  and by rule 5 it's blamed only for what the planted error caused.
- **Seen:** in 6 of 20 such runs, one trial was a `hang` and the exit code was 1. Replaying such a
  trial says `no effect: every answer was right`.

It's rarer with small blocks: example/flash.c without batches got 2 false hangs in 190 pauses. With
batches it got none in 155.

### Bug 6: a log with a running CRC takes minutes
Each of these 2,000 records ends with a CRC of the log so far, which is 125 KiB in all. Try
`run --volume small` on example/chain.c, which doesn't use these bytes:

    block_size 1024
    blocks 256
    flat
    has record at 131072 + 64 * i for 2000
    structure record
      0  u32 size size
      62 u16 crc  checksum crc16_xmodem from 131072 to here + 62

- **Right:** seconds, since one pass over the log gives all its CRCs. With `from here - 4`, each CRC
  covers the one before, so there are as many to correct, and the same 19,998 trials take 2.8 s.
- **Seen:** 139 s. It took 1.8 s for 500 records and 15 s for 1,000, so twice the log takes eight
  times as long. With `crc32` and random contents, 1,000 records took 48 s.

### For the owner to decide
Each of these was tried. The documents name or allow all but the last.

8. **`run` can pass a trial that `replay` fails, if the driver writes outside its arrays.** One that
   cleared the 255 bytes before `fs_read`'s buffer was `harmless`, and the run exited with 0. Its
   replay was `silent` and `crash`. A driver that reads an unset variable can differ too, which
   DRIVERS.md doesn't say: one was `spread,stray` in `run`, and only `stray` in `replay`.
9. **A file can become unreachable without any harm being counted.** A driver that lists a file, but
   says "no such file" whenever it's asked for it, is `misreported`, with exit code 0. Firmware would
   take that answer as true, and might make the file afresh.
10. **After a failed change, the answers needn't agree with each other.** After a failed create, one
    driver gave the file's size as 0 and then read 20 bytes from it. Another read a file that its
    listing lacked. Neither did harm.
11. **A time stamp changes what a trial's name means, without warning.** With one stamped byte in the
    layout, six replays of `small:100` gave `noticed` three times and `harmless` three times.
12. **A driver that's rebuilt during a run is mixed with the old one, without warning.** chain.c,
    without batches, was replaced by a build with another magic number. The report had 330 harmful
    trials in place of 976, since the new build rejected the old one's volumes.
