# Reviews

## 2027-01-09, after `--halt`

Three bugs were found. None hid wrong data.

### What was tried
- About 1,700 random recipes, on both demos and both C examples. Each table agreed with its listing,
  and 66,790 replays agreed with `run`. The C examples listed the same with batches and without, on
  the trials of `small` that were compared.
- Drivers in Python and C that halt at a mount, in mid-message, after a reply, after a stray access
  or wrong data, after closing a pipe, behind a script, and with a helper process running.
- Odd values of `--halt`, `--timeout` and `--steps`. Recipes that are empty, come from a pipe, or have
  CRLF or a byte order mark. `--save` through links, a full disk, and interrupting a run.
- A file of 60 MiB in a FAT, long chains of structures, and 2,000 CRCs that each cover the one before.

### Bug 1: a driver that dies while its helper process lives is reported as a hang
Use test/brake.py, with the recipes `volume log` and `create /LOG 10`, and this layout:

    block_size 512
    blocks 8
    flat
    has knob at 0
    structure knob
      0 u8 mode choice 0 10

Start it from this script, in which `sleep` stands for a helper such as a logger or a simulator:

    #!/bin/sh
    sleep 20 &
    exec python3 -S brake.py

Then `run --halt 1 --list`. In `log:1` the driver exits with 1 at the first mount.

- **Right:** `noticed` and exit code 0, by the ticket, and `crash` without `--halt`, by rule 12. That's
  what it gives without the `sleep` line.
- **Seen:** `hang` and exit code 1, with `--halt` or without, after the whole `--timeout` for each
  such trial. `replay` ends with `hang: mount: stopped at the time limit`. So a halt fails the build,
  and a real crash is filed under the wrong symptom.

A Python driver that starts a `multiprocessing` worker and then aborts does the same. The answer also
depends on the language, against rule 13: test/halt.c behind that script is `noticed`, and is a `hang`
only once batches are turned off.

### Bug 2: mapping a long chain takes minutes, if its link names an outer structure's field
A FAT-like driver with 131,072 blocks of 512 bytes had one file of 60 MiB, which recipes allow. Its
layout followed the file's chain in the natural way:

    structure link
      0 u32 next block
      has link at header.links * header.sector + 4 * next if next > 1 and next < header.count

- **Right:** about a second. With `u32[4]`, `u32[12]` and `u32[16]` in place of those three names,
  `map` prints the same bytes in 0.7 s.
- **Seen:** `map` took 126 s. It took 8 s at 15 MiB and 32 s at 30 MiB. `run` is slow too, even if
  `--field header` chooses only a few trials.

To see it with example/chain.c, try `map --volume small` with this layout. It took 130 s, and 0.1 s
with `u32[4]` and `u32[8]` in place of the names.

    block_size 1024
    blocks 256
    flat
    has header at 0
    structure header
      4 u32 links block
      8 u32 entries block
      has word at 16384
    structure word
      0 u16 value number
      has word at here + header.entries * header.links if here < header.entries * 131000

### Bug 3: a driver that breaks the protocol and then halts can pass as `noticed`
Use bug 1's files without the `sleep`, and have brake.py `print("bad crc")` before its `sys.exit(1)`.

- **Right:** `crash`. NOTES.md says that a driver that breaks the protocol has crashed, however it then
  ends, and DRIVERS.md says that a message on standard output breaks it.
- **Seen:** `noticed`, and exit code 0. With `print("bad magic")` it's `crash`, and exit code 1. So the
  length of an assert's message decides the build. A reply that announces 100 bytes, sends 2 and then
  halts is `noticed` too.

### For the owner to decide
Each of these was tried. All but the last two are gaps that the documents already name.

1. **An accident can pass for a halt.** With `--halt 1`, a Python driver's `IndexError` is `noticed`,
   and the run exits with 0.
2. **A trailing CRC that leaves out its length hides what a wrong length does.** test/slate.py crashes
   in 6 of 6 corrected trials of its length. With the length left out of its CRC, all 6 are `noticed`
   and the run exits with 0. README.md says that such trials are labeled `corrected`, but all 6 were
   `none` with the range written as `from 1 to here`, and 2 were with `from here - rec.length to here`.
3. **Any error from the first unmount excuses every change.** A driver said "no space left" there,
   after cutting a removed file to 3 bytes and leaving a new one empty. It then served both without
   an error. That's `misreported`, which does no harm.
4. **Lost writes of one byte can cancel out.** After `create /A 100`, take the changes
   `write /A 0 1 for 254`. A driver that drops them all without a word is `harmless`, as it is for 508
   and 1,016. For 253 or 255 it's `silent`. Rule 10 says that a lost write always shows.
5. **A script that changes a C driver's status is judged in two ways.** With `./driver || exit 7` and
   `--halt 7`, a halt is a `crash` in a batch, and `noticed` without one.
6. **A neighbor whose value is zero is never planted,** though DRIVERS.md says that the nearest
   different ones are. So a `flags` field of 0x4e beside one of 0 is never cleared.
7. **A layout can't compute with a `u64` whose top bit is set.** So `if u64[…] != 0` is refused on
   blank flash. The message is clear, but DRIVERS.md doesn't give the limit.
