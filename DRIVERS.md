# Supplying a driver

`corrupt` needs two things from you: a **layout**, which describes your structures, and a **driver
program**, which runs your file system. The example/ folder has one of each.

Start with `corrupt map --driver … --layout …`. It has your driver build the sample volumes, checks
its answers about them, checks the layout against them, and lists the fields that it found. It
warns of any structure that it didn't find, which may mean that a condition is mistaken. `map` and
`replay` show what the driver prints on standard error, and `run` hides it.

## The layout

Each line says one thing, and `#` starts a comment. Addresses count bytes from the start of the
device, and a range leaves out its end.

    block_size 256         # from 1 to 16,777,216
    blocks 256             # from 1 to 4,294,967,295
    byte_order little      # optional, or big
    blank 0xff             # optional: what unwritten bytes hold, which is otherwise 0
    flat                   # optional: the root is the only folder
    has superblock at 0    # where the walk starts

    structure superblock
      0   u16  inode_count  count
      2   u16  inode_table  block
      4   u32  crc          checksum crc32 from here to here + 4
      has inode at inode_table * block_size + 32 * i for inode_count

    structure inode if kind != 0
      0   u16 bits 0 to 4  kind    choice 0 1 2
      8   u16[6]           direct  block

- `has NAME at ADDRESS [for COUNT] [if CONDITION]` finds a structure for each `i` from 0 up to the
  count. A structure may have others of its own name, as in a chain.
- `structure NAME [if CONDITION]` leaves out those that don't meet the condition, such as free slots.
- A field is `OFFSET TYPE NAME KIND`. The type is `u8`, `u16`, `u24`, `u32` or `u64`, with or
  without a range of `bits`, or else `bytes N`. `[N]` after it makes an array. No two fields may
  share a bit.

An expression has numbers, parentheses and these operators, tightest first: `* / % &`, `+ -`,
comparisons, `and`, `or`. It can name `here` (the structure's address), `i`, `block_size`, a field
(`size`, `direct[i]`), a field of a structure that led to this one (`superblock.inode_count`), or
the number at any address (`u16[here + 2]`). `i` is the nearest count: that of the line's own `for`
or array of checksums, or else of the last `for` that led to this structure. A `for`'s own count uses
the outer one. It's a mistake where there's none. A field that's called `here`, `i` or `block_size`
needs its structure's name before it, as in `superblock.block_size`.

Every field is given the values of its neighbors, which are the nearest different ones in fields of
the same name. A zero is passed over, so it's never planted as a neighbor's value. The field's kind
adds these errors:

| Kind | Type | Errors |
|-|-|-|
| `block` | number | zero, all ones, one more or less, its own block, just past the end, a block of each other structure |
| `index` | number | zero, all ones, one more or less, its own position in an array |
| `count` | number | zero, all ones, one more or less, doubled, halved |
| `size` | number | zero, all ones, one more or less, a block more or less |
| `number` | number | zero, all ones, one more or less |
| `flags` | number | each bit flipped |
| `choice A B …` | number | each other choice, an undefined one |
| `checksum …` | number | zero, all ones, a bit flipped |
| `magic` | either | zero, all ones, a bit flipped |
| `bitmap` | bytes | zero, all ones, the first, middle or last set bit cleared, and the same for clear bits |
| `name` | bytes | zero, all ones, a bit flipped, a slash, no terminator |
| `data` | bytes | zero, all ones, a bit flipped |

A checksum is `checksum ALGORITHM from ADDRESS to ADDRESS`. The algorithms are `crc32`, `crc32c`,
`crc32_jam` (with no last inversion), `crc16_ccitt` (from 0xffff), `crc16_xmodem` and `sum8`. One
that lies inside its own range counts its bytes as zeros. For a record that ends with its checksum,
give that a structure of its own, as in `has tail at here + 1 + length`. If it covers the length, a
corrected trial writes it where the damaged length says.

A layout has these limits:

- An expression can't compute with a `u64` whose top bit is set. So `if u64[here] != 0` is refused
  on blank flash.
- A long chain maps slowly if its link names a field of an outer structure, such as `header.links`.
  Reading the number by its address, as in `u32[4]`, avoids that.
- A long log is slow to try if each of its CRCs runs from the start of the log. With 2,000 records,
  that takes minutes.

## The driver program

In C, define the functions in adapter/adapter.h and link them with adapter/adapter.c. Compile your
own files with `-fsanitize-coverage=trace-pc`, and every 1,024 branches count as a step. Without
that, a loop that never touches the device is only stopped by `--timeout`. Each name in a listing
counts as a step too.

On 64-bit Linux the adapter runs trials in batches, with the device in the driver's own process.
**Rebuild your driver whenever adapter.c changes.** One whose adapter is from before trials kept to
`ulimit -s` gets no batches, and so is slow. In a batch, each trial still gets a file system that has
never run:

- On x86-64 with glibc and Linux 5.11 or later, the adapter puts the program's memory back after each
  trial. That's the fastest way, by about five times. It gains less on a processor that has no
  protection keys, since the adapter locks its own records while a trial runs.
- A trial that makes a system call, as printing or a large `malloc` does, that faults or that writes
  to its environment's strings is run again in a forked process. So is every trial on other systems,
  or under AddressSanitizer.
- A volume gets no batches if the names that one of its folders may have add up to 1 MiB.
- A program that starts threads or maps shared memory before `main` gets no batches. To turn them off
  yourself, start it from a script that unsets `CORRUPT_BATCH`.

To give your driver a small stack, start it from a script that sets `ulimit -s`. A trial that
overflows it is a `crash` in each of these ways. [README.md](README.md) says how exact that is.

Where a driver reads or writes outside its own arrays, or reads a variable that it hasn't set, what
it finds may differ between these ways, as it may between two builds. So `run` and `replay` may then
disagree about a trial.

Don't rebuild a driver during a run. Its file is started many times, so the report would mix the new
build's trials with the old one's, without a warning.

In another language, speak this protocol on standard input and output. A new process is started for
each trial, and killed after it. A few more are asked to format and are killed at once, to see
whether they offer batches. A driver mustn't keep anything outside the device.

Every message is a one-byte tag, a 32-bit number, a 32-bit size and that many bytes of payload.
Numbers are little-endian, and 0 if they're unused. A path starts with `/` and ends with a 0 byte.
The first message is `G`, whose number is the count of blocks, and whose payload is their size in 32
bits. It takes no reply. Operations follow, one at a time:

| Tag | Operation | Number | Payload | Reply's payload |
|-|-|-|-|-|
| `F` `M` `U` | format, mount, unmount | | | |
| `D` | make a folder | | path | |
| `C` | create a file | | path, contents | |
| `W` | write to a file that exists, and extend it if needed | offset | path, contents | |
| `X` | remove a file | | path | |
| `L` | list a folder, without `.` and `..` | | path | each name, and a 0 byte |
| `S` | get a file's size | | path | the size, in 64 bits |
| `R` | read a file from its start | most bytes | path | the contents |

While it works on one, the driver sends these:

| Tag | Meaning | Number | Payload | Answer |
|-|-|-|-|-|
| `r` | read a block, for one step | block | | `B` with the contents, or `N` if there's no such block |
| `w` | write a block, for one step | block | the whole block | `B`, or `N` |
| `s` | count other work | steps, at least 1 | | |
| `k` | the operation succeeded | | see above | |
| `e` | the operation failed | 1 damaged, 2 no such path, 3 full, 4 other | | |

A driver is also asked about paths that don't exist, and has to answer with error 2. Give it a fixed
clock and fixed random numbers, since `replay` builds the volume again to find a trial by its name.
If it can't save its changes at unmount, it should fail that unmount, and may then have lost them.

A trial's changes go on after one has failed. So with `--recipes`, a driver may be asked to create
what exists, or to write past a file's end. It may refuse, or else replace the file or fill the gap
with zeros. The two in example/ don't check for those, so a recipe may find that they list a name
twice or leave old bytes in a gap.

## Helpers

Your driver, or its script, may start other processes, such as a logger. The driver has ended when
the program that you named has, whichever of its pipes they hold, and what it sent before then still
counts. So a script mustn't leave the driver itself in the background.

Every helper is killed as soon as the driver ends or its trial does, even one that has made itself a
daemon, so it gets no time to finish its work. In a batch, a script's helper or a daemon is killed
when the whole batch ends.

When a helper is killed, a notice that starts `Exec:` may appear on standard error, even in `run`. It
changes no verdict.

## Halting on damage

A driver may end on purpose when it finds damage, in place of returning an error. Give its exit
code, or its signal's number plus 128, as `--halt STATUS`. For a failed `assert` or an `abort` in C
that's `--halt 134`. The driver needn't be rebuilt. Such a trial is `noticed`, unless it had already
done harm, or the halt comes at the second mount or later, which is a `crash`.

- Halt in place of a reply. A driver that replies and then ends has halted in the next operation,
  which after the first unmount is the second mount.
- Print any message on standard error, since one on standard output breaks the protocol, however
  short it is. The C adapter sees to that for you.
- Halt between whole messages. A driver that ends partway through one is a `crash`.
- Every death with that status passes for a halt, so choose one that no accident gives if you can.
  Python exits with 1 for any uncaught exception, and C's library may abort on a damaged heap.
- If a script starts your driver, have it `exec` the driver or exit with its status. In a batch the
  adapter reports how the driver itself ended, and otherwise the command sees how the script did.
