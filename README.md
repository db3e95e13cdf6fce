# corrupt

`corrupt` shows what one wrong pointer or count would do to a small file system. It's for a device
maker who wants to know that before trusting one. It damages the file system's structures one field
at a time, and reports whether the driver notices the harm, hides it or spreads it.

You supply a *driver*, which is a program in any language that runs your file system on a simulated
device, and a *layout*, which is a text file that describes its structures. The driver builds four
sample volumes, and the layout finds their fields. Each *trial* takes a clean volume and plants one
plausible error, such as a neighbor's block number. The driver then reads everything, changes some
files, mounts again and reads everything again. Its answers are compared with a model of the files.

## A first run

Build the command with `stet build -o tmp/corrupt`. It has two built-in drivers for a sample file
system, and you choose one with `--demo trusting` or `--demo careful`. This run damages the size of
each file and folder on the volume `small`:

    $ tmp/corrupt run --demo trusting --volume small --field inode.size
    small: 22 structures, 132 fields, 2,140 steps allowed per trial

    field       checksum   trials  silent  spread  stray  crash  overrun  hang  noticed  misreported  harmless
    inode.size  stale          38       .       .      .      .        .     .       38            .         .
    inode.size  corrected      38      34       .      .      .        .     .        .            .         4
    total                      76      34       .      .      .        .     .       38            .         4

    silent corruption, with an example for each field:
      inode.size  corrected  small:212  a neighbor's value  size /BOOT.CFG: size 576 instead of size 128

    34 of 76 trials did harm.

Each row counts one field's trials by their symptoms, and a dot stands for none. When the checksum
over the size was left `stale`, the driver noticed all 38 errors. When it was `corrected` to match,
the driver believed the size, and in 34 trials it returned wrong data without an error. The report
names an example of each harm, and `replay` shows that trial one operation at a time:

    $ tmp/corrupt replay small:212 --demo trusting
    trial     small:212
    field     inode.size at block 2, byte 68
    was       128
    is        576 (a neighbor's value)
    checksum  corrected

    mount              ok: done
    list /             ok: 5 names
    size /BOOT.CFG     WRONG: size 576 instead of size 128
    ...
    silent corruption: size /BOOT.CFG: size 576 instead of size 128

Without `--volume` and `--field`, `run` tries every field of every volume. For this demo that's
7,650 trials, which take well under a second. `run --list` prints a line for each trial, `map` lists
the fields, and `--help` gives the other options.

The command exits with 1 if it finds harm, with 2 if it can't run, and with 3 if its output is lost.

## The symptoms

| Symptom | Harm | Meaning |
|-|-|-|
| silent | yes | Wrong contents, a wrong size or a wrong listing came without an error. |
| spread | yes | An answer that was right before the driver's changes is wrong, or an error, after them. |
| stray | yes | The driver asked for a block beyond the device. |
| crash | yes | It died, other than by a halt that counts as `noticed`, or broke the protocol. |
| overrun | yes | It went past its step allowance (`--steps`), and was stopped. |
| hang | yes | It was alive, but neither took a step nor replied for `--timeout`, and was stopped. |
| noticed | no | It reported damage, or halted on purpose (`--halt`). |
| misreported | no | It gave only other errors, such as "no space left". |
| harmless | no | Every answer was right. |

A trial counts under every harm that it shows. If it shows none, it counts under one of the rest.

The `checksum` column says what was done about the checksums over the damaged field:

| Label | Meaning |
|-|-|
| none | No checksum covers the field. |
| stale | They were left as they were, so a driver that checks them should notice. |
| corrected | They were computed again. A checksum follows a damaged length, even to a new address. |
| unfixable | They couldn't all be made right, so the trial says little about a driver that checks them. |

[NOTES.md](NOTES.md) has the exact rules for correcting them.

## Trying your own driver

[DRIVERS.md](DRIVERS.md) says how to write a driver and a layout. If your file system is in C, you
can start from this example:

    cc -fsanitize-coverage=trace-pc -c example/chain.c -o tmp/chain.o
    cc tmp/chain.o adapter/adapter.c -o tmp/chain
    tmp/corrupt run --driver tmp/chain --layout example/chain.layout

The adapter that it's linked with runs many trials in one *batch*, which is much faster than
starting a process for each. example/flash.c is a second example, whose mount reads every block. Its
27,018 trials take about half a second on four cores, and `sh bench/load.sh tmp/corrupt` times them
all.

Every run first checks that the driver answers rightly on each clean volume, that no fields overlap,
and that the layout's checksums match. `map`, and `run` without `--field`, warn on standard error of
each structure that none of their volumes has. You can suspend a run, as with Ctrl-Z, without making
any trial a `hang`.

## A driver that halts

If your driver ends on purpose when it finds damage, say how with `--halt STATUS`, for `run`, `map`
and `replay`. STATUS is from 1 to 255. The driver halts if it exits with that code, or dies by a
signal whose number plus 128 is STATUS. So a failed `assert` in C is `--halt 134`.

- A trial that ends in a halt is `noticed`, and does no harm. But if the driver had already returned
  wrong data or asked for a block beyond the device, the trial is still `silent` or `stray`.
- A halt at the second mount or later is a `crash`, since the driver then rejects a volume that it
  has just written. So is any other death.
- A halt has to come between whole messages. A driver that ends partway through one, even after one
  byte, is a `crash`, and `replay` says `the driver left a message unfinished, and exited with code
  2`.
- `replay` ends like `damage reported: mount: the driver exited with code 2`, or gives the driver's
  first report of damage if it made one.
- A driver that halts on a clean volume gets no trials. The demos never halt.

## Your own volumes

`--recipes FILE`, for `run`, `map` and `replay`, reads volumes of your own:

    volume logger
    folder /LOG
    create /LOG/D{i} 300 for 40
    changes                    # optional: each trial does the rest
    append /LOG/D0 32 for 100
    write /LOG/D0 0 8          # offset, then size
    remove /LOG/D1

- Any operation may come on either side of `changes`. Each line says one thing, and `#` starts a
  comment. Numbers are decimal, and sizes are bytes. The command makes up the contents.
- `append` is a write where the file should end, and is shown as a write. `for N` repeats an
  operation, with each `{i}` in its path counting from 0.
- A volume's name is lower-case letters and digits, and is no other volume's or sample's. Its trials
  are named like `logger:12`.
- A path starts with `/`. Each name in it is 1 to 255 printable ASCII characters, has no braces,
  spaces or `#`, and isn't `.` or `..`.
- You can only make what doesn't exist, in a folder that does. A folder can't go where a file has
  been, or under a `flat` layout. Only files are written to or removed. A write has at least one
  byte, and doesn't start past the end.
- A volume may have 10,000 operations, whose sizes add up to 64 MiB, with its changes.

The whole file is checked before any driver starts, and its first mistake is refused by its line.
Your volumes replace the samples, but `--volume` and `replay` may name either sort. Samples come
first, and then yours in the file's order.

A change that fails leaves in doubt what it would have changed, and one that succeeds later settles
its own part. [NOTES.md](NOTES.md) has the rules.

## Known limits

- If a driver says "no such file" for a file that exists, that may be only `misreported`, which
  isn't counted as harm.
- After a failed change, the answers are judged one at a time, so they needn't agree with each
  other. For example, a file may be read though its folder's listing lacks it.
- A checksum moves only if it covers the damaged field itself. So if a record's trailing CRC leaves
  out its length, that CRC stays where it was, and the trial may be labeled `corrected` or `none`. A
  driver that looks for it at the new end reports damage, which doesn't show what it would do with a
  length that it believed.
- A driver that overflows its stack, as limited by `ulimit -s`, is a `crash` in `run` and `replay`,
  with batches or without. Within about 12 KiB of the limit those ways can differ, and so can two
  runs, since Linux starts each stack at a random depth of up to 8 KiB. The environment counts
  toward the limit.

[DRIVERS.md](DRIVERS.md) has the limits of layouts and of driver programs.

## What's proved, and what's only tested

The proofs are about the command's own code. Take whatever isn't listed here as only tested.

- **A trial damages one field.** That field really differs from the clean volume's, and no other bit
  changes, apart from corrected checksums. A checksum is corrected only if it covers a change or its
  range has changed. It then matches its range, unless a later correction changed that. One that
  moves never changes another field. Finding the fields, ranges and addresses is only tested, and so
  are the algorithms. That a `corrected` trial has every checksum right isn't proved, but is checked
  for each trial that could change a range or an address.
- **A trial starts from a clean volume** with just its own damage, if it's a demo's or the command
  serves its blocks. For a batch, it's proved that the patches describe that volume. Sending them,
  applying them and keeping the trials apart are only tested.
- **Wrong data is silent corruption.** A reply that isn't an error and differs from the model's is
  classed so, unless a change that failed leaves it in question. No failure excuses a wrong size or
  wrong contents for a file that no change named, or any that go against a file's last change if
  that one succeeded. A driver whose replies are all the model's or errors is never accused. The
  model is only tested, and so are excusing the answers that are in question and accepting a listing
  in any order.
- **An overrun is reported.** Where the command serves the blocks, each message from the driver but
  its reply costs a step, and a step past the allowance is refused. A trial that the command refused
  a step, or that the adapter says it stopped for its steps before its last reply, is classed as an
  overrun. Working out the allowance and the adapter's counting are only tested.
- **A hang is a stall.** The command gives up on a driver as a `hang` only if its time has run out
  and it was alive when last checked. One wait uses at most 20 ms of that time, however long the
  command was suspended. The rest of the timing, including a batch's, is only tested.
- **A death is a halt or a crash.** A death that has been seen is a halt just if it has the given
  status and wasn't found partway through a message. Any other is a crash, which counts as harm, and
  a halt is classed as one just if it comes at the second mount or later. Seeing the death or the
  unfinished message, passing `--halt` and the verdict along, and that `run` and `replay` agree, are
  only tested.
- **A recipe's writes change every byte.** Each byte that a recipe puts in a file differs from the
  last one that was put there. The last at each place, and the last before `changes`, differ from
  all before them. No driver is started until the recipes are accepted, but finding their mistakes
  is only tested.
- **The counts add up.** A trial that's counted adds one to the total and to each of its symptoms, a
  row shows those counts, and a run has found harm just if a harmful trial was counted. That each
  chosen trial is run and counted once, in its own row, is only tested. So are the rest of the
  report and the exit code.

The C adapter is only tested. The scripts in test/ compare its batches with a new process for each
trial, and try drivers that write where they shouldn't, overflow their stacks, halt, lose writes or
start helpers. The first lines of each script say what it checks.

The shortcuts that save time are tested against plain versions too. These include choosing errors,
ordering and moving checksums, and leaving out a reply that's the same as on the clean volume. The
demos also repeat from the clean run each operation that meets no damage. Each of their trials on
the samples is compared with one that's performed in full, but their trials on your recipes aren't.

To check a change, run `stet prove --thorough` and then `stet test --thorough --scripts`.
