# corrupt

Damages a file system's structures one typed field at a time, and reports how its driver notices,
hides or spreads the harm.

The driver builds four sample volumes, or your own, and a layout file maps their fields. Each trial
plants one plausible error, such as a neighbor's block number, with the checksum stale or corrected.
The driver then reads everything, changes some files, mounts again and reads everything again. Its
answers are compared with a model of the files.

## Running it

    stet build -o tmp/corrupt
    tmp/corrupt run --demo trusting                 # 7,650 trials, in about 10 ms on four cores
    tmp/corrupt run --demo careful --field inode --checksums corrected
    tmp/corrupt replay small:348 --demo trusting    # one trial, operation by operation
    tmp/corrupt map --demo trusting --volume small  # every field

`--demo` picks a built-in driver. To try your own, see [DRIVERS.md](DRIVERS.md), or start from the
example in C:

    cc -fsanitize-coverage=trace-pc -c example/chain.c -o tmp/chain.o
    cc tmp/chain.o adapter/adapter.c -o tmp/chain
    tmp/corrupt run --driver tmp/chain --layout example/chain.layout

example/flash.c is a second one, whose mount reads every block. `sh bench/load.sh tmp/corrupt` times
them all. On four cores, flash's 27,018 trials take under a third of a second.

A trial's checksums are `none`, `stale`, `corrected` or `unfixable`. A corrected checksum follows a
damaged length, even to a new address, as when a record ends with its CRC. If the corrections can't
all come out right, the trial is `unfixable`, and says little about a driver that checks them.
[NOTES.md](NOTES.md) has the rules.

One limit is that a checksum moves only if it covers the damaged field itself. If a record's trailing
CRC leaves out its length, it's corrected where it was, and the trial is still `corrected`. A driver
that looks for it at the new end reports damage, which doesn't show what it would do with a length
that it believed.

A driver that overflows its stack, as limited by `ulimit -s`, is a `crash` in `run` and `replay`, with
batches or without. Within about 12 KiB of the limit those ways can differ, and so can two runs, since
Linux starts each stack at a random depth of up to 8 KiB. The environment counts toward the limit.

`run` counts each field's trials by symptom, and gives an example to replay for each harm. It exits
with 1 if it finds harm, with 2 if it can't run, and with 3 if its output is lost. `map`, and
`run` without `--field`, warn on standard error of each structure that none of their volumes has.

| Symptom | Harm | Meaning |
|-|-|-|
| silent | yes | Wrong contents, a wrong size or a wrong listing came without an error. |
| spread | yes | An answer that was right before the driver's changes is wrong, or an error, after them. |
| stray | yes | The driver asked for a block beyond the device. |
| crash | yes | It died, other than by a halt that counts as `noticed`, or broke the protocol. |
| overrun | yes | It went past its step allowance (`--steps`), and was stopped. |
| hang | yes | It was alive, but neither took a step nor replied for `--timeout`, and was stopped. |
| noticed | no | It reported damage, or halted on purpose (`--halt`). |
| misreported | no | It gave only other errors, such as "no space left". |
| harmless | no | Every answer was right. |

A trial counts under every harm that it shows. If it shows none, it counts under one of the rest.
You can suspend a run, as with Ctrl-Z, without making any trial a `hang`.

## A driver that halts

If your driver ends on purpose when it finds damage, say how with `--halt STATUS`, for `run`, `map`
and `replay`. STATUS is from 1 to 255. The driver halts if it exits with that code, or dies by a
signal whose number plus 128 is STATUS. So a failed `assert` in C is `--halt 134`.

- A trial that ends in a halt is `noticed`, and does no harm. But if the driver had already returned
  wrong data or asked for a block beyond the device, the trial is still `silent` or `stray`.
- A halt at the second mount or later is a `crash`, since the driver then rejects a volume that it
  has just written. So is any other death.
- A halt has to come between whole messages. A driver that ends partway through one, even after one
  byte, is a `crash`, and `replay` says `the driver left a message unfinished, and exited with code 2`.
- `replay` ends like `damage reported: mount: the driver exited with code 2`, or gives the driver's
  first report of damage if it made one.
- A driver that halts on a clean volume gets no trials. The demos never halt.

## Your own volumes

`--recipes FILE`, for `run`, `map` and `replay`, reads volumes of your own:

    volume logger
    folder /LOG
    create /LOG/D{i} 300 for 40
    changes                    # optional: each trial does the rest
    append /LOG/D0 32 for 100
    write /LOG/D0 0 8          # offset, then size
    remove /LOG/D1

- Any operation may come on either side of `changes`. Each line says one thing, and `#` starts a
  comment. Numbers are decimal, and sizes are bytes. The command makes up the contents.
- `append` is a write where the file should end, and is shown as a write. `for N` repeats an
  operation, with each `{i}` in its path counting from 0.
- A volume's name is lower-case letters and digits, and is no other volume's or sample's. Its trials
  are named like `logger:12`.
- A path starts with `/`. Each name in it is 1 to 255 printable ASCII characters, has no braces,
  spaces or `#`, and isn't `.` or `..`.
- You can only make what doesn't exist, in a folder that does. A folder can't go where a file has
  been, or under a `flat` layout. Only files are written to or removed. A write has at least one
  byte, and doesn't start past the end.
- A volume may have 10,000 operations, whose sizes add up to 64 MiB, with its changes.

The whole file is checked before any driver starts, and its first mistake is refused by its line.
Your volumes replace the samples, but `--volume` and `replay` may name either sort. Samples come
first, and then yours in the file's order.

A change that fails leaves in doubt what it would have changed, and one that succeeds later settles
its own part. [NOTES.md](NOTES.md) has the rules.

## What's proved

The proofs cover the command. The C adapter is only tested. So are the model that gives the right
answers, and the exit code that a run ends with.

**One field.**
- Every trial's field really differs from that of the clean volume. No other bit changes, apart
  from corrected checksums. Finding the fields from the layout is only tested.
- A checksum is corrected only if it covers the field or another corrected one, or if its range has
  moved. It then matches the bytes in its range, unless a checksum among those was corrected after
  it. The ranges and algorithms themselves are only tested.
- A checksum is written at a new address only in a `corrected` trial, and only if it covered the
  field. Each byte there is its own already, or else is in no field, and was in its range or blank.
  So it never changes another field.
- It isn't proved that a `corrected` trial has every checksum right, at the address that the damaged
  volume gives it. That's checked for each trial that could change a range or an address. Finding
  the address, the check itself and which trials can skip it are only tested.
- A driver's device starts as that volume. A demo or a batch is given patches instead, and applying
  them to the clean volume gives the same one. Sending them to the C adapter is only tested.

**A clean start.**
- The demos reuse one disk. Each trial finds its bytes as the clean volume's with its own damage,
  whatever ran before. They also remember which checksums they've checked, and that a trial is never
  misled by that is only tested.
- Where the command serves a driver's blocks, each trial has its own copy of the clean volume. In a
  batch it's the C adapter that keeps trials apart, which is only tested.

**Silent corruption.**
- A reply that isn't an error and differs from the model's answer is classed as silent corruption,
  whatever else happened in the trial. The only exceptions follow a change that failed, meaning that
  it or the next unmount reported an error:
  - A name may be listed or not, if a create, a removal or the making of a folder failed at its path,
    and no change to that path has succeeded since.
  - A file's size and contents may be any that its failed changes left in question, and that no
    later success settled. So a failed removal may leave it cut short, or empty.

  That those answers really are excused is only tested, against a slow model.
- A listing that loses or gains a name is silent corruption if nothing but writes changed that path,
  whether or not they failed.
- If a file's last change succeeded, no failure excuses a size or contents that go against it. After
  a create or a removal, that's any but the model's. After a write, it's any that lack its bytes or
  end before they do.
- A wrong size or wrong contents for a file that no change named is silent corruption, whatever any
  unmount reported.
- To save time, the adapter or a demo may just say that a reply is the same as on the clean volume.
  The rules above still hold then. That it says so truly is only tested.
- The adapter may also send just the part of a reply that differs. The command then rebuilds exactly
  what the driver gave. That the part takes in every difference is only tested.
- A driver whose replies are all the model's answers or errors is never accused of silent
  corruption. That a listing's names may come in another order is only tested.

**Recipes.**
- Each byte that a recipe's write or create puts in a file differs from the last one that was put
  there. That each operation has contents of its own is only tested.
- The last byte that's put at each place differs from all that were put there before, even in a file
  that was removed. So does the last before `changes`. So if that write is lost, the file has wrong
  contents, however many before it were lost too.
- With `--recipes`, no program is started until the file has been read and accepted. Finding its
  mistakes is only tested.

**Steps.**
- Where the command serves the blocks, each read or write of one costs a step, and is refused once
  the allowance is spent. Every message from such a driver program but its reply costs a step too. A
  trial that was refused a step, a demo's included, is classed as an overrun. Working out the
  allowance is only tested.
- In a batch the C adapter counts the steps, which is only tested. A trial that it says it stopped
  for its steps, before its last reply, is classed as an overrun, and one that took too many steps
  isn't accepted.

**Hangs.**
- The command gives up on sending to a driver or hearing from it, as a `hang`, only if the driver's
  time has run out and it was alive when last checked. One wait uses up at most 20 ms of that time,
  however long the command was suspended. That the time starts at `--timeout`, and runs no faster
  than the clock, is only tested. So is the C adapter's timing of a batch.

**Halts.**
- Once the command or the adapter has seen a driver die, that's a halt if its exit code, or its
  signal's number plus 128, is the given status and it wasn't found partway through a message. It's a
  crash otherwise. That the option and that verdict are passed along, and so that `run` and `replay`
  agree, is only tested.
- Seeing the death, finding that a message was unfinished and killing the driver's helpers are only
  tested.
- A crash is always classed as one, and is harm in `run` and `replay`. A halt is classed as a crash
  just if it comes at the second mount or later.
- An earlier halt is classed as `noticed` and nothing else, if the driver kept to the device and each
  reply was the model's answer or an error. That relies on no question being asked twice before the
  second mount, which is only tested.

**The counts.** A trial that's counted adds one to the total and to each of its symptoms, which
include any overrun or wrong data, and merging the cores' counts loses none. A row of the table
shows each symptom's count, and a run has found harm just if a harmful trial was counted. That every
chosen trial is run and counted once, in its own field's row, is only tested. So is the rest of the
report.

## What's only tested, or checked as it runs

Every run first checks that the driver answers rightly on each clean volume, that no fields overlap,
and that the layout's checksums match. If a batch's results don't make sense, its unfinished trials
are run again, with a new process for each.

The C adapter keeps the device, applies each trial's damage, and puts back or locks all the memory
that a trial could write to. The scripts in test/ try it:

- batches.sh and supplied.sh compare its results with those of a new process for each trial.
- isolation.sh has trials write before their buffers, to the environment, and to each area of the
  adapter's memory, and expects no other trial to change.
- witness.sh has a driver check that its volume differs in one field, under nested checksums, and
  that it gets exactly its allowance.
- stack.sh has trials just fit and just overflow stacks of many sizes, in `run` and `replay`.
- pieces.sh tries which replies it marks, and which pieces it sends.

slate.sh tries a driver in Python, whose record ends with its CRC and which saves at unmount. jot.sh
tries one that fails or drops some of several changes to a path. brake.sh tries one that halts, and
halt.sh one in C, with batches and without. last.sh tries one that drops hundreds of writes to a
byte, or leaves a message unfinished. helper.sh tries drivers whose scripts start helpers. pause.sh
suspends the command in each kind of wait. largest.sh runs recipes that reach the limits.

The other shortcuts are tested against plain versions:

- The demos repeat from the clean run each operation that meets no damage, with its steps. Each of
  their trials on the samples is compared with one that's performed in full.
- Choosing errors, finding, ordering and moving the checksums over a field, and which trials are
  unfixable are compared with slow models.
- A checksum is computed without visiting the blank blocks in its range. That's compared with one
  over every byte.

The rest is only tested too: reading layouts, decoding a driver's messages, the other symptoms,
the warnings and ending a driver's process.
