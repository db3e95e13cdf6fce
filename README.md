# corrupt

Damages a file system's structures one typed field at a time, and reports how its driver notices,
hides or spreads the harm.

The driver builds four sample volumes, and a layout file maps their fields. Each trial plants one
plausible error, such as a neighbor's block number, with the checksum stale or corrected. The driver
then reads everything, changes some files, mounts again and reads everything again. Its answers are
compared with a model of the files.

## Running it

    stet build -o tmp/corrupt
    tmp/corrupt run --demo trusting                 # 7,650 trials, in about 10 ms on four cores
    tmp/corrupt run --demo careful --field inode --checksums corrected
    tmp/corrupt replay small:348 --demo trusting    # one trial, operation by operation
    tmp/corrupt map --demo trusting --volume small  # every field

`--demo` picks a built-in driver. To try your own, see [DRIVERS.md](DRIVERS.md), or start from the
example in C:

    cc -fsanitize-coverage=trace-pc -c example/chain.c -o tmp/chain.o
    cc tmp/chain.o adapter/adapter.c -o tmp/chain
    tmp/corrupt run --driver tmp/chain --layout example/chain.layout

example/flash.c is a second one, whose mount reads every block. `sh bench/load.sh tmp/corrupt` times
them all. On four cores, flash's 27,018 trials take a quarter of a second.

`run` counts each field's trials by symptom, and gives an example to replay for each harm. It exits
with 1 if it finds harm, with 2 if it can't run, and with 3 if its output is lost.

| Symptom | Harm | Meaning |
|-|-|-|
| silent | yes | Wrong contents, a wrong size or a wrong listing came without an error. |
| spread | yes | An answer that was right before the driver's changes is wrong, or an error, after them. |
| stray | yes | The driver asked for a block beyond the device. |
| crash | yes | It died, or broke the protocol. |
| overrun | yes | It went past its step allowance (`--steps`), and was stopped. |
| hang | yes | It neither took a step nor replied for `--timeout`, and was stopped. |
| noticed | no | It reported damage. |
| misreported | no | It gave only other errors, such as "no space left". |
| harmless | no | Every answer was right. |

A trial counts under every harm that it shows. If it shows none, it counts under one of the rest.

## What's proved

- Planting an error sets that field, and leaves every other bit as it is in the clean volume.
  Correcting checksums changes nothing more than the bytes of checksums.
- A reply that reaches the grader, isn't an error and differs from the model's answer is classed as
  silent corruption, whatever else happened in the trial. This leaves out answers that follow a
  change which reported an error, if they're listings or about that change's path. It also leaves
  out replies that the C adapter or a demo only marks as the same as the clean run's. Those are only
  tested.
- A driver whose replies are all the model's answers or errors is never accused of silent corruption.
- Where the command serves the blocks, each read or write of one costs a step, and is refused once
  the allowance is spent. Every message from such a driver program but its reply costs a step too.
  In a batch the C adapter counts the steps, which is only tested. Either way, a trial that was
  stopped for its steps is classed as an overrun.

Each error is planted in its own copy of the clean volume, which the language keeps from changing
any other.

## What's only tested, or checked as it runs

Every run first checks that the driver answers rightly on each clean volume, that no fields overlap,
and that the layout's checksums match.

The shortcuts are tested against plain versions:

- The C adapter keeps the device, applies each trial's damage, and puts the device and the driver's
  memory back between trials. Its results are compared with those of a new process for each trial.
- The demos reuse one disk, and repeat from the clean run each operation that meets no damage, with
  its steps. They're compared with trials that are performed in full.
- Both get a trial's damage as patches, which are compared with the damaged volume.
- Choosing errors and finding the checksums over a field are compared with slow models.

The rest is only tested too: reading layouts, finding fields, the model's answers, recording a
driver's replies and why it stopped, the other symptoms, ending its process and the report.
