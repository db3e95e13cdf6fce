# Notes

## Rules that must always hold
1. Each trial starts from a clean volume. Nothing that one trial does reaches another.
2. A trial's volume differs from the clean one in exactly one field, apart from its checksums. A moved checksum never changes another field.
3. In a trial labeled `corrected`, every checksum that covered the field, other than the field itself, is right at the address that the damaged volume gives it.
4. Wrong data returned without an error is always classed as silent corruption, whatever else happens in the trial, and however often a path is changed. No failure, even an unmount's, excuses wrong data in a file that no change named, or anything that a later success settled.
5. A trial that exceeds its step allowance is stopped and reported.
6. A trial is a `hang` only if its driver was alive and stalled for the whole time limit. Suspending the command never makes one.
7. A driver that dies is a `crash`, unless it halts between messages in the way that `--halt` names. A halt cancels no harm that came before it, so a driver that has returned wrong data is still `silent`, and one that has asked for a block beyond the device is still `stray`.
8. `run` and `replay` judge a halt alike, whatever language the driver is in. They also agree on whether it overflowed its stack, unless it comes within a few KiB of the limit.
9. A driver is blamed only for what the planted error caused. If it or the layout is wrong about a clean volume, no trial runs.
10. Every trial that ran is counted in the report, under each symptom that it showed.
11. A write in a recipe changes every byte that it overwrites. The last one to a byte gives it a value that it never had, and so does the last before `changes`. So a lost last write always shows, however often its bytes were written.
12. A recipe with a mistake runs no driver.

## Other rules

### Trials
- A trial's name, such as `small:12`, stays the same whatever is filtered out, as long as the driver and the layout do. So a driver must build the same volumes every time, and that isn't checked. If it stamps them with the time, `replay` may run another trial than the one that `run` gave that name.
- A field that's some bits of a word is only in the bytes that have those bits. `map` and `replay` show the first of them.
- Of a run of zero or blank items in an array, only the first is damaged.
- The surveys before and after the changes both ask about the clean volume's paths, and then about each other path that a change names, in order. A read asks for more than its file ever holds.
- A trial ends when the driver refuses to mount. If that's the second mount, the harm has spread.
- `replay --save` refuses a file that exists.

### Steps and time
- A step is one read or write of a block, or a unit of work that the driver reports. By default a trial may take 10 times the steps of its volume's clean run. A `--steps` that the clean run can't meet is refused.
- Building a volume may take a million steps plus four for each block, or `--steps` if that's more. So may the clean run, unless `--steps` is given.
- Sending part of a message doesn't restart the time limit. Outside a batch, a pause of over 20 ms counts as 1 ms of it, since the command can't tell that from a busy machine. In a batch the adapter keeps the time, and goes on while the command is suspended.

### A driver's process
- A driver has ended when the program that `--driver` names has, and what it sent before then still counts. Every process that it started is killed then, or when the command is done with it, even one that left its group or session. So a helper may last for a whole batch.
- A halt counts as a report of damage, whatever errors came before it. But a driver that breaks the protocol has crashed, however it then ends.
- A trial needn't have a new process, so long as no mistake of a driver's reaches another trial. That leaves out a driver that sets out to reach one, as by changing the processor's protection keys or keeping a file of its own.
- A C driver whose adapter is too old to keep trials to the limit on the stack gets no batches.

### Failed changes
- A change has failed if it reports an error, or if the unmount that follows the changes reports one of any kind. An error from the last unmount excuses nothing.
- After a failed change, its file may be as it was, as it should have become, or a mix of the two, byte by byte. A failed removal may leave it cut short, or empty. These doubts add up, so a file's size may lie anywhere between those in question, and each byte may have any of its values in question. If a write starts past where the file may end, the gap may hold zeros, whether or not that write fails. Anything else is silent corruption.
- Only a failed create, removal or making of a folder puts a name in doubt, and a failed write doesn't. So a file that has to exist has to be listed.
- A change that succeeds settles its own path's name, and no other's. A create or a removal also settles the whole file, and a write settles its own bytes, and that the file reaches their end. So if making a folder failed, its name stays in doubt even once a file is created in it, but that file has to be there.

### Checksums
- A field that no checksum covers gets one trial for each error, whatever `--checksums` says.
- Correcting a checksum also corrects those that cover it, and follows a damaged length. A checksum that is itself the damaged field stays wrong.
- A checksum moves if it covers the damaged field itself in the clean volume, and the addresses that led to it put it elsewhere once the field is damaged. If two links lead to its structure, only the first that the walk found counts. No other checksum moves. So a damaged pointer forges none at its target, and one that covers only an inner checksum, or whose structure merely fails its condition, is corrected where it is.
- A corrected trial writes a moved checksum at its new address, over its new range, and corrects those that cover it there. The rest of its old place keeps its clean bytes.
- Each byte of the new place has to be on the volume, have no bit of another field of the clean volume, and be in the checksum's old place, in its clean range, or blank in the clean volume. The layout has to lead there too, by its counts and conditions as they read once the checksums are written.
- Otherwise the trial is labeled `unfixable` in place of `corrected`. So is any other whose corrections don't all come out right, or in which an address on the way to a checksum over the field is negative or can't be worked out. It's numbered, chosen by `--checksums corrected`, judged and counted as a `corrected` trial is, and its row follows the field's `corrected` row.
- In an `unfixable` trial, every checksum is corrected where it was. A range that leaves the volume is taken as the clean one, the outermost of checksums that come to cover each other is right, and a range isn't worked out again if its ends are read from a checksum that's corrected later.

### Recipes
- A recipe's contents depend only on its volume's name and operations. No byte of them is 0 or 0xff, so none passes for a gap or for blank flash. Only about 250 operations of one byte can have contents of their own, so in a volume with more, some are alike.
- A recipe's 64 MiB includes contents that are later overwritten or removed.
- Even the volumes that aren't chosen are checked for mistakes. A file with no volume is refused at line 1.
