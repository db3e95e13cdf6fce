# Notes

## Open questions about the spec
- **May a helper last for a whole batch?** Here it does. The ticket says that no helper outlives its trial, and also that batches keep their speed. A C driver's script is started once for a batch of many trials, so its helper ends with the batch. So does one that a trial starts and that leaves its process group. With `CORRUPT_BATCH` unset, each ends with its trial.

## Rules that must always hold
1. Each trial starts from a clean volume. Nothing that one trial does reaches another.
2. A trial's volume differs from the clean one in exactly one field, apart from its checksums. A moved checksum never changes another field.
3. Wrong data returned without an error is always classed as silent corruption, whatever else happens in the trial, and however often a path is changed.
4. A trial that exceeds its step allowance is stopped and reported.
5. A driver is blamed only for what the planted error caused. If it or the layout is wrong about a clean volume, no trial runs.
6. Every trial that ran is counted in the report, under each symptom that it showed.
7. In a trial labeled `corrected`, every checksum that covered the field, other than the field itself, is right at the address that the damaged volume gives it.
8. Wrong data in a file that no change named is silent corruption, whatever any unmount reported.
9. A failure excuses nothing that a later success settled.
10. A write in a recipe changes every byte that it overwrites. The last one to a byte gives it a value that it never had, and so does the last before `changes`. So a lost last write always shows, however often its bytes were written.
11. A recipe with a mistake runs no driver.
12. A driver that dies in any way but the one that `--halt` names, or partway through a message, or without `--halt`, is a `crash`.
13. `run` and `replay` judge a halt alike, whatever language the driver is in.
14. A halt cancels no harm that came before it. A driver that returns wrong data and then halts is `silent`, and one that asks for a block beyond the device and then halts is `stray`.
15. `run` and `replay` agree on whether a driver overflowed its stack, unless it comes within a few KiB of the limit.
16. A trial is a `hang` only if its driver was alive and stalled for the whole time limit. Suspending the command never makes one.

## Other rules
- A driver is a program in any language, which gets file operations and reaches its blocks through standard input and output. Its structures are described in a layout file.
- A driver must build the same volumes every time, and that isn't checked. If it stamps them with the time, `replay` may run another trial than the one that `run` gave that name.
- A step is one read or write of a block, or a unit of work that the driver reports. A driver that loops without doing either is stopped by a time limit, and reported as a hang. Sending part of a message doesn't restart that limit.
- Outside a batch, a pause of over 20 ms counts as 1 ms of the time limit, since the command can't tell it from a busy machine. In a batch the adapter keeps the time, and goes on while the command is suspended.
- A driver has ended when the program that `--driver` names has, and what it sent before then still counts. Every process that it started is killed then, or when the command is done with it, even one that left its group or session.
- A trial needn't have a new process, so long as no mistake of a driver's reaches another trial. That leaves out a driver that sets out to reach one, as by changing the processor's protection keys or keeping a file of its own.
- By default a trial may take 10 times the steps of its volume's clean run. A `--steps` that the clean run can't meet is refused.
- Building a volume may take a million steps plus four for each block, or `--steps` if that's more. So may the clean run, unless `--steps` is given.
- After a change that reported an error, its file may be as it was, as it should have become, or a mix of the two, byte by byte. A failed removal may leave the file cut short, or empty. Anything else is silent corruption.
- Doubts about one path add up. Its size may lie anywhere between those in question, and each byte may have any of its values in question. If a write starts past where the file may end, the gap may hold zeros, whether or not that write fails.
- A change that succeeds settles its part. A create or a removal settles the whole file. A write settles its own bytes, and that the file exists and reaches their end.
- A failed write doesn't put its file's name in doubt. Only a failed create, removal or making of a folder does, until a later change to that path succeeds. So a file that has to exist has to be listed.
- A change settles only its own path. If making a folder failed, its name stays in doubt even once a file is created in it, but that file has to be there.
- If the unmount that follows the changes reports an error of any kind, each of those changes is judged as if it had reported an error itself, and settles nothing. An error from the last unmount excuses nothing.
- Both surveys ask about the clean volume's paths, and then about each other path that a change names, in order. A read asks for more than its file ever holds.
- A recipe's contents depend only on its volume's name and operations. No byte of them is 0 or 0xff, so none passes for a gap or for blank flash. Only about 250 operations of one byte can have contents of their own, so in a volume with more, some are alike.
- A recipe's 64 MiB is the sum of the sizes of all its volume's operations, including contents that are later overwritten or removed.
- The whole recipes file is checked, including the volumes that aren't chosen. One with no volume is refused at line 1.
- A trial ends when the driver refuses to mount. If that's the second mount, the harm has spread.
- A driver halts if it exits with the code that `--halt` gives, or dies by a signal whose number plus 128 is that. A halt counts as a report of damage, whatever errors came before it. But at the second mount or later, up to the last unmount, it's a `crash`.
- A halt on a clean volume is refused, like any other fault there. A driver that breaks the protocol has crashed, however it then ends. That includes one that ends partway through a message, even after one byte.
- A field that no checksum covers gets one trial for each error, whatever `--checksums` says.
- Correcting a checksum also corrects those that cover it, and follows a damaged length. A checksum that is itself the damaged field stays wrong.
- A checksum moves if it covers the damaged field in the clean volume, and the addresses that led to it put it elsewhere once the field is damaged. No other moves: a damaged pointer forges none at its target, and one whose structure merely fails its condition is corrected where it is.
- So a checksum that doesn't cover the damaged field itself, such as a trailing CRC that leaves out its record's length or covers only an inner checksum, is corrected where it was, and the trial is still `corrected`.
- If two links lead to one structure, the first that the walk found is the way that counts. Its checksum moves only if that way's addresses change.
- A corrected trial writes a moved checksum at its new address, over its new range, and corrects those that cover it there. The rest of its old place keeps its clean bytes.
- Each byte of the new place has to be on the volume, have no bit of another field of the clean volume, and be in the checksum's old place, in its clean range, or blank in the clean volume. The layout has to lead there too, by its counts and conditions as they read once the checksums are written.
- Otherwise the trial is labeled `unfixable` in place of `corrected`. So is any other whose corrections don't all come out right, or in which an address on the way to a checksum over the field is negative or can't be worked out. It keeps its number, is chosen by `--checksums corrected`, and is judged and counted like any other. Its row follows the field's `corrected` row.
- In an `unfixable` trial, every checksum is corrected where it was. A range that leaves the volume is taken as the clean one, the outermost of checksums that come to cover each other is right, and a range isn't worked out again if its ends are read from a checksum that's corrected later.
- A field that's some bits of a word is only in the bytes that have those bits. `map` and `replay` show the first of them.
- Of a run of zero or blank items in an array, only the first is damaged.
- A trial's name, such as `small:12`, stays the same whatever is filtered out, as long as the driver and the layout do.
- A C driver whose adapter is from before trials kept to the limit on the stack gets no batches, so it's slow until it's rebuilt.
- `replay --save` refuses a file that exists.
