# Notes

## Rules that must always hold
1. I get my log back byte for byte, with each dot and comma, from new archives and from old ones: every time and every value, in the order that they were written.
2. Something that was expected and never happened doesn't turn up in my log.
3. A pairing is in my archive only if the archive would be larger without it.
4. The queue of pending expectations never holds more than its fixed size.
5. An event that comes when it's expected costs only a few bits, whatever came in between, and however many readings a meter writes. That's under 4 on average, in a log of whole seconds. It may be more where a coarser tick makes the whole block smaller, as beside a meter on the minute, and where more than three habits are due together. An event that ends a quiet night also pays for the night's silence, so it may cost more too: 5.51 bits for a habit in a house with 300 events a day, and 11.96 in one with 2,000.
6. If the card damages my archive, I'm told so, and I'm never given wrong events. There's one limit: half a line may run on into another archive's first block, even across damage, so that two lines read as one.
7. No command replaces or changes a file that I already have, except that `add` changes its ARCHIVE.
8. Whatever goes wrong while adding, my archive keeps all that it held, and gets all of the new lines or none. That rests on my card's journal, so no second copy is left.
9. Adding the same log twice running, without `--all`, changes nothing the second time.
10. Adding never hides damage.
11. After `add --salvage` succeeds, `unpack --salvage` gives all that it gave before, in the same order, and then the new lines.
12. On an undamaged archive, `--salvage` makes no difference to `add`.
13. If my log is rewritten once while it's read, I never get a mix of the two versions.
14. If another flipped bit costs me more lines, the report of damage changes.

## Other rules
- A time is `YYYY-MM-DD`, a `T` or a space, and `HH:MM:SS`, and may go on with up to nine decimal places and a `Z` or an offset. A line that starts any other way, even with a leap second, is kept as text, and `pack` says how many there were.
- An offset needs its colon, as in `+01:00`. So the comma in `17:04:05,250+0100` starts no fraction, and `pack` gives no warning.
- A line ends with LF. A lone CR doesn't end one.
- The value is the last word of a line. Words are parted by a space, a tab, a comma, a semicolon or `=`. So in `meter 231 W` each reading is a device of its own, and over 256 such readings can keep a rarer device from being searched.
- `pack` and `add` take a log file as it was when it was opened. Lines that are added meanwhile aren't in the archive. A log that's touched during the first of its two reads, and hasn't grown, is refused as changed even if its bytes are the same.
- Delays and habits follow the clock as it's written, and ignore its offset.
- Times are predicted to the minute, second, tenth, hundredth or millisecond, starting with the coarsest that nine in ten of a block's times fit. Finer digits are stored as they are. If any times have them, the block is also packed to suit those, and the smallest is kept.
- A block learns nothing from the ones before it, so that damage costs only one block. Where a block is too short for a rule, that rule's events are surprises, at about 20 bits.
- Rule 5 doesn't cover an event whose time varies. That also pays for its place in its window, as a porch light at dusk does with 11 bits.
- A rule has to pay for itself in each block that has it. For the limit on rules, a rule belongs to its effect's device. A pair of device and value that comes under four times in a block isn't searched, and takes no turn.
- A block in which most lines have no time isn't searched for rules.
- A pairing counts from the last of its causes: each new cause starts the wait again. Its effect ends the wait, even if it comes early.
- When the queue is full, the expectation that closes last is forgotten.
- Of the habits whose windows haven't opened, only the next three are asked about, so a fourth that comes first is a surprise.
- An expected event costs 16 bits if it ends a silence over twice as long as any that has followed the last event's device, once the block has had 255 of that device's events.
- The format may change, so long as every older archive still unpacks. An older program may report a newer archive as damaged.
- Archives don't come from strangers, so there's no limit on a line's length, or on memory.
- `--salvage` doesn't read around a bad sector. If the card can't read part of an archive, `unpack` exits with 2 and gives nothing.
- In every command, the warning of a damaged block ends with the bytes that were skipped there, up to the next whole block, as in `(89,311 bytes skipped)` or `(1 byte skipped)`. For a block that can't be decoded, that's its own bytes. If none were skipped, as when a block is only missing or out of place, it has no such ending.
- Without `--salvage`, an archive that fails a checksum gives no output at all. With it, the exit code is still 1.
- From a damaged file, `--salvage` gives each archive's blocks in order and once each, where the first of them was found, even if that archive was joined twice on purpose. An archive of one block, or from the first version, is given wherever it's found, but after any archive that it interrupts. README.md has the exception for a patch. That needs the patch's own archive to be in order wherever it's found, with no more blocks between two of its own than it lacks there.
- `add` skips the longest start of LOG that equals the end of the archive's log, byte for byte, where that end begins at the start of a line. It adds the rest. With `--all` it skips nothing.
- If `add` skips nothing, and the archive's last line has no LF, it puts one before the new lines. If nothing is new, as in an empty LOG, the file is left untouched.
- If the bytes that `add` skips, taken alone, hold no line with a time, it refuses a LOG whose first time is over an hour before the archive's last, unless it has `--all`. Those are the first and last lines that have times, as written, to the last digit and without their offsets. If either log has no time, it goes ahead.
- `add` counts LOG's lines. One that's partly new counts as added, even if only its LF is new, and is judged whole for whether it has a time.
- `add` refuses in this order: a LOG that can't be read, changes or begins like an archive, which means with `CEL1` or `CEL2` (exit 2), a missing ARCHIVE (2), a damaged one (1), and a LOG that starts too early (2). With `--salvage`, a damaged one is only refused there if no block can be salvaged.
- `add --salvage` takes a damaged archive's log to be what `unpack --salvage` gives, for what's new, the LF and the hour rule. It lists the damage on standard error as `unpack --salvage` does, even if nothing is new or LOG is too early. It exits with 0 if the lines are saved or nothing is new, unless it can't print its summary.
- `add --salvage` keeps the damaged bytes as they are, so `unpack` still reports them. It packs the last block again if that ends the file or ends in half a line, so that later damage can't join the halves of two lines. Each further block is joined on as an archive of its own.
- If the new lines wouldn't be found after the damage, `add --salvage` saves nothing and exits with 1 (rule 11). The only known cases are a forged file, and one that joins two copies of the same damaged archive.
- An undamaged archive that this version packed is no larger after any adds than its whole log packed at once. A joined or older one keeps all its blocks but the last as they are, and becomes one archive once something is added.
- Adding a day to thirty years takes under a fifth of the processor time of packing them, even when LOG holds them all.
- If the archive changes while `add` runs, as by another `add`, it saves nothing and exits with 2.
- If ARCHIVE is a symbolic link, `add` changes the file that it leads to. Another hard link to it keeps the old archive. A kill may leave a hidden file beside it, which the next `add` that saves removes.
- Archives that are joined by `cat` unpack as their logs joined. If a log ends without a newline, the next log's first line runs on from its last, even with damage between them.
- If an archive's last block ends in half a line, and `--salvage` then gives a block that isn't an archive's first, it puts an LF between them. That happens when a patch holds the end of a shorter backup, whose later lines in that block are lost.
- If archives were joined, losing, repeating or moving a whole one of them isn't noticed. Losing a part of one is, since each block has a 32-bit id of its archive. Archives from the first version have no id, so the start of one and the end of another with as many blocks pass for a whole one. Adding to them mends that, as does unpacking them and packing them again.
- A block that matches its checksum and can't be decoded, as a forged one may, is reported as damaged. Without `--salvage` that ends the run, and the blocks before it have been printed by then. If such blocks are the only damage, an archive that was joined twice is given twice. A flipped bit in one of them makes that once, with the same warning.
- If `pack` or `add` can't print its summary, it exits with 2, though the archive has been saved.
- `unpack -o` looks at its name before it reads the archive, and refuses even a link, a pipe or a device. If another run is still writing that name, it says that it's busy, and exits with 2. If no block could be salvaged, it makes no file.
- The bits that `explain` shows for an event include its finer digits, and any change in how times are written.
- In a rule, `explain` shows only the first and last 100 bytes of a device and value that are longer than 200.
