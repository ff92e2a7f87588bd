# Notes

## Rules that must always hold
1. I get my log back byte for byte and in order, from an archive in any format. If it's rewritten once while it's read, I never get a mix of the two versions.
2. Something that was expected and never happened doesn't turn up in my log.
3. A pairing is in my archive only if the archive would be larger without it.
4. The queue of pending expectations never holds more than its fixed size.
5. An event that comes when it's expected costs only a few bits, whatever came in between, and however many readings a meter writes. That's under 4 on average, in a log of whole seconds. The exceptions are under "Learning" below.
6. If the card damages my archive, I'm told so. Adding never hides that, and if another flipped bit costs me more lines, the report changes.
7. I'm never given wrong events. There's one limit: half a line may run on into another archive's first block, even across damage, so that two lines read as one.
8. No command replaces or changes a file that I already have, except that `add` changes its ARCHIVE.
9. Whatever goes wrong while adding, `unpack --salvage` then gives all that it gave before, in the same order, and after that all of the new lines or none. If `add` succeeded, it's all of them. That rests on my card's journal, so no second copy is left.
10. Adding the same log twice running, without `--all`, changes nothing the second time.
11. On an undamaged archive, `--salvage` makes no difference to `add`.

## Other rules

### Logs
- A time is `YYYY-MM-DD`, a `T` or a space, and `HH:MM:SS`, and may go on with up to nine decimal places and a `Z` or an offset such as `+01:00`. A line that starts any other way, even with a leap second, is kept as text, and is counted in the summary.
- A comma straight after the seconds starts a fraction when one to nine digits follow it, and then a space, a tab, a `Z` or an offset with its colon. Any other comma parts words, as in `17:04:05,250,on` and `17:04:05,250+0100`, with no warning. One log may mix dots and commas.
- A line ends with LF, and not with a lone CR. There's no limit on its length, or on memory.
- The value is the last word of a line. Words are parted by a space, a tab, a comma, a semicolon or `=`. So in `meter 231 W` each reading is a device of its own, and over 256 such readings can keep a rarer device from being searched.
- A log that's touched during the first of its two reads, and hasn't grown, is refused as changed even if its bytes are the same. A file that's given with `<` is checked like any other.

### Learning
- A block searches its 256 commonest pairs of device and value, and also the first 256 when the devices take turns, each naming its commonest value that's left. A pair that comes under four times isn't searched, and nor is a block in which most lines have no time.
- A block holds at most 128 rules, of which at most 32 are habits, and each has to pay for itself in that block. A rule belongs to its effect's device, and each device's best four get a place before any device has more. Rules that expect different values of one device at the same time are dropped for as long as they'd fill the queue.
- Delays and habits follow the clock as it's written, and ignore its offset. A pairing counts from the last of its causes, and its effect ends the wait, even if it comes early.
- Times are predicted to the minute, second, tenth, hundredth or millisecond, starting with the coarsest that nine in ten of a block's times fit. Finer digits are stored as they are. If any times have them, the block is also packed to suit those, and the smallest is kept.
- An expected event may cost more than rule 5 says in these cases:
  - A coarser tick makes the whole block smaller, as beside a meter on the minute.
  - Its time varies, so it pays for its place in its window, as a porch light at dusk does with 11 bits.
  - More than three habits are due together. Of those whose windows haven't opened, only the next three are asked about.
  - It ends a quiet night. That's 5.51 bits for a habit in a house with 300 events a day, and 11.96 with 2,000. With 300, the habit still adds under 4 bits a line to the archive, since another event would have paid for the silence.
  - It ends a silence over twice as long as any that has followed the last event's device, once the block has had 255 of that device's events. That costs 16 bits.

### Adding
- `add` skips the longest start of LOG that equals the end of the archive's log, byte for byte, where that end begins at the start of a line. If it skips nothing, and the archive's last line has no LF, it puts one before the new lines. If nothing is new, the file is left untouched.
- The hour rule compares LOG's first time with the archive's last, as written, to the last digit and without their offsets. The bytes that are skipped are judged alone, so a heading or half a time isn't a time.
- A line that's partly new counts as added, even if only its LF is new, and is judged whole for whether it has a time.
- `add` refuses in this order: a LOG that can't be read, changes or begins with `CEL1` or `CEL2` (exit 2), a missing ARCHIVE (2), a damaged one (1), and a LOG that starts too early (2).
- `add` keeps all of an undamaged archive's blocks but the last as they are, so it doesn't shrink one that was joined, or is in an earlier format.
- `add --salvage` lists the damage even if nothing is new or LOG is too early. It packs the last block again if that ends the file or ends in half a line. Each further block is joined on as an archive of its own, so the file may be larger than its log packed at once.
- If the new lines wouldn't be found after the damage, `add --salvage` saves nothing and exits with 1. The only known cases are a forged file, and one that joins two copies of the same damaged archive.
- If ARCHIVE is a symbolic link, `add` changes the file that it leads to. Another hard link to it keeps the old archive. A kill may leave a hidden file beside it, which the next `add` that saves removes.

### Damage
- A warning of a damaged block ends with the bytes that were skipped there, up to the next whole block, as in `(89,311 bytes skipped)`. If none were, as when a block is only missing or out of place, it has no such ending.
- From a damaged file, `--salvage` gives each archive's blocks in order and once each, where the first of them was found, even if that archive was joined twice on purpose. An archive of one block, or a CEL1 frame, is given wherever it's found, but after any archive that it interrupts.
- A patch only stays in its place if its own archive is in order wherever it's found, with no more blocks between two of its own than it lacks there. One that's been moved out of its hole comes after the rest.
- If an archive's last block ends in half a line, and `--salvage` then gives a block that isn't an archive's first, it puts an LF between them. That happens when a patch holds the end of a shorter backup.
- A block that matches its checksum and can't be decoded, as a forged one may, is reported as damaged, with its own bytes skipped. Without `--salvage` that ends the run, after the blocks before it have been printed. If such blocks are the only damage, an archive that was joined twice is given twice. A flipped bit in one of them makes that once, with the same warning.

### Output
- If `pack` or `add` can't print its summary, it exits with 2, though the archive has been saved.
- `unpack -o` looks at its name before it reads the archive, and refuses even a link, a pipe or a device. If another run is still writing that name, it says that it's busy, and exits with 2. If no block could be salvaged, it makes no file.
- The bits that `explain` shows for an event include its finer digits, and any change in how times are written. In a rule, it shows only the first and last 100 bytes of a device and value that are longer than 200.
