# Notes

## Open questions
- **What does a log look like?** SPEC.md gives no format. An event is taken to be a line of text with a date and time, a device and a value. A logger that writes its times another way loses nothing, but its log hardly shrinks. An offset is taken to be like `+01:00`, so the comma in `17:04:05,250+0100` starts no fraction, and `pack` gives no warning. Should that be read too?
- **Should a block learn from the ones before it?** It's taken that it shouldn't, so that damage costs only one block. But a rule needs some five to ten events in its own block. So a short last block may have no habits, and beside a dozen meters that report each minute, or one that reports each second, many blocks have none. Those events are surprises, at about 20 bits.
- **Does rule 5 cover an event whose time varies?** It's taken that it doesn't, since jitter can't be predicted. Such an event also pays for its place in its window, as a porch light at dusk does with 11 bits.
- **Is a unit part of a meter's value?** It's taken that it isn't, since the value is the last word. So in `meter 231 W` each reading is a device of its own, and over 256 such readings can still keep a rarer device from being searched.

## Rules that must always hold
1. I get my log back byte for byte, with each dot and comma, from new archives and from old ones: every time and every value, in the order that they were written.
2. Something that was expected and never happened doesn't turn up in my log.
3. A pairing is in my archive only if the archive would be larger without it.
4. The queue of pending expectations never holds more than its fixed size.
5. An event that comes when it's expected costs only a few bits, whatever came in between, and however many readings a meter writes. That's under 4 on average, in a log of whole seconds. It may be more where a coarser tick makes the whole block smaller, as beside a meter on the minute, and where more than three habits are due together.
6. If the card damages my archive, I'm told so, and I'm never given wrong events.
7. No command replaces or changes a file that I already have.

## Other rules
- A time is `YYYY-MM-DD`, a `T` or a space, and `HH:MM:SS`, and may go on with up to nine decimal places and a `Z` or an offset. A line that starts any other way, even with a leap second, is kept as text, and `pack` says how many there were.
- A line ends with LF. A lone CR doesn't end one.
- The value is the last word of a line. Words are parted by a space, a tab, a comma, a semicolon or `=`.
- `pack` takes a log file as it was when it was opened. Lines that are added meanwhile aren't in the archive.
- Delays and habits follow the clock as it's written, and ignore its offset.
- Times are predicted to the minute, second, tenth, hundredth or millisecond, starting with the coarsest that nine in ten of a block's times fit. Finer digits are stored as they are. If any times have them, the block is also packed to suit those, and the smallest is kept.
- A rule has to pay for itself in each block that has it. For the limit on rules, a rule belongs to its effect's device. A pair of device and value that comes under four times in a block isn't searched, and takes no turn.
- A block in which most lines have no time isn't searched for rules.
- A pairing counts from the last of its causes: each new cause starts the wait again. Its effect ends the wait, even if it comes early.
- When the queue is full, the expectation that closes last is forgotten.
- Of the habits whose windows haven't opened, only the next three are asked about, so a fourth that comes first is a surprise.
- An expected event costs 16 bits if it ends a silence over twice as long as any that has followed the last event's device, once the block has had 255 of that device's events.
- The format may change, so long as every older archive still unpacks. An older program may report a newer archive as damaged.
- Archives don't come from strangers, so there's no limit on a line's length, or on memory.
- `--salvage` doesn't read around a bad sector. If the card can't read part of an archive, `unpack` exits with 2 and gives nothing.
- Without `--salvage`, an archive that fails a checksum gives no output at all. With it, the exit code is still 1.
- From a damaged file, `--salvage` gives each archive's blocks in order and once each, where the first of them was found, even if that archive was joined twice on purpose. An archive of one block, or from the first version, is given wherever it's found.
- Archives are added to by `cat`, until there's a command for it. If a log ends without a newline, the next log's first line runs on from its last.
- If archives were joined, losing, repeating or moving a whole one of them isn't noticed. Losing a part of one is, since each block has a 32-bit id of its archive. Archives from the first version have no id, so the start of one and the end of another with as many blocks pass for a whole one. Unpacking them and packing them again mends that.
- A block that matches its checksum and can't be decoded, as a forged one may, is reported as damaged. Without `--salvage` that ends the run, and the blocks before it have been printed by then.
- If `pack` can't print its summary, it exits with 2, though the archive has been saved.
- `unpack -o` looks at its name before it reads the archive, and refuses even a link, a pipe or a device. If another run is still writing that name, it says that it's busy, and exits with 2. If no block could be salvaged, it makes no file.
- The bits that `explain` shows for an event include its finer digits, and any change in how times are written.
- In a rule, `explain` shows only the first and last 100 bytes of a device and value that are longer than 200.
