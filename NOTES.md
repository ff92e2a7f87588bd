# Notes

## Open questions
- **What does a log look like?** SPEC.md gives no format. An event is taken to be a line of text with a date and time, a device and a value. A logger that writes its times another way loses nothing, but its log hardly shrinks. An offset is taken to be like `+01:00`, so the comma in `17:04:05,250+0100` starts no fraction, and `pack` gives no warning. Should that be read too?
- **How few is "a few bits"?** It's taken as under 4 on average for an event that a timer causes, in a log of whole seconds. Digits that are only jitter can't be predicted, and cost about 3.3 bits each.
- **Is a new format worth it, to keep rule 5 in every log?** It's taken that it isn't. These cases miss it, and `explain` shows what they cost:
  - A meter writes a new reading on each minute. The block is smallest if it's predicted to the minute, so a timer's event costs about 11 bits.
  - More than three habits are due together, in a changing order. Only the next three are asked about before their windows open, so the first to come may be a surprise.
- **May the format change to keep rule 6?** It's taken that it may. The first version's frames didn't say which archive they were from, so some losses couldn't be noticed. New archives have 4 more bytes a block. Old ones still unpack, but the first version of the program can't read new ones.
- **Should there be a command that adds to an archive?** Archives are joined with `cat`, and none knows its neighbors. So if a whole one is lost, repeated or moved, `unpack` still succeeds, against rule 6. That includes a file that's cut off just where one was added. And if a log ends without a newline, the next log's first line runs on from its last. A command that adds could number the blocks through the whole file, and warn of an unfinished line.
- **Should `--salvage` read around a bad sector?** If the card can't read part of an archive, `unpack` exits with 2 and gives nothing. The archive has to be copied first, by a tool that goes on past errors. The alternative is to read it in pieces, and count those that fail as damage.
- **Will archives come from strangers?** It's taken that they won't, so there's no limit on a line's length, or on memory. A forged block can hold names that are some 300 times its size.

## Rules that must always hold
1. I get my log back exactly: every time and every value, in the order that they were written.
2. Something that was expected and never happened doesn't turn up in my log.
3. A pairing is in my archive only if the archive would be larger without it.
4. The queue of pending expectations never holds more than its fixed size.
5. An event that comes when it's expected costs only a few bits, whatever came in between.
6. If the card damages my archive, I'm told so, and I'm never given wrong events.
7. No command replaces or changes a file that I already have.

## Other rules
- A time is `YYYY-MM-DD`, a `T` or a space, and `HH:MM:SS`, and may go on with up to nine decimal places and a `Z` or an offset. A line that starts any other way, even with a leap second, is kept as text, and `pack` says how many there were.
- The value is the last word of a line. Words are parted by a space, a tab, a comma, a semicolon or `=`.
- `pack` takes a log file as it was when it was opened. Lines that are added meanwhile aren't in the archive.
- Delays and habits follow the clock as it's written, and ignore its offset.
- Times are predicted to the minute, second, tenth, hundredth or millisecond, starting with the coarsest that nine in ten of a block's times fit. Finer digits are stored as they are. If any times have them, the block is also packed to suit those, and the smallest is kept.
- A rule has to pay for itself in each block that has it. For the limit on rules, a rule belongs to its effect's device. A pair of device and value that comes under four times in a block isn't searched, and takes no turn.
- A block in which most lines have no time isn't searched for rules.
- A pairing counts from the last of its causes: each new cause starts the wait again. Its effect ends the wait, even if it comes early.
- When the queue is full, the expectation that closes last is forgotten.
- Without `--salvage`, an archive that fails a checksum gives no output at all. With it, the exit code is still 1.
- From a damaged file, `--salvage` gives each archive's blocks in order and once each, where the first of them was found, even if that archive was joined twice on purpose. An archive of one block, or from the first version, is given wherever it's found.
- If archives were joined, losing, repeating or moving a whole one of them isn't noticed. Losing a part of one is, since each block has a 32-bit id of its archive. Archives from the first version have no id, so the start of one and the end of another with as many blocks pass for a whole one. Unpacking them and packing them again mends that.
- A block that matches its checksum and can't be decoded, as a forged one may, is reported as damaged. Without `--salvage` that ends the run, and the blocks before it have been printed by then.
- If `pack` can't print its summary, it exits with 2, though the archive has been saved.
- `unpack -o` looks at its name before it reads the archive, and refuses even a link, a pipe or a device. If another run is still writing that name, it says that it's busy, and exits with 2. If no block could be salvaged, it makes no file.
- The bits that `explain` shows for an event include its finer digits, and any change in how times are written.
- In a rule, `explain` shows only the first and last 100 bytes of a device and value that are longer than 200.
