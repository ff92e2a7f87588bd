# Reviews

## 2027-01-09, of d70904a

### What I tried
- About 50,000 random runs of `add --salvage`, against a separate model of what's new, the LF and the hour rule. They had odd times, half lines and joins, between flipped bits, cuts and repeated blocks. All agreed with the model.
- Twenty-one hard logs, such as 120 rooms, 250 polled sensors, shuffled times, random bytes, nine million blank lines and a 30 MB line. All came back exactly, and the slowest took 18 s.
- The cost of timers and habits in some seventy households, with meters, outages, wrong clocks and quiet nights.
- Links, pipes, odd file names, closed and full outputs, the older formats, twenty adds at once, kills, a limit on file size, and a log that's renamed, cut or rewritten while it's packed.

### Bugs, worst first

**1. If the log is rewritten while `pack` reads it, lines are lost and an event is made up, with exit code 0.** Here the logger drops its oldest 100 lines and adds two days, in the same file:

    celog sample 10958 > home.log
    celog sample 10960 | tail -n +101 > new
    (sleep 2; cat new > home.log) & celog pack home.log home.cel

- Right: the log as it was when it was opened, as NOTES.md says, or a refusal. It does refuse if the file is emptied.
- Seen: success, with a count of one line that has no time. The archive is the start of the old file and the rest of the new one. It lacks 104 of the old lines, and has `2032-05-06T19:29:49 kitcdetected`, which neither file had (rule 1). The place varies with timing.

**2. After damage, a half-written line can make `add --salvage` store the whole log a second time, with exit code 0.** Here the logger keeps growing one file, and one night's run caught it three bytes into a line, at `202`:

    celog sample 1101 > home.log
    head -c 12124980 home.log | celog pack - home.cel
    # Flip the lowest bit of the byte at offset 120000 of home.cel.
    celog add home.log home.cel --salvage

- Right: a refusal as too early, which README.md says "happens every night" to such a log. It is refused if the half line has 0, 4 or 20 bytes.
- Seen: `lines added: 304,459, already there: 0`. `unpack --salvage` then gives 503,425 lines, with all of the 198,966 that had survived there twice, and the clock going back three years. No command takes them out again.
- Any half line that the log's first line also begins with does it, so up to six bytes for a log that began the same year. An undamaged archive that ends in `202` likewise accepts a wrong log from 2021.
- This keeps to the letter of the rule that times are compared only "if nothing is skipped", so that rule may have to change.

**3. A habit that ends a quiet night costs 5 to 12 bits, though it comes on the second.** This house is busy from 07:00 to 23:00, and its heating comes on at 06:00:

    import random, datetime as D
    days, per_day, devices = 365, 300, 10
    R = random.Random(1)
    for d in range(days):
        day = D.datetime(2027, 1, 1) + D.timedelta(d)
        print(f"{day:%F}T06:00:00 heating on")
        for s in sorted(R.randrange(7 * 3600, 23 * 3600) for _ in range(per_day)):
            print(f"{day + D.timedelta(seconds=s):%FT%T} sensor{R.randrange(devices)} {R.choice(['on', 'off'])}")

- Right: under 4 bits on average, by rule 5. The log is in whole seconds, with one habit and no meter, so neither of its exceptions applies. With such events spread over all 24 hours, the habit costs 1.5 bits.
- Seen: `explain` shows 5.51 bits each for `heating on <- daily at 06:00:00`. It shows 9.37 with `120, 1000, 40`, and 11.96 with `60, 2000, 60`.
- NOTES.md's 16 bits after a long silence don't account for it. Only 7 of the 365 mornings cost that much, and the others average over 5.

### For the owner to decide
I saw each of these. They follow the notes or the tickets, but could hurt.
- **New damage can look just like the old.** Flip a bit in the last block, add a night with `--salvage`, and flip a bit in what was added. That night's 275 lines are gone, and `unpack --salvage` still prints only "the block at byte 178938 is damaged or missing". Any run of damaged blocks is reported as one block, so the warnings don't show that the card is getting worse.
- **Clearing the log after `add`, as README.md suggests, loses any line that was written while it ran.** That's over a second on a three-year archive. Renaming the log first, and adding the renamed file, would be safer.
- **An unattended script can still be stopped for good,** even with `--salvage`:
  - by one flipped bit, if the logger keeps growing one file and the bit isn't in the last block (exit 2);
  - by one flipped bit in an archive of one block, which is the sample household's whole first year, and none of it can be salvaged (exit 1);
  - by a last line that's wrongly dated 2099, after which each fresh log is too early (exit 2).
- A fresh log that starts with a line dated 1970, as after a reboot, is refused as too early.
- A stale log that starts within the archive's last hour, and stops before its end, is stored again. A fresh log that begins with the archive's last line loses that line, without `--all`.
- If the logger starts afresh in mid-line, `meter 23` and `1` are stored as two lines, and the first reads as a true event. Joining archives with `cat` runs a half line into the next, and a whole archive that's missing from a join isn't noticed.
- `add` exits with 2 if it can't print its counts, though it has saved. A script that then repeats it with `--all` would store the lines twice.
- Rule 5 has two more exceptions than it lists. A pairing that comes true one time in 20 costs 4.3 bits, and one time in 50 costs 5.5, which is about the least possible. And in a house with 1,000 events a day, one sensor whose clock was an hour slow left a daily habit unlearned, at 20 bits.

## 2027-01-09, of 5ee2eb9
The code is the same as in the review above, so its three bugs are still open. This one looked elsewhere.

### What I tried
- 700 archives with 512 bytes to 128 KiB zeroed, erased, swapped, copied, dropped, inserted or taken from the night before. Each was salvaged, added to and salvaged again. Only the last kind went wrong.
- Over a thousand runs of `pack`, `add` and `unpack -o` with an error or a kill at one system call, and a second `add` while the first was held up in saving. Each left the old file or the finished one.
- Seven logs packed by each of five earlier versions, built from this history. All unpacked exactly, and could be added to.
- A 4.9 GB log through a pipe, which came back exactly, and some thirty logs meant to slow the search for rules. The slowest block took 17 s.
- The cost of timers and habits beside 400 random mixes of meters, and in some sixty other households: weekly habits, snoozes, scenes, changed timers, summer time and sensors that report in.
- Options in each order, standard input that's closed or partly read, file modes, and what `explain` says of fractions of a second, midnight and control characters.

### Bugs, worst first

**1. If a stretch of the archive is from the night before, `--salvage` puts a year in the wrong place, and `add --salvage` then stores lines twice.** That's what's left by patching a bad stretch from yesterday's backup, or by a card that returns old data. Here it's 128 KiB:

    celog sample 3650 | celog pack - home.cel
    cp home.cel backup.cel
    celog sample 3651 | celog add - home.cel
    dd if=backup.cel of=home.cel bs=128k skip=2 seek=2 count=1 conv=notrunc
    celog unpack home.cel --salvage
    celog sample 3652 | tail -n 2000 | celog add - home.cel --salvage

- Right: the lines that survive, in the order that they were written, as SPEC.md and rule 1 say. The blocks are in that order in the file, and block 4 of 10 has the same number and the same lines on both nights. Then `lines added: 284, already there: 1,716`, which is what it prints if that stretch is zeroed.
- Seen: damage is reported, but nothing is said about order. The log runs to 2033-12-29, and then goes back to 2027-02-16 for its last 105,278 lines.
- `add` then prints `lines added: 2,000, already there: 0`, and exits with 0. So 1,716 lines are there twice, and the old year stays between them.
- It happens when the stretch holds a whole block, and newer blocks come before and after it. NOTES.md's rule on order allows it only if last night's archive counts as another archive.

### For the owner to decide
I saw each of these. They follow the notes or the tickets, but could hurt.
- **A heading can switch off the hour rule, with no damage at all.** Say each log starts with `time device value`, and the script adds `home.log.1` and then `home.log`, which has only its heading so far. Run it twice, and yesterday's 635 events are stored again, with exit code 0. The heading counts as skipped, as the half line does in the first review's bug 2.
- **Two ways of dropping old lines are refused as too early:** keeping the heading, and cutting by bytes, as `tail -c` does. README.md says that a logger may drop its oldest lines, and gives no such limit.
- **A log whose times aren't recognized has no hour rule.** With a `[` before each time, a growing log and one flipped bit, `add --salvage` stored 201,513 lines a second time, and exited with 0. That log's archive was also four times the size that `xz -9` makes.
- **`add` takes a gzipped log,** such as a rotated `home.log.2.gz`, as 34 lines with no time, and exits with 0. Its events aren't added as events, and no command takes those bytes out again.
- **Sensors that just report in can take the whole queue.** Beside 31 that report hourly, give or take 5 s, a washer's exact 90-minute timer isn't learned and costs 17.5 bits, against 0.8 beside 20. Beside 40 that report every half hour, the two-minute hall light isn't learned either, and costs 13 bits. Neither rule 5 nor "What it searches" warns of this.
- A log that only its owner can read packs into an archive that anyone can, under the usual umask, and `unpack -o` does the same. It shows when the house is empty. `add` does keep the archive's mode and owner.
- Adding a day to thirty years of a house with 20 events a day takes half the processor time of packing them, where NOTES.md says under a fifth. That's only 0.2 s.
