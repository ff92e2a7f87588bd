# Reviews

## 2027-01-09, of d70904a

### What I tried
- About 50,000 random runs of `add --salvage`, against a separate model of what's new, the LF and the hour rule. They had odd times, half lines and joins, between flipped bits, cuts and repeated blocks. All agreed with the model.
- Twenty-one hard logs, such as 120 rooms, 250 polled sensors, shuffled times, random bytes, nine million blank lines and a 30 MB line. All came back exactly, and the slowest took 18 s.
- The cost of timers and habits in some seventy households, with meters, outages, wrong clocks and quiet nights.
- Links, pipes, odd file names, closed and full outputs, the older formats, twenty adds at once, kills, a limit on file size, and a log that's renamed, cut or rewritten while it's packed.

### Bugs, worst first

**1. If the log is rewritten while `pack` reads it, lines are lost and an event is made up, with exit code 0.** Here the logger drops its oldest 100 lines and adds two days, in the same file:

    celog sample 10958 > home.log
    celog sample 10960 | tail -n +101 > new
    (sleep 2; cat new > home.log) & celog pack home.log home.cel

- Right: the log as it was when it was opened, as NOTES.md says, or a refusal. It does refuse if the file is emptied.
- Seen: success, with a count of one line that has no time. The archive is the start of the old file and the rest of the new one. It lacks 104 of the old lines, and has `2032-05-06T19:29:49 kitcdetected`, which neither file had (rule 1). The place varies with timing.

**2. After damage, a half-written line can make `add --salvage` store the whole log a second time, with exit code 0.** Here the logger keeps growing one file, and one night's run caught it three bytes into a line, at `202`:

    celog sample 1101 > home.log
    head -c 12124980 home.log | celog pack - home.cel
    # Flip the lowest bit of the byte at offset 120000 of home.cel.
    celog add home.log home.cel --salvage

- Right: a refusal as too early, which README.md says "happens every night" to such a log. It is refused if the half line has 0, 4 or 20 bytes.
- Seen: `lines added: 304,459, already there: 0`. `unpack --salvage` then gives 503,425 lines, with all of the 198,966 that had survived there twice, and the clock going back three years. No command takes them out again.
- Any half line that the log's first line also begins with does it, so up to six bytes for a log that began the same year. An undamaged archive that ends in `202` likewise accepts a wrong log from 2021.
- This keeps to the letter of the rule that times are compared only "if nothing is skipped", so that rule may have to change.

**3. A habit that ends a quiet night costs 5 to 12 bits, though it comes on the second.** This house is busy from 07:00 to 23:00, and its heating comes on at 06:00:

    import random, datetime as D
    days, per_day, devices = 365, 300, 10
    R = random.Random(1)
    for d in range(days):
        day = D.datetime(2027, 1, 1) + D.timedelta(d)
        print(f"{day:%F}T06:00:00 heating on")
        for s in sorted(R.randrange(7 * 3600, 23 * 3600) for _ in range(per_day)):
            print(f"{day + D.timedelta(seconds=s):%FT%T} sensor{R.randrange(devices)} {R.choice(['on', 'off'])}")

- Right: under 4 bits on average, by rule 5. The log is in whole seconds, with one habit and no meter, so neither of its exceptions applies. With such events spread over all 24 hours, the habit costs 1.5 bits.
- Seen: `explain` shows 5.51 bits each for `heating on <- daily at 06:00:00`. It shows 9.37 with `120, 1000, 40`, and 11.96 with `60, 2000, 60`.
- NOTES.md's 16 bits after a long silence don't account for it. Only 7 of the 365 mornings cost that much, and the others average over 5.

### For the owner to decide
I saw each of these. They follow the notes or the tickets, but could hurt.
- **New damage can look just like the old.** Flip a bit in the last block, add a night with `--salvage`, and flip a bit in what was added. That night's 275 lines are gone, and `unpack --salvage` still prints only "the block at byte 178938 is damaged or missing". Any run of damaged blocks is reported as one block, so the warnings don't show that the card is getting worse.
- **Clearing the log after `add`, as README.md suggests, loses any line that was written while it ran.** That's over a second on a three-year archive. Renaming the log first, and adding the renamed file, would be safer.
- **An unattended script can still be stopped for good,** even with `--salvage`:
  - by one flipped bit, if the logger keeps growing one file and the bit isn't in the last block (exit 2);
  - by one flipped bit in an archive of one block, which is the sample household's whole first year, and none of it can be salvaged (exit 1);
  - by a last line that's wrongly dated 2099, after which each fresh log is too early (exit 2).
- A fresh log that starts with a line dated 1970, as after a reboot, is refused as too early.
- A stale log that starts within the archive's last hour, and stops before its end, is stored again. A fresh log that begins with the archive's last line loses that line, without `--all`.
- If the logger starts afresh in mid-line, `meter 23` and `1` are stored as two lines, and the first reads as a true event. Joining archives with `cat` runs a half line into the next, and a whole archive that's missing from a join isn't noticed.
- `add` exits with 2 if it can't print its counts, though it has saved. A script that then repeats it with `--all` would store the lines twice.
- Rule 5 has two more exceptions than it lists. A pairing that comes true one time in 20 costs 4.3 bits, and one time in 50 costs 5.5, which is about the least possible. And in a house with 1,000 events a day, one sensor whose clock was an hour slow left a daily habit unlearned, at 20 bits.
