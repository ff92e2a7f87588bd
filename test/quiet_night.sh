#!/bin/sh
# Packs a year of a house that's busy from 07:00 to 23:00, with and without its heating at 06:00.
set -eu

python3 - > log <<'END'
import datetime, random

rng = random.Random(1)
for number in range(365):
    day = datetime.datetime(2027, 1, 1) + datetime.timedelta(number)
    print(f"{day:%F}T06:00:00 heating on")
    for second in sorted(rng.randrange(7 * 3600, 23 * 3600) for _ in range(300)):
        time = day + datetime.timedelta(seconds=second)
        print(f"{time:%FT%T} sensor{rng.randrange(10)} {rng.choice(['on', 'off'])}")
END

"$PROGRAM" pack log with.cel
grep -v heating log | "$PROGRAM" pack - without.cel
"$PROGRAM" explain with.cel | grep -F 'heating on <- daily at 06:00:00'

# `explain` charges the night's silence to the heating. Without it, the next event would pay that.
[ $((($(wc -c < with.cel) - $(wc -c < without.cel)) * 8)) -lt $((365 * 4)) ]
