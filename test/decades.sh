#!/bin/sh
# Packs thirty years of the sample household, which is 3 million events, and gets them back.
set -eu

"$PROGRAM" sample 10958 > log
"$PROGRAM" pack log log.cel
"$PROGRAM" unpack log.cel | cmp - log

# It takes under 7 bits an event.
[ $(($(wc -c < log.cel) * 8)) -lt $(($(wc -l < log) * 7)) ]

# Damage in the middle is reported, and salvage loses just one block of about 4 MiB.
printf 'damage' | dd of=log.cel bs=1 seek=1000000 conv=notrunc 2> /dev/null
code=0
"$PROGRAM" unpack log.cel --salvage -o salvaged 2> err || code=$?
[ "$code" = 1 ]
grep -q 'is damaged' err
lost=$(($(wc -c < log) - $(wc -c < salvaged)))
[ "$lost" -ge 4194304 ]
[ "$lost" -lt 4194400 ]

# What's left is the log's start and its end, with nothing made up.
parted=$(cmp log salvaged | sed 's/.* \([0-9]*\), line.*/\1/')
tail -c +"$parted" salvaged > end
tail -c +$((parted + lost)) log | cmp - end
