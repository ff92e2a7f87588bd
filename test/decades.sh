#!/bin/sh
# Packs thirty years of the sample household, or 3 million events, adds to them and gets them back.
set -eu
. "$(dirname "$0")/helpers.sh"

# Runs a command, and prints the milliseconds of processor time that it took.
processor_time() {
  ("$@" > out && times) > times
  awk -F '[ms ]+' 'NR == 2 { printf "%d", (($1 + $3) * 60 + $2 + $4) * 1000 }' times
}

"$PROGRAM" sample 10958 > log
"$PROGRAM" pack log log.cel
"$PROGRAM" unpack log.cel | cmp - log

# It takes under 7 bits an event.
[ $(($(wc -c < log.cel) * 8)) -lt $(($(wc -l < log) * 7)) ]

# Adding the last day, alone or with all the others, gives that archive in a fifth of the time.
"$PROGRAM" sample 10957 > earlier
tail -c +$(($(wc -c < earlier) + 1)) log > day
packing=$(processor_time "$PROGRAM" pack earlier earlier.cel)
for name in day log; do
  cp earlier.cel added.cel
  adding=$(processor_time "$PROGRAM" add "$name" added.cel)
  echo "adding $name took $adding ms, and packing $packing"
  cmp added.cel log.cel
  [ $((adding * 5)) -lt "$packing" ]
done

# Damage in the middle is reported, and salvage loses just one block of about 4 MiB.
printf 'damage' | dd of=added.cel bs=1 seek=1000000 conv=notrunc 2> /dev/null
expect_exit 1 "$PROGRAM" unpack added.cel --salvage -o salvaged
expect_text err "is damaged"
mv err first_warning
lost=$(($(wc -c < log) - $(wc -c < salvaged)))
[ "$lost" -ge 4194304 ]
[ "$lost" -lt 4194400 ]

# What's left is the log's start and its end, with nothing made up.
parted=$(cmp log salvaged | sed 's/.* \([0-9]*\), line.*/\1/')
tail -c +"$parted" salvaged > end
tail -c +$((parted + lost)) log | cmp - end

# With --salvage, two more days go in all the same, as quickly, and the damage is still reported.
"$PROGRAM" sample 10960 | tail -c +$(($(wc -c < log) + 1)) > later
head -c 10000 later > half
for name in half later; do
  adding=$(processor_time "$PROGRAM" add "$name" added.cel --salvage 2> warned)
  echo "adding $name to a damaged archive took $adding ms"
  cmp warned first_warning
  [ $((adding * 5)) -lt "$packing" ]
done

expect_exit 1 "$PROGRAM" unpack added.cel --salvage -o more
cmp err first_warning
cat salvaged later | cmp - more

# The whole log reaches back across the lost lines, so it's too early.
expect_exit 2 "$PROGRAM" add log added.cel --salvage
expect_text err earlier
