#!/bin/sh
# Changes a log on a real disk while it's being packed, by its name and as standard input.
set -eu
. "$(dirname "$0")/helpers.sh"

"$PROGRAM" sample 3650 > opened
"$PROGRAM" sample 3652 > grown
tail -n +101 grown > trimmed
size=$(wc -c < opened)

# Packs a log, and runs a command once pack has read a tenth of it.
pack_during() {
  cp opened log
  rm -f log.cel
  "$PROGRAM" pack "$1" log.cel < log > out 2> err &
  packing=$!
  while awk '/^rchar/ { exit $2 > 4000000 }' "/proc/$packing/io"; do sleep 0.01; done
  eval "$2"
  run_for_code wait "$packing"
}

expect_as_opened() {
  [ "$code" = 0 ]
  "$PROGRAM" unpack log.cel | cmp - opened
}

for name in log -; do
  pack_during "$name" 'cat trimmed > log'
  if [ "$code" = 2 ]; then
    expect_text err changed
    [ ! -e log.cel ]
  else
    expect_as_opened
  fi
done

# A log that grows is taken, and so is one whose name is given to another file.
pack_during - 'tail -c +$((size + 1)) grown >> log; mv trimmed log'
expect_as_opened

# So is one that never stops growing, and each add takes what it had by then.
head -n 1000 opened > busy
"$PROGRAM" pack busy busy.cel
(for number in $(seq 1000); do echo "bell $number" >> busy; sleep 0.001; done) &
for _ in $(seq 30); do "$PROGRAM" add busy busy.cel > out; done
wait
"$PROGRAM" add busy busy.cel
"$PROGRAM" unpack busy.cel | cmp - busy
