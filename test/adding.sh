#!/bin/sh
# Adds to archives on a real disk: at the edge of a block, through links, and many at once.
set -eu
. "$(dirname "$0")/helpers.sh"

printf '2027-01-08T17:04:05 hall_light on\n2027-01-08T17:06:05 hall_light off\n' > log
"$PROGRAM" pack log log.cel

# A line ends just before, at or after the 4 MiB that fill a block, and so had the archive.
line=$(printf '%01023d' 0)
for size in 4194302 4194303 4194304; do
  { yes "$line" | head -c 4194000; printf "%0$((size - 4194000))d\n" 0; cat log; } > long
  "$PROGRAM" pack long "$size.cel"
  for held in 1 4194303 4194304 4194305 4194306; do
    head -c "$held" long | "$PROGRAM" pack - "$size.$held.cel"
    "$PROGRAM" add long "$size.$held.cel"
    cmp "$size.$held.cel" "$size.cel"
  done
done

# It follows a link to its archive, and keeps its permissions. A hard link keeps the old archive.
mkdir card
cp log.cel card/home.cel
chmod 640 card/home.cel
ln card/home.cel backup.cel
ln -s card/home.cel link.cel
"$PROGRAM" add --all log link.cel
cat log log > twice
"$PROGRAM" unpack card/home.cel | cmp - twice
[ -L link.cel ]
[ "$(stat -c %a card/home.cel)" = 640 ]
cmp backup.cel log.cel

# If nothing is new, the file isn't even written again.
before=$(stat -c '%i %y' card/home.cel)
"$PROGRAM" add twice "$PWD/card/home.cel"
[ "$(stat -c '%i %y' card/home.cel)" = "$before" ]
[ "$(ls -A card)" = home.cel ]

# Of twenty adds at once, all but those that refuse have their lines in the archive.
cp log.cel raced.cel
for number in $(seq 20); do
  {
    run_for_code sh -c "echo bell $number | \"\$PROGRAM\" add - raced.cel"
    [ "$code" = 2 ] || echo "bell $number" >> succeeded
  } &
done
wait
sort log succeeded > expected
"$PROGRAM" unpack raced.cel | sort | cmp - expected

# A script goes by the exit code, even if the damage can't be reported.
{ echo damage; cat log.cel; } > damaged.cel
echo "bell 1" | "$PROGRAM" add - damaged.cel --salvage 2> /dev/full
echo "bell 2" | "$PROGRAM" add - damaged.cel --salvage 2>&-
{ cat log; echo "bell 1"; echo "bell 2"; } > expected
"$PROGRAM" unpack damaged.cel --salvage | cmp - expected
