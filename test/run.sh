#!/bin/sh
# Tests the output and exit codes of the built program, $PROGRAM. It runs in an empty folder.
set -eu
. "$(dirname "$0")/helpers.sh"

# Packs a file, and checks that it unpacks to the same bytes.
round_trip() {
  expect_exit 0 "$PROGRAM" pack "$1" "$1.cel"
  "$PROGRAM" unpack "$1.cel" | cmp - "$1"
}

printf '2027-01-08T17:04:05 hall_light on\n2027-01-08T17:06:05 hall_light off\n' > log
round_trip log

# A line that ends just before, at or after the 4 MiB that fill a block.
for size in 4194302 4194303 4194304 4300000; do
  { head -c "$size" /dev/zero; echo; cat log; } > "long$size"
  round_trip "long$size"
done

# A block with as many lines as one can have, and one line more, through a pipe.
head -c 4194305 /dev/zero | tr '\0' '\n' > blank
cat blank | "$PROGRAM" pack - blank.cel > /dev/null
"$PROGRAM" unpack blank.cel | cmp - blank

# The start of one archive and the end of another, with two blocks each.
for name in long4194303 long4194304; do
  grep -abo CEL2 "$name.cel" | sed -n '2s/:.*//p' > "$name.second"
done
head -c "$(cat long4194303.second)" long4194303.cel > spliced.cel
tail -c +$(($(cat long4194304.second) + 1)) long4194304.cel >> spliced.cel
expect_exit 1 "$PROGRAM" unpack spliced.cel
expect_text err "is damaged or missing"
[ ! -s out ]

cat log.cel log.cel > twice.cel
cat log log > twice
"$PROGRAM" unpack twice.cel | cmp - twice

# Each command says so if it can't print, and pack has saved its archive by then.
for command in "pack log saved.cel" "unpack log.cel" "explain log.cel" "sample 1" \
  "add log log.cel"; do
  expect_exit 2 sh -c "\"\$PROGRAM\" $command > /dev/full"
  expect_text err "the disk is full"
done
cmp saved.cel log.cel

# A new file can be in any folder, and has the usual permissions.
mkdir folder
expect_exit 0 "$PROGRAM" unpack log.cel -o "$PWD/folder/back"
cmp folder/back log
[ "$(stat -c %a folder/back)" = "$(stat -c %a log)" ]

# A name is taken even if it's a link that leads nowhere, a pipe or a device.
ln -s nowhere link
mkfifo pipe
for name in link pipe /dev/null; do
  expect_exit 2 timeout 30 "$PROGRAM" unpack log.cel -o "$name"
  expect_text err "already exists"
done
[ ! -e nowhere ]

expect_exit 1 "$PROGRAM" unpack log
expect_text err "isn't an archive"

expect_exit 0 "$PROGRAM" --help
expect_text out usage
