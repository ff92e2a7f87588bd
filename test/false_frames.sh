#!/bin/sh
# Salvages an archive from behind two million false frames, each of which says that it holds 8 MiB.
set -eu
. "$(dirname "$0")/helpers.sh"

printf 'CEL1\001\001\200\200\200\004' > false
for _ in $(seq 21); do
  cat false false > doubled
  mv doubled false
done

"$PROGRAM" sample 3 > log
"$PROGRAM" pack log log.cel
cat false log.cel > forged.cel
expect_exit 1 timeout 30 "$PROGRAM" unpack forged.cel --salvage
cmp out log
