#!/bin/sh
# Packs sixty days of a timer and a habit beside 1, 3 and 8 meters, which take up to six blocks.
set -eu

for meters in 1 3 8; do
  awk -v meters="$meters" '
    function event(second, words) {
      date = day < 31 ? sprintf("01-%02d", day + 1) : sprintf("02-%02d", day - 30)
      printf "2028-%sT%02d:%02d:%02d %s\n", date, second / 3600, second / 60 % 60, second % 60, words
    }

    BEGIN {
      srand(1)
      for (day = 0; day < 60; day++) {
        event(6 * 3600, "heating on")
        for (hour = 8; hour <= 18; hour += 5) {
          motion = hour * 3600 + int(rand() * 7200)
          event(motion, "hall_motion detected")
          event(motion + 120, "hall_light off")
        }

        for (minute = 0; minute < 1440; minute++)
          for (meter = 0; meter < meters; meter++)
            event(minute * 60 + 7, "meter" meter " " (100 + int(rand() * 300)))
      }
    }' | LC_ALL=C sort > log

  "$PROGRAM" pack log "$meters.cel"
  "$PROGRAM" unpack "$meters.cel" | cmp - log
  "$PROGRAM" explain "$meters.cel" --events > events

  # The last block may be too short for a rule to pay, so a few can be surprises.
  for naming in "hall_light off  <- 2m0s after hall_motion" "heating on  <- daily at 06:00:00"; do
    grep -F -- "${naming%%<-*}<-" events | awk -v naming="$naming" '
      { bits += $1; named += index($0, naming) > 0 }
      END { print naming, named, NR, bits; exit !(bits < 4 * NR && named >= 0.95 * NR && NR >= 60) }'
  done
done
