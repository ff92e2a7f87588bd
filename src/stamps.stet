// Reads and writes the time at the start of a line, such as 2027-01-08T17:04:05.250+01:00.
//
// A time is kept as the wall clock showed it, since that's what a daily habit follows. Its zone is
// only part of how it was written.
part proofs/stamps

import time

pub const millis_per_day = 86_400_000
const first_day = -719_528                             // The day number of 0000-01-01.
pub const max_millis = 3_652_425 * millis_per_day - 1  // The end of the year 9999.
const date_and_time_size = 19

// Counted from the start of the year 0, so that no time is negative.
pub type Millis = Int where 0 <= it <= max_millis
pub type Nanos = Int where 0 <= it < 1_000_000
pub type Places = Int where 0 <= it <= 9
type ZoneSize = Int where 0 <= it <= 6

// How a time was written.
pub data Style {
  separator: u8,   // between the date and the time of day
  mark: u8 = '.',  // before the fraction, and a dot if there's none
  places: Places,  // digits after the seconds
  zone: [u8; 6],
  zone_size: ZoneSize,
}

pub data Stamp { millis: Millis, nanos: Nanos, style: Style }

const nanos_by_places = [
  1_000_000_000, 100_000_000, 10_000_000, 1_000_000, 100_000, 10_000, 1000, 100, 10, 1,
]

// Returns how many nanoseconds the last digit is worth.
pub fn Style.precision(self) -> Int { nanos_by_places[@places] }

// Returns the time that the line starts with and the rest of the line, or none if there's no time.
pub fn parse(line: [u8]) -> (Stamp, [u8])? {
  // Writing the time, and then the rest, gives the same line.
  claim if result is some((stamp, rest)) {
    text_of(stamp.millis, stamp.nanos, stamp.style) + rest == line
  }

  if line.size < date_and_time_size { return none }
  separator = line[10]
  if separator is not ('T' | ' ') { return none }
  date = try time.Date.parse(line[..10])
  clock = try time.TimeOfDay.parse(line[11..date_and_time_size])

  (places, fraction, after_fraction) = parse_fraction(line[date_and_time_size..])
  mark: u8 = if places > 0 { line[date_and_time_size] } else { '.' }
  zone_size = measure_zone(after_fraction)
  var zone = [u8(0); 6]
  zone[..zone_size].copy_from(after_fraction[..zone_size])

  midnight = (date.day_number() - first_day) * millis_per_day
  stamp = Stamp {
    millis: midnight + clock.ms_since_midnight() + fraction / 1_000_000,
    nanos: fraction % 1_000_000,
    style: Style { separator, mark, places, zone, zone_size },
  }

  // `write` takes the stamp apart into the same date, second and fraction.
  prove stamp.millis / millis_per_day + first_day == date.day_number()
  prove stamp.millis % millis_per_day / 1000 == (clock.hour * 60 + clock.minute) * 60 + clock.second
  prove stamp.millis % 1000 * 1_000_000 + stamp.nanos == fraction
  proof date_is_its_digits(line[..10], date)
  proof clock_is_its_digits(line[11..date_and_time_size], clock)
  (stamp, after_fraction[zone_size..])
}

// Returns the number of decimal places, their value in nanoseconds, and the text after them.
fn parse_fraction(text: [u8]) -> (Places, Int, [u8]) {
  claim 0 <= result.1 < 1_000_000_000
  claim fraction_text(text.first() else '.', result.1, result.0) + result.2 == text

  if text.first() is not some('.' | ',') { return (0, 0, text) }
  digits = text[1..]
  var places = 0, value = 0
  while places < 9 and places < digits.size and digits[places].is_digit() {
    invariant 0 <= places <= min(9, digits.size)
      and 0 <= value < 10.power(places)
      and digits_of(value, places) == digits[..places]

    value = value * 10 + Int(digits[places] - '0')
    places += 1
  }

  if places == 0 { return (0, 0, text) }

  // A comma also parts words, as in 17:04:05,250,on.
  if text[0] == ',' and not is_end_of_time(digits[places..]) { return (0, 0, text) }

  proof zeros_follow_digits(value, places, 9 - places)
  (places, value * nanos_by_places[places], digits[places..])
}

fn is_end_of_time(text: [u8]) -> Bool { text is [' ' | '\t', ..] or measure_zone(text) > 0 }

// Returns the size of the Z or +01:00 that the text starts with, or 0 if it has neither.
fn measure_zone(text: [u8]) -> ZoneSize {
  match text {
    ['Z', ..] => 1
    ['+' | '-', '0'..='9', '0'..='9', ':', '0'..='9', '0'..='9', ..] => 6
    else => 0
  }
}

// A time as it's written, for proofs.
pub spec fn text_of(millis: Int, nanos: Int, style: Style) -> [u8] {
  date_text(time.date_of_epoch_day(millis / millis_per_day + first_day))
    + [style.separator]
    + clock_text(millis % millis_per_day / 1000)
    + fraction_text(style.mark, millis % 1000 * 1_000_000 + nanos, style.places)
    + style.zone[..style.zone_size]
}

spec fn date_text(date: time.Date) -> [u8] {
  digits_of(date.year, 4) + ['-'] + digits_of(date.month, 2) + ['-'] + digits_of(date.day, 2)
}

spec fn clock_text(second: Int) -> [u8] {
  digits_of(second / 3600, 2)
    + [':']
    + digits_of(second / 60 % 60, 2)
    + [':']
    + digits_of(second % 60, 2)
}

spec fn fraction_text(mark: u8, nanos: Int, places: Places) -> [u8] {
  if places == 0 { [] } else { [mark] + digits_of(nanos, 9)[..places] }
}

// The last `count` digits of a number.
spec fn digits_of(number: Int, count: Int) -> [u8] {
  claim result.size == max(count, 0)

  if count <= 0 {
    []
  } else {
    digits_of(number / 10, count - 1) + [u8(number.floor_mod(10) + 48)]
  }
}

pub fn Stamp.write(self, edit out: List<u8>) {
  claim out == old out + text_of(@millis, @nanos, @style)

  date = time.Date.from_day_number(@millis / millis_per_day + first_day)
  second = @millis % millis_per_day / 1000
  var text = [u8(0); date_and_time_size]
  text.copy_from("0000-00-00T00:00:00")
  store_digits(edit text[..4], date.year)
  store_digits(edit text[5..7], date.month)
  store_digits(edit text[8..10], date.day)
  text[10] = @style.separator
  store_digits(edit text[11..13], second / 3600)
  store_digits(edit text[14..16], second / 60 % 60)
  store_digits(edit text[17..], second % 60)
  out.extend(text)

  if @style.places > 0 {
    var digits = [u8(0); 9]
    store_digits(edit digits, @millis % 1000 * 1_000_000 + @nanos)
    out.push(@style.mark)
    out.extend(digits[..@style.places])
  }

  out.extend(@style.zone[..@style.zone_size])
}

inline fn store_digits(edit digits: [u8], number: Size) {
  claim digits == digits_of(number, digits.size)

  var left = number
  for at, edit digit in reverse digits {
    invariant left >= 0 and digits_of(left, at) + digits[at..] == digits_of(number, digits.size)

    digit = u8(left % 10) + '0'
    left /= 10
  }
}
