// Returns the time as it's written back, and the rest of the line.
fn split(line: [u8]) -> (Text, Text)? {
  (stamp, rest) = try parse(line)
  var written = List<u8>()
  stamp.write(edit written)
  (written.utf8_lossy(), rest.utf8_lossy())
}

test "a time is written back as it was spelled" {
  written = each(
    "2027-01-08T17:04:05",
    "2027-01-08 17:04:05.250",
    "2027-01-08 17:04:05,250",
    "2027-01-08T17:04:05,313381372+00:00",
    "2024-02-29T00:00:00.000000001Z",
    "0000-01-01T00:00:00-00:00",
    "9999-12-31T23:59:59.999999999+14:00",
  )

  expect split("{written} hall on") == ("{written}", " hall on")
}

test "a time is counted from the year 0, whatever its zone" {
  (stamp, _) = parse("0000-01-02T00:00:01.0025+01:00") else panic("it's a time")
  expect stamp.millis == millis_per_day + 1002 and stamp.nanos == 500_000
}

test "what only looks like part of a time is left in the line" {
  expect split("2027-01-08T17:04:05. a") == ("2027-01-08T17:04:05", ". a")
  expect split("2027-01-08T17:04:05+1 a") == ("2027-01-08T17:04:05", "+1 a")
  expect split("2027-01-08T17:04:05.1234567891") == ("2027-01-08T17:04:05.123456789", "1")
}

test "a comma starts a fraction only before one to nine digits, and then a blank or a zone" {
  digits = "1234567890"[..each(0..=10)]
  (zone, rest, ends_a_fraction) = each(
    ("", " a", true),
    ("", "\ta", true),
    ("Z", "", true),
    ("Z", ",a", true),
    ("+01:00", " a", true),
    ("-00:30", "\n", true),
    ("", ",on", false),
    ("", ";on", false),
    ("", "=on", false),
    ("", "a on", false),
    ("", ".5 a", false),
    ("", "+1 a", false),
    ("", "-a on", false),
    ("", "\r\n", false),
    ("", "\n", false),
    ("", "", false),
  )

  second = "2027-01-08 17:04:05"
  expect split("{second},{digits}{zone}{rest}")
    == if ends_a_fraction and 1 <= digits.size <= 9 {
      ("{second},{digits}{zone}", "{rest}")
    } else {
      ("{second}", ",{digits}{zone}{rest}")
    }
}

test "a time that no clock shows isn't read" {
  expect parse(
    each(
      "2027-02-29T00:00:00",
      "2027-01-08T24:00:00",
      "2016-12-31T23:59:60",
      "2027-01-08t17:04:05",
      "2027-01-08T17:04 hall",
      "2027-01-08",
    )
  ) is none
}

test "any time reads back the same" (millis: Millis, nanos: Nanos) {
  style = Style { separator: 'T', places: 9, zone: [0; 6], zone_size: 0 }
  var written = List<u8>()
  Stamp { millis, nanos, style }.write(edit written)
  expect parse(written)?.0 == Stamp { millis, nanos, style }
}

test "with any byte changed, the time and the rest still make up the line" {
  var line = copy "2027-01-08T17:04:05.250+01:00 a".bytes
  at = each(0..line.size)
  for byte in 0..256 {
    line[at] = u8(byte)
    (stamp, rest) = parse(line) else continue
    var written = List<u8>()
    stamp.write(edit written)
    expect written + rest == line
  }
}
