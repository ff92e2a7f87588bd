import ./generated

fn text_of(log: Log) -> List<u8> {
  var text = List<u8>()
  for index in 0..log.events.size { log.write_line(index, edit text) }
  text
}

test "kinds are numbered from the commonest, and times are in ticks" {
  log = parse(
    "0000-01-01T00:00:05 door open\n0000-01-01T00:00:09 hall on\n0000-01-01T00:00:07 hall on\n"
  )
  expect log.wording.tick == :second
  expect log.wording.kinds.map(kind => kind.utf8_lossy()) == [" hall on\n", " door open\n"]
  expect log.events.map(event => (event.time, Int(event.kind))) == [(5, 1), (9, 0), (7, 0)]
}

test "one finer time doesn't shorten the tick, and isn't rounded" {
  text = "2027-01-08T17:04:05 a\n".repeat(20) + "2027-01-08T17:04:05.000123 a\n"
  expect parse(text).wording.tick == :second
  expect text_of(parse(text)) == text.bytes
}

test "each finer tick suits most of the times that are left, until none are" {
  text = "2027-01-08T17:04:00 a\n".repeat(200)
    + "2027-01-08T17:04:05 a\n".repeat(10)
    + "2027-01-08T17:04:05.120001 a\n"
  expect parse(text).wording.tick == :minute and parse(text).finer_tick() == :second
  expect parse(text, :second).finer_tick() == :hundredth
  expect parse(text, :hundredth).finer_tick() is none
}

test "a line with no time takes the time of the line before" {
  log = parse("time,device\n0000-01-01 00:07:00,a\n\n")
  expect log.events.map(event => event.time) == [0, 7, 7]
}

test "a device is all but the last word" {
  kinds = [" hall light on\n", ",door,1\r\n", " hall light off", ",door,0\r\n", " bell\n", " pir\n"]
  expect devices_of(kinds.map(kind => copy kind.bytes)) == [0, 1, 0, 1, 2, 3]
}

test "a comma that starts no fraction parts words, and adds no style" {
  wording = parse(
    "2027-01-08T17:04:05,250,on\n2027-01-08T17:04:06,250,off\n2027-01-08T17:04:07 a\n"
  ).wording
  expect wording.kinds[0] == ",250,on\n".bytes and devices_of(wording.kinds) == [0, 0, 1]
  expect wording.styles.size == 1
}

test "any bytes come back the same" (text: List<u8>) { expect text_of(parse(text)) == text }

test "any log comes back the same" (lines: List<generated.Line>, tick: Tick?) {
  text = generated.log_text(lines)
  expect text_of(parse(text, tick)) == text
}
