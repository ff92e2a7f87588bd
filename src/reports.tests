const timer = Rule { trigger: :after(0), effect: 1, earliest: 2, spread: 0 }
const chime = Rule { trigger: :daily, effect: 2, earliest: 1439, spread: 2 }

fn contents_of(text: Str, kept: [Rule]) -> Contents {
  Contents { text: copy text.bytes, log: logs.parse(text), rules: kept, wording_size: 60 }
}

const night = """
  2027-01-08 23:57:00,hall_motion,1
  2027-01-08 23:59:00,hall_light,0
  2027-01-09 00:00:00,chime,1

  """

test "each event is listed with what expected it" {
  lines = trace(contents_of(night, [timer, chime])).lines().map(line => Text(line[8..]))
  expect lines == [
    "2027-01-08 23:57:00,hall_motion,1  <- surprise",
    "2027-01-08 23:59:00,hall_light,0  <- 2m0s after hall_motion,1",
    "2027-01-09 00:00:00,chime,1  <- daily at 23:59:00 to 00:01:00",
  ]
}

test "a summary has a row for each rule" {
  text = summary(contents_of(night, [timer, chime]))
  expect text.contains("  hall_light,0 <- 2m0s after hall_motion,1\n")
  expect text.contains("  chime,1 <- daily at 23:59:00 to 00:01:00\n")
  expect summary(contents_of("", [])) == "no events\n"
}

test "a log can't send commands to the terminal" {
  contents = contents_of("2027-01-08 23:57:00 \u{1b}[2J\n", [])
  expect not (trace(contents) + summary(contents)).has(0x1b)
}

test "an event's cost includes the seconds that a log of whole minutes stores beside it" {
  text = "2027-01-08 23:50:00,hub,1\n".repeat(20)
    + "2027-01-08 23:57:13,hall_motion,1\n2027-01-08 23:59:13,hall_light,0\n"
  light = Rule { ..timer, trigger: :after(1), effect: 2 }
  lines = trace(contents_of(text, [light])).lines()
  expect lines[21].ends_with("<- 2m0s after hall_motion,1")
  expect lines[21][..6].trim().to_float() is some(bits) and bits >= 6.0
}

test "a long name isn't repeated for each rule that has it" {
  text = "2027-01-08 23:57:00 {"a".repeat(100_000)}\n"
  rule = Rule { ..timer, effect: 0 }
  expect summary(contents_of(text, List.filled(128, rule))).size < 3 * text.size
}

type NameSize = Int where 0 <= it <= 20_000
type RuleCount = Int where 0 <= it <= 128

test "a report is no longer than the lines that it quotes, and a short row for each" (
  cause_size: NameSize,
  effect_size: NameSize,
  rule_count: RuleCount,
  letter: u8,
) {
  name = "{Char(max(letter, 32))}"
  text = "2027-01-08 23:57:00 c{name.repeat(cause_size)}\n"
    + "2027-01-08 23:59:00 e{name.repeat(effect_size)}\n"
  contents = contents_of(text, List.filled(rule_count, timer))
  quoted = line_at(contents.log, 0).size + line_at(contents.log, 1).size
  expect summary(contents).size <= quoted + 2000 * (rule_count + 1)
  expect trace(contents).size <= quoted + 2000
}

test "a long name keeps its start and its value" {
  expect name_of(" {"a".repeat(300)} on\n") == "{"a".repeat(99)}...{"a".repeat(96)} on"
}
