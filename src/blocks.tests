import random
import ./archives
import ./formats { cel1_pairings_first }
import ./generated
import ./reports
import ./samples
import ./stamps { Stamp, Style }

test "any bytes come back the same" (text: List<u8>) { expect unpack(pack(text).block) == text }

test "any log comes back the same" (lines: List<generated.Line>) {
  text = generated.log_text(lines)
  expect unpack(pack(text).block) == text
}

fn unpack_and_explain(block: [u8]) {
  _ = unpack(block) catch _ { [] }
  contents = decode(block) catch _ { return }
  _ = reports.summary(contents) + reports.trace(contents)
}

// An archive's checksum keeps such blocks out, unless someone has made one on purpose.
test "a changed block doesn't cause a panic" (
  lines: List<generated.Line>,
  changes: List<(u16, u8)>,
) {
  var block = pack(generated.log_text(lines)).block
  for (position, byte) in changes {
    block[Int(position) % block.size] = byte
    unpack_and_explain(block)
  }
}

test "the checks on a packed block refuse other text, other events and other rules" {
  text = "2027-01-08T17:04:05 a\n2027-01-08T17:06:05 b\n"
  (log, timer) =
    (logs.parse(text), Rule { trigger: :after(0), effect: 1, earliest: 120, spread: 0 })
  block = encode(log, [timer])
  expect gives_back(block, text) and holds(block, log, [timer])
  expect not gives_back(block, text.replace("06", "07")) and not gives_back(block[1..], text)
  expect not holds(block, log, []) and not holds(block[1..], log, [timer])
  expect not holds(block, logs.parse(text.replace("06", "07")), [timer])
}

fn sample_block(days: Size) -> List<u8> {
  pack(List.filled_by(days, day => samples.day_of_log(day)).flatten()).block
}

test "each rule in a packed block saves more than it costs" {
  Contents { log, rules: kept, .. } = decode(sample_block(14))
  household = Household.of(log.wording)
  size = timelines.encode(household, kept, log.events).size
  expect kept.size >= 5
  for rule in kept {
    expect timelines.encode(household, kept.filter(other => other != rule), log.events).size > size
  }
}

test "in the sample household, a light that its timer turns off costs under 2 bits" {
  Contents { log, rules: kept, .. } = decode(sample_block(28))
  costs = timelines.costs(Household.of(log.wording), kept, log.events)
  for room in ["hall", "kitchen", "bathroom", "stairs"] {
    var count = 0, bits = 0.0
    for index, event in log.events {
      if log.wording.kinds[event.kind] != " {room}_light off\n".bytes { continue }
      expect costs[index].rule is not none
      count += 1
      bits += costs[index].bits
    }

    expect count > 50 and bits < 2.0 * F64(count)
  }
}

// Takes each event's second, counted from a day in 2026, and its words.
fn log_of(entries: [(Int, Text)]) -> List<u8> {
  log_in_millis(entries.map(((second, words)) => (second * 1000, words)), places: 0)
}

fn log_in_millis(entries: [(Int, Text)], places: stamps.Places = 3) -> List<u8> {
  var text = List<u8>()
  style = Style { separator: 'T', places, zone: [0; 6], zone_size: 0 }
  for (millis, words) in entries.sorted_by(entry => entry.0) {
    Stamp { millis: 740_000 * stamps.millis_per_day + millis, nanos: 0, style }.write(edit text)
    text.extend(" {words}\n")
  }

  text
}

test "a timer's event costs under 4 bits, however many unrelated events come between" {
  between = each(1, 10, 100)
  var entries = List<(Int, Text)>(), rng = random.new(5)
  for hour in 0..200 {
    start = hour * 3600 + rng.below(3000)
    entries.push((start, "motion 1"))
    for _ in 0..between {
      entries.push((start + rng.between(0, 120), "door{rng.below(8)} 1"))
    }

    entries.push((start + 120, "light 0"))
  }

  Contents { log, rules: kept, .. } = decode(pack(log_of(entries)).block)
  var bits = 0.0
  for index, cost in timelines.costs(Household.of(log.wording), kept, log.events) {
    if log.wording.kinds[log.events[index].kind] != " light 0\n".bytes { continue }
    expect cost.rule is not none
    bits += cost.bits
  }

  expect bits < 4.0 * 200.0
}

test "a timer's event costs under 4 bits beside a hub that reports on each minute" {
  var entries = List.filled_by(200 * 60, minute => (minute * 60, Text("hub ok")))
  var rng = random.new(5)
  motions = List.filled_by(200, hour => hour * 3600 + rng.below(3000))
  for second in motions { entries.push((second, "motion 1")) }
  without_lights = pack(log_of(entries)).block.size
  for second in motions { entries.push((second + 120, "light 0")) }
  expect (pack(log_of(entries)).block.size - without_lights) * 8 < 4 * 200
}

type Second = Int where 0 < it < 60
type Readings = Int where 1 <= it <= 100_000

// Reports one of its readings, at random, at this second of each minute.
data Meter { second: Second, readings: Readings }

// A light that goes off two minutes after each of three motions a day, and heating that comes on at
// six, beside some meters.
fn metered_log(days: Size, meters: [Meter], seed: u8 = 0) -> List<u8> {
  var entries = List<(Int, Text)>(), rng = random.new(seed)
  for day in 0..days {
    entries.push(((day * 24 + 6) * 3600, "heating on"))
    for hour in [8, 13, 18] {
      motion = (day * 24 + hour) * 3600 + rng.below(7200)
      entries.push((motion, "hall_motion detected"))
      entries.push((motion + 120, "hall_light off"))
    }
  }

  for number, meter in meters {
    for minute in 0..days * 1440 {
      entries.push((minute * 60 + meter.second, "meter{number} {100 + rng.below(meter.readings)}"))
    }
  }

  log_of(entries)
}

// Expects `explain --events` to name each of those events by its rule, at under 4 bits on average.
fn expect_timer_and_habit(text: [u8]) {
  listed = reports.trace(decode(pack(text).block))
  for (event, rule) in [
    ("hall_light off", "2m0s after hall_motion detected"),
    ("heating on", "daily at 06:00:00"),
  ] {
    lines = listed.lines().filter(line => line.contains(" {event}  <- "))
    expect lines.size == text.utf8_lossy().count(event) and lines.all(line => line.ends_with(rule))
    expect lines.sum(line => bits_of(line)) < 4.0 * F64(lines.size)
  }
}

fn bits_of(line: Str) -> F64 {
  line.words().first()?.to_float() else panic("each line starts with its bits")
}

test "a timer and a habit are found beside a meter with hundreds of readings" {
  set_time_limit(120s)
  expect_timer_and_habit(metered_log(60, [Meter { second: 7, readings: each(300, 200, 1000) }]))
}

test "a timer and a habit are found beside meters whose readings could fill a block with rules" {
  set_time_limit(120s)
  meters = [7, 18, 29].map(second => Meter { second, readings: 10 })
  expect_timer_and_habit(metered_log(10, meters))
}

test "a timer is found beside a meter whose readings could fill the queue after each hub report" {
  set_time_limit(120s)
  (count, readings) = each((1, 40), (8, 5))
  meters = List.filled_by(count, number => Meter { second: 18 + number, readings })
  expect_timer_and_habit(metered_log(10, meters + [Meter { second: 7, readings: 1 }]))
}

test "a habit costs under 4 bits beside a meter whose next reading is expected too" {
  expect_timer_and_habit(metered_log(20, [Meter { second: 7, readings: each(1, 2) }]))
}

test "a timer and a habit cost under 4 bits beside eight meters that report together" {
  set_time_limit(120s)
  expect_timer_and_habit(metered_log(10, List.filled(8, Meter {
    second: 7,
    readings: each(1, 300),
  })))
}

type Seconds = List<Second> where 1 <= it.size <= 6

table Variety | readings: Readings {
  steady      | 1
  two         | 2
  hundreds    | 300
  countless   | 100_000
}

// A meter with tens of readings takes far longer to pack, so that's left to the next test.
test "a timer and a habit cost under 4 bits, whenever the meters report" (
  seconds: Seconds,
  are_together: Bool,
  variety: Variety,
  seed: u8,
) {
  set_time_limit(120s)
  meters = seconds.map(second => Meter {
    second: if are_together { seconds[0] } else { second },
    readings: variety.readings,
  })

  expect_timer_and_habit(metered_log(10, meters, seed))
}

type Magnitude = Int where 0 <= it <= 9
type Magnitudes = List<Magnitude> where 1 <= it.size <= 40
type SceneCount = Int where 1 <= it <= 4

// The meters share 12,000 reports in a month, and each has up to 512 readings. A lamp goes through
// its scenes after each motion.
test "whatever meters there are, each other device's rules are proposed" (
  magnitudes: Magnitudes,
  scenes: SceneCount,
  seed: u8,
) {
  set_time_limit(120s)
  var entries = List<(Int, Text)>(), rng = random.new(seed)
  for day in 0..30 {
    motion = day * 86_400 + rng.between(8 * 3600, 20 * 3600)
    entries.push((day * 86_400 + 6 * 3600, "heating on"))
    entries.push((motion, "motion 1"))
    for scene in 1..=scenes { entries.push((motion + 120 * scene, "lamp {scene}")) }
  }

  for beat in 0..12_000 {
    meter = beat % magnitudes.size
    entries.push((beat * 216 + 7, "meter{meter} {rng.below(1 << magnitudes[meter])}"))
  }

  log = logs.parse(log_of(entries))
  proposed = mining.propose(Household.of(log.wording), log.events)
  effects = proposed
    .filter(rule => rule.spread == 0)
    .map(rule => log.wording.kinds[rule.effect].utf8_lossy())
  expect effects.has(" heating on\n")
  for scene in 1..=scenes { expect effects.has(" lamp {scene}\n") }
}

// This weighs the whole block, so no part of an event's cost can be left out.
test "a timer's event costs under 4 bits, however finely it and a steady hub tell the time" (
  hub: logs.Tick,
  sensor: logs.Tick,
  has_stray_time: Bool,
  seed: u8,
) {
  period = max(hub.millis, sensor.millis)
  var entries = List.filled_by(200 * 24, beat => (beat * period, Text("hub ok")))
  var rng = random.new(seed), lights = List<(Int, Text)>()
  for round in 0..200 {
    motion = round * 24 * period + rng.below(20 * period / sensor.millis) * sensor.millis
    entries.push((motion, "motion 1"))
    lights.push((motion + 2 * period, "light 0"))
  }

  if has_stray_time { entries.push((7, "reset 1")) }
  with_lights = pack(log_in_millis(entries + lights)).block.size
  expect (with_lights - pack(log_in_millis(entries)).block.size) * 8 < 4 * 200
}

test "a log with a comma before each fraction learns its timers" {
  var entries = List<(Int, Text)>(), rng = random.new(5)
  for hour in 0..200 {
    motion = hour * 3_600_000 + rng.below(3_000_000)
    entries.push((motion, "hall_motion detected"))
    entries.push((motion + 120_000, "hall_light off"))
  }

  summary = reports.summary(decode(pack(log_in_millis(entries).replace(".", ",")).block))
  expect summary.contains("hall_light off <- 2m0s after hall_motion detected\n")
}

type FractionSize = Int where 1 <= it <= 9

test "a log learns the same rules with commas as with dots, and packs as small" (
  places: FractionSize,
  zone: generated.Zone,
  has_tabs: Bool,
  seed: u8,
) {
  var dotted = "", rng = random.new(seed)
  for day in 0..7 {
    fraction = rng.below(1_000_000_000).zero_pad(9)
    for line in samples.day_of_log(day).utf8_lossy().lines() {
      separator = if has_tabs { "\t" } else { " " }
      dotted.add("{line[..19]}.{fraction[..places]}{zone.text}{separator}{line[20..]}\n")
    }
  }

  with_commas = dotted.replace(".", ",")
  (dots, commas) = (pack(dotted).block, pack(with_commas).block)
  expect decode(commas).rules == decode(dots).rules and decode(dots).rules.size >= 3
  expect (commas.size - dots.size).abs() <= 4 and unpack(commas) == with_commas.bytes
}

test "the bits that are listed for the events add up to what they add to the block" (
  lines: List<generated.Line>,
) {
  block = pack(generated.log_text(lines)).block
  contents = decode(block)
  bare = Log { wording: logs.Wording { ..contents.log.wording, spellings: [] }, events: [] }
  added = F64(8 * (block.size - encode(bare, contents.rules).size))
  listed = reports.trace(contents).lines().sum(line => bits_of(line))

  // Each of a block's two parts is rounded to 32 bits, and it has a count of lines and a size.
  // Each event's bits are rounded to two places.
  expect (added - listed).abs() < 96.0 + 0.005 * F64(contents.log.events.size)
}

type Round = List<generated.Line> where it.size <= 8

// A few generated lines are too few for any rule to pay. Repeated, they give mining ties, jumps
// back, and the first and last dates to work on.
test "a log that repeats itself comes back, and its rules pay" (round: Round) {
  text = generated.log_text(List.filled(60, round).flatten())
  block = pack(text).block
  Contents { text: unpacked, log, rules: kept, .. } = decode(block)
  expect unpacked == text
  for rule in kept {
    expect encode(log, kept.filter(other => other != rule)).size > block.size
  }
}

// Pack would have ended it after five lines. Listing its events would take 100 GB.
test "a forged block that holds far more than a block's text is refused" {
  wording = logs.Wording {
    tick: :second,
    kinds: [List.filled(1_000_000, u8('a'))],
    styles: [none],
    spellings: List.filled(100_000, logs.Spelling { style: 0, nanos_past_tick: 0 }),
  }

  block = encode(Log { wording, events: List.filled(100_000, logs.Event { time: 0, kind: 0 }) }, [])
  expect unpack(block) fails Damaged {}
  expect decode(block) fails Damaged {}
}

test "a forged block with rules doesn't cause a panic" (position: u16, byte: u8) {
  var block = copy archives.scan(cel1_pairings_first).frames[0].block
  block[Int(position) % block.size] = byte
  unpack_and_explain(block)
}

type SmallKind = u32 where it < 4
type Delay = Int where 0 <= it < 2 * 1440
data ForgedRule { cause: SmallKind?, effect: SmallKind, earliest: Delay, spread: Delay, copies: u8 }

// Changed bytes seldom get past the decoder. These do, with rules that mining would never propose.
test "a well-formed forged block is unpacked and explained" (
  forged: List<ForgedRule>,
  names: [List<u8>; 4],
  steps: List<(generated.Jump, SmallKind)>,
) {
  var known = List<Rule>()
  for ForgedRule { cause, effect, earliest, spread, copies } in forged {
    trigger = if cause is some(kind) { rules.Trigger.after(kind) } else { :daily }
    known.grow_by(1 + copies / 8, Rule { trigger, effect, earliest, spread })
  }

  known.truncate(rules.max_rules)
  var events = List<logs.Event>(), time = 0
  for (jump, kind) in steps {
    moved = match jump {
      :ahead(step) => time + step
      :ahead_millis(step) => time + step
      :back(step) => time - step
      :to(millis) => millis / 60_000
    }

    time = moved.clamp(0, logs.Tick.minute.latest_time())
    events.push(logs.Event { time, kind })
  }

  wording = logs.Wording {
    ..logs.parse("2027-01-08T17:04:00\n".repeat(events.size)).wording,
    kinds: names.map(name => name),
  }

  contents = decode(encode(Log { wording, events }, known))
  expect contents.log.events == events and contents.rules == known
  expect reports.trace(contents).lines().size == events.size
  expect events.is_empty() or reports.summary(contents).lines().size == known.size + 4
}
