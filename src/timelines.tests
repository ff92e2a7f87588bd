import random
import ./generated

fn round_trip(household: Household, events: [Event], known: [Rule] = []) -> List<Event> {
  timeline = decode(household, encode(household, known, events), events.size)
  expect timeline.rules == known
  timeline.events
}

test "events read back the same" (lines: List<generated.Line>) {
  log = logs.parse(generated.log_text(lines))
  expect round_trip(Household.of(log.wording), log.events) == log.events
}

test "the longest gaps read back, in both directions" {
  household = Household { tick: each(Tick.all), device_by_kind: [0] }
  events = [0, household.tick.latest_time(), 0, 0].map(time => Event { time, kind: 0 })
  expect round_trip(household, events) == events
}

test "there can be more devices and values than have odds of their own" {
  devices = each(255, 256, 257, 700)
  household = Household {
    tick: :second,
    device_by_kind: List.filled_by(1000, kind => u32(min(kind, devices - 1))),
  }

  events = List.filled_by(2000, index => Event { time: index, kind: u32(index * 7 % 1000) })
  expect round_trip(household, events) == events
}

const motion: u32 = 0
const light_off: u32 = 1
const bell: u32 = 2
const hall = Household { tick: :second, device_by_kind: [0, 1, 2] }
const hall_timer = Rule { trigger: :after(motion), effect: light_off, earliest: 120, spread: 0 }

fn events_of(pairs: [(Int, u32)]) -> List<Event> {
  pairs.map(((time, kind)) => Event { time, kind })
}

fn rules_that_expected(known: [Rule], events: [Event]) -> List<Size?> {
  costs(hall, known, events).map(cost => cost.rule)
}

test "the light is expected two minutes after the last motion, whatever comes between" {
  events = events_of([(0, motion), (50, motion), (60, bell), (170, bell), (170, light_off)])
  expect rules_that_expected([hall_timer], events) == [none, none, none, none, 0]
}

test "an effect that's early, late or repeated is a surprise" {
  events = events_of([(0, motion), (each(119, 121), light_off), (120, light_off)])
  expect rules_that_expected([hall_timer], events) == [none, none, none]
  expect round_trip(hall, events, [hall_timer]) == events
}

test "an expectation that never comes true produces no event, however sure it had become" {
  var events = List<Event>()
  for hour in 0..500 {
    events.push(Event { time: hour * 3600, kind: motion })
    if hour != 400 and hour != 499 {
      events.push(Event { time: hour * 3600 + 120, kind: light_off })
    }
  }

  expect round_trip(hall, events, [hall_timer]) == events
}

test "an expected event costs under 2 bits, with a bell ringing at random before it" {
  var events = List<Event>(), rng = random.new(1)
  for hour in 0..1000 {
    start = hour * 3600 + rng.below(3000)
    events.push(Event { time: start, kind: motion })
    if rng.chance(0.5) {
      events.push(Event { time: start + rng.below(120), kind: bell })
    }

    events.push(Event { time: start + 120, kind: light_off })
  }

  expected = costs(hall, [hall_timer], events).filter(cost => cost.rule == 0)
  expect expected.size == 1000
  expect expected.sum(cost => cost.bits) < 2000.0
}

test "when more is expected than the queue holds, the rest are surprises" {
  household = Household { tick: :second, device_by_kind: List.filled_by(101, kind => u32(kind)) }
  known = List.filled_by(100, n => Rule {
    trigger: :after(0),
    effect: u32(n + 1),
    earliest: n + 1,
    spread: 0,
  })

  events = List.filled_by(101, n => Event { time: n, kind: u32(n) })
  expect costs(household, known, events).count(cost => cost.rule is not none) == 32
  expect round_trip(household, events, known) == events
}

const day = 86_400
const morning_bell = Rule { trigger: :daily, effect: bell, earliest: 7 * 3600, spread: 0 }

test "a habit is expected once a day, and again after a holiday or a reset clock" {
  days = [500, 501, 501, 530, 3, 4]
  events = events_of([(500 * day, motion), (500 * day + 60, bell)])
    + days.map(number => Event { time: number * day + 7 * 3600, kind: bell })
  expect rules_that_expected([morning_bell], events) == [none, none, 0, 0, none, none, none, 0]
  expect round_trip(hall, events, [morning_bell]) == events
}

test "a habit that skips weekends costs under a bit, and produces nothing on them" {
  var events = List<Event>(), rng = random.new(2)
  for number in 0..700 {
    if number % 7 < 5 {
      events.push(Event { time: number * day + 7 * 3600, kind: bell })
    }

    events.push(Event { time: number * day + rng.between(8 * 3600, 20 * 3600), kind: motion })
  }

  expected = costs(hall, [morning_bell], events).filter(cost => cost.rule == 0)
  expect expected.size == 500 and expected.sum(cost => cost.bits) < 500.0
  expect round_trip(hall, events, [morning_bell]) == events
}

test "a habit costs under a bit, before or after a sure event that's due in the same second" {
  beat = Rule { trigger: :after(motion), effect: motion, earliest: 3600, spread: 0 }
  beats = List.filled_by(100 * 24, hour => Event { time: hour * 3600, kind: motion })
  bells = List.filled_by(100, number => Event { time: number * day + 7 * 3600, kind: bell })
  events = each(beats + bells, bells + beats).sorted_by(event => event.time)
  expected = costs(hall, [beat, morning_bell], events).filter(cost => cost.rule == 1)
  expect expected.size == 100 and expected.sum(cost => cost.bits) < 100.0
}

test "a habit is still named after a meter falls silent, and is soon cheap again" {
  var events = List<Event>()
  for number in 0..30 {
    for minute in 0..415 {
      events.push(Event { time: number * day + minute * 60, kind: motion })
    }

    events.push(Event { time: number * day + 7 * 3600, kind: bell })
  }

  expected = costs(hall, [morning_bell], events).filter(cost => cost.rule == 0)
  expect expected.size == 30 and expected[0].bits > 15.0
  expect expected[1..].sum(cost => cost.bits) < 4.0 * 29.0
  expect round_trip(hall, events, [morning_bell]) == events
}

type SmallKind = u32 where it < 3
data SmallRule { cause: SmallKind?, effect: SmallKind, earliest: u8, spread: u8 }

test "events read back the same under any rules, right or wrong" (
  small_rules: List<SmallRule>,
  steps: List<(i8, Bool, SmallKind)>,
  format: BlockFormat,
) {
  known = small_rules.first_items(rules.max_rules).map(rule => Rule {
    trigger: if rule.cause is some(cause) { :after(cause) } else { :daily },
    effect: rule.effect,
    earliest: rule.earliest,
    spread: rule.spread,
  })

  var events = List<Event>(), time = 1_000_000_000 - 1_000_000_000 % 1440
  for (gap, is_leap, kind) in steps {
    time += Int(gap) * if is_leap { 1440 } else { 1 }
    events.push(Event { time, kind })
  }

  expect round_trip(Household { ..hall, tick: :minute, format }, events, known) == events
}
