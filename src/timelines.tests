import ./generated

fn round_trip(household: Household, events: [Event]) -> List<Event> {
  decode(household, encode(household, events), events.size)
}

test "events read back the same" (lines: List<generated.Line>) {
  log = logs.parse(generated.log_text(lines))
  expect round_trip(Household.of(log.wording), log.events) == log.events
}

test "the longest gaps read back, in both directions" {
  household = Household { tick: each(Tick.all), device_by_kind: [0] }
  events = [0, household.tick.latest_time(), 0, 0].map(time => Event { time, kind: 0 })
  expect round_trip(household, events) == events
}

test "there can be more devices and values than have odds of their own" {
  devices = each(255, 256, 257, 700)
  household = Household {
    tick: :second,
    device_by_kind: List.filled_by(1000, kind => u32(min(kind, devices - 1))),
  }

  events = List.filled_by(2000, index => Event { time: index, kind: u32(index * 7 % 1000) })
  expect round_trip(household, events) == events
}
