import random

const motion: u32 = 0
const light_off: u32 = 1

fn household_of(kinds: Size) -> Household {
  Household { tick: :second, device_by_kind: List.filled_by(kinds, kind => u32(kind)) }
}

// Bursts of motion, each followed by the light going off, among `noise` other events an hour.
fn hall_log(noise: Size, jitter: Size = 0) -> List<Event> {
  var events = List<Event>(), rng = random.new(7)
  for hour in 0..200 {
    var time = hour * 3600 + rng.below(2000)
    for _ in 0..=rng.below(4) {
      time += rng.between(1, 100)
      events.push(Event { time, kind: motion })
    }

    events.push(Event { time: time + 120 + rng.between(-jitter, jitter), kind: light_off })
    for _ in 0..noise {
      events.push(Event { time: time + rng.below(120), kind: u32(2 + rng.below(50)) })
    }
  }

  events.sorted_by(event => event.time)
}

test "the light's timer is found, however many unrelated events come between" {
  proposed = propose(household_of(52), hall_log(noise: each(1, 5, 60)))
  expect proposed.has(Rule { trigger: :after(motion), effect: light_off, earliest: 120, spread: 0 })
}

test "a timer that varies gets a window that covers it" {
  proposed = propose(household_of(52), hall_log(noise: 3, jitter: 2))
  expect proposed.has(Rule { trigger: :after(motion), effect: light_off, earliest: 118, spread: 4 })
}

test "a light with two sensors gets a pairing for each" {
  var events = hall_log(noise: 3), rng = random.new(8)
  for edit event in events {
    if event.kind == motion and rng.chance(0.5) { event.kind = 52 }
  }

  proposed = propose(household_of(53), events)
  expect proposed.has(Rule {
    trigger: :after(each(motion, 52)),
    effect: light_off,
    earliest: 120,
    spread: 0,
  })
}

test "a daily habit is found, even one that straddles midnight" {
  usual = each(7 * 3600, 86_400)
  var events = List<Event>(), rng = random.new(9)
  for day in 0..100 {
    events.push(Event { time: day * 86_400 + usual + rng.between(-2, 2), kind: 1 })
    for _ in 0..5 {
      events.push(Event { time: day * 86_400 + rng.below(86_400), kind: 0 })
    }
  }

  proposed = propose(household_of(2), events.sorted_by(event => event.time))
  expect proposed.has(Rule { trigger: :daily, effect: 1, earliest: usual - 2, spread: 4 })
}

// Takes each device's number of values and how often each comes, with the commonest first.
fn searched_among(devices: [(Size, Size)]) -> List<Int> {
  var device_by_kind = List<u32>(), by_kind = List<List<Occurrence>>()
  for device, (values, count) in devices {
    device_by_kind.grow_by(values, u32(device))
    by_kind.grow_by(values, List.filled(count, Occurrence { index: 0, time: 0, bits: 0.0 }))
  }

  kinds_to_search(Household { tick: :second, device_by_kind }, by_kind)
}

test "beside a meter, both values of 127 other devices are searched" {
  searched = searched_among([(1000, 9)] + List.filled(127, (2, 4)))
  expect searched == List.filled_by(256, kind => kind) + List.filled_by(254, kind => 1000 + kind)
}

test "rare devices don't keep a common one's values from being searched" {
  searched = searched_among([(20, 9)] + List.filled(1000, (1, each(3, 4))))
  expect searched[..20] == List.filled_by(20, kind => kind) and searched.size <= 512
}

test "the fullest window is as full as any" (ticks: List<u8>, width: u8) {
  delays = ticks.sorted().map(each => Delay { ticks: each, occurrence: 0, bits: 0.0 })
  (first, end) = fullest_window(delays, Int(width) + 1)
  expect first == end or delays[end - 1].ticks - delays[first].ticks <= width
  for low in ticks {
    expect ticks.count(each => low <= each <= Int(low) + width) <= end - first
  }
}

test "nothing is proposed for events that have nothing to do with each other" {
  var events = List<Event>(), rng = random.new(4), time = 0
  for _ in 0..20_000 {
    while not rng.chance(0.1) { time += 1 }
    events.push(Event { time, kind: u32(rng.below(30)) })
  }

  expect propose(household_of(30), events) == []
}
