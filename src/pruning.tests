import random

const hall = Household { tick: :second, device_by_kind: [0, 1, 2] }
const timer = Rule { trigger: :after(0), effect: 1, earliest: 120, spread: 0 }

// Each hour has a motion, a bell soon after, and the light going off two minutes after the motion.
fn hall_log(hours: Size) -> List<Event> {
  var events = List<Event>(), rng = random.new(3)
  for hour in 0..hours {
    start = hour * 3600 + rng.below(3000)
    events.push(Event { time: start, kind: 0 })
    events.push(Event { time: start + rng.below(120), kind: 2 })
    events.push(Event { time: start + 120, kind: 1 })
  }

  events
}

test "a true pairing is kept, and one that never comes true isn't" {
  wrong = Rule { trigger: :after(1), effect: 2, earliest: 5, spread: 0 }
  expect keep_what_pays(hall, each([timer, wrong], [wrong, timer]), hall_log(100)) == [timer]
}

test "a true pairing isn't kept if it comes up too seldom to pay for itself" {
  expect keep_what_pays(hall, [timer], hall_log(1)) == []
}

test "of pairings that explain the same events, just one is kept" {
  expect keep_what_pays(hall, [timer, timer, timer], hall_log(100)) == [timer]
}

test "nothing is learned from events that have nothing to do with each other" {
  var events = List<Event>(), rng = random.new(4), time = 0
  for _ in 0..5000 {
    time += 1
    while not rng.chance(0.02) { time += 1 }
    events.push(Event { time, kind: u32(rng.below(3)) })
  }

  expect keep_what_pays(hall, [timer], events) == []
}
