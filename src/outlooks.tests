const day = 1440

type SmallKind = u32 where it < 3
data Pairing { cause: SmallKind, effect: SmallKind, earliest: u8, spread: u8 }

// Looks back through the events for the pairing's last cause.
fn window_after(events: [Event], pairing: Pairing) -> (Int, Int)? {
  cause = try events.find_last_where(event => event.kind == pairing.cause)
  opens = events[cause].time + pairing.earliest
  closes = opens + pairing.spread
  is_over = events[cause + 1..].any(event => event.kind == pairing.effect or event.time > closes)
  if is_over { none } else { (opens, closes) }
}

test "what's pending is what looking back through the events finds" (
  drawn: List<Pairing>,
  steps: List<(i8, SmallKind)>,
) {
  pairings = drawn.first_items(32)
  known = pairings.map(each => Rule {
    trigger: :after(each.cause),
    effect: each.effect,
    earliest: each.earliest,
    spread: each.spread,
  })

  var outlook = Outlook(known, 3, day), events = List<Event>(), time = 1_000_000
  for (gap, kind) in steps {
    time += gap
    events.push(Event { time, kind })
    outlook.observe(Event { time, kind })
    for index, pairing in pairings {
      pending = outlook.queue.pending.filter(each => each.rule == index)
      expect pending.map(each => (each.opens, each.closes)).first() == window_after(events, pairing)
    }
  }
}

test "all of 32 habits are pending, each at its next turn" {
  habits = List.filled_by(32, n => Rule { trigger: :daily, effect: 0, earliest: n * 40, spread: 5 })
  var outlook = Outlook(habits, 2, day)
  while outlook.end_turn(Event { time: 900 * day + 85, kind: 1 }) is not none {}
  expect outlook.agenda.pending.map(turn => turn.opens - 900 * day)
    == List.filled_by(30, n => (n + 2) * 40) + [day, day + 40]
}
