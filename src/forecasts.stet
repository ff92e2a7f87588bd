// Keeps track of what the rules expect next, and names an event as one of those expectations.
//
// The expectations are asked about in the order that they close: "is it this one?". A yes is
// followed by where in its window the event came. Each answer has odds of its own for the rule's
// situation, so a no for something that isn't due yet costs next to nothing.
import ./logs { Event, Kind }
import ./odds { Odds }
import ./queues { Expectation, Queue }
import ./range_coder { Coder, Damaged }
import ./rules { Rule }
import ./surprises { Surprises }

const situations = 16
const waits = 32

// A window is halved up to this many times with odds, and what's left is stored as it is.
const window_depth = 6

type RuleState {
  rule: Rule,
  outcomes: u8 = 0,  // a bit for each recent expectation that was met, with the latest lowest
  comes_true: [Odds; situations] = [Odds(); situations],
  is_next: [[Odds; waits]; situations] = [[Odds(); waits]; situations],
  is_next_broadly: [Odds; waits] = [Odds(); waits],
  halves: [Odds; 1 << window_depth] = [Odds(); 1 << window_depth],
}

pub type Forecast {
  states: List<RuleState>,
  rules_by_cause: List<List<Size>>,
  newest_rule_by_effect: List<Size>,
  queue: Queue = Queue(),
}

pub type Naming =
  | expected(rule: Size, kind: Kind, time: Int)
  // Something that's all but sure to come closes at the deadline, so the surprise is likely before
  // it.
  | surprise(deadline: Int)

pub fn Forecast.new(rules: [Rule], kind_count: Size) -> Forecast {
  var rules_by_cause = List.filled(kind_count, List<Size>())
  for index, rule in rules { rules_by_cause[rule.cause].push(index) }
  Forecast {
    states: rules.map(rule => RuleState { rule }),
    rules_by_cause,
    newest_rule_by_effect: List.filled(kind_count, 0),
  }
}

// Codes which expectation the event meets, and when, or else that it meets none.
pub fn Forecast.name<C: Coder>(edit self, edit coder: C, past: Surprises, event: Event) -> Naming {
  now = past.last.time
  var deadline = Int.max_value()
  for expectation in @queue.pending {
    situation = @situation(past, expectation)
    wait = wait_class(expectation, now, deadline)
    edit state = @states[expectation.rule]
    is_it = expectation.is_met_by(event) & (event.time >= now)
    if state.is_next[situation][wait].code_backed(
      edit state.is_next_broadly[wait],
      edit coder,
      is_it,
    ) {
      time = code_time(edit coder, edit state.halves, expectation, now, event.time)
      return :expected(expectation.rule, expectation.effect, time)
    }

    if state.comes_true[situation].is_sure() { deadline = min(deadline, expectation.closes) }
  }

  :surprise(deadline)
}

// Has to be called with every event, before `past` has seen it.
pub fn Forecast.observe(edit self, past: Surprises, event: Event) {
  for expectation in @queue.pending {
    if not queues.is_ended(expectation, event) { continue }
    was_met = expectation.is_met_by(event)
    situation = @situation(past, expectation)
    edit state = @states[expectation.rule]
    state.comes_true[situation].learn(was_met)
    if not past.is_redundant(expectation.effect) {
      state.outcomes = (state.outcomes <<% 1) | u8(was_met)
    }
  }

  @queue.settle(event)
  for index in @rules_by_cause[event.kind] {
    rule = @states[index].rule
    opens = event.time + rule.earliest
    @queue.add(Expectation { rule: index, effect: rule.effect, opens, closes: opens + rule.spread })
    @newest_rule_by_effect[rule.effect] = index
  }
}

// Sums up what bears on whether an expectation will come true. A light that's on won't come on, and
// one that has two sensors goes off after the later of them.
inline fn Forecast.situation(self, past: Surprises, expectation: Expectation) -> Int {
  is_superseded = @newest_rule_by_effect[expectation.effect] != expectation.rule
  lately = Int(@states[expectation.rule].outcomes & 3)
  lately + 4 * Int(past.is_redundant(expectation.effect)) + 8 * Int(is_superseded)
}

// Sums up how likely it is that something else comes first: by the quarter of the window that we're
// in, or else by how far off it is.
inline fn wait_class(expectation: Expectation, now: Int, deadline: Int) -> Int {
  if expectation.opens > deadline { return waits - 1 }
  if expectation.opens > now {
    return min(3 + u64(expectation.opens - now).bit_width(), waits - 2)
  }

  4 * (now - expectation.opens) / (expectation.closes - expectation.opens + 1)
}

// Codes a time in the expectation's window. A half that's past, or outside it, isn't asked about.
fn code_time<C: Coder>(
  edit coder: C,
  edit halves: [Odds],
  expectation: Expectation,
  now: Int,
  time: Int,
) -> Int {
  claim if succeeds {
    expectation.opens <= result <= expectation.closes and result >= now
  }

  width = u64(expectation.closes - expectation.opens).bit_width()
  trailing_bits = max(width - window_depth, 0)
  var start = expectation.opens, node = 1
  for bit in reverse trailing_bits..width {
    middle = start + (1 << bit)
    is_later = middle <= now
      or (middle <= expectation.closes and halves[node].code(edit coder, time >= middle))
    start += Int(is_later) << bit
    node = 2 * node + Int(is_later)
  }

  coded = start + coder.bits(trailing_bits, time - start)
  if coded < now or coded > expectation.closes { fail Damaged {} }
  coded
}
