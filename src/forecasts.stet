// Keeps track of what the rules expect next, and names an event as one of those expectations.
//
// The pairings are asked about in the order that they close, and then the habits: "is it this
// one?". A yes is followed by where in its window the event came. Each answer has odds of its own
// for the rule's situation, so a no for something that isn't due yet costs next to nothing.
import ./logs { Event, Kind }
import ./odds { Odds }
import ./queues { Expectation, Queue }
import ./range_coder { Coder, Damaged }
import ./rules { Rule }
import ./surprises { Surprises }

const situations = 16
const waits = 32

// Of the habits whose windows haven't opened, only the next few are asked about.
const habits_ahead = 3

// A window is halved up to this many times with odds, and what's left is stored as it is.
const window_depth = 6

type RuleState {
  rule: Rule,
  outcomes: u8 = 0,  // a bit for each recent expectation that was met, with the latest lowest
  comes_true: [Odds; situations] = [Odds(); situations],
  is_next: [[Odds; waits]; situations] = [[Odds(); waits]; situations],
  is_next_broadly: [Odds; waits] = [Odds(); waits],
  halves: [Odds; 1 << window_depth] = [Odds(); 1 << window_depth],
}

pub type Forecast {
  day: Int,  // in ticks
  states: List<RuleState>,
  rules_by_cause: List<List<Size>>,
  newest_rule_by_effect: List<Size>,
  queue: Queue = Queue(),   // what the pairings expect
  agenda: Queue = Queue(),  // the next turn of each habit
}

pub type Naming =
  | expected(rule: Size, kind: Kind, time: Int)
  // Something that's all but sure to come closes at the deadline, so the surprise is likely before
  // it.
  | surprise(deadline: Int)

pub fn Forecast.new(rules: [Rule], kind_count: Size, day: Int) -> Forecast {
  var rules_by_cause = List.filled(kind_count, List<Size>())
  for index, rule in rules {
    if rule.trigger is :after(cause) { rules_by_cause[cause].push(index) }
  }

  var forecast = Forecast {
    day,
    states: rules.map(rule => RuleState { rule }),
    rules_by_cause,
    newest_rule_by_effect: List.filled(kind_count, 0),
  }

  forecast.schedule_all_habits(0)
  forecast
}

// Codes which expectation the event meets, and when, or else that it meets none.
pub fn Forecast.name<C: Coder>(edit self, edit coder: C, past: Surprises, event: Event) -> Naming {
  // Whatever a decoder reads, an expected event is one that was pending, and is inside its window.
  claim if succeeds and result is :expected(_, kind, time) {
    (any each in old @queue.pending { allows(each, kind, time) })
      or (any each in old @agenda.pending { allows(each, kind, time) })
  }

  var deadline = Int.max_value()
  for index in 0..@queue.pending.size {
    if @ask(edit coder, past, @queue.pending[index], event, edit deadline) is some(naming) {
      return naming
    }
  }

  for index in 0..@agenda.pending.size {
    habit = @agenda.pending[index]
    if index >= habits_ahead and habit.opens > past.last.time { continue }
    if @ask(edit coder, past, habit, event, edit deadline) is some(naming) { return naming }
  }

  :surprise(deadline)
}

spec fn allows(expectation: Expectation, kind: Kind, time: Int) -> Bool {
  kind == expectation.effect and expectation.opens <= time <= expectation.closes
}

inline fn Forecast.ask<C: Coder>(
  edit self,
  edit coder: C,
  past: Surprises,
  expectation: Expectation,
  event: Event,
  edit deadline: Int,
) -> Naming? {
  now = past.last.time
  situation = @situation(past, expectation)
  wait = wait_class(expectation, now, deadline)
  edit state = @states[expectation.rule]
  edit broad = state.is_next_broadly[wait]
  is_met = expectation.is_met_by(event) & (event.time >= now)
  if state.is_next[situation][wait].code_backed(edit broad, edit coder, is_met) {
    time = code_time(edit coder, edit state.halves, expectation, now, event.time)
    return :expected(expectation.rule, expectation.effect, time)
  }

  if state.comes_true[situation].is_sure() { deadline = min(deadline, expectation.closes) }
  none
}

// Has to be called with every event, before `past` has seen it.
pub fn Forecast.observe(edit self, past: Surprises, event: Event) {
  for index in 0..@queue.pending.size {
    expectation = @queue.pending[index]
    if queues.is_ended(expectation, event) { @learn_outcome(past, expectation, event) }
  }

  @queue.settle(event)
  for index in 0..@rules_by_cause[event.kind].size {
    rule = @rules_by_cause[event.kind][index]
    @queue.add(@expectation_from(rule, event.time))
    @newest_rule_by_effect[@states[rule].rule.effect] = rule
  }

  // The clock was reset, or the last time was wrong.
  if event.time < past.last.time - @day { @schedule_all_habits(event.time) }

  // A habit isn't ended by its effect at another time of day.
  while @agenda.pending.find_where(each => each.closes < event.time or each.is_met_by(event))
      is some(index) {
    habit = @agenda.pending[index]
    @learn_outcome(past, habit, event)
    @schedule_habit(habit.rule, max(event.time, habit.closes + 1))
  }
}

fn Forecast.learn_outcome(edit self, past: Surprises, expectation: Expectation, event: Event) {
  was_met = expectation.is_met_by(event)
  situation = @situation(past, expectation)
  edit state = @states[expectation.rule]
  state.comes_true[situation].learn(was_met)
  if state.rule.trigger is :daily or not past.is_redundant(expectation.effect) {
    state.outcomes = (state.outcomes <<% 1) | u8(was_met)
  }
}

fn Forecast.expectation_from(self, index: Size, trigger_time: Int) -> Expectation {
  rule = @states[index].rule
  opens = trigger_time + rule.earliest
  Expectation { rule: index, effect: rule.effect, opens, closes: opens + rule.spread }
}

// Schedules a habit's first turn that closes at or after the time.
fn Forecast.schedule_habit(edit self, index: Size, time: Int) {
  days = (time - @expectation_from(index, 0).closes).ceil_div(@day)
  @agenda.add(@expectation_from(index, days * @day))
}

fn Forecast.schedule_all_habits(edit self, time: Int) {
  for index in 0..@states.size {
    if @states[index].rule.trigger is :daily { @schedule_habit(index, time) }
  }
}

// Sums up what bears on whether an expectation will come true. A light that's on won't come on, one
// that has two sensors goes off after the later of them, and an alarm rings as it did a week ago.
inline fn Forecast.situation(self, past: Surprises, expectation: Expectation) -> Int {
  outcomes = Int(@states[expectation.rule].outcomes)
  circumstance = match @states[expectation.rule].rule.trigger {
    :after(_) => Int(@newest_rule_by_effect[expectation.effect] == expectation.rule)
    :daily => (outcomes >> 6) & 1
  }

  (outcomes & 3) + 4 * Int(past.is_redundant(expectation.effect)) + 8 * circumstance
}

// Sums up how likely it is that something else comes first: by the quarter of the window that we're
// in, or else by how far off it is.
inline fn wait_class(expectation: Expectation, now: Int, deadline: Int) -> Int {
  if expectation.opens > deadline { return waits - 1 }
  if expectation.opens > now {
    return min(3 + u64(expectation.opens - now).bit_width(), waits - 2)
  }

  4 * (now - expectation.opens) / (expectation.closes - expectation.opens + 1)
}

// Codes a time in the expectation's window. A half that's past, or outside it, isn't asked about.
fn code_time<C: Coder>(
  edit coder: C,
  edit halves: [Odds],
  expectation: Expectation,
  now: Int,
  time: Int,
) -> Int {
  claim if succeeds {
    expectation.opens <= result <= expectation.closes and result >= now
  }

  width = u64(expectation.closes - expectation.opens).bit_width()
  trailing_bits = max(width - window_depth, 0)
  var start = expectation.opens, node = 1
  for bit in reverse trailing_bits..width {
    middle = start + (1 << bit)
    is_later = middle <= now
      or (middle <= expectation.closes and halves[node].code(edit coder, time >= middle))
    start += Int(is_later) << bit
    node = 2 * node + Int(is_later)
  }

  coded = start + coder.bits(trailing_bits, time - start)
  if coded < now or coded > expectation.closes { fail Damaged {} }
  coded
}
