// Names an event as one of the pending expectations.
//
// They're asked about in the order that they close: "is it this one?". A yes is followed by where
// in its window the event came. Each answer has odds of its own for the rule's situation, so a no
// for something that isn't due yet costs next to nothing.
import ./formats { BlockFormat }
import ./logs { Event, Kind, Ticks }
import ./odds { Odds }
import ./outlooks { Outlook }
import ./queues { Expectation }
import ./range_coder { Coder, Damaged }
import ./rules { Rule }
import ./surprises { Surprises }

const situations = 16
const waits = 32

// Of the habits whose windows haven't opened, only the next few are asked about.
const habits_ahead = 3

// The chance that's given to something far off. It's asked about at each of a meter's readings, and
// odds that had to learn to say no would cost more than a habit saves.
const far_off_chance = 1

// A window is halved up to this many times with odds, and what's left is stored as it is.
const window_depth = 6

type RuleState {
  outcomes: u8 = 0,  // a bit for each recent expectation that was met, with the latest lowest
  comes_true: [Odds; situations] = [Odds(); situations],
  is_next: [[Odds; waits]; situations] = [[Odds(); waits]; situations],
  is_next_broadly: [Odds; waits] = [Odds(); waits],
  halves: [Odds; 1 << window_depth] = [Odds(); 1 << window_depth],
}

pub type Forecast {
  pub readonly outlook: Outlook,
  format: BlockFormat,
  states: List<RuleState>,
  newest_rule_by_effect: List<Size>,
}
  claim @states.size == @outlook.rules.size
    and @newest_rule_by_effect.size == @outlook.rules_by_cause.size
  claim every rule in @outlook.rules { rule.effect < @newest_rule_by_effect.size }

// Whether it has seen the same household's events, up to the same time.
pub spec fn Forecast.follows(self, past: Surprises) -> Bool {
  past.kind_count() == @outlook.rules_by_cause.size and @outlook.is_open_at(past.last.time)
}

// Whether the numbers in an expectation are in range, at a time when it hasn't closed.
spec fn is_open(expectation: Expectation, now: Ticks) -> Bool {
  -(1 << 55) < expectation.opens <= expectation.closes < 1 << 55 and now <= expectation.closes
}

pub type Naming =
  | expected(rule: Size, kind: Kind, time: Int)
  // Something that's all but sure to come closes at the deadline, so the surprise is likely before
  // it.
  | surprise(deadline: Int)

pub fn Forecast.new(
  rules: [Rule],
  kind_count: Size,
  day: logs.TicksPerDay,
  format: BlockFormat,
) -> Forecast {
  proved require every rule in rules { rule.fits(kind_count, day) }
  claim never panics
  claim result.outlook.rules == rules and result.outlook.day == day and result.outlook.seen == []
  claim result.outlook.rules_by_cause.size == kind_count and result.outlook.is_open_at(0)

  Forecast {
    outlook: Outlook(rules, kind_count, day),
    format,
    states: List.filled(rules.size, RuleState {}),
    newest_rule_by_effect: List.filled(kind_count, 0),
  }
}

// Codes which expectation the event meets, and when, or else that it meets none.
pub fn Forecast.name<C: Coder>(edit self, edit coder: C, past: Surprises, event: Event) -> Naming {
  proved require @follows(past)
  claim never panics
  claim if succeeds and result is :surprise(deadline) { deadline >= past.last.time }

  // Whatever a decoder reads, an expected event is one that was pending, and is inside its window.
  claim if succeeds and result is :expected(_, kind, time) {
    (any each in old @outlook.queue.pending { allows(each, kind, time) })
      or (any each in old @outlook.agenda.pending { allows(each, kind, time) })
  }

  // So the rule that it's named by does expect it, after the events so far.
  claim if succeeds and result is :expected(index, kind, time) {
    @outlook.rules.get(index) is some(rule)
      and outlooks.expects(rule, @outlook.day, @outlook.seen, kind, time)
  }

  // A writer only names the true event, and always does if a pending pairing expects it.
  claim if C.is_writer {
    succeeds and match result {
      :expected(_, kind, time) => kind == event.kind and time == event.time
      :surprise(_) => event.time < past.last.time
        or not @outlook.queue.pending.any(each => allows(each, event.kind, event.time))
    }
  }

  claim identical(@outlook, old @outlook)

  // These count the pairings and the habits that have had their turn.
  var pairings = 0, habits = 0, deadline = Int.max_value()
  while pairings + habits < @outlook.queue.pending.size + @outlook.agenda.pending.size {
    invariant 0 <= pairings <= @outlook.queue.pending.size
      and 0 <= habits <= @outlook.agenda.pending.size

    // So an event is only a surprise once every pairing has been asked about.
    invariant if C.is_writer and event.time >= past.last.time {
      every asked in 0..pairings { not @outlook.queue.pending[asked].is_met_by(event) }
    }

    is_habit = @is_habit_next(pairings, habits)
    next = if is_habit { @outlook.agenda.pending[habits] } else { @outlook.queue.pending[pairings] }
    if is_habit { habits += 1 } else { pairings += 1 }
    if is_habit and habits > habits_ahead and next.opens > past.last.time { continue }
    if @ask(edit coder, past, next, event, edit deadline) is some(naming) { return naming }
  }

  :surprise(deadline)
}

// A habit goes first in a tie. It can learn that a meter's reading comes just before it, but a rule
// for that reading can't learn which minute of the day the habit comes first in.
inline fn Forecast.is_habit_next(self, pairings: Size, habits: Size) -> Bool {
  pairing = @outlook.queue.pending.get(pairings) else return true
  habit = @outlook.agenda.pending.get(habits) else return false
  @format.mixes_in_habits and habit.closes <= pairing.closes
}

spec fn allows(expectation: Expectation, kind: Kind, time: Int) -> Bool {
  kind == expectation.effect and expectation.opens <= time <= expectation.closes
}

inline fn Forecast.ask<C: Coder>(
  edit self,
  edit coder: C,
  past: Surprises,
  expectation: Expectation,
  event: Event,
  edit deadline: Int,
) -> Naming? {
  proved require @follows(past)
  proved require @outlook.queue.pending.has(expectation) or @outlook.agenda.pending.has(expectation)
  claim never panics
  claim identical(@outlook, old @outlook)
  claim if old deadline >= past.last.time { deadline >= past.last.time }
  claim if succeeds and result is some(:expected(index, kind, time)) {
    @outlook.rules.get(index) is some(rule)
      and outlooks.expects(rule, @outlook.day, @outlook.seen, kind, time)
  }

  claim if succeeds and result is some(naming) {
    naming is :expected(rule, kind, time)
      and rule == expectation.rule
      and allows(expectation, kind, time)
      and if C.is_writer { time == event.time }
  }

  claim if C.is_writer {
    succeeds
      and (result is not none) == (expectation.is_met_by(event) and event.time >= past.last.time)
  }

  now = past.last.time
  prove is_open(expectation, now) and @knows(past, expectation)
  situation = @situation(past, expectation)
  wait = wait_class(expectation, now, deadline)
  edit state = @states[expectation.rule]
  edit broad = state.is_next_broadly[wait]
  is_met = expectation.is_met_by(event) and event.time >= now
  is_next = if @format.discounts_far_off and past.is_far_off(expectation.opens) {
    coder.answer(far_off_chance, is_met)
  } else {
    state.is_next[situation][wait].code_backed(edit broad, edit coder, is_met)
  }

  if is_next {
    time = code_time(edit coder, edit state.halves, expectation, now, event.time)
    proof @outlook.pending_is_expected(expectation, time)
    return :expected(expectation.rule, expectation.effect, time)
  }

  if state.comes_true[situation].is_sure() { deadline = min(deadline, expectation.closes) }
  none
}

// Has to be called with every event, before `past` has seen it.
pub fn Forecast.observe(edit self, past: Surprises, event: Event) {
  proved require @follows(past) and event.kind < past.kind_count()
  claim never panics
  claim @outlook.is_open_at(event.time) and @outlook.rules_by_cause.size == past.kind_count()
  claim @outlook.seen == old @outlook.seen + [event]
  claim @outlook.rules == old @outlook.rules and @outlook.day == old @outlook.day

  for index in 0..@outlook.queue.pending.size {
    expectation = @outlook.queue.pending[index]
    if queues.is_ended(expectation, event) { @learn_outcome(past, expectation, event) }
  }

  @outlook.observe(event)
  for rule in @outlook.rules_by_cause[event.kind] {
    @newest_rule_by_effect[@outlook.rules[rule].effect] = rule
  }

  // The clock was reset, or the last time was wrong.
  if event.time < past.last.time - @outlook.day { @outlook.restart_habits(event.time) }

  while @outlook.end_turn(event) is some(turn) {
    decreases @outlook.agenda.backlog(event.time)

    @learn_outcome(past, turn, event)
  }
}

fn Forecast.learn_outcome(edit self, past: Surprises, expectation: Expectation, event: Event) {
  proved require @knows(past, expectation)
  claim never panics
  claim identical(@outlook, old @outlook)

  was_met = expectation.is_met_by(event)
  situation = @situation(past, expectation)
  edit state = @states[expectation.rule]
  state.comes_true[situation].learn(was_met)
  if @outlook.rules[expectation.rule].trigger is :daily
      or not past.is_redundant(expectation.effect) {
    state.outcomes = (state.outcomes <<% 1) | u8(was_met)
  }
}

spec fn Forecast.knows(self, past: Surprises, expectation: Expectation) -> Bool {
  expectation.rule < @states.size
    and expectation.effect < @newest_rule_by_effect.size
    and past.kind_count() == @newest_rule_by_effect.size
}

// Sums up what bears on whether an expectation will come true. A light that's on won't come on, one
// that has two sensors goes off after the later of them, and an alarm rings as it did a week ago.
inline fn Forecast.situation(self, past: Surprises, expectation: Expectation) -> Int {
  outcomes = Int(@states[expectation.rule].outcomes)
  circumstance = match @outlook.rules[expectation.rule].trigger {
    :after(_) => Int(@newest_rule_by_effect[expectation.effect] == expectation.rule)
    :daily => (outcomes >> 6) & 1
  }

  (outcomes & 3) + 4 * Int(past.is_redundant(expectation.effect)) + 8 * circumstance
}

// Sums up how likely it is that something else comes first: by the quarter of the window that we're
// in, or else by how far off it is.
inline fn wait_class(expectation: Expectation, now: Int, deadline: Int) -> Int {
  if expectation.opens > deadline { return waits - 1 }
  if expectation.opens > now {
    return min(3 + u64(expectation.opens - now).bit_width(), waits - 2)
  }

  4 * (now - expectation.opens) / (expectation.closes - expectation.opens + 1)
}

// Codes a time in the expectation's window. A half that's past, or outside it, isn't asked about.
fn code_time<C: Coder>(
  edit coder: C,
  edit halves: [Odds],
  expectation: Expectation,
  now: Ticks,
  time: Ticks,
) -> Int {
  proved require is_open(expectation, now) and halves.size == 1 << window_depth
  claim never panics
  claim if C.is_writer and max(now, expectation.opens) <= time <= expectation.closes {
    succeeds and result == time
  }

  claim if succeeds {
    expectation.opens <= result <= expectation.closes and result >= now
  }

  width = u64(expectation.closes - expectation.opens).bit_width()
  trailing_bits = max(width - window_depth, 0)
  var start = expectation.opens, node = 1
  for bit in reverse trailing_bits..width {
    invariant 1 << (width - bit) <= node < 2 << (width - bit)
    invariant expectation.opens <= start <= expectation.closes
    invariant if C.is_writer and max(now, expectation.opens) <= time <= expectation.closes {
      start <= time < start + (1 << bit)
    }

    middle = start + (1 << bit)
    is_later = middle <= now
      or (middle <= expectation.closes and halves[node].code(edit coder, time >= middle))
    start += Int(is_later) << bit
    node = 2 * node + Int(is_later)
  }

  coded = start + coder.bits(trailing_bits, time - start)
  if coded < now or coded > expectation.closes { fail Damaged {} }
  coded
}
