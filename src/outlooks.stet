// Works out what the rules expect next, from the events so far.
import ./logs { Event, Kind, Ticks }
import ./queues { Expectation, Queue }
import ./rules { Rule }
import ./stamps

pub type Outlook {
  pub readonly day: logs.TicksPerDay,
  pub readonly rules: List<Rule>,
  pub readonly rules_by_cause: List<List<Size>>,
  pub readonly queue: Queue,   // what the pairings expect
  pub readonly agenda: Queue,  // the next turn of each habit
  pub readonly seen: ProofOnly<List<Event>>,
}
  claim is_indexed(@rules, @rules_by_cause)
  // Nothing is pending but what a pairing is still waiting for, and the turns of habits.
  claim every each in @queue.pending { is_awaited(each, @rules, @seen) }
  claim every each in @agenda.pending { is_a_turn(each, @rules, @day) }
  // Each habit has a turn pending, unless there's no room for it.
  claim @agenda.is_full()
    or every index, rule in @rules { rule.trigger is :after(_) or @agenda.has_rule(index) }

// Returns when a pairing's wait began, or none if it isn't waiting. Each cause starts the wait
// again, and it's ended by the effect, or by an event that comes after its window.
pub spec fn waiting_since(rule: Rule, events: [Event]) -> Ticks? {
  claim result is none or rule.trigger is :after(_)

  last = try events.last()
  if rule.trigger == :after(last.kind) { return last.time }
  since = try waiting_since(rule, events[..events.size - 1])
  if last.kind == rule.effect or last.time > since + rule.earliest + rule.spread {
    none
  } else {
    since
  }
}

spec fn is_awaited(expectation: Expectation, rules: [Rule], events: [Event]) -> Bool {
  rules.get(expectation.rule) is some(rule)
    and waiting_since(rule, events) is some(since)
    and counts_from(expectation, rule, since)
}

spec fn is_a_turn(expectation: Expectation, rules: [Rule], day: logs.TicksPerDay) -> Bool {
  rules.get(expectation.rule) is some(rule)
    and rule.trigger is :daily
    and counts_from(expectation, rule, expectation.opens - rule.earliest)
    and (expectation.opens - rule.earliest).floor_mod(day) == 0
    and 0 <= expectation.closes <= latest_turn + day
}

spec fn counts_from(expectation: Expectation, rule: Rule, time: Int) -> Bool {
  expectation.effect == rule.effect
    and expectation.opens == time + rule.earliest
    and expectation.closes == expectation.opens + rule.spread
}

spec fn is_indexed(rules: [Rule], rules_by_cause: [List<Size>]) -> Bool {
  (every index, rule in rules {
    if rule.trigger is :after(cause) {
      cause < rules_by_cause.size and rules_by_cause[cause].has(index)
    }
  })
    and every kind, indexes in rules_by_cause {
      every index in indexes {
        index < rules.size and rules[index].trigger is :after(cause) and cause == kind
      }
    }
}

pub spec fn Outlook.is_open_at(self, time: Int) -> Bool {
  (every each in @queue.pending { each.closes >= time })
    and every each in @agenda.pending { each.closes >= time }
}

// A habit is moved on past a window that opens by the last time that a log can have.
const latest_turn = 2 * stamps.max_millis + 1

pub fn Outlook.new(rules: [Rule], kind_count: Size, day: logs.TicksPerDay) -> Outlook {
  proved require every rule in rules { rule.fits(kind_count, day) }
  claim never panics
  claim result.rules == rules and result.day == day and result.rules_by_cause.size == kind_count
  claim result.seen == [] and result.queue.pending == [] and result.is_open_at(0)

  var rules_by_cause = List.filled(kind_count, List<Size>())
  for index, rule in rules {
    if rule.trigger is :after(cause) { rules_by_cause[cause].push(index) }
  }

  var agenda = Queue()
  schedule_habits(edit agenda, rules, day, 0)
  Outlook { day, rules, rules_by_cause, queue: Queue(), agenda, seen: proof_only([]) }
}

// Ends the waits that the event ends, and starts those that it's the cause of.
pub fn Outlook.observe(edit self, event: Event) {
  require event.kind < @rules_by_cause.size
  claim never panics
  claim identical(self, Outlook { ..old self, queue: @queue, seen: @seen })
  claim @seen == old @seen + [event]

  // Unless the queue is full, each wait that the event starts is pending, and so is each that it
  // didn't end.
  claim @queue.is_full() or every index, rule in @rules {
    if rule.trigger == :after(event.kind) { @queue.has_rule(index) }
  }

  claim @queue.is_full() or every each in old @queue.pending {
    queues.is_ended(each, event) or @queue.has_rule(each.rule)
  }

  claim every each in @queue.pending { each.closes >= event.time }

  @queue.settle(event)
  spec seen = @seen + [event]
  spec started = @rules_by_cause[event.kind]
  for done, index in @rules_by_cause[event.kind] {
    invariant every each in @queue.pending {
      each.closes >= event.time
        and (is_awaited(each, @rules, seen) or started[done..].has(each.rule))
    }

    invariant @queue.is_full() or every each in started[..done] { @queue.has_rule(each) }
    invariant @queue.is_full() or every each in old @queue.pending {
      queues.is_ended(each, event) or @queue.has_rule(each.rule)
    }

    @queue.add(expectation_from(@rules[index], index, event.time))
  }

  @seen = proof_only(seen)
}

// Moves each habit to its first turn that closes at or after the time.
pub fn Outlook.restart_habits(edit self, time: Ticks) {
  claim never panics
  claim identical(self, Outlook { ..old self, agenda: @agenda })
  claim every each in @agenda.pending { time <= each.closes < time + @day }

  schedule_habits(edit @agenda, @rules, @day, time)
}

// Returns a habit's turn that the event met or came too late for, and moves that habit on. A habit
// isn't ended by its effect at another time of day.
pub fn Outlook.end_turn(edit self, event: Event) -> Expectation? {
  claim never panics
  claim identical(self, Outlook { ..old self, agenda: @agenda })
  claim match result {
    some(turn) =>
      (old @agenda.pending).has(turn) and (turn.closes < event.time or turn.is_met_by(event))
    none => @agenda.pending == old @agenda.pending
      and every each in @agenda.pending { each.closes >= event.time and not each.is_met_by(event) }
  }

  claim if result is not none {
    @agenda.backlog(event.time) < (old @agenda).backlog(event.time)
  }

  // It moves to its very next turn that isn't past.
  claim if result is some(turn) {
    any next in @agenda.pending {
      next.rule == turn.rule and 0 <= next.closes - max(event.time, turn.closes + 1) < @day
    }
  }

  at = try @agenda.pending.find_where(each => each.closes < event.time or each.is_met_by(event))
  turn = @agenda.pending[at]
  @agenda.add(next_turn(@rules[turn.rule], turn.rule, @day, max(event.time, turn.closes + 1)))
  turn
}

fn schedule_habits(edit agenda: Queue, rules: [Rule], day: logs.TicksPerDay, time: Ticks) {
  proved require every each in agenda.pending { is_a_turn(each, rules, day) }
  claim every each in agenda.pending {
    is_a_turn(each, rules, day) and time <= each.closes < time + day
  }

  claim never panics
  claim agenda.is_full()
    or every index, rule in rules { rule.trigger is :after(_) or agenda.has_rule(index) }

  for index, rule in rules {
    invariant every each in agenda.pending {
      is_a_turn(each, rules, day) and (each.rule >= index or time <= each.closes < time + day)
    }

    if rule.trigger is :daily { agenda.add(next_turn(rule, index, day, time)) }
  }
}

// Returns a habit's first turn that closes at or after the time.
fn next_turn(rule: Rule, index: Size, day: logs.TicksPerDay, time: Int) -> Expectation {
  require 0 <= time <= latest_turn
  claim result.rule == index and time <= result.closes < time + day
  claim counts_from(result, rule, result.opens - rule.earliest)
    and (result.opens - rule.earliest).floor_mod(day) == 0

  days = (time - rule.earliest - rule.spread).ceil_div(day)
  expectation_from(rule, index, days * day)
}

fn expectation_from(rule: Rule, index: Size, trigger_time: Int) -> Expectation {
  opens = trigger_time + rule.earliest
  Expectation { rule: index, effect: rule.effect, opens, closes: opens + rule.spread }
}

// Whether the rule expects an event of that kind at that time, after those events.
pub spec fn expects(
  rule: Rule,
  day: logs.TicksPerDay,
  events: [Event],
  kind: Kind,
  time: Int,
) -> Bool {
  kind == rule.effect and match rule.trigger {
    :after(_) => waiting_since(rule, events) is some(since)
      and 0 <= time - since - rule.earliest <= rule.spread
    :daily => (time - rule.earliest).floor_mod(day) <= rule.spread
  }
}

pub proof fn Outlook.pending_is_expected(self, expectation: Expectation, time: Int) {
  require @queue.pending.has(expectation) or @agenda.pending.has(expectation)
  require expectation.opens <= time <= expectation.closes
  claim @rules.get(expectation.rule) is some(rule)
    and expects(rule, @day, @seen, expectation.effect, time)
}
