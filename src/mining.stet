// Proposes rules, from estimates of what they'd save. Whether one is kept is decided in pruning.
//
// For each effect, it lists the delay since the last event of every other kind, however many events
// came between, and the time of day. It proposes the window of delays that saves most, sets aside
// the events that this explains, and looks again.
import ./logs { Event, Kind, Ticks }
import ./outlooks { Outlook }
import ./queues { Expectation }
import ./rules { Rule, Trigger }
import ./timelines { Cost, Household }

// The work grows with the square of the number of kinds, so only some are paired.
const max_kinds = 256

// Each device's best few rules get a place before any device has more. Otherwise a meter could fill
// the block with rules for pairs of its readings.
const reserved_rules = 4

// A rule takes about this much to store and to learn the odds of.
const bits_per_rule = 100.0
const min_hits = 4
const max_widenings = 4

// The coder can often tell when an expectation won't come true, as when a light is already on, so
// only this share of the doubt is charged. Charging all of it made the sample's archive 2% larger.
const unforeseen_share = 0.5

// An event of some kind, with its place among all events, and what it costs as a surprise.
data Occurrence { index: Size, time: Ticks, bits: F64 }

// The delay before one occurrence of an effect.
data Delay { ticks: Ticks, occurrence: Size, bits: F64 }

// The delays from `first` up to `end`, in a sorted list.
data Window { first: Size, end: Size, saving: F64 }

// The delays count from `origin` after the trigger. `trials` is the number of times that a rule
// with this trigger would expect something.
data Lead { trigger: Trigger, origin: Ticks, trials: Size, delays: List<Delay>, window: Window }

// Returns the most promising rule first.
pub fn propose(household: Household, events: [Event]) -> List<Rule> {
  proved require household.has(events)

  var by_kind = List.filled(household.device_by_kind.size, List<Occurrence>())
  surprise_costs = timelines.costs(household, [], events)
  for index, cost in surprise_costs {
    event = events[index]
    by_kind[event.kind].push(Occurrence { index, time: event.time, bits: cost.bits })
  }

  searched = kinds_to_search(household, by_kind)
  day = household.tick.per_day()
  days = events.chunks_by(event => event.time / day).size
  var proposals = List<(Rule, F64)>()
  for effect in searched {
    effects = by_kind[effect]
    var leads = List<Lead>()

    // Days are also counted from noon, for a habit that straddles midnight.
    for origin in [0, day / 2] {
      if lead_of(:daily, origin, days, times_of_day(effects, origin, day)) is some(lead) {
        leads.push(lead)
      }
    }

    for cause in searched {
      causes = by_kind[cause]
      delays = delays_between(causes, effects, 2 * day)
      if lead_of(:after(Kind(cause)), 0, causes.size, delays) is some(lead) { leads.push(lead) }
    }

    proposals.append(follow_leads(leads, Kind(effect), effects.size))
  }

  proposals.sort_by(proposal => -proposal.1)
  var fitting = those_that_fit(household, proposals.map(proposal => proposal.0))
  while crowding_rule(household, fitting, events) is some(index) { _ = fitting.remove(index) }
  screen(household, fitting, events, surprise_costs)
}

// Returns the commonest kinds, which are numbered first. They may all be one meter's readings, so
// it adds those that come first when the devices take turns to name their commonest.
fn kinds_to_search(household: Household, by_kind: [List<Occurrence>]) -> List<Int> {
  frequent =
    List.filled_by(by_kind.size, kind => kind).filter(kind => by_kind[kind].size >= min_hits)
  turns = earlier_counts(household.device_by_kind)
  in_turn = frequent.sorted_by(kind => turns[kind])
  frequent.filter(kind => kind < max_kinds or in_turn.first_items(max_kinds).has(kind))
}

// Returns how many times each device has come up earlier in the list.
fn earlier_counts(devices: [u32]) -> List<Int> {
  var so_far = Map<u32, Int>(), counts = List<Int>()
  for device in devices {
    counts.push(so_far.get(device) else 0)
    so_far.increment(device)
  }

  counts
}

// Tries all the rules together, and drops those whose events came out hardly cheaper. Among many
// pairs, some look good by chance, and pruning would take a pass over the events for each of them.
fn screen(
  household: Household,
  proposed: [Rule],
  events: [Event],
  surprise_costs: [Cost],
) -> List<Rule> {
  proved require household.has(events)

  var kept = copy proposed
  loop {
    var savings = List.filled(kept.size, 0.0)
    for index, cost in timelines.costs(household, kept, events) {
      if cost.rule is some(rule) { savings[rule] += surprise_costs[index].bits - cost.bits }
    }

    failing = List.filled_by(kept.size, rule => rule).filter(rule => savings[rule] < bits_per_rule)
    if failing.is_empty() { return kept }

    // The most promising get another try, since bad rules may have crowded them out of the queue.
    for rule in reverse failing[failing.size / 4..] { _ = kept.remove(rule) }
  }
}

// Takes the most promising first, and keeps that order. The agenda has room for only so many
// habits.
fn those_that_fit(household: Household, proposed: [Rule]) -> List<Rule> {
  ranks = earlier_counts(proposed.map(rule => household.device_by_kind[rule.effect]))
  indexes = List.filled_by(proposed.size, index => index)
  var fitting = List<Int>(), habits = 0
  for index in indexes.sorted_by(index => ranks[index] >= reserved_rules) {
    trigger = proposed[index].trigger
    if trigger is :daily { habits += 1 }
    if trigger is :after(_) or habits <= queues.capacity { fitting.push(index) }
  }

  fitting.first_items(rules.max_rules).sorted().map(index => proposed[index])
}

// A full queue forgets what closes last, so a rule for each of a meter's readings could keep a
// longer timer from ever being expected. Returns the least promising of the rules that have most
// rivals in a full queue, or none if no rule has any there.
fn crowding_rule(household: Household, proposed: [Rule], events: [Event]) -> Size? {
  proved require household.has(events)
  require household.allows(proposed)

  var outlook = Outlook(proposed, household.device_by_kind.size, household.tick.per_day())
  for event in events {
    outlook.observe(event)
    pending = outlook.queue.pending
    if pending.size < queues.capacity { continue }
    rivalry =
      pending.map(each => (pending.count(other => are_rivals(household, each, other)), each.rule))
    if rivalry.max() is some((rivals, rule)) and rivals > 0 { return rule }
  }

  none
}

// Whether they expect different values of one device at the same time.
fn are_rivals(household: Household, a: Expectation, b: Expectation) -> Bool {
  a.effect != b.effect
    and household.device_by_kind[a.effect] == household.device_by_kind[b.effect]
    and max(a.opens, b.opens) <= min(a.closes, b.closes)
}

fn lead_of(trigger: Trigger, origin: Ticks, trials: Size, take delays: List<Delay>) -> Lead? {
  window = try best_window(delays, trials)
  Lead { trigger, origin, trials, delays, window }
}

// Returns, in order, the time of day of each effect. A habit comes once, so of effects that follow
// each other within half an hour, only the first counts.
fn times_of_day(effects: [Occurrence], origin: Ticks, day: Int) -> List<Delay> {
  var delays = List<Delay>()
  for occurrence, effect in effects {
    if occurrence > 0 and (effect.time - effects[occurrence - 1].time).abs() < day / 48 { continue }
    ticks = (effect.time - origin).floor_mod(day)
    delays.push(Delay { ticks, occurrence, bits: effect.bits })
  }

  delays.sort_by_int(delay => delay.ticks)
  delays
}

// Returns, in order of size, each effect's delay since the last cause. A cause from before the
// previous effect doesn't count, since that effect ended its expectation.
fn delays_between(causes: [Occurrence], effects: [Occurrence], limit: Int) -> List<Delay> {
  var delays = List<Delay>(), next_cause = 0
  for occurrence, effect in effects {
    first_cause = next_cause
    while next_cause < causes.size and causes[next_cause].index < effect.index { next_cause += 1 }
    if next_cause == first_cause { continue }
    ticks = effect.time - causes[next_cause - 1].time
    if 0 <= ticks < limit { delays.push(Delay { ticks, occurrence, bits: effect.bits }) }
  }

  delays.sort_by_int(delay => delay.ticks)
  delays
}

// Returns rules for one effect, with their savings. No two of them count the same event.
fn follow_leads(take leads: List<Lead>, effect: Kind, occurrences: Size) -> List<(Rule, F64)> {
  var proposals = List<(Rule, F64)>(), is_explained = List.filled(occurrences, false)
  var open_leads = leads
  while open_leads.max_by(lead => lead.window.saving) is some(best) {
    hits = best.delays[best.window.first..best.window.end]
    earliest = best.origin + hits[0].ticks
    spread = hits[hits.size - 1].ticks - hits[0].ticks
    proposals.push((Rule { trigger: best.trigger, effect, earliest, spread }, best.window.saving))
    for hit in hits { is_explained[hit.occurrence] = true }

    open_leads = open_leads.filter_map(lead => {
      delays = lead.delays.filter(delay => not is_explained[delay.occurrence])
      lead_of(lead.trigger, lead.origin, lead.trials, delays)
    })
  }

  proposals
}

// Returns the window that saves most, or none if no window would pay for its rule.
fn best_window(delays: [Delay], trials: Size) -> Window? {
  if delays.size < min_hits { return none }
  var bits_before: List<F64> = [0.0]
  for delay in delays {
    bits_before.push(bits_before[bits_before.size - 1] + delay.bits)
  }

  var best = Window { first: 0, end: 0, saving: 0.0 }
  for width_bits in 0..=u64(delays[delays.size - 1].ticks - delays[0].ticks).bit_width() {
    (first, end) = fullest_window(delays, 1 << width_bits)
    bits = bits_before[end] - bits_before[first]
    width = delays[end - 1].ticks - delays[first].ticks + 1
    saving = bits - bits_as_expected(end - first, width, trials)
    if saving > best.saving { best = Window { first, end, saving } }
  }

  if best.end - best.first < min_hits or best.saving < bits_per_rule { return none }
  widen(delays, bits_before, best, trials)
}

// Returns the longest run of delays that fits in the width.
fn fullest_window(delays: [Delay], width: Int) -> (Size, Size) {
  var count = 0, best_end = 0
  for index, delay in delays {
    // The run never shrinks, so each step either lengthens it or slides it along.
    if delay.ticks - delays[index - count].ticks < width {
      count += 1
      best_end = index + 1
    }
  }

  (best_end - count, best_end)
}

// Estimates what `hits` expected events cost, if they're spread evenly over a window.
fn bits_as_expected(hits: Size, width: Int, trials: Size) -> F64 {
  doubt = (F64(max(trials, hits)) / F64(hits)).log2()
  F64(hits) * (F64(width).log2() + unforeseen_share * doubt)
}

// The coder learns where in a window events tend to fall, so a thin tail on either side can be
// taken in without making the rest cost more.
fn widen(delays: [Delay], bits_before: [F64], window: Window, trials: Size) -> Window {
  var wide = window
  for _ in 0..max_widenings {
    (low, high) = (delays[wide.first].ticks, delays[wide.end - 1].ticks)
    width = high - low + 1
    first = delays.partition_point(delay => delay.ticks < low - width)
    end = delays.partition_point(delay => delay.ticks <= high + width)
    for (from, to) in [(first, wide.first), (wide.end, end)] {
      if from == to { continue }
      saving = bits_before[to] - bits_before[from] - bits_as_expected(to - from, width, trials)
      if saving > 0.0 {
        wide = Window {
          first: min(from, wide.first),
          end: max(to, wide.end),
          saving: wide.saving + saving,
        }
      }
    }
  }

  wide
}
