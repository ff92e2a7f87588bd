// Stores a log's rules, and then names each of its events as expected or as a surprise.
import ./forecasts { Forecast }
import ./formats { BlockFormat }
import ./logs { Event, Tick, Ticks }
import ./outlooks
import ./range_coder { Coder, Damaged, Decoder, Encoder }
import ./rules { Rule }
import ./surprises { Surprises }

// What the encoder and the decoder both know before the first event.
pub data Household { tick: Tick, device_by_kind: List<u32>, format: BlockFormat = :soonest_first }

pub fn Household.of(wording: logs.Wording) -> Household {
  require wording.kinds.size < 1 << 32
  claim never panics
  claim result.is_valid()
    and result.tick == wording.tick
    and result.device_by_kind.size == wording.kinds.size

  Household {
    tick: wording.tick,
    device_by_kind: logs.devices_of(wording.kinds),
    format: wording.format,
  }
}

pub spec fn Household.is_valid(self) -> Bool {
  @device_by_kind.size < 1 << 32 and logs.are_numbered_in_order(@device_by_kind)
}

// Whether it's valid, and the events' kinds and times are ones that it can have.
pub spec fn Household.has(self, events: [Event]) -> Bool {
  @is_valid() and every event in events { event.fits(@tick, @device_by_kind.size) }
}

// Whether the rules can be stored.
pub fn Household.allows(self, known_rules: [Rule]) -> Bool {
  known_rules.size <= rules.max_rules
    and known_rules.all(rule => rule.fits(@device_by_kind.size, @tick.per_day()))
}

pub data Timeline { rules: List<Rule>, events: List<Event> }

// How an event was coded: the rule that expected it, or none for a surprise, and what that took.
pub data Cost { rule: Size?, bits: F64 }

pub fn encode(household: Household, rules: [Rule], events: [Event]) -> List<u8> {
  require household.allows(rules)
  proved require household.has(events)
  claim never panics

  encode_with(household, rules, events, (_, _) => {})
}

// Returns what each event costs when it's encoded.
pub fn costs(household: Household, rules: [Rule], events: [Event]) -> List<Cost> {
  require household.allows(rules)
  proved require household.has(events)
  claim never panics
  claim result.size == events.size
  claim every cost in result {
    if cost.rule is some(rule) { rule < rules.size }
  }

  var found = List<Cost>()
  _ = encode_with(household, rules, events, (rule, bits) => found.push(Cost { rule, bits }))
  found
}

inline fn encode_with(
  household: Household,
  known_rules: [Rule],
  events: [Event],
  on_event: fn(Size?, F64),
) -> List<u8> {
  proved require household.has(events) and household.allows(known_rules)

  var encoder = Encoder()
  {
    var model = start(edit encoder, household, known_rules)
    for event in events {
      invariant model.is_for(household) and model.forecast.outlook.rules == known_rules

      before = encoder.bits_written()
      (rule, _) = model.code(edit encoder, event)
      on_event(rule, encoder.bits_written() - before)
    }
  } catch _ {
    panic("a parsed log's events can be coded")
  }

  encoder.finish()
}

pub fn decode(household: Household, input: [u8], count: Size) -> Timeline fails Damaged {
  proved require household.is_valid()
  claim never panics
  claim if succeeds {
    household.has(result.events) and household.allows(result.rules)
  }

  // There's one event for each line of the log, however many were expected.
  claim if succeeds { result.events.size == count }

  if count > 0 and household.device_by_kind.is_empty() { fail Damaged {} }
  var decoder = Decoder(input), events = List<Event>()
  var model = start(edit decoder, household, [])
  for done in 0..count {
    invariant events.size == done and household.has(events)

    events.push(model.code(edit decoder, model.surprises.last).1)
  }

  decoder.finish()
  Timeline { rules: model.forecast.outlook.rules, events }
}

type Model { latest_time: Ticks, forecast: Forecast, surprises: Surprises }

spec fn Model.is_for(self, household: Household) -> Bool {
  @forecast.follows(@surprises)
    and @surprises.kind_count() == household.device_by_kind.size
    and @latest_time == household.tick.latest_time()
}

// Codes the rules, and returns a model that follows them.
fn start<C: Coder>(edit coder: C, household: Household, known_rules: [Rule]) -> Model {
  proved require household.is_valid()
  claim never panics
  claim if succeeds {
    result.is_for(household)
      and household.allows(result.forecast.outlook.rules)
      and result.forecast.outlook.seen == []
  }

  claim if C.is_writer and household.allows(known_rules) {
    succeeds and result.forecast.outlook.rules == known_rules
  }

  kind_count = household.device_by_kind.size
  coded = rules.code_all(edit coder, known_rules, kind_count, household.tick.per_day())
  Model {
    latest_time: household.tick.latest_time(),
    forecast: Forecast(coded, kind_count, household.tick.per_day(), household.format),
    surprises: Surprises(household.device_by_kind),
  }
}

// Returns the rule that expected the event, if any did, and the event. A decoder passes the last
// event, which is ignored.
fn Model.code<C: Coder>(edit self, edit coder: C, event: Event) -> (Size?, Event) {
  proved require @forecast.follows(@surprises) and event.kind < @surprises.kind_count()
  proved require C.is_writer or event == @surprises.last
  claim never panics
  claim @latest_time == old @latest_time and @forecast.outlook.rules == old @forecast.outlook.rules
  claim if succeeds {
    @forecast.follows(@surprises)
      and @surprises.kind_count() == (old @surprises).kind_count()
      and result.1.kind < @surprises.kind_count()
      and result.1.time <= @latest_time
  }

  claim if C.is_writer and event.time <= @latest_time { succeeds and result.1 == event }

  // Expectations follow from just the events that were coded. If a rule is said to have expected
  // this one, it did.
  spec was = old @forecast.outlook
  claim if succeeds { @forecast.outlook.seen == was.seen + [result.1] }
  claim if succeeds and result is (some(index), coded) {
    was.rules.get(index) is some(by)
      and outlooks.expects(by, was.day, was.seen, coded.kind, coded.time)
  }

  var rule: Size? = none
  (kind, time) = match @forecast.name(edit coder, @surprises, event) {
    :expected(by_rule, effect, when) => {
      rule = by_rule
      (effect, when)
    }
    :surprise(deadline) => @surprises.code(edit coder, event, deadline)
  }

  if not (0 <= time <= @latest_time) { fail Damaged {} }
  coded = Event { time, kind }
  @forecast.observe(@surprises, coded)
  @surprises.observe(coded)
  (rule, coded)
}
