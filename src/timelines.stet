// Stores a log's rules, and then names each of its events as expected or as a surprise.
import ./forecasts { Forecast }
import ./logs { Event, Tick, Ticks }
import ./outlooks
import ./range_coder { Coder, Damaged, Decoder, Encoder }
import ./rules { Rule }
import ./surprises { Surprises }

// What the encoder and the decoder both know before the first event.
pub data Household { tick: Tick, device_by_kind: List<u32> }

pub fn Household.of(wording: logs.Wording) -> Household {
  Household { tick: wording.tick, device_by_kind: logs.devices_of(wording.kinds) }
}

pub data Timeline { rules: List<Rule>, events: List<Event> }

// How an event was coded: the rule that expected it, or none for a surprise, and what that took.
pub data Cost { rule: Size?, bits: F64 }

pub fn encode(household: Household, rules: [Rule], events: [Event]) -> List<u8> {
  encode_with(household, rules, events, (_, _) => {})
}

// Returns what each event costs when it's encoded.
pub fn costs(household: Household, rules: [Rule], events: [Event]) -> List<Cost> {
  var found = List<Cost>()
  _ = encode_with(household, rules, events, (rule, bits) => found.push(Cost { rule, bits }))
  found
}

inline fn encode_with(
  household: Household,
  known_rules: [Rule],
  events: [Event],
  on_event: fn(Size?, F64),
) -> List<u8> {
  var encoder = Encoder()
  {
    var model = start(edit encoder, household, known_rules)
    for event in events {
      before = encoder.bits_written()
      (rule, _) = model.code(edit encoder, event)
      on_event(rule, encoder.bits_written() - before)
    }
  } catch _ {
    panic("a parsed log's events can be coded")
  }

  encoder.finish()
}

pub fn decode(household: Household, input: [u8], count: Size) -> Timeline fails Damaged {
  // There's one event for each line of the log, however many were expected.
  claim if succeeds { result.events.size == count }

  if count > 0 and household.device_by_kind.is_empty() { fail Damaged {} }
  var decoder = Decoder(input), events = List<Event>()
  var model = start(edit decoder, household, [])
  for _ in 0..count {
    events.push(model.code(edit decoder, model.surprises.last).1)
  }

  decoder.finish()
  Timeline { rules: model.rules, events }
}

type Model { latest_time: Ticks, rules: List<Rule>, forecast: Forecast, surprises: Surprises }

// Codes the rules, and returns a model that follows them.
fn start<C: Coder>(edit coder: C, household: Household, known_rules: [Rule]) -> Model {
  kind_count = household.device_by_kind.size
  coded = rules.code_all(edit coder, known_rules, kind_count, household.tick.per_day())
  Model {
    latest_time: household.tick.latest_time(),
    forecast: Forecast(coded, kind_count, household.tick.per_day()),
    rules: coded,
    surprises: Surprises(household.device_by_kind),
  }
}

// Returns the rule that expected the event, if any did, and the event. A decoder may pass any event
// of the household, since it's ignored.
fn Model.code<C: Coder>(edit self, edit coder: C, event: Event) -> (Size?, Event) {
  // Expectations follow from just the events that were coded. If a rule is said to have expected
  // this one, it did.
  spec was = old @forecast.outlook
  claim if succeeds { @forecast.outlook.seen == was.seen + [result.1] }
  claim if succeeds and result is (some(index), coded) {
    was.rules.get(index) is some(by)
      and outlooks.expects(by, was.day, was.seen, coded.kind, coded.time)
  }

  var rule: Size? = none
  (kind, time) = match @forecast.name(edit coder, @surprises, event) {
    :expected(by_rule, effect, when) => {
      rule = by_rule
      (effect, when)
    }
    :surprise(deadline) => @surprises.code(edit coder, event, deadline)
  }

  if not (0 <= time <= @latest_time) { fail Damaged {} }
  coded = Event { time, kind }
  @forecast.observe(@surprises, coded)
  @surprises.observe(coded)
  (rule, coded)
}
