// Stores a log's events.
import ./logs { Event, Tick }
import ./range_coder { Coder, Damaged, Decoder, Encoder }
import ./surprises { Surprises }

// What the encoder and the decoder both know before the first event.
pub data Household { tick: Tick, device_by_kind: List<u32> }

pub fn Household.of(wording: logs.Wording) -> Household {
  Household { tick: wording.tick, device_by_kind: logs.devices_of(wording.kinds) }
}

type Model { tick: Tick, surprises: Surprises }

fn Model.new(household: Household) -> Model {
  Model { tick: household.tick, surprises: Surprises(household.device_by_kind) }
}

pub fn encode(household: Household, events: [Event]) -> List<u8> {
  var encoder = Encoder(), model = Model(household)
  for event in events {
    _ = model.code(edit encoder, event) catch _ { panic("a parsed log's events can be coded") }
  }

  encoder.finish()
}

pub fn decode(household: Household, input: [u8], count: Size) -> List<Event> fails Damaged {
  claim if succeeds { result.size == count }

  if count > 0 and household.device_by_kind.is_empty() { fail Damaged {} }
  var decoder = Decoder(input), model = Model(household), events = List<Event>()
  for _ in 0..count { events.push(model.code(edit decoder, model.surprises.last)) }
  decoder.finish()
  events
}

// A decoder may pass any event of the household, since it's ignored.
fn Model.code<C: Coder>(edit self, edit coder: C, event: Event) -> Event {
  (kind, time) = @surprises.code(edit coder, event)
  if not (0 <= time <= @tick.latest_time()) { fail Damaged {} }
  coded = Event { time, kind }
  @surprises.observe(coded)
  coded
}
