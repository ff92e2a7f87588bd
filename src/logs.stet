// Turns the text of a log into numbered events, and back into the same bytes.
import ./stamps { Stamp, Style }

// A time or a delay, in units of the log's tick.
pub type Ticks = Int where 0 <= it <= stamps.max_millis

// All that follows the time on a line, such as " hall_light off\n", is an event's kind.
pub type Kind = u32

pub data Event { time: Ticks, kind: Kind }

// The unit that times are predicted in. Digits that are finer than it are stored as they are.
pub table Tick | millis: Int {
  minute       | 60_000
  second       | 1000
  tenth        | 100
  hundredth    | 10
  millisecond  | 1
}

pub fn Tick.per_day(self) -> Int { stamps.millis_per_day / @millis }
pub fn Tick.nanos(self) -> Int { @millis * 1_000_000 }
pub fn Tick.latest_time(self) -> Ticks { stamps.max_millis / @millis }

// What it takes, beside an event, to write its time as the log had it.
pub data Spelling { style: u32, nanos_past_tick: Size }

// All of a log but its events.
pub data Wording {
  tick: Tick,
  kinds: List<List<u8>>,      // The commonest is first.
  styles: List<Style?>,       // None is for a line with no time.
  spellings: List<Spelling>,  // There's one for each event.
}

pub data Log { wording: Wording, events: List<Event> }

data Line { millis: stamps.Millis?, nanos: stamps.Nanos, style: u32, kind: Kind }

// Accepts any bytes. A line with no time, such as a heading, counts as an event at the time of the
// line before it.
pub fn parse(text: [u8]) -> Log {
  var kinds = Map<List<u8>, Kind>(), styles = Map<Style?, u32>(), lines = List<Line>()
  for line in text.split_inclusive('\n') {
    var stamp: Stamp? = none, rest = line
    if stamps.parse(line) is some((found, after)) { (stamp, rest) = (found, after) }
    lines.push(Line {
      millis: stamp?.millis,
      nanos: stamp?.nanos else 0,
      style: styles.get_or_insert(stamp?.style, u32(styles.size)),
      kind: kinds.get_or_insert(rest, Kind(kinds.size)),
    })
  }

  tick = choose_tick(lines)
  sorted_kinds = renumber_by_frequency(edit lines, kinds.keys())
  var events = List<Event>(), spellings = List<Spelling>(), time: Ticks = 0
  for line in lines {
    var nanos_past_tick = 0
    if line.millis is some(millis) {
      time = millis / tick.millis
      nanos_past_tick = millis % tick.millis * 1_000_000 + line.nanos
    }

    events.push(Event { time, kind: line.kind })
    spellings.push(Spelling { style: line.style, nanos_past_tick })
  }

  Log { wording: Wording { tick, kinds: sorted_kinds, styles: styles.keys(), spellings }, events }
}

// Returns the longest tick that most times are a multiple of, so that a few finer times don't make
// all the others cost more.
fn choose_tick(lines: [Line]) -> Tick {
  times = lines.filter_map(line => line.millis)
  for tick in Tick.all {
    if times.count(millis => millis % tick.millis == 0) * 10 >= times.size * 9 { return tick }
  }

  :millisecond
}

// Returns the kinds in their new order.
fn renumber_by_frequency(edit lines: [Line], kinds: [List<u8>]) -> List<List<u8>> {
  var counts = List.filled(kinds.size, 0)
  for line in lines { counts[line.kind] += 1 }

  var order = List.filled_by(kinds.size, kind => kind)
  order.sort_by_int(kind => -counts[kind])
  var new_numbers = List.filled(kinds.size, Kind(0))
  for number, kind in order { new_numbers[kind] = Kind(number) }
  for edit line in lines { line.kind = new_numbers[line.kind] }
  order.map(kind => kinds[kind])
}

pub fn Log.untimed_lines(self) -> Size {
  @wording.spellings.count(spelling => @wording.styles[spelling.style] is none)
}

pub fn Log.write_line(self, index: Int, edit out: List<u8>) {
  event = @events[index]
  spelling = @wording.spellings[index]
  if @wording.styles[spelling.style] is some(style) {
    millis = event.time * @wording.tick.millis + spelling.nanos_past_tick / 1_000_000
    Stamp { millis, nanos: spelling.nanos_past_tick % 1_000_000, style }.write(edit out)
  }

  out.extend(@wording.kinds[event.kind])
}

// Returns the number of each kind's device. Kinds that differ only in their last word, which is the
// value, have the same one. Devices are numbered in the order of their first kinds.
pub fn devices_of(kinds: [List<u8>]) -> List<u32> {
  var numbers = Map<List<u8>, u32>(), devices = List<u32>()
  for kind in kinds {
    text = kind.trim_end()
    value_start = text.find_last_where(byte => byte is ' ' | '\t' | ',' | ';' | '=')
    name = if value_start is some(at) and at > 0 { text[..at] } else { text }
    devices.push(numbers.get_or_insert(name, u32(numbers.size)))
  }

  devices
}
