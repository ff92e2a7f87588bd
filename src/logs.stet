// Turns the text of a log into numbered events, and back into the same bytes.
part proofs/logs

import ./formats { BlockFormat }
import ./stamps { Stamp, Style }

// A time or a delay, in units of the log's tick.
pub type Ticks = Int where 0 <= it <= stamps.max_millis

// All that follows the time on a line, such as " hall_light off\n", is an event's kind.
pub type Kind = u32

pub data Event { time: Ticks, kind: Kind }

// The unit that times are predicted in. Digits that are finer than it are stored as they are.
pub table Tick | millis: Int {
  minute       | 60_000
  second       | 1000
  tenth        | 100
  hundredth    | 10
  millisecond  | 1
}

pub type TicksPerDay = Int where 0 < it <= stamps.millis_per_day

pub fn Tick.per_day(self) -> TicksPerDay { stamps.millis_per_day / @millis }
pub fn Tick.nanos(self) -> Int { @millis * 1_000_000 }
pub fn Tick.latest_time(self) -> Ticks { stamps.max_millis / @millis }

// What it takes, beside an event, to write its time as the log had it.
pub data Spelling { style: u32, nanos_past_tick: Size }

// All of a log but its events.
pub data Wording {
  tick: Tick,
  kinds: List<List<u8>>,      // The commonest is first.
  styles: List<Style?>,       // None is for a line with no time.
  spellings: List<Spelling>,  // There's one for each event.
  format: BlockFormat = :soonest_first,
}

pub data Log { wording: Wording, events: List<Event> }

// Whether each event has a spelling, and all their numbers are in range.
pub spec fn Log.is_valid(self) -> Bool {
  @wording.is_valid()
    and @events.size == @wording.spellings.size
    and every event in @events { event.fits(@wording.tick, @wording.kinds.size) }
}

pub spec fn Wording.is_valid(self) -> Bool {
  every spelling in @spellings {
    spelling.style < @styles.size and spelling.nanos_past_tick < @tick.nanos()
  }
}

pub spec fn Event.fits(self, tick: Tick, kind_count: Int) -> Bool {
  @kind < kind_count and @time <= tick.latest_time()
}

// The text of the first `count` lines, for proofs.
pub spec fn Log.lines(self, count: Int) -> [u8] {
  if count <= 0 { [] } else { @lines(count - 1) + @line(count - 1) }
}

pub spec fn Log.line(self, index: Int) -> [u8] {
  event = @events.get(index) else return []
  spelling = @wording.spellings.get(index) else return []
  kind = @wording.kinds.get(event.kind) else return []
  some(some(style)) = @wording.styles.get(spelling.style) else return kind
  millis = event.time * @wording.tick.millis + spelling.nanos_past_tick / 1_000_000
  stamps.text_of(millis, spelling.nanos_past_tick % 1_000_000, style) + kind
}

data Line { millis: stamps.Millis?, nanos: stamps.Nanos, style: u32, kind: Kind }

// Accepts any bytes. A line with no time, such as a heading, counts as an event at the time of the
// line before it. Unless a tick is given, it's the longest that most of the times fit.
pub fn parse(text: [u8], given_tick: Tick? = none) -> Log {
  // There's an event for each line, and writing them gives the text again.
  claim result.is_valid() and result.events.size == text.split_inclusive('\n').size
  claim result.lines(result.events.size) == text

  spec parts = text.split_inclusive('\n')
  var kinds = Map<List<u8>, Kind>(), styles = Map<Style?, u32>(), lines = List<Line>()
  for index, line in text.split_inclusive('\n') {
    invariant lines.size == index
    invariant every at, entry in kinds.entry_list() { entry.value == at }
    invariant every at, entry in styles.entry_list() { entry.value == at }
    invariant every at in 0..index { lines[at].spells(parts[at], kinds.keys(), styles.keys()) }

    var stamp: Stamp? = none, rest = line
    if stamps.parse(line) is some((found, after)) { (stamp, rest) = (found, after) }
    lines.push(Line {
      millis: stamp?.millis,
      nanos: stamp?.nanos else 0,
      style: styles.get_or_insert(stamp?.style, u32(styles.size)),
      kind: kinds.get_or_insert(rest, Kind(kinds.size)),
    })
  }

  tick = given_tick else choose_tick(lines.filter_map(line => line.millis))
  sorted_kinds = renumber_by_frequency(edit lines, kinds.keys())
  var events = List<Event>(), spellings = List<Spelling>(), time: Ticks = 0
  for index, line in lines {
    invariant events.size == index and spellings.size == index and time <= tick.latest_time()

    var nanos_past_tick = 0
    if line.millis is some(millis) {
      time = millis / tick.millis
      nanos_past_tick = millis % tick.millis * 1_000_000 + line.nanos
    }

    events.push(Event { time, kind: line.kind })
    spellings.push(Spelling { style: line.style, nanos_past_tick })
  }

  log = Log {
    wording: Wording { tick, kinds: sorted_kinds, styles: styles.keys(), spellings },
    events,
  }

  prove every at in 0..parts.size { log.line(at) == parts[at] }
  prove every count in 0..=parts.size { log.lines(count) == parts[..count].flat_map(part => part) }
  proof lines_make_up(text)
  log
}

// Returns the longest tick that most times are a multiple of, so that a few finer times don't make
// all the others cost more.
fn choose_tick(times: [Int]) -> Tick {
  for tick in Tick.all {
    if times.count(millis => millis % tick.millis == 0) * 10 >= times.size * 9 { return tick }
  }

  :millisecond
}

// Returns the tick that suits the times that fall between this log's ticks, or none if none do.
pub fn Log.finer_tick(self) -> Tick? {
  past_tick = @wording.spellings.map(spelling => spelling.nanos_past_tick / 1_000_000)
  between = past_tick.filter(millis => millis > 0)
  if between.is_empty() { none } else { choose_tick(between) }
}

// Returns the kinds in their new order.
fn renumber_by_frequency(edit lines: [Line], kinds: [List<u8>]) -> List<List<u8>> {
  // Each line has the same kind under its new number, and nothing else changes.
  claim every at, line in lines {
    line == Line { ..(old lines)[at], kind: line.kind }
      and line.kind < result.size
      and kinds.get((old lines)[at].kind) == result[line.kind]
  }

  var counts = List.filled(kinds.size, 0)
  for line in lines { counts[line.kind] += 1 }

  var order = List.filled_by(kinds.size, kind => kind)
  order.sort_by_int(kind => -counts[kind])
  var new_numbers = List.filled(kinds.size, Kind(0))
  prove every kind in 0..kinds.size { order.has(kind) }
  for number, kind in order {
    invariant new_numbers.size == kinds.size
    invariant every done in order[..number] {
      new_numbers[done] < order.size and order[new_numbers[done]] == done
    }

    new_numbers[kind] = Kind(number)
  }

  prove every kind in 0..kinds.size {
    new_numbers[kind] < order.size and order[new_numbers[kind]] == kind
  }

  for edit line in lines { line.kind = new_numbers[line.kind] }
  order.map(kind => kinds[kind])
}

pub fn is_mid_line(text: [u8]) -> Bool { text.last() is some(byte) and byte != '\n' }

pub fn Log.untimed_lines(self) -> Size {
  @wording.spellings.count(spelling => @wording.styles[spelling.style] is none)
}

pub fn Log.write_line(self, index: Int, edit out: List<u8>) {
  claim out == old out + @line(index)

  event = @events[index]
  spelling = @wording.spellings[index]
  if @wording.styles[spelling.style] is some(style) {
    millis = event.time * @wording.tick.millis + spelling.nanos_past_tick / 1_000_000
    Stamp { millis, nanos: spelling.nanos_past_tick % 1_000_000, style }.write(edit out)
  }

  out.extend(@wording.kinds[event.kind])
}

// Returns the number of each kind's device. Kinds that differ only in their last word, which is the
// value, have the same one. Devices are numbered in the order of their first kinds.
pub fn devices_of(kinds: [List<u8>]) -> List<u32> {
  require kinds.size < 1 << 32
  claim never panics
  claim result.size == kinds.size and are_numbered_in_order(result)

  var numbers = Map<List<u8>, u32>(), devices = List<u32>()
  for kind in kinds {
    invariant numbers.size == device_count(devices)
    invariant every _, number in numbers { number < numbers.size }

    text = kind.trim_end()
    value_start = text.find_last_where(byte => byte is ' ' | '\t' | ',' | ';' | '=')
    name = if value_start is some(at) and at > 0 { text[..at] } else { text }
    devices.push(numbers.get_or_insert(name, u32(numbers.size)))
  }

  devices
}

// Whether each device is one that came before, or has the next number.
pub spec fn are_numbered_in_order(devices: [u32]) -> Bool {
  last = devices.last() else return true
  earlier = devices[..devices.size - 1]
  are_numbered_in_order(earlier) and last <= device_count(earlier)
}

pub spec fn device_count(devices: [u32]) -> Int {
  last = devices.last() else return 0
  max(device_count(devices[..devices.size - 1]), last + 1)
}
