// Codes an event that nothing expected: its device, its value, and the gap since the last event.
import ./logs { Event, Kind, Ticks }
import ./odds { Numbers, Odds }
import ./range_coder { Coder, Damaged }

// The commonest kinds and devices have odds of their own, and the rest share the last ones.
const rows = 256
const pair_row_bits = 10

// Pairs of kinds share rows by Fibonacci hashing: the row is the top bits of the pair's product
// with this prime, which is near 2^32 over the golden ratio. Changing it would change the block
// format.
const golden_multiplier: u32 = 0x9e37_79b1

// A gap is coded as its width in bits, then its next bits, which have odds too, and then the rest.
const width_depth = 6
const max_gap_width = 49
const leading_bits = 2

// After this many of a device's events, the gaps that have followed them are a guide to the next.
const pace_known_after = 255

type Device {
  kinds: List<Kind>,
  current: Kind,
  seen: u8 = 0,
  longest_gap: Ticks = 0,  // between one of its events and the next event of any device
}

type KindState {
  device: u32,
  value: u32,       // its place among the device's kinds
  successor: Kind,  // what the device did after it, last time
}

pub type Surprises {
  pub readonly last: Event = Event { time: 0, kind: 0 },
  devices: List<Device>,
  kinds: List<KindState>,
  device_by_last_kind: List<[Odds; rows]> = List.filled(rows, [Odds(); rows]),
  device: [Odds; rows] = [Odds(); rows],
  rare_device: Numbers = Numbers(),
  is_successor: [Odds; rows] = [Odds(); rows],
  value_by_device: List<Numbers> = List.filled(rows, Numbers()),
  goes_back: Odds = Odds(),
  gap_back: Numbers = Numbers(),
  passes_deadline: Odds = Odds(),
  width_by_pair: List<[Odds; 64]> = List.filled(1 << pair_row_bits, [Odds(); 64]),
  width_by_last_kind: List<[Odds; 64]> = List.filled(rows, [Odds(); 64]),
  leading_by_last_kind: List<[[Odds; 4]; 64]> = List.filled(rows, [[Odds(); 4]; 64]),
  leading: [[Odds; 4]; 64] = [[Odds(); 4]; 64],
}
  claim @devices.size <= @kinds.size < 1 << 32 and are_linked(@devices, @kinds)
  claim @kinds.is_empty() or @last.kind < @kinds.size
  claim @device_by_last_kind.size == rows
    and @value_by_device.size == rows
    and @width_by_last_kind.size == rows
    and @leading_by_last_kind.size == rows
    and @width_by_pair.size == 1 << pair_row_bits

// Whether each kind is in its place among its device's, and each device is set to one of its own.
spec fn are_linked(devices: [Device], kinds: [KindState]) -> Bool {
  (every index, kind in kinds {
    kind.successor < kinds.size
      and kind.device < devices.size
      and kind.value < devices[kind.device].kinds.size
      and devices[kind.device].kinds[kind.value] == index
  })
    and every index, device in devices {
      device.current < kinds.size
        and kinds[device.current].device == index
        and device.kinds.size <= kinds.size
        and every kind in device.kinds { kind < kinds.size }
    }
}

pub spec fn Surprises.kind_count(self) -> Int { @kinds.size }

// Takes the device of each kind, as `logs.devices_of` numbers them.
pub fn Surprises.new(device_by_kind: [u32]) -> Surprises {
  proved require device_by_kind.size < 1 << 32 and logs.are_numbered_in_order(device_by_kind)
  claim never panics
  claim result.kind_count() == device_by_kind.size and result.last.time == 0

  var devices = List<Device>(), kinds = List<KindState>()
  for index, device in device_by_kind {
    invariant kinds.size == index and are_linked(devices, kinds)
    invariant devices.size == logs.device_count(device_by_kind[..index]) and devices.size <= index

    kind = Kind(index)
    if device == devices.size { devices.push(Device { kinds: [], current: kind }) }
    kinds.push(KindState { device, value: u32(devices[device].kinds.size), successor: kind })
    devices[device].kinds.push(kind)
  }

  Surprises { devices, kinds }
}

// Has to be called with every event, whether or not it was a surprise.
pub fn Surprises.observe(edit self, event: Event) {
  proved require event.kind < @kind_count()
  claim never panics
  claim @last == event and @kind_count() == (old self).kind_count()

  edit previous = @devices[@kinds[@last.kind].device]
  if previous.seen > 0 {
    previous.longest_gap = max(previous.longest_gap, event.time - @last.time)
  }

  edit device = @devices[@kinds[event.kind].device]
  device.seen += u8(device.seen < pace_known_after)
  @kinds[device.current].successor = event.kind
  device.current = event.kind
  @last = event
}

// Whether another event is all but sure to come before this time, as the rest of a hub's readings
// follow its first. The gap would have to be over twice the longest after the last event's device.
pub inline fn Surprises.is_far_off(self, time: Int) -> Bool {
  device = @devices[@kinds[@last.kind].device]
  device.seen == pace_known_after and time > @last.time + 2 * device.longest_gap
}

// Whether an event of this kind would set its device to the value that it already has, when that
// device doesn't tend to repeat it.
pub inline fn Surprises.is_redundant(self, kind: Kind) -> Bool {
  @devices[@kinds[kind].device].current == kind and @kinds[kind].successor != kind
}

// Returns the event's kind and time, which is likely to be no later than the deadline. A decoder's
// time may be out of range.
pub fn Surprises.code<C: Coder>(
  edit self,
  edit coder: C,
  event: Event,
  deadline: Int,
) -> (Kind, Int) {
  proved require event.kind < @kind_count() and deadline >= @last.time
  proved require C.is_writer or event == @last
  claim never panics
  claim @last == old @last and @kind_count() == (old self).kind_count()
  claim if succeeds { result.0 < @kind_count() }
  claim if C.is_writer {
    succeeds and result.0 == event.kind and result.1 == event.time
  }

  known = @kinds[event.kind]
  device = @code_device(edit coder, known.device)
  kind = @code_value(edit coder, device, event.kind)
  (kind, @last.time + @code_gap(edit coder, kind, event.time - @last.time, deadline - @last.time))
}

fn row_of(number: Int) -> Int { min(number, rows - 1) }

fn Surprises.code_device<C: Coder>(edit self, edit coder: C, device: Size) -> Size {
  proved require device < @devices.size
  claim never panics
  claim if succeeds { result < @devices.size }
  claim if C.is_writer { succeeds and result == device }

  depth = u64(row_of(@devices.size - 1)).bit_width()
  edit narrow = @device_by_last_kind[row_of(@last.kind)]
  var coded = odds.code_symbol(edit coder, edit narrow, edit @device, depth, row_of(device))
  if coded == rows - 1 { coded = @rare_device.code(edit coder, device) }
  if coded >= @devices.size { fail Damaged {} }
  coded
}

fn Surprises.code_value<C: Coder>(edit self, edit coder: C, device: Size, kind: Kind) -> Kind {
  proved require device < @devices.size and kind < @kinds.size
  claim never panics
  claim if succeeds { result < @kinds.size }
  claim if C.is_writer and @kinds[kind].device == device { succeeds and result == kind }

  current = @devices[device].current
  value_count = @devices[device].kinds.size
  if value_count == 1 { return current }

  successor = @kinds[current].successor
  if @is_successor[row_of(current)].code(edit coder, kind == successor) { return successor }
  value = @value_by_device[row_of(device)].code_below(edit coder, value_count, @kinds[kind].value)
  @devices[device].kinds[value]
}

fn Surprises.code_gap<C: Coder>(
  edit self,
  edit coder: C,
  kind: Kind,
  gap: Int,
  likely_limit: Int,
) -> Int {
  proved require -(1 << max_gap_width) < gap < 1 << max_gap_width
    and likely_limit >= 0
    and (C.is_writer or gap == 0)
  claim never panics
  claim if succeeds { -(1 << 56) <= result <= 1 << 56 }
  claim if C.is_writer { succeeds and result == gap }

  if @goes_back.code(edit coder, gap < 0) { return -@gap_back.code(edit coder, gap.abs()) }

  last_row = row_of(@last.kind)
  pair_row = (u32(last_row * rows + row_of(kind)) *% golden_multiplier) >> (32 - pair_row_bits)
  true_width = u64(gap).bit_width()
  likely_width = u64(likely_limit).bit_width()
  var width = 0, node = 1
  for bit in reverse 0..width_depth {
    invariant 64 >> bit <= node < 128 >> bit and (node << bit) == 64 + width
    invariant if C.is_writer { width <= true_width < width + (1 << bit) }

    middle = width + (1 << bit)
    is_wider = if middle > likely_width {
      @passes_deadline.code(edit coder, true_width >= middle)
    } else {
      edit broad = @width_by_last_kind[last_row][node]
      @width_by_pair[pair_row][node].code_backed(edit broad, edit coder, true_width >= middle)
    }

    width += Int(is_wider) << bit
    node = 2 * node + Int(is_wider)
  }

  if width <= 1 { return width }
  if width > max_gap_width { fail Damaged {} }
  depth = min(width - 1, leading_bits)
  trailing_bits = width - 1 - depth
  edit narrow = @leading_by_last_kind[last_row][width]
  leading =
    odds.code_symbol(edit coder, edit narrow, edit @leading[width], depth, gap >> trailing_bits)
  (((1 << depth) + leading) << trailing_bits) + coder.bits(trailing_bits, gap)
}
