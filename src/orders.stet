// Puts the frames of a damaged file in their log's order.
part of archives

// Returns the frames to unpack. In a damaged file, an archive's blocks may be repeated or out of
// place, so they're gathered where the first was found, in order, and once each.
//
// Each add gives an archive a new id, so a stretch from last night's backup looks like part of
// another archive. It lies just where blocks are missing, though, and so it's left there.
pub fn Scan.in_log_order(self) -> List<Frame> {
  claim never panics
  claim terminates
  claim if @faults.is_empty() { result == @frames }

  // Nothing is added but line ends, and a frame is only left out if a copy of it is kept.
  claim every frame in result { @frames.has(frame) or frame.block == line_end }
  claim every frame in @frames { has_copy(result, frame.number, frame.block) }

  if @faults.is_empty() { return @frames }
  frames = without_repeats(@frames)
  layout = layout_of(frames)
  var starts = Map<Origin, Size>(), placed = List<(Place, Frame)>()
  var before_gap: Place = (0, 0), gap_end = 0
  for index, frame in frames {
    invariant placed.size == index and every at in 0..index { placed[at].1 == frames[at] }

    is_patch = index < gap_end and not layout.moved.has(frame.origin())
    place = if is_patch {
      before_gap
    } else {
      (starts.get_or_insert(frame.origin(), frame.offset), frame.number)
    }

    placed.push((place, frame))

    // A patch's own gap counts too, so that its archive's blocks can't overtake each other.
    if (is_patch or index >= gap_end) and layout.gaps.get(index) is some(end) {
      (before_gap, gap_end) = (place, max(gap_end, end))
    }
  }

  placed.sort_by(((place, _)) => place)
  with_line_ends(placed.map(((_, frame)) => frame))
}

// A block of just an LF. It's written out, since proofs can't use a constant that `pack` makes.
const line_end: List<u8> = [
  12, 241, 245, 139, 107, 123, 111, 128, 101, 49, 174, 202, 52, 0, 253, 255, 255, 255, 255, 128, 0,
]

expect blocks.unpack(line_end) == "\n".bytes

// Only the start of an archive that was joined on can finish another's last line. If a backup's
// half-written line ran on into any other block, that would make up an event.
fn with_line_ends(frames: [Frame]) -> List<Frame> {
  claim every frame in result { frames.has(frame) or frame.block == line_end }
  claim every frame in frames { result.has(frame) }

  var ended = List<Frame>()
  for index, frame in frames {
    ended.push(frame)
    if frames.get(index + 1) is some(next) and next.number > 1 and frame.ends_log_mid_line() {
      ended.push(Frame { ..frame, offset: frame.end, block: line_end })
    }
  }

  ended
}

fn Frame.ends_log_mid_line(self) -> Bool {
  if @number != @count { return false }
  text = blocks.unpack(@block) catch _ { return false }
  logs.is_mid_line(text)
}

// Where an archive was first found, and a number in it. Frames with one place keep their order.
type Place = (Size, u64)

// Tells archives apart, by an id and a count or else by an offset.
type Origin = (u32, u64, Size)

// A frame stands alone if it's a whole archive, or doesn't say which one it's from.
fn Frame.origin(self) -> Origin {
  if @count > 1 and @id is some(id) { (id, @count, 0) } else { (0, 0, @offset) }
}

spec fn has_copy(frames: [Frame], number: u64, block: [u8]) -> Bool {
  any frame in frames { frame.number == number and frame.block == block }
}

fn without_repeats(frames: [Frame]) -> List<Frame> {
  claim every frame in result { frames.has(frame) }
  claim every frame in frames { has_copy(result, frame.number, frame.block) }

  var kept = List<Frame>(), seen = Set<(Origin, u64, List<u8>)>()
  for frame in frames {
    invariant every key in seen { has_copy(kept, key.1, key.2) }

    if seen.add((frame.origin(), frame.number, copy frame.block)) { kept.push(frame) }
  }

  kept
}

// An archive has a gap from one of its frames to its next by number, if that comes later, and no
// more frames are between them than numbers are missing. If it doesn't, the archive has been moved.
data Layout {
  gaps: Map<Size, Size> = Map(),  // from the index of the frame before, to that of the one after
  moved: Set<Origin> = Set(),
}

fn layout_of(frames: [Frame]) -> Layout {
  var layout = Layout {}, order = List.filled_by(frames.size, index => (index, frames[index]))
  order.sort_by(((_, frame)) => (frame.origin(), frame.number))
  for at in 1..order.size {
    ((start, before), (end, after)) = (order[at - 1], order[at])
    if before.origin() != after.origin() { continue }
    if start < end and i128(end - start) <= i128(after.number) - i128(before.number) {
      layout.gaps[start] = end
    } else {
      _ = layout.moved.add(after.origin())
    }
  }

  layout
}
