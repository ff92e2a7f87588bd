// Puts the frames of a damaged file in their log's order.
part of archives

// Returns the frames to unpack. In a damaged file, an archive's blocks may be repeated or out of
// place, so they're gathered where the first was found, in order, and once each.
//
// Each add gives an archive a new id, so a stretch from last night's backup looks like part of
// another archive. It lies just where blocks are missing, though, and so it's left there.
pub fn Scan.in_log_order(self) -> List<Frame> {
  claim terminates
  claim if @faults.is_empty() { result == @frames }

  // Nothing is added, and a frame is only left out if a copy of it is kept.
  claim every frame in result { @frames.has(frame) }
  claim every frame in @frames { has_copy(result, frame.number, frame.block) }

  if @faults.is_empty() { return @frames }
  frames = without_repeats(@frames)
  places = places_of(frames)
  var placed = List.filled_by(frames.size, index => (places[index], frames[index]))
  placed.sort_by(((place, _)) => place)
  placed.map(((_, frame)) => frame)
}

// Frames are sorted by the offset where their archive was first found, and then by their number in
// it. Those with the same place keep their order.
data Place { archive_start: Size, number: u64 }

Place is Ordered

// A stretch of the frames in which an archive lacks some blocks, and so may have been patched. It
// has the place of the frame before it, and ends at the index of the frame after it.
data Hole { place: Place, end: Size }

fn places_of(frames: [Frame]) -> List<Place> {
  claim result.size == frames.size

  layout = layout_of(frames)
  var starts = Map<Origin, Size>(), places = List<Place>(), hole: Hole? = none
  for index, frame in frames {
    if hole?.end == index { hole = none }
    own_hole_end = layout.hole_ends.get(index)

    if edit hole is some(patched) and not layout.moved.has(frame.origin()) {
      places.push(patched.place)

      // A patch's own hole counts too, so that its archive's blocks can't overtake each other.
      if own_hole_end is some(end) { patched.end = max(patched.end, end) }
      continue
    }

    archive_start = starts.get_or_insert(frame.origin(), frame.offset)
    place = Place { archive_start, number: frame.number }
    places.push(place)
    if hole is none and own_hole_end is some(end) { hole = Hole { place, end } }
  }

  places
}

// Tells archives apart. A frame stands alone if it's a whole archive, or has no id to say which one
// it's from.
type Origin = archive(id: u32, count: u64) | alone(offset: Size)

fn Frame.origin(self) -> Origin {
  if @count > 1 and @id is some(id) { :archive(id, @count) } else { :alone(@offset) }
}

spec fn has_copy(frames: [Frame], number: u64, block: [u8]) -> Bool {
  any frame in frames { frame.number == number and frame.block == block }
}

fn without_repeats(frames: [Frame]) -> List<Frame> {
  claim every frame in result { frames.has(frame) }
  claim every frame in frames { has_copy(result, frame.number, frame.block) }

  var kept = List<Frame>(), seen = Set<(Origin, u64, List<u8>)>()
  for frame in frames {
    invariant every key in seen { has_copy(kept, key.1, key.2) }

    if seen.add((frame.origin(), frame.number, copy frame.block)) { kept.push(frame) }
  }

  kept
}

// An archive has a hole from one of its frames to its next by number, if that comes later, and no
// more frames are between them than numbers are missing. If it doesn't, the archive has been moved.
data Layout {
  hole_ends: Map<Size, Size> = Map(),  // from the index of the frame before, to that of the next
  moved: Set<Origin> = Set(),
}

fn layout_of(frames: [Frame]) -> Layout {
  var members = Map<Origin, List<(Size, u64)>>()  // each archive's indexes and numbers
  for index, frame in frames {
    if frame.origin() is :alone(_) { continue }
    members.get_or_insert(frame.origin(), []).push((index, frame.number))
  }

  var layout = Layout {}
  for origin, found in members {
    by_number = found.sorted_by(((_, number)) => number)
    for at in 1..by_number.size {
      ((start, number), (end, next_number)) = (by_number[at - 1], by_number[at])
      if start < end and i128(end - start) <= i128(next_number) - i128(number) {
        layout.hole_ends[start] = end
      } else {
        _ = layout.moved.add(origin)
      }
    }
  }

  layout
}
