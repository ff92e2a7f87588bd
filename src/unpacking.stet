// Gets the log back from an archive, a block at a time, since the whole may not fit in memory.
import cores
import parallel
import ./archives { Fault, Faults, Frame, refuse }
import ./blocks
import ./logs
import ./range_coder { Damaged }

// The frames to unpack, in their log's order, and what's wrong with the file around them.
pub data Selection { frames: List<Frame>, faults: List<Fault>, salvage: Bool }

// Refuses any damage that shows without unpacking, or with `salvage`, only a file with no frame.
pub fn select(archive: [u8], salvage: Bool) -> Selection fails Faults {
  spec found = archives.scan(archive)
  claim succeeds == (found.faults.is_empty() or (salvage and frames_in(archive).size > 0))
  claim if succeeds {
    result.frames == frames_in(archive)
      and result.frames.size > 0
      and result.faults == found.faults
      and result.salvage == salvage
  }

  scan = archives.scan(archive)
  if not salvage { refuse(scan.faults) }
  frames = scan.in_log_order()
  if frames.is_empty() { refuse(scan.faults) }
  Selection { frames, faults: scan.faults, salvage }
}

// Converts the frame at each index, on all cores, and gives the results to `receive` in order.
// Returns all of the archive's faults.
//
// A block that can't be converted is one more fault, and is refused at once. With `salvage` it
// gives no bytes instead, and is only refused if no other block is left.
pub inline fn Selection.convert_all<E>(
  self,
  convert: pure fn(Size) -> List<u8> fails Damaged,
  receive: fn(Int, [u8]) fails E,
) -> List<Fault> {
  var left_out = List<Fault>(), done: Size = 0
  while done < @frames.size {
    invariant @is_tally(left_out, done, convert)

    start = done
    count = min(2 * cores.count(), @frames.size - start)
    batch = parallel.filled_by(count, at => some(convert(start + at)) catch _ { none })
    for at, converted in batch {
      invariant done == start + at and @is_tally(left_out, done, convert)

      if converted is none { left_out.push(@frames[done].as_fault()) }
      if not @salvage { refuse(left_out) }
      receive(done, converted else [])
      done += 1
    }
  }

  faults = @faults + left_out
  if left_out.size == @frames.size { refuse(faults) }
  faults
}

// Whether that can be what's been left out of the first `done` frames.
spec fn Selection.is_tally(
  self,
  left_out: [Fault],
  done: Int,
  convert: pure fn(Size) -> List<u8> fails Damaged,
) -> Bool {
  left_out.size <= done <= @frames.size
    and (@salvage or left_out.is_empty())
    and left_out.is_empty() == (every index in 0..done { convert(index) succeeds })
    and if left_out.size == done {
      every index in 0..done { convert(index) fails _ }
    } else {
      any index in 0..done { convert(index) succeeds }
    }
}

// Returns what the frame at that index gives to the log.
pub fn unpack_at(frames: [Frame], index: Size) -> List<u8> fails Damaged {
  require index < frames.size
  claim never panics
  claim terminates
  claim succeeds == blocks.unpack(frames[index].block) succeeds

  // Nothing is added to the block's text but one LF, and that only after a half-written line.
  claim if succeeds { result == text_at(frames, index) }

  var text = blocks.unpack(frames[index].block)
  if needs_line_end(frames, index) { text.push('\n') }
  text
}

// Only the start of an archive that was joined on can finish another's last line. If a backup's
// half-written line ran on into any other block, that would make up an event.
pub fn needs_line_end(frames: [Frame], index: Size) -> Bool {
  require index < frames.size
  claim result == is_left_half_written(frames, index)

  frame = frames[index]
  next = frames.get(index + 1) else return false
  if frame.number != frame.count or next.number <= 1 { return false }
  text = blocks.unpack(frame.block) catch _ { return false }
  logs.is_mid_line(text)
}

// What `unpack --salvage` gives, for proofs.
pub spec fn log_in(archive: [u8]) -> [u8] { log_of(frames_in(archive)) }

// The frames that it tries. Both cases are `in_log_order`, but a proof would have to show that it
// returns.
pub spec fn frames_in(archive: [u8]) -> [Frame] {
  scan = archives.scan(archive)
  if scan.faults.is_empty() { scan.frames } else { scan.in_log_order() }
}

pub spec fn log_of(frames: [Frame]) -> [u8] { log_before(frames, frames.size) }

pub spec fn log_before(frames: [Frame], end: Int) -> [u8] {
  if end <= 0 { [] } else { log_before(frames, end - 1) + text_at(frames, end - 1) }
}

pub spec fn text_at(frames: [Frame], index: Int) -> [u8] {
  frame = frames.get(index) else return []
  if is_left_half_written(frames, index) {
    text_of(frame.block) + ['\n']
  } else {
    text_of(frame.block)
  }
}

// Whether an archive ends there in half a line, and what comes next isn't the start of another.
pub spec fn is_left_half_written(frames: [Frame], index: Int) -> Bool {
  frames.get(index) is some(frame)
    and frame.number == frame.count
    and text_of(frame.block).last() is some(byte)
    and byte != '\n'
    and frames.get(index + 1) is some(next)
    and next.number > 1
}

pub spec fn text_of(block: [u8]) -> [u8] {
  if blocks.unpack(block) returns text { text } else { [] }
}

pub spec fn is_undamaged(archive: [u8]) -> Bool {
  archives.scan(archive).faults.is_empty() and all_unpack(archives.scan(archive).frames)
}

pub spec fn all_unpack(frames: [Frame]) -> Bool {
  every frame in frames { blocks.unpack(frame.block) succeeds }
}

pub spec fn any_unpacks(frames: [Frame]) -> Bool {
  any frame in frames { blocks.unpack(frame.block) succeeds }
}
