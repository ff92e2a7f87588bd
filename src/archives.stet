// An archive is a series of frames, one for each block:
//
//   4 bytes  "CEL2"
//   4 bytes  the archive's id, which is the CRC-32 of all its blocks, lowest byte first
//   LEB128   the block's number, from 1
//   LEB128   how many blocks the archive has
//   LEB128   the block's size
//            the block
//   4 bytes  the CRC-32 of all the above, lowest byte first
//
// Archives that are joined end to end read as their logs joined. If the end of one and the start of
// the next are lost, the id shows that what's left isn't one archive.
//
// The first version's frames start with "CEL1", and have no id. They're read, but not written.
import crc
import leb128

must not panic

const magic = "CEL2"
const first_magic = "CEL1"
const magic_start = "CEL"

// The offset is where a frame should have been, and the right one wasn't.
pub type Fault = not_an_archive | damaged(offset: Size) | cut_short

Fault is Shown {
  fn text(self) -> LogLine {
    match self {
      :not_an_archive => "this isn't an archive, or its start is damaged"
      :damaged(offset) => "the block at byte {offset} is damaged or missing"
      :cut_short => "the end of the archive is missing"
    }
  }
}

pub data Frame { offset: Size, end: Size, id: u32?, number: u64, count: u64, block: [u8] }

pub fn join(blocks: [List<u8>]) -> List<u8> {
  require blocks.size > 0

  var id = u32(0)
  for block in blocks { id = crc.crc32(id, block) }

  var archive = List<u8>()
  for index, block in blocks {
    var frame = copy magic.bytes
    frame.put_le32(id)
    for number in [index + 1, blocks.size, block.size] { leb128.put(edit frame, u64(number)) }
    frame.extend(block)
    archive.extend(frame)
    archive.put_le32(crc.crc32(0, frame))
  }

  archive
}

// The frames that are whole, in the archive's order, and what's wrong with the rest.
pub data Scan { frames: List<Frame>, faults: List<Fault> }

pub fn scan(archive: [u8]) -> Scan {
  // With no faults, every byte is in a frame.
  claim if result.faults.is_empty() {
    result.frames.last()?.end == archive.size and are_adjacent(result.frames)
  }

  // With no faults, each frame has all the others of its archive around it, in order.
  claim if result.faults.is_empty() {
    every index in 0..result.frames.size { has_siblings(result.frames, index) }
  }

  var frames = List<Frame>(), faults = List<Fault>(), offset: Size = 0

  // Damage may have taken any frames, so any may come after it.
  var is_after_damage = false
  while offset < archive.size {
    invariant offset <= archive.size
    invariant if faults.is_empty() {
      not is_after_damage
        and offset == (frames.last()?.end else 0)
        and are_adjacent(frames)
        and are_in_order(frames)
    }

    frame = frame_at(archive, offset) else {
      if not is_after_damage { faults.push(:damaged(offset)) }
      is_after_damage = true
      distance = archive[offset + 1..].find_bytes(magic_start) else break
      offset += 1 + distance
      continue
    }

    if not is_after_damage and not frame.may_follow(frames.last()) { faults.push(:damaged(offset)) }
    is_after_damage = false
    offset = frame.end
    frames.push(frame)
  }

  if frames.is_empty() and not archive.starts_with(magic) and not archive.starts_with(first_magic) {
    return Scan { frames, faults: [:not_an_archive] }
  }

  if not is_after_damage and frames.last() is some(last) and last.number != last.count {
    faults.push(:cut_short)
  }

  proof if faults.is_empty() { order_leaves_none_out(frames) }
  Scan { frames, faults }
}

fn Frame.may_follow(self, previous: read Frame?) -> Bool {
  if previous is some(before) and before.number != before.count {
    return @number > 0
      and @number - 1 == before.number
      and @count == before.count
      and @id == before.id
  }

  @number == 1
}

spec fn are_adjacent(frames: [Frame]) -> Bool {
  every index, frame in frames {
    frame.offset == if index == 0 { 0 } else { frames[index - 1].end }
  }
}

spec fn are_siblings(a: Frame, b: Frame) -> Bool { a.id == b.id and a.count == b.count }

spec fn are_in_order(frames: [Frame]) -> Bool {
  every index, frame in frames {
    if index == 0 or frames[index - 1].number == frames[index - 1].count {
      frame.number == 1
    } else {
      frame.number == frames[index - 1].number + 1 and are_siblings(frame, frames[index - 1])
    }
  }
}

// Whether a frame that says it's number 2 of 3 has number 1 of 3 before it, and 3 of 3 after it.
spec fn has_siblings(frames: [Frame], index: Int) -> Bool {
  require 0 <= index < frames.size

  frame = frames[index]
  first = index + 1 - frame.number
  0 <= first <= index < first + frame.count <= frames.size
    and every other in first..first + frame.count {
      frames[other].number == other - first + 1 and are_siblings(frames[other], frame)
    }
}

proof fn order_leaves_none_out(frames: [Frame]) {
  require are_in_order(frames)
  require frames.last() is some(last) and last.number == last.count
  claim every index in 0..frames.size { has_siblings(frames, index) }

  prove every index in 0..frames.size { has_siblings(frames, index) } by {
    has_earlier_siblings(frames, index)
    has_later_siblings(frames, index)
  }
}

proof fn has_earlier_siblings(frames: [Frame], index: Int) {
  require are_in_order(frames), 0 <= index < frames.size
  claim 1 <= frames[index].number <= index + 1
  claim every other in index + 1 - frames[index].number..=index {
    frames[other].number == frames[index].number + other - index
      and are_siblings(frames[other], frames[index])
  }

  if index > 0 { has_earlier_siblings(frames, index - 1) }
}

proof fn has_later_siblings(frames: [Frame], index: Int) {
  require are_in_order(frames), 0 <= index < frames.size
  require frames.last() is some(last) and last.number == last.count
  decreases frames.size - index
  claim 0 <= frames[index].count - frames[index].number < frames.size - index
  claim every other in index..=index + frames[index].count - frames[index].number {
    frames[other].number == frames[index].number + other - index
      and are_siblings(frames[other], frames[index])
  }

  if index + 1 < frames.size { has_later_siblings(frames, index + 1) }
}

// Returns none unless a whole frame starts there, and matches its checksum.
fn frame_at(archive: [u8], offset: Size) -> Frame? {
  require offset <= archive.size

  var at = offset + magic.size, id: u32? = none
  if archive[offset..].starts_with(magic) {
    id = try archive.le32(at)
    at += 4
  } else if not archive[offset..].starts_with(first_magic) {
    return none
  }

  number = try leb128.read(archive, edit at)
  count = try leb128.read(archive, edit at)
  size = try leb128.read(archive, edit at)
  if size > u64(archive.size - at) { return none }

  block_end = at + Int(size)
  checksum = try archive.le32(block_end)
  if checksum != crc.crc32(0, archive[offset..block_end]) { return none }
  Frame { offset, end: block_end + 4, id, number, count, block: archive[at..block_end] }
}
