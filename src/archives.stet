// An archive is a series of frames, one for each block:
//
//   4 bytes  "CEL1"
//   LEB128   the block's number, from 1
//   LEB128   how many blocks the archive has
//   LEB128   the block's size
//            the block
//   4 bytes  the CRC-32 of all the above, lowest byte first
//
// Archives that are joined end to end read as their logs joined.
import crc
import leb128

must not panic

const magic = "CEL1"

// The offset is where a frame should have been, and the right one wasn't.
pub type Fault = not_an_archive | damaged(offset: Size) | cut_short

Fault is Shown {
  fn text(self) -> LogLine {
    match self {
      :not_an_archive => "this isn't an archive, or its start is damaged"
      :damaged(offset) => "the block at byte {offset} is damaged or missing"
      :cut_short => "the end of the archive is missing"
    }
  }
}

pub data Frame { offset: Size, end: Size, number: u64, count: u64, block: [u8] }

pub fn join(blocks: [List<u8>]) -> List<u8> {
  require blocks.size > 0

  var archive = List<u8>()
  for index, block in blocks {
    var frame = copy magic.bytes
    for number in [index + 1, blocks.size, block.size] { leb128.put(edit frame, u64(number)) }
    frame.extend(block)
    archive.extend(frame)
    archive.put_le32(crc.crc32(0, frame))
  }

  archive
}

// The frames that are whole, in the archive's order, and what's wrong with the rest.
pub data Scan { frames: List<Frame>, faults: List<Fault> }

pub fn scan(archive: [u8]) -> Scan {
  var frames = List<Frame>(), faults = List<Fault>(), offset: Size = 0

  // This is 0 at the start of an archive, and none after damage, which may have taken any frames.
  var last_number: u64? = 0
  while offset < archive.size {
    frame = frame_at(archive, offset) else {
      if last_number is not none { faults.push(:damaged(offset)) }
      last_number = none
      distance = archive[offset + 1..].find_bytes(magic) else break
      offset += 1 + distance
      continue
    }

    if last_number is some(last) and (frame.number == 0 or frame.number - 1 != last) {
      faults.push(:damaged(offset))
    }

    last_number = if frame.number == frame.count { 0 } else { frame.number }
    offset = frame.end
    frames.push(frame)
  }

  if frames.is_empty() and not archive.starts_with(magic) {
    return Scan { frames, faults: [:not_an_archive] }
  }

  if last_number is some(last) and last != 0 { faults.push(:cut_short) }
  Scan { frames, faults }
}

// Returns none unless a whole frame starts there, and matches its checksum.
fn frame_at(archive: [u8], offset: Size) -> Frame? {
  require offset <= archive.size

  if not archive[offset..].starts_with(magic) { return none }
  var at = offset + magic.size
  number = try leb128.read(archive, edit at)
  count = try leb128.read(archive, edit at)
  size = try leb128.read(archive, edit at)
  if size > u64(archive.size - at) { return none }

  block_end = at + Int(size)
  checksum = try archive.le32(block_end)
  if checksum != crc.crc32(0, archive[offset..block_end]) { return none }
  Frame { offset, end: block_end + 4, number, count, block: archive[at..block_end] }
}
