// An archive is a series of frames, one for each block:
//
//   4 bytes  "CEL2"
//   4 bytes  the archive's id, which is the CRC-32 of all its blocks, lowest byte first
//   LEB128   the block's number, from 1
//   LEB128   how many blocks the archive has
//   LEB128   the block's size
//            the block
//   4 bytes  the CRC-32 of all the above, lowest byte first
//
// Archives that are joined end to end read as their logs joined. If the end of one and the start of
// the next are lost, the id shows that what's left isn't one archive.
//
// A CEL1 frame starts with "CEL1", and has no id (see formats.stet). Only `with_block_replaced`
// writes one. It leaves a frame's id as it was, too, since nothing checks an id against the blocks.
part orders, proofs/archives

import crc
import leb128
import system
import ./checksums { Checksums }
import ./formats { cel1, cel2 }

must not panic

// What every format's frames start with.
const magic_start = "CEL"

// The offset is where a frame should have been, and the right one wasn't. No bytes are skipped if
// it's only missing or out of place.
pub type Fault = not_an_archive | damaged(offset: Size, skipped: Size) | cut_short

Fault is Shown {
  fn text(self) -> LogLine {
    match self {
      :not_an_archive => "this isn't an archive, or its start is damaged"
      :damaged(offset, 0) => "the block at byte {offset} is damaged or missing"
      :damaged(offset, skipped) => {
        bytes = system.unquoted_line(skipped.with_noun("byte"))
        "the block at byte {offset} is damaged or missing ({bytes} skipped)"
      }
      :cut_short => "the end of the archive is missing"
    }
  }
}

pub data Faults { all: List<Fault> }

pub fn refuse(faults: [Fault]) {
  if not faults.is_empty() { fail Faults { all: faults } }
}

pub data Frame { offset: Size, end: Size, id: u32?, number: u64, count: u64, block: [u8] }
  where offset <= end

// The fault to report if the frame's block can't be unpacked.
pub fn Frame.as_fault(self) -> Fault { :damaged(@offset, @end - @offset) }

pub fn join(blocks: [List<u8>]) -> List<u8> {
  require blocks.size > 0
  claim is_archive_of(result, blocks)

  var id = u32(0)
  for index, block in blocks {
    invariant id == id_of(blocks[..index])

    id = crc.crc32(id, block)
  }

  var archive = List<u8>()
  for index, block in blocks {
    invariant archive == first_frames(blocks, index)

    put_frame(edit archive, id, u64(index + 1), u64(blocks.size), block)
  }

  archive
}

fn put_frame(edit archive: List<u8>, id: u32?, number: u64, count: u64, block: [u8]) {
  claim if id is some(known) {
    archive == old archive + frame_bytes(known, number, count, block)
  }

  var frame = copy (if id is none { cel1 } else { cel2 }).bytes
  if id is some(known) { frame.put_le32(known) }
  leb128.put(edit frame, number)
  leb128.put(edit frame, count)
  leb128.put(edit frame, u64(block.size))
  frame.extend(block)
  archive.extend(frame)
  archive.put_le32(crc.crc32(0, frame))
}

// Returns the archive with another block in one of its frames. Later copies of that frame change
// with it, or they'd no longer be left out as repeats. All other bytes stay as they are.
pub fn with_block_replaced(archive: [u8], found: Scan, replaced: Frame, block: [u8]) -> List<u8> {
  proved require found == scan(archive)

  var changed = List<u8>(), copied: Size = 0
  for index, frame in found.frames {
    invariant copied <= if index == 0 { 0 } else { found.frames[index - 1].end }

    if frame.offset >= replaced.offset and frame.is_copy_of(replaced) {
      changed.extend(archive[copied..frame.offset])
      put_frame(edit changed, frame.id, frame.number, frame.count, block)
      copied = frame.end
    }
  }

  changed.extend(archive[copied..])
  changed
}

fn Frame.is_copy_of(self, other: Frame) -> Bool {
  @id == other.id and @number == other.number and @count == other.count and @block == other.block
}

// A smaller block makes a smaller archive, so a rule that pays in its block pays in the archive.
pub proof fn grows_with_a_block(blocks: [List<u8>], index: Int, larger: List<u8>) {
  require 0 <= index < blocks.size, larger.size > blocks[index].size
  claim join(blocks.with_item_at(index, larger)).size > join(blocks).size

  longer_number(blocks[index].size, larger.size)
  prove every count in 0..=blocks.size {
    first_frames(blocks.with_item_at(index, larger), count).size - first_frames(blocks, count).size
      >= Int(count > index)
  }
}

// The format, for proofs. It's kept apart from the code that writes and reads it.
pub spec fn is_archive_of(archive: [u8], blocks: [List<u8>]) -> Bool {
  blocks.size > 0 and archive == first_frames(blocks, blocks.size)
}

spec fn id_of(blocks: [List<u8>]) -> u32 {
  last = blocks.last() else return 0
  crc.crc32_of(id_of(blocks[..blocks.size - 1]), last)
}

spec fn first_frames(blocks: [List<u8>], count: Int) -> [u8] {
  if count <= 0 or count > blocks.size { return [] }
  first_frames(blocks, count - 1)
    + frame_bytes(id_of(blocks), count, blocks.size, blocks[count - 1])
}

spec fn frame_bytes(id: u32, number: Int, count: Int, block: [u8]) -> [u8] {
  require number >= 0, count >= 0

  checked = checked_bytes(id, number, count, block)
  checked + four_bytes(crc.crc32_of(0, checked))
}

spec fn checked_bytes(id: u32, number: Int, count: Int, block: [u8]) -> [u8] {
  require number >= 0, count >= 0

  cel2.bytes
    + four_bytes(id)
    + leb128.encoding(number)
    + leb128.encoding(count)
    + leb128.encoding(block.size)
    + block
}

spec fn four_bytes(n: u32) -> [u8] {
  [u8.wrap(n), u8.wrap(n >> 8), u8.wrap(n >> 16), u8.wrap(n >> 24)]
}

pub fn begins_like_one(bytes: [u8]) -> Bool { bytes.starts_with(cel2) or bytes.starts_with(cel1) }

// The frames that are whole, in the archive's order, and what's wrong with the rest.
pub data Scan { frames: List<Frame>, faults: List<Fault> }

pub fn scan(archive: [u8]) -> Scan {
  claim terminates

  // With no faults, every byte is in a frame.
  claim if result.faults.is_empty() {
    result.frames.last()?.end == archive.size and are_adjacent(result.frames)
  }

  // Each byte is counted, either in a frame or as skipped. So losing a frame changes the faults.
  claim result.faults is [:not_an_archive]
    or bytes_in(result.frames) + bytes_skipped(result.faults) == archive.size

  // Frames never overlap.
  claim are_apart(result.frames)

  // With no faults, each frame has all the others of its archive around it, in order.
  claim if result.faults.is_empty() {
    every index in 0..result.frames.size { has_siblings(result.frames, index) }
  }

  claim if result.faults.is_empty() { are_joined_at_starts(result.frames) }

  // Whatever else is damaged, a block is only given out from a frame that matches its checksum.
  claim every frame in result.frames { is_whole(archive, frame) }

  // What `join` wrote has no faults, and its blocks are found again, all of them and in order.
  claim every blocks: List<List<u8>> {
    if is_archive_of(archive, blocks) {
      result.faults.is_empty() and are_frames_of(result.frames, blocks)
    }
  }

  var frames = List<Frame>(), faults = List<Fault>(), offset: Size = 0

  // Damage may have taken any frames, so any may come after it.
  var is_after_damage = false

  // Past any damage, there may be a false header every few bytes, each for most of the file.
  var shortcut: Checksums? = none
  while offset < archive.size {
    invariant if shortcut is some(checksums) {
      checksums.bytes == archive and not faults.is_empty()
    }

    invariant offset <= archive.size and bytes_in(frames) + bytes_skipped(faults) == offset
    invariant are_apart(frames) and (frames.last()?.end else 0) <= offset
    invariant if faults.is_empty() {
      not is_after_damage
        and offset == (frames.last()?.end else 0)
        and are_adjacent(frames)
        and are_in_order(frames)
    }

    invariant every blocks: List<List<u8>> {
      if is_archive_of(archive, blocks) {
        faults.is_empty()
          and frames.size <= blocks.size
          and offset == first_frames(blocks, frames.size).size
          and every index, frame in frames { is_frame_of(frame, blocks, index) }
      }
    }

    prove every blocks: List<List<u8>> {
      if is_archive_of(archive, blocks) {
        frames.size < blocks.size
          and frame_at(archive, offset) is some(next)
          and is_frame_of(next, blocks, frames.size)
          and next.end == first_frames(blocks, frames.size + 1).size
      }
    } by {
      next_frame_reads_back(archive, blocks, frames.size)
    }

    frame = frame_at(archive, offset, shortcut) else {
      if shortcut is none { shortcut = Checksums(archive) }
      end = end_of_damage(archive, offset, shortcut)
      faults.push(:damaged(offset, end - offset))
      is_after_damage = true
      offset = end
      continue
    }

    if not is_after_damage and not frame.may_follow(frames.last()) {
      faults.push(:damaged(offset, 0))
    }

    is_after_damage = false
    offset = frame.end
    frames.push(frame)
  }

  prove every blocks: List<List<u8>> {
    if is_archive_of(archive, blocks) { frames.size == blocks.size }
  } by {
    if frames.size < blocks.size { next_frame_reads_back(archive, blocks, frames.size) }
  }

  if frames.is_empty() and not begins_like_one(archive) {
    return Scan { frames, faults: [:not_an_archive] }
  }

  if not is_after_damage and frames.last() is some(last) and last.number != last.count {
    faults.push(:cut_short)
  }

  proof if faults.is_empty() { order_leaves_none_out(frames) }
  Scan { frames, faults }
}

// Returns the offset of the next whole frame, or else the archive's size.
fn end_of_damage(archive: [u8], start: Size, shortcut: Checksums?) -> Size {
  require start < archive.size
  proved require if shortcut is some(checksums) { checksums.bytes == archive }
  claim start < result <= archive.size

  var offset = start
  while archive[offset + 1..].find_bytes(magic_start) is some(distance) {
    decreases archive.size - offset

    offset += 1 + distance
    if frame_at(archive, offset, shortcut) is not none { return offset }
  }

  archive.size
}

fn Frame.may_follow(self, previous: read Frame?) -> Bool {
  if previous is some(before) and before.number != before.count {
    return @number > 0
      and @number - 1 == before.number
      and @count == before.count
      and @id == before.id
  }

  @number == 1
}

spec fn is_whole(archive: [u8], frame: Frame) -> Bool {
  block_end = frame.end - 4
  frame.offset < block_end - frame.block.size
    and frame.end <= archive.size
    and frame.block == archive[block_end - frame.block.size..block_end]
    and archive[block_end..frame.end]
      == four_bytes(crc.crc32_of(0, archive[frame.offset..block_end]))
}

pub spec fn are_frames_of(frames: [Frame], blocks: [List<u8>]) -> Bool {
  frames.size == blocks.size and every index, frame in frames { frame.block == blocks[index] }
}

spec fn bytes_in(frames: [Frame]) -> Int { frames.sum(frame => frame.end - frame.offset) }

spec fn bytes_skipped(faults: [Fault]) -> Int {
  faults.sum(fault => if fault is :damaged(_, skipped) { skipped } else { 0 })
}

spec fn are_adjacent(frames: [Frame]) -> Bool {
  every index, frame in frames {
    frame.offset == if index == 0 { 0 } else { frames[index - 1].end }
  }
}

spec fn are_apart(frames: [Frame]) -> Bool {
  every index in 1..frames.size { frames[index - 1].end <= frames[index].offset }
}

// Whether each archive's last frame is followed by another's first, if by any.
pub spec fn are_joined_at_starts(frames: [Frame]) -> Bool {
  every index in 1..frames.size {
    frames[index - 1].number != frames[index - 1].count or frames[index].number == 1
  }
}

spec fn are_siblings(a: Frame, b: Frame) -> Bool { a.id == b.id and a.count == b.count }

// Whether a frame that says it's number 2 of 3 has number 1 of 3 before it, and 3 of 3 after it.
spec fn has_siblings(frames: [Frame], index: Int) -> Bool {
  require 0 <= index < frames.size

  frame = frames[index]
  first = index + 1 - frame.number
  0 <= first <= index < first + frame.count <= frames.size
    and every other in first..first + frame.count {
      frames[other].number == other - first + 1 and are_siblings(frames[other], frame)
    }
}

// Returns none unless a whole frame starts there, and matches its checksum. The shortcut only
// turns frames away, so one that's returned has been read and checked.
fn frame_at(archive: [u8], offset: Size, shortcut: Checksums? = none) -> Frame? {
  require offset <= archive.size
  proved require if shortcut is some(checksums) { checksums.bytes == archive }
  claim if result is some(frame) { frame.offset == offset and is_whole(archive, frame) }

  var at = offset + cel2.size, id: u32? = none
  if archive[offset..].starts_with(cel2) {
    id = try archive.le32(at)
    at += 4
  } else if not archive[offset..].starts_with(cel1) {
    return none
  }

  number = try leb128.read(archive, edit at)
  count = try leb128.read(archive, edit at)
  size = try leb128.read(archive, edit at)
  if size > u64(archive.size - at) { return none }

  block_end = at + Int(size)
  checksum = try archive.le32(block_end)
  if shortcut is some(checksums) and checksum != checksums.between(offset, block_end) {
    return none
  }

  if checksum != crc.crc32(0, archive[offset..block_end]) { return none }
  Frame { offset, end: block_end + 4, id, number, count, block: archive[at..block_end] }
}
