// The lemmas behind the claims of `scan`.
part of archives

spec fn are_in_order(frames: [Frame]) -> Bool {
  every index, frame in frames {
    if index == 0 or frames[index - 1].number == frames[index - 1].count {
      frame.number == 1
    } else {
      frame.number == frames[index - 1].number + 1 and are_siblings(frame, frames[index - 1])
    }
  }
}

proof fn order_leaves_none_out(frames: [Frame]) {
  require are_in_order(frames)
  require frames.last() is some(last) and last.number == last.count
  claim every index in 0..frames.size { has_siblings(frames, index) }

  prove every index in 0..frames.size { has_siblings(frames, index) } by {
    has_later_siblings(frames, index)
  }
}

proof fn has_later_siblings(frames: [Frame], index: Int) {
  require are_in_order(frames), 0 <= index < frames.size
  require frames.last() is some(last) and last.number == last.count
  decreases frames.size - index
  claim 0 <= frames[index].count - frames[index].number < frames.size - index
  claim every other in index..=index + frames[index].count - frames[index].number {
    frames[other].number == frames[index].number + other - index
      and are_siblings(frames[other], frames[index])
  }

  if index + 1 < frames.size { has_later_siblings(frames, index + 1) }
}

spec fn is_frame_of(frame: Frame, blocks: [List<u8>], index: Int) -> Bool {
  0 <= index < blocks.size
    and frame.id == id_of(blocks)
    and frame.number == index + 1
    and frame.count == blocks.size
    and frame.block == blocks[index]
}

proof fn frames_are_a_prefix(blocks: [List<u8>], count: Int, more: Int) {
  require 0 <= count <= more <= blocks.size
  claim first_frames(blocks, count).is_prefix_of(first_frames(blocks, more))
}

proof fn next_frame_reads_back(archive: [u8], blocks: [List<u8>], index: Int) {
  require is_archive_of(archive, blocks), 0 <= index < blocks.size
  require archive.size <= 1 << 48, blocks.size <= 1 << 48
  claim first_frames(blocks, index).size < first_frames(blocks, index + 1).size <= archive.size
  claim frame_at(archive, first_frames(blocks, index).size) is some(frame)
    and is_frame_of(frame, blocks, index)
    and frame.end == first_frames(blocks, index + 1).size

  frames_are_a_prefix(blocks, index + 1, blocks.size)
  frame_reads_back(
    archive,
    first_frames(blocks, index).size,
    id_of(blocks),
    index + 1,
    blocks.size,
    blocks[index],
  )
}

proof fn frame_reads_back(
  archive: [u8],
  offset: Int,
  id: u32,
  number: Int,
  count: Int,
  block: [u8],
) {
  require 0 <= offset <= archive.size <= 1 << 48, 0 <= number <= count <= 1 << 48
  require archive[offset..].starts_with(frame_bytes(id, number, count, block))
  claim frame_at(archive, offset) is some(frame)
    and frame.id == id
    and frame.number == number
    and frame.count == count
    and frame.block == block
    and frame.end == offset + frame_bytes(id, number, count, block).size

  at_count = offset + 8 + leb128.encoding(number).size
  at_size = at_count + leb128.encoding(count).size
  at_block = at_size + leb128.encoding(block.size).size
  leb128.reads_back(archive[offset + 8..], u64(number))
  leb128.reads_back(archive[at_count..], u64(count))
  leb128.reads_back(archive[at_size..], u64(block.size))
  prove archive[offset..].starts_with(cel2) and archive.le32(offset + 4) == id
  prove archive[at_block..at_block + block.size] == block
  prove archive[offset..at_block + block.size] == checked_bytes(id, number, count, block)
  prove archive.le32(at_block + block.size)
    == crc.crc32_of(0, checked_bytes(id, number, count, block))
}

proof fn longer_number(small: Int, large: Int) {
  require 0 <= small <= large
  claim leb128.encoding(small).size <= leb128.encoding(large).size

  if small >= 128 { longer_number(small / 128, large / 128) }
}
