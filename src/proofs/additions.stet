// The lemmas that show what an archive holds after an add.
part of additions

// If the last frame gives way to others, so does its text to theirs.
proof fn log_after_repacking(before: [Frame], after: [Frame], pieces: [[u8]]) {
  require before.size > 0, after.size == before.size - 1 + pieces.size
  require every at in 0..before.size - 1 { after[at].block == before[at].block }
  require every at in 0..pieces.size {
    endings.text_of(after[before.size - 1 + at].block) == pieces[at]
  }

  claim endings.log_of(after)
    == endings.log_of(before[..before.size - 1]) + pieces.flat_map(piece => piece)
  claim endings.log_of(before)
    == endings.log_of(before[..before.size - 1]) + endings.text_of(before[before.size - 1].block)

  last = before.size - 1
  prove every count in 0..=last {
    endings.log_of(after[..count]) == endings.log_of(before[..count])
  }

  prove every count in 0..=pieces.size {
    endings.log_of(after[..last + count])
      == endings.log_of(before[..last]) + pieces[..count].flat_map(piece => piece)
  }
}

// No overlap is longer than the log, so it's found in that much of the archive's end.
proof fn the_end_is_enough(held: [u8], end: [u8], log: [u8], size: Int) {
  require endings.is_end_of(held, end, log.size), overlaps.is_longest(end, log, size)
  claim overlaps.is_longest(held, log, size) and size <= log.size
  claim if ends_with_log(held, log) { size == log.size }
}
