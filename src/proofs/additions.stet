// The lemmas that show what an archive holds after an add.
part of additions

// If the frames after those that are kept give way to others, so does their text to the others'.
proof fn log_after_repacking(before: [Frame], after: [Frame], kept: Int, pieces: [[u8]]) {
  require 0 <= kept <= before.size, after.size == kept + pieces.size
  require every at in 0..kept { text_at(after, at) == text_at(before, at) }
  require every at in 0..pieces.size { text_at(after, kept + at) == pieces[at] }
  claim log_of(after) == log_before(before, kept) + pieces.flat_map(piece => piece)

  prove every count in 0..=kept { log_before(after, count) == log_before(before, count) }
  prove every count in 0..=pieces.size {
    log_before(after, kept + count)
      == log_before(before, kept) + pieces[..count].flat_map(piece => piece)
  }
}

// No overlap is longer than the log, so it's found in that much of the archive's end.
proof fn the_end_is_enough(held: [u8], end: [u8], log: [u8], size: Int) {
  require endings.is_end_of(held, end, log.size), overlaps.is_longest(end, log, size)
  claim overlaps.is_longest(held, log, size) and size <= log.size
  claim if ends_with_log(held, log) { size == log.size }
}
