// The lemmas that show what an archive holds after an add.
part of additions

// If the last frame gives way to some blocks, so does its text to theirs.
proof fn log_after_repacking(before: [Frame], after: [Frame], new_end: [List<u8>]) {
  spec kept = before.size - 1

  require kept >= 0, after.size == kept + new_end.size
  require every at in 0..kept { text_at(after, at) == text_at(before, at) }
  require every at in 0..new_end.size { text_at(after, kept + at) == text_of(new_end[at]) }

  claim log_of(before) == log_before(before, kept) + text_of(before[kept].block)
  claim log_of(after) == log_before(before, kept) + new_end.flat_map(block => text_of(block))

  prove every count in 0..=new_end.size {
    log_before(after, kept + count)
      == log_before(before, kept) + new_end[..count].flat_map(block => text_of(block))
  }
}

// No overlap is longer than the log, so it's found in that much of the archive's end.
proof fn the_end_is_enough(held: [u8], end: [u8], log: [u8], size: Int) {
  require endings.is_end_of(held, end, log.size), overlaps.is_longest(end, log, size)
  claim overlaps.is_longest(held, log, size) and size <= log.size
  claim if ends_with_log(held, log) { size == log.size }
}
