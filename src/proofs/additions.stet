// The lemmas that show what an archive holds after an add.
part of additions

// If the frames after those that are kept give way to others, so does their text to the others'.
proof fn log_after_repacking(before: [Frame], after: [Frame], kept: Int, pieces: [[u8]]) {
  require 0 <= kept <= before.size, after.size == kept + pieces.size
  require every at in 0..kept { after[at].block == before[at].block }
  require every at in 0..pieces.size { unpacking.text_of(after[kept + at].block) == pieces[at] }

  claim unpacking.log_of(after)
    == unpacking.log_of(before[..kept]) + pieces.flat_map(piece => piece)
  claim if kept == before.size - 1 {
    unpacking.log_of(before)
      == unpacking.log_of(before[..kept]) + unpacking.text_of(before[kept].block)
  }

  prove every count in 0..=kept {
    unpacking.log_of(after[..count]) == unpacking.log_of(before[..count])
  }

  prove every count in 0..=pieces.size {
    unpacking.log_of(after[..kept + count])
      == unpacking.log_of(before[..kept]) + pieces[..count].flat_map(piece => piece)
  }
}

// No overlap is longer than the log, so it's found in that much of the archive's end.
proof fn the_end_is_enough(held: [u8], end: [u8], log: [u8], size: Int) {
  require endings.is_end_of(held, end, log.size), overlaps.is_longest(end, log, size)
  claim overlaps.is_longest(held, log, size) and size <= log.size
  claim if ends_with_log(held, log) { size == log.size }
}
