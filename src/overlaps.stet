// Finds how much of a log's start is already at the end of an archive's log.
//
// Each line is tried in turn. If lines repeat, as a stuck sensor's may, many tries could each read
// most of the log. So, as in the Z algorithm, a try doesn't read again what an earlier one matched.

// A range of some text that equals the start of the log.
data Match { start: Size, end: Size }

// For an offset in the log, how many bytes from there equal the log's start.
type Repeats = Map<Size, Size>

// A shorter repeat is as quick to read again as to look up, and most logs have no longer ones.
const shortest_repeat = 64

// Returns the size of the longest start of `log` that `held` ends with, from the start of a line.
pub fn longest(held: [u8], log: [u8]) -> Size {
  claim is_longest(held, log, result)

  // A log that holds the whole archive is the largest, and needs no search.
  if log.starts_with(held) { return held.size }

  repeats = repeats_in(log.first_items(held.size))
  var start: Size = 0, furthest = Match { start: 0, end: 0 }
  while start < held.size {
    invariant furthest.is_in(held, log) and (start >= held.size or starts_line(held, start))

    // The longest is tried first, so the first that fits is the answer.
    invariant every at in 0..start { not is_overlap(held, log, at) }

    found = match_at(held, start, log, repeats, furthest)
    if found.end == held.size { return held.size - start }
    if found.end > furthest.end { furthest = found }
    start += held[start..].find_or_end('\n') + 1
  }

  0
}

// Whether the rest of `held` from this offset is a start of the log, and begins a line.
pub spec fn is_overlap(held: [u8], log: [u8], at: Int) -> Bool {
  0 <= at < held.size and starts_line(held, at) and log.starts_with(held[at..])
}

pub spec fn is_longest(held: [u8], log: [u8], size: Int) -> Bool {
  (size == 0 or is_overlap(held, log, held.size - size))
    and every at in 0..held.size - size { not is_overlap(held, log, at) }
}

pub spec fn starts_line(text: [u8], at: Int) -> Bool { at == 0 or text.get(at - 1) == '\n' }

spec fn Match.is_in(self, text: [u8], log: [u8]) -> Bool {
  @start <= @end <= text.size and log.starts_with(text[@start..@end])
}

spec fn are_repeats_in(repeats: Repeats, log: [u8]) -> Bool {
  every at, size in repeats { at + size <= log.size and log[at..at + size] == log[..size] }
}

fn repeats_in(log: [u8]) -> Repeats {
  claim are_repeats_in(result, log)

  var repeats = Repeats(), furthest = Match { start: 0, end: 0 }
  var start: Size = log.find_or_end('\n') + 1
  while start < log.size {
    found = match_at(log, start, log, repeats, furthest)
    if found.end - start >= shortest_repeat { repeats[start] = found.end - start }
    if found.end > furthest.end { furthest = found }
    start += log[start..].find_or_end('\n') + 1
  }

  repeats
}

// Returns the longest match that starts there. Inside an earlier match, the text repeats the log's
// start just where the log itself does.
fn match_at(text: [u8], start: Size, log: [u8], repeats: Repeats, earlier: Match) -> Match {
  proved require start <= text.size and earlier.is_in(text, log) and are_repeats_in(repeats, log)
  claim result.start == start and result.is_in(text, log)
  claim result.end == text.size or not log.starts_with(text[start..])

  var known = 0
  if earlier.start < start < earlier.end and repeats.get(start - earlier.start) is some(size) {
    known = min(size, earlier.end - start)
  }

  Match { start, end: start + known + text[start + known..].common_prefix(log[known..]).size }
}
