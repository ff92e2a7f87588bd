// Finds how much of a log's start is already at the end of an archive's log.
//
// Each line is tried in turn. If lines repeat, as a stuck sensor's may, many tries could each read
// most of the log. So, as in the Z algorithm, a try doesn't read again what an earlier one matched.

// A range of some text that equals the start of the log.
data Match { start: Size, end: Size }

// For an offset in the log, how many bytes from there equal the log's start.
type Repeats = Map<Size, Size>

// A shorter repeat is as quick to read again as to look up, and most logs have no longer ones.
const shortest_repeat = 64

// Returns the size of the longest start of `log` that `held` ends with, from the start of a line.
pub fn longest(held: [u8], log: [u8]) -> Size {
  // A log that holds the whole archive is the largest, and needs no search.
  if log.starts_with(held) { return held.size }

  repeats = repeats_in(log.first_items(held.size))
  var start: Size = 0, furthest = Match { start: 0, end: 0 }
  while start < held.size {
    found = match_at(held, start, log, repeats, furthest)
    if found.end == held.size { return held.size - start }
    if found.end > furthest.end { furthest = found }
    start += held[start..].find_or_end('\n') + 1
  }

  0
}

fn repeats_in(log: [u8]) -> Repeats {
  var repeats = Repeats(), furthest = Match { start: 0, end: 0 }
  var start: Size = log.find_or_end('\n') + 1
  while start < log.size {
    found = match_at(log, start, log, repeats, furthest)
    if found.end - start >= shortest_repeat { repeats[start] = found.end - start }
    if found.end > furthest.end { furthest = found }
    start += log[start..].find_or_end('\n') + 1
  }

  repeats
}

// Returns the longest match that starts there. Inside an earlier match, the text repeats the log's
// start just where the log itself does.
fn match_at(text: [u8], start: Size, log: [u8], repeats: Repeats, earlier: Match) -> Match {
  var known = 0
  if earlier.start < start < earlier.end and repeats.get(start - earlier.start) is some(size) {
    known = min(size, earlier.end - start)
  }

  Match { start, end: start + known + text[start + known..].common_prefix(log[known..]).size }
}
