// A slow model, which tries the rule in NOTES.md on what `add` skips at each size.
fn plain_longest(held: [u8], log: [u8]) -> Size {
  for size in reverse 1..=min(held.size, log.size) {
    start = held.size - size
    if held[start..] == log[..size] and (start == 0 or held[start - 1] == '\n') { return size }
  }

  0
}

test "a log may have grown, dropped its oldest lines or started afresh" {
  expect longest("a\nb\n", "a\nb\nc\n") == 4
  expect longest("a\nb\n", "b\nc\n") == 2
  expect longest("a\nb\n", "c\n") == 0
  expect longest("", "a\n") == 0 and longest("a\n", "") == 0
}

test "an overlap may end in the middle of a line, but can't start there" {
  expect longest("a\nfront_do", "front_door\n") == 8
  expect longest("a\nfront_door\n", "door\n") == 0
  expect longest("a\rb\n", "b\n") == 0
}

test "the longest overlap is taken, and only at the very end" {
  expect longest("a\nb\na\nb\na\n", "a\nb\na\nc\n") == 6
  expect longest("a\nb\nc\n", "a\nb\n") == 0
}

// With so few lines, most logs repeat themselves, and some repeats are long enough to be kept.
table Piece | text: Str {
  line      | "2027-01-08T17:04:05 hall_motion detected\n"
  half_line | "2027-01-08T17:04:05 hall_mo"
  other     | "b\n"
}

type Copies = Int where 1 <= it <= 6
type Runs = List<(List<Piece>, Copies)>

fn text_of(runs: Runs) -> Text {
  runs.map(((pieces, copies)) => pieces.map(piece => piece.text).join("").repeat(copies)).join("")
}

test "it finds what trying each size finds" (before: Runs, common: Runs, after: Runs, cut: u8) {
  (held, log) = (text_of(before + common), text_of(common + after))
  expect longest(held, log) == plain_longest(held, log)

  torn = held.first_bytes(max(held.size - cut, 0))
  expect longest(torn, log) == plain_longest(torn, log)
}

// Comparing afresh from each line would read 5 TB.
test "half a million lines that are all alike don't stall it" {
  stuck = Piece.line.text.repeat(500_000)
  expect longest(stuck + "b\n", stuck + stuck) == 0
  expect longest(stuck + stuck, stuck + "b\n" + stuck) == stuck.size
}
