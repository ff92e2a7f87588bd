import ./generated

test "a wording reads back the same" (
  lines: List<generated.Line>,
  tick: Tick?,
  format: BlockFormat,
) {
  wording = Wording { ..logs.parse(generated.log_text(lines), tick).wording, format }
  expect decode(encode(wording), wording.spellings.size) == wording
}

test "lines that are all spelled alike cost nothing more" {
  line = each("2027-01-08T17:04:05Z a\n", "2027-01-08 17:04:05.123 a\n")
  one = encode(logs.parse(line).wording)
  many = encode(logs.parse(line.repeat(5000)).wording)
  expect many.size <= one.size + 4
}

test "more lines than a block can have are refused" {
  expect decode(encode(logs.parse("a\na\na\n").wording), 2) fails Damaged {}
}

test "a line with no time doesn't take the fraction of the line before" {
  text = "2027-01-08T17:04:05 a\n".repeat(20) + "2027-01-08T17:04:05.001 a\nrestarted\n"
  wording = logs.parse(text).wording
  expect decode(encode(wording), 22) == wording
}
