test "a text is cut after the line that fills a block" {
  line = "a".repeat(full_size - 2)
  expect split("{line}\nb\nc").map(piece => piece.size) == [full_size + 1, 1]
  expect split("{line}a\nb\n").map(piece => piece.size) == [full_size, 2]
  expect split("{line}aa\n{line}a\nb").map(piece => piece.size) == [full_size + 1, full_size, 1]
  expect split(each("a", "{line}a\n", "{line}aa\n", "{line}aaaa")).size == 1
}
