// A first block, how many its archive has, and the number of the frame that comes next.
table Seam       | text: Str | count: u64 | next: u64? | gives: Str {
  half_line      | "a\nb"    | 1          | 2          | "a\nb\n"
  whole_line     | "a\n"     | 1          | 2          | "a\n"
  no_text        | ""        | 1          | 2          | ""
  joined_on      | "a\nb"    | 1          | 1          | "a\nb"
  end_of_log     | "a\nb"    | 1          | none       | "a\nb"
  more_to_follow | "a\nb"    | 2          | 2          | "a\nb"
}

test "an LF is only added after an archive's half-written last line, before a later block" {
  seam = each(Seam.all)
  block = blocks.pack(seam.text).block
  first = Frame { offset: 0, end: 0, id: none, number: 1, count: seam.count, block }
  frames: List<Frame> = if seam.next is some(number) {
    [first, Frame { ..first, number }]
  } else {
    [first]
  }

  expect unpack_at(frames, 0) == seam.gives.bytes
}
