import ./generated

test "any bytes come back the same" (text: List<u8>) { expect unpack(pack(text).block) == text }

test "any log comes back the same" (lines: List<generated.Line>) {
  text = generated.log_text(lines)
  expect unpack(pack(text).block) == text
}

// An archive's checksum keeps such blocks out, unless someone has made one on purpose.
test "a changed block doesn't cause a panic" (
  lines: List<generated.Line>,
  changes: List<(u16, u8)>,
) {
  var block = pack(generated.log_text(lines)).block
  for (position, byte) in changes {
    block[Int(position) % block.size] = byte
    _ = unpack(block) catch _ { [] }
  }
}
