import ./blocks
import ./fixtures { archive_of_bytes }
import ./generated

fn ending_of(texts: [List<u8>], size: Size) -> Ending {
  archive = archive_of_bytes(texts)
  read(unpacking.select(archive, salvage: false), size).0
}

fn time_on(line: [u8]) -> Stamp? { stamps.parse(line).map(found => found.0) }

test "only the last lines are kept, however many batches the blocks take" {
  lines = List.filled_by(70, number => copy "{number}\n".bytes)
  ending = ending_of(lines, 5)
  expect ending.text.ends_with("68\n69\n") and ending.text.size <= 12
}

test "the last time is found behind blocks that have none, and on a line that spans blocks" {
  texts = ["2027-01-08T17:04:05 a\n2027-01-", "", "09T06:00:00 b", "2027-01-10T00:00:00\n", "end\n"]
  expect ending_of(texts.map(text => copy text.bytes), each(0, 1, 30, 1000)).last_time()
    == time_on("2027-01-09T06:00:00")
}

test "wherever the blocks were cut, it has the log's last lines and its last time" (
  lines: List<generated.Line>,
  cuts: List<u8>,
  size: u8,
) {
  log = generated.log_text(lines)
  var texts = List<List<u8>>(), rest = log[..]
  for cut in cuts {
    texts.push(copy rest.first_items(cut))
    rest = rest[min(Int(cut), rest.size)..]
  }

  texts.push(copy rest)
  ending = ending_of(texts, size)
  dropped = log.strip_suffix(ending.text) else panic("it isn't the log's end")
  expect dropped.is_empty() or (dropped.ends_with("\n") and ending.text.size >= size)
  expect ending.last_time() == log.split_inclusive('\n').filter_map(line => time_on(line)).last()
}

test "each block that can't be unpacked is reported and left out, however far it is from the end" {
  var packed = List.filled(70, blocks.pack("a\n").block)
  forged = [each(0, 1, 40, 68), 69]
  for index in forged { packed[index] = [1, 2, 3] }
  archive = archives.join(packed)
  selection = unpacking.select(archive, salvage: true)
  expect read(selection, 1).1
    == forged.map(index => Fault.damaged(selection.frames[index].offset, 18))
  expect read(selection, 1000).0.text == "a\n".repeat(68).bytes
}
