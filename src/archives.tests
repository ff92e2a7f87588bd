fn archive_of(blocks: [Str]) -> List<u8> { join(blocks.map(block => copy block.bytes)) }

// Returns the frames, or fails with the first fault.
fn split(archive: [u8]) -> List<Frame> {
  found = scan(archive)
  if found.faults.first() is some(fault) { fail fault }
  found.frames
}

fn blocks_of(archive: [u8]) -> List<Text> { split(archive).map(frame => frame.block.utf8_lossy()) }

test "a frame, worked by hand" {
  expect archive_of(["ab"])[..9] == concat(["CEL1", [1, 1, 2], "ab"])
  expect archive_of(["ab"]).size == 13
}

test "blocks come back in order, even from archives that were joined" {
  expect blocks_of(archive_of(["a", "", "c"]) + archive_of(["d"])) == ["a", "", "c", "d"]
}

test "any flipped bit is noticed" {
  var archive = archive_of(["one", "two"])
  archive[each(0..archive.size)] ^= u8(1) << each(0..8)
  expect split(archive) fails _
}

test "an archive that's cut short anywhere is noticed" {
  archive = archive_of(["one", "two"])
  expect split(archive[..each(0..archive.size)]) fails _
  expect split(archive[..14]) fails :cut_short
}

test "a block that's missing, repeated or out of order is noticed" {
  archive = archive_of(["one", "two", "six"])
  (first, second, third) = (archive[..14], archive[14..28], archive[28..])
  expect split(concat([first, third])) fails :damaged(14)
  expect split(concat([second, third])) fails :damaged(0)
  expect split(concat([first, second, second, third])) fails :damaged(28)
  expect split(concat([first, third, second])) fails :damaged(14)
}

test "the start of one archive and the end of a shorter one aren't taken for a whole one" {
  (long, short) = (archive_of(List.filled(41, "one")), archive_of(["two", "six"]))
  expect split(concat([long[..14], short[14..]])) fails :damaged(14)
}

test "a flipped bit costs only the block that it's in" {
  var archive = archive_of(["one", "CEL", "six"])
  at = each(0..archive.size)
  archive[at] ^= u8(1) << each(0..8)
  found = scan(archive)
  expect found.faults == [:damaged(at / 14 * 14)]
  expect found.frames.map(frame => Int(frame.number)) == [1, 2, 3].filter(n => n != at / 14 + 1)
}
