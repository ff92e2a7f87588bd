fn archive_of(texts: [Str]) -> List<u8> {
  archives.join(texts.map(text => blocks.pack(text).block))
}

fn extended(archive: [u8], text: Str) -> List<u8> { extend(archives.scan(archive).frames, text) }

fn log_in(archive: [u8]) -> List<u8> {
  scan = archives.scan(archive)
  expect scan.faults.is_empty()
  scan.frames.flat_map(frame => blocks.unpack(frame.block))
}

test "new text goes into the last block" {
  expect extended(archive_of(["a\nb"]), "c\n") == archive_of(["a\nbc\n"])
  expect extended(archive_of([""]), "c\n") == archive_of(["c\n"])
}

test "new blocks are begun as the last one fills" {
  full = ("a".repeat(1023) + "\n").repeat(4096)
  held = each(1, full.size - 1, full.size)
  expect extended(archive_of([full[..held]]), full[held..] + full + "b\n")
    == archive_of([full, full, "b\n"])
}

test "joined archives become one, so no part can be lost, repeated or moved" {
  joined = concat([archive_of(["a\n"]), archive_of(["b\n"]), archive_of(["c\n"])])
  archive = extended(joined, "d\n")
  expect log_in(archive) == "a\nb\nc\nd\n".bytes

  parts = archives.scan(archive).frames.map(frame => copy archive[frame.offset..frame.end])
  order = [each(0..3), each(0..3), each(0..3), each(0..3)][..each(1..=4)]
  expect archives.scan(order.flat_map(index => parts[index])).faults.is_empty()
    == (order == [0, 1, 2])
}

const four_weeks: [u8] = embed "../test/four_weeks.cel"
const pairings_first: [u8] = embed "../test/pairings_first.cel"

test "an older archive's blocks are kept as they are, but for the last" {
  joined = concat([pairings_first, four_weeks, four_weeks])
  archive = extended(joined, "new\n")
  expect log_in(archive) == concat([log_in(joined), "new\n"])

  (before, after) = (archives.scan(joined).frames, archives.scan(archive).frames)
  expect after[0].block == before[0].block and after[1].block == before[1].block
  expect after.map(frame => Int(frame.count)) == [3, 3, 3]
}
