import ./archives { blocks_of, cel1_frame, framed }

fn amended(archive: [u8], blocks: [Str]) -> List<u8>? {
  amend(archive, blocks.map(block => copy block.bytes))
}

// Returns the blocks that are salvaged once a damaged archive has been amended.
fn salvaged_after(archive: [u8], blocks: [Str]) -> List<Text> {
  found = scan(amended(archive, blocks) else panic("it was refused"))
  expect not found.faults.is_empty()
  found.in_log_order().map(frame => frame.block.utf8_lossy())
}

test "amending keeps a flipped bit and all around it, so the bit could still be mended" {
  var archive = framed(["one", "two", "six"])
  (at, bit) = (each(0..36), u8(1) << each(0, 7))
  archive[at] ^= bit
  var larger = amended(archive, ["sixty", "ten", "ten"]) else panic("it was refused")
  expect scan(larger).faults == scan(archive).faults
  larger[at] ^= bit
  expect blocks_of(larger) == ["one", "two", "sixty", "ten", "ten"]
}

test "an archive that's cut short anywhere stays damaged, and its remains are kept" {
  archive = copy framed(["one", "two"])[..each(18..36)]
  expect salvaged_after(archive, ["ones", "two"]) == ["ones", "two"]
  expect amended(archive, ["one", "two"]) == archive + framed(["two"])
}

test "a frame that has lost its last byte doesn't swallow the next, whatever that byte was" {
  whole = List.filled_by(3000, number => framed(["one", "{number}"]))
  expect whole.any(archive => archive.ends_with("C"))
    and whole.any(archive => archive.ends_with("\n"))
  for archive in whole {
    expect salvaged_after(archive[..archive.size - 1], ["one", "ten"]) == ["one", "ten"]
  }
}

test "new blocks aren't taken for copies of old ones" {
  archive = concat(["damage", framed(["one", "two"])])
  expect salvaged_after(archive, ["two", "one", "two"]) == ["one", "two", "one", "two"]
}

test "the last block is replaced wherever it is, and however often it's repeated" {
  archive = framed(["one", "two"])
  order = each([1, 0, 0], [0, 1, 1], [1, 0, 1])
  moved = order.flat_map(index => archive[index * 18..][..18])
  expect salvaged_after(moved, ["twos", "ten"]) == ["one", "twos", "ten"]
}

test "an earlier archive that's just like the last is left alone" {
  (one, two) = (framed(["one"]), framed(["one", "two"]))
  expect salvaged_after(concat(["damage", one, one]), ["ones"]) == ["one", "ones"]
  expect amended(two + two, ["twos"]).map(larger => blocks_of(larger))
    == ["one", "two", "one", "twos"]
}

test "a last CEL1 frame is replaced by one that still follows the others" {
  start = concat(["damage", cel1_frame(1, 2, "a")])
  expect amended(start + cel1_frame(2, 2, "b"), ["bc"]) == start + cel1_frame(2, 2, "bc")
}

test "nothing is amended if there's no frame, or the new blocks wouldn't be found" {
  expect amended("CEL2", ["one"]) is none

  // These ids were chosen so that the checksums that the frames lack are "\nCEL" and "CEL2".
  (outer, inner) = (u32(0xf914e095).le_bytes(), u32(0x3b7391e7).le_bytes())
  forged = concat([framed(["one"]), "CEL2", outer, [1, 1, 11], "CEL2", inner, [1, 1, 0]])
  expect amended(forged, ["one", "two"]) is none
}
