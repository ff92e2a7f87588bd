// An archive of these very bytes, which needn't be blocks that unpack.
pub fn framed(blocks: [Str]) -> List<u8> { join(blocks.map(block => copy block.bytes)) }

// Returns the frames, or fails with the first fault.
fn split(archive: [u8]) -> List<Frame> {
  found = scan(archive)
  if found.faults.first() is some(fault) { fail fault }
  found.frames
}

pub fn blocks_of(archive: [u8]) -> List<Text> {
  split(archive).map(frame => frame.block.utf8_lossy())
}

// The checksums are from zlib.
test "a frame, worked by hand" {
  (id, checksum) = (u32(0x9e83486d), u32(0x87635af4))
  expect framed(["ab"]) == concat(["CEL2", id.le_bytes(), [1, 1, 2], "ab", checksum.le_bytes()])
}

pub fn cel1_frame(number: u8, count: u8, block: Str) -> List<u8> {
  frame = concat(["CEL1", [number, count, u8(block.size)], block])
  frame + crc.crc32(0, frame).le_bytes()
}

test "CEL1 archives are read, and can be joined to CEL2 ones" {
  first = cel1_frame(1, 2, "a") + cel1_frame(2, 2, "b")
  expect blocks_of(concat([first, framed(["c"]), first])) == ["a", "b", "c", "a", "b"]
  expect scan(concat(["damage", first])).frames.size == 2
  expect split(first[..8]) fails :damaged(0, 8)
}

test "a loss between CEL1 archives is noticed, if their lengths differ" {
  expect split(cel1_frame(1, 41, "a") + cel1_frame(2, 2, "b")) fails :damaged(12, 0)
}

test "blocks come back in order, even from archives that were joined" {
  expect blocks_of(framed(["a", "", "c"]) + framed(["d"])) == ["a", "", "c", "d"]
}

test "any flipped bit is noticed" {
  var archive = framed(["one", "two"])
  archive[each(0..archive.size)] ^= u8(1) << each(0..8)
  expect split(archive) fails _
}

test "a warning ends with the bytes that were skipped, if there were any" {
  (skipped, ending) = each(
    (0, ""),
    (1, " (1 byte skipped)"),
    (2, " (2 bytes skipped)"),
    (89_311, " (89,311 bytes skipped)"),
  )
  archive = concat([framed(["one", "two"])[..18], "?".repeat(skipped), framed(["six"])])
  expect scan(archive).faults.map(fault => "{fault}")
    == ["the block at byte 18 is damaged or missing{ending}"]
}

test "an archive that's cut short anywhere is noticed" {
  archive = framed(["one", "two"])
  expect split(archive[..each(0..archive.size)]) fails _
  expect split(archive[..18]) fails :cut_short
}

test "a block that's missing, repeated or out of order is noticed" {
  archive = framed(["one", "two", "six"])
  (first, second, third) = (archive[..18], archive[18..36], archive[36..])
  expect split(concat([first, third])) fails :damaged(18, 0)
  expect split(concat([second, third])) fails :damaged(0, 0)
  expect split(concat([first, second, second, third])) fails :damaged(36, 0)
  expect split(concat([first, third, second])) fails :damaged(18, 0)
}

test "the start of one archive and the end of a shorter one aren't taken for a whole one" {
  (long, short) = (framed(List.filled(41, "one")), framed(["two", "six"]))
  expect split(concat([long[..18], short[18..]])) fails :damaged(18, 0)
}

test "nor are the start and the end of two archives of the same length" {
  (last_year, this_year) = (framed(["one", "two"]), framed(["six", "ten"]))
  expect split(concat([last_year[..18], this_year[18..]])) fails :damaged(18, 0)
  expect split(cel1_frame(1, 2, "one") + this_year[18..]) fails :damaged(14, 0)
}

test "whichever blocks are lost from joined archives, it's noticed unless they're whole archives" {
  joined = [["a1"], ["b1", "b2"], ["c1", "c2"], ["d1", "d2", "d3"]]
  archive = joined.flat_map(blocks => framed(blocks))
  survivors = each(1..256)
  var left = List<u8>(), names = List<Text>()
  for index, frame in split(archive) {
    if (survivors >> index) & 1 == 0 { continue }
    left.extend(archive[frame.offset..frame.end])
    names.push(frame.block.utf8_lossy())
  }

  is_whole = joined.all(blocks => blocks.all(name => names.has(name) == names.has(blocks[0])))
  expect scan(left).faults.is_empty() == is_whole
}

test "a flipped bit costs only the block that it's in" {
  var archive = framed(["one", "CEL", "six"])
  at = each(0..archive.size)
  archive[at] ^= u8(1) << each(0..8)
  found = scan(archive)
  expect found.faults == [:damaged(at / 18 * 18, 18)]
  expect found.frames.map(frame => Int(frame.number)) == [1, 2, 3].filter(n => n != at / 18 + 1)
}

test "amid damage, an archive of one block and CEL1 frames stay as they are" {
  (marker, two) = (framed(["-"]), cel1_frame(2, 2, "b"))
  found = scan(concat([marker, two, cel1_frame(1, 2, "a"), two, marker]))
  expect found.in_log_order().map(frame => frame.block.utf8_lossy()) == ["-", "b", "a", "b", "-"]
}

type Piece = whole | false_header(is_cel1: Bool, mebibytes: u8) | noise(u8)
type Tile = List<Piece> where 1 <= it.size <= 4

fn Piece.bytes(self) -> List<u8> {
  match self {
    :whole => framed(["one"])
    :noise(byte) => [byte]
    :false_header(is_cel1, mebibytes) => {
      var header = concat([if is_cel1 { "CEL1" } else { "CEL2 id " }, [1, 1]])
      leb128.put(edit header, u64(16 + mebibytes % 16) << 20)
      header
    }
  }
}

// Reading all that each false header claims would take at least 1.6 TB.
test "whole frames are found promptly among any mix of false ones" (tile: Tile) {
  set_time_limit(30s)
  tiles = List.filled(100_000, tile.flat_map(piece => piece.bytes())).flatten()
  found = scan(tiles + List.filled(32 << 20, u8(0)))
  expect found.frames.size == 100_000 * tile.count(piece => piece is :whole)
}

type BlockCount = Int where 1 <= it <= 8

// How the archive was on some night. Until an add, it may have had CEL1 frames, or two parts.
type Shape = one_archive | cel1 | joined_after(BlockCount)
data Backup { shape: Shape, blocks: BlockCount, last_block_size: u8 }

// Each block repeats its index. All but the last are the same on every night.
fn Backup.archive(self) -> List<u8> {
  var blocks = List.filled_by(@blocks, index => List.filled(400, u8(index)))
  blocks[@blocks - 1].truncate(100 + Int(@last_block_size))
  match @shape {
    :joined_after(count) if count < @blocks => join(blocks[..count]) + join(blocks[count..])
    :one_archive | :joined_after(_) => join(blocks)
    :cel1 => {
      var archive = List<u8>()
      for index, block in blocks {
        put_frame(edit archive, none, u64(index + 1), u64(@blocks), block)
      }

      archive
    }
  }
}

// A stretch of a backup, in sectors of 100 bytes, is written back where it was.
data Patch { backup: Backup, sector: u8, sectors: u8 }

test "whichever stretches are from whichever nights, the blocks that are left stay in order" (
  patches: List<Patch>,
  is_joined_to_others: Bool,
) {
  var archive = Backup { shape: :one_archive, blocks: 8, last_block_size: 255 }.archive()
  other = if is_joined_to_others { framed(["one", "two"]) } else { [] }
  for patch in patches {
    backup = patch.backup.archive()
    start = backup.size / 100 * patch.sector / 256 * 100
    stretch = backup[start..].first_items(Int(patch.sectors % 16) * 100)
    archive[start..start + stretch.size].copy_from(stretch)

    file = concat([archive, other])
    found = scan(file)
    expect found.in_log_order() == found.frames
    expect every at in 1..found.frames.size { found.frames[at - 1].block < found.frames[at].block }
  }
}

// A letter is an archive of nine blocks, and a digit is a block's number.
table Mix            | found: Str          | given: Str {
  patch              | "a1 b3 a5"          | "a1 b3 a5"
  patch_at_start     | "b1 a2 b3 a4"       | "b1 a2 b3 a4"
  patch_and_move     | "a8 a1 b3 a6 a5"    | "a1 b3 a5 a6 a8"
  patch_twice_over   | "a1 b3 a5 a1 b3 a5" | "a1 b3 a5"
  no_room            | "a1 b2 b3 a3"       | "a1 a3 b2 b3"
  nothing_missing    | "a1 b2 a3 a2"       | "a1 a2 a3 b2"
  stray_from_next    | "a1 b2 a3 b1 b2 b3" | "a1 a3 b1 b2 b3"
  holes_out_of_order | "a5 b1 a7 a1 b4 a3" | "a1 a3 a5 b1 a7 b4"
}

test "a block is only left among another archive's if it could be a patch" {
  mix = each(Mix.all)
  file = mix.found.words().list().flat_map(name => {
    archive = join(List.filled_by(9, index => "{name[..1]}{index + 1}".into_bytes()))
    frame = scan(archive).frames[Int(name[1] - '1')]
    copy archive[frame.offset..frame.end]
  })

  expect scan(file).in_log_order().map(frame => frame.block.utf8_lossy()).join(" ") == mix.given
}
