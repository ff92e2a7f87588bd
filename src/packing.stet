// Packs a whole log into blocks, on all cores.
import cores
import ./blocks
import ./log_files { LogFile }

pub data Total {
  blocks: List<List<u8>> = [],
  text_size: Size = 0,
  lines: Size = 0,
  untimed_lines: Size = 0,
}

// A block, and the offset of its text in the log.
data PackedPiece { offset: Size, packed: blocks.Packed }

// There's always a block, even for an empty log.
pub fn pack_log(take log: LogFile) -> Total {
  (total, finished) = cores.fold_stream(
    log,
    (edit source) => source.read_piece(),
    :in_order,
    Total {},
    (take piece) => PackedPiece { offset: piece.offset, packed: blocks.pack(piece.text) },
    (edit sum, take next) => sum.add(next.packed, next.offset),
  )

  if total.text_size != finished.bytes_read() { panic("the end of the log wasn't packed") }
  if total.blocks.is_empty() { Total { blocks: [blocks.pack([]).block] } } else { total }
}

// Adds the block that was packed from the text at this offset in the log.
fn Total.add(edit self, packed: blocks.Packed, offset: Size) {
  // Blocks are packed on several cores, and this shows that none was skipped or overtaken.
  require offset == @text_size
  claim @blocks == old @blocks + [packed.block] and @text_size == offset + packed.text_size

  @blocks.push(packed.block)
  @text_size += packed.text_size
  @lines += packed.lines
  @untimed_lines += packed.untimed_lines
}
