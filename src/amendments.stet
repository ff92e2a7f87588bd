// Puts new blocks at the end of a damaged archive, and leaves its damage as it is.
import ./archives { Scan, scan }
import ./unpacking { needs_line_end }

// Returns the archive with these blocks in place of the last in its log's order. Returns none if it
// wouldn't then be read that way.
pub fn amend(archive: [u8], blocks: [List<u8>]) -> List<u8>? {
  require blocks.size > 0
  claim never panics
  claim if result is some(amended) { is_amended(scan(archive), scan(amended), blocks) }

  found = scan(archive)
  ordered = found.in_log_order()
  start = archives.with_block_replaced(archive, found, try ordered.last(), blocks[0])

  // An archive of one block is never taken for a part or a copy of an earlier one.
  added = blocks[1..].flat_map(block => archives.join([block]))

  // A frame that has lost just its last byte would take the next frame's "C" for it, one time in
  // 256. Another byte between them prevents that.
  for spacer in ["", "\n"] {
    amended = concat([start, spacer, added])
    if is_amended(found, scan(amended), blocks) { return amended }
  }

  none
}

// Whether no fault has gone, and these blocks have taken the place of the last in the log's order.
// Salvage has to add an LF just where it did before.
pub fn is_amended(before: Scan, after: Scan, blocks: [List<u8>]) -> Bool {
  (had, has) = (before.in_log_order(), after.in_log_order())
  kept = had.size - 1
  after.faults.size >= before.faults.size
    and kept >= 0
    and has.size == kept + blocks.size
    and (every at in 0..kept { has[at].block == had[at].block })
    and (every at in 0..blocks.size { has[kept + at].block == blocks[at] })
    and every at in 0..has.size {
      needs_line_end(has, at) == (at < kept and needs_line_end(had, at))
    }
}
