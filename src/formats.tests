import crc
import ./archives
import ./blocks

// A heading, four weeks of the sample, and two lines in other styles.
pub const cel1_pairings_first: [u8] = embed "../test/cel1_pairings_first.cel"

// Twenty days of two meters, a timer and a habit, and then four lines with commas and dots. The
// pairings_first one was packed before a comma could start a fraction.
pub const cel2_pairings_first: [u8] = embed "../test/cel2_pairings_first.cel"
const cel2_soonest_first: [u8] = embed "../test/cel2_soonest_first.cel"

// Unpacks a sample of one block, which has to be in the formats that it's named for.
fn text_of(sample: [u8], frame_format: Str, block_format: BlockFormat) -> List<u8> {
  block = archives.scan(sample).frames[0].block
  expect sample.starts_with(frame_format)
    and blocks.decode(block).log.wording.format == block_format
  blocks.unpack(block)
}

test "a pairings_first block in a CEL1 frame still unpacks" {
  text = text_of(cel1_pairings_first, cel1, :pairings_first)
  expect text.size == 314_968 and crc.crc32(0, text) == 0xec63ad70
}

test "a pairings_first or soonest_first block in a CEL2 frame still unpacks" {
  (sample, format) = each(
    (cel2_pairings_first, BlockFormat.pairings_first),
    (cel2_soonest_first, BlockFormat.soonest_first),
  )

  text = text_of(sample, cel2, format)
  expect text.size == 1_762_130 and crc.crc32(0, text) == 0x7de404d4
}
