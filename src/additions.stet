// Adds what's new in a log to an archive.
import parallel
import ./archives { Fault, Frame }
import ./blocks
import ./endings

// Returns one archive of the frames' log and then the text. Only the last block is packed again.
// Since `pack` cuts a log from its start, and each block learns alone, an archive that it made
// becomes just what it would make of the whole.
fn extend(frames: [Frame], text: [u8]) -> List<u8> fails Fault {
  require frames.size > 0

  kept = frames[..frames.size - 1].map(frame => copy frame.block)
  unpacked = endings.text_in(frames[frames.size - 1]) + text
  archives.join(kept + parallel.map(blocks.split(unpacked), piece => blocks.pack(piece).block))
}
