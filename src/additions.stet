// Adds what's new in a log to an archive.
part proofs/additions

import parallel
import ./archives { Frame, Scan }
import ./blocks
import ./endings { Ending }
import ./overlaps
import ./stamps { Stamp }

// A log may start this long before the archive ends, as when the clocks have gone back.
const hour_in_millis = 3_600_000

// The log is probably the wrong one.
pub data StartsEarlier {}

// Counts a log's lines. One that's partly new counts as added.
pub data Counts { added: Size, already_there: Size, added_without_time: Size }

// There's no archive if nothing is new.
pub data Addition { archive: List<u8>?, counts: Counts }

// Takes the frames of an archive that has no faults. With `is_all_new`, nothing is skipped, and
// times aren't compared.
pub fn add(frames: [Frame], log: [u8], is_all_new: Bool) -> Addition {
  require frames.size > 0

  ending = endings.read(frames, log.size)
  skipped = if is_all_new { 0 } else { overlaps.longest(ending.text, log) }
  counts = count_lines(log, skipped)
  if skipped == log.size { return Addition { archive: none, counts } }
  if skipped == 0 and not is_all_new and starts_earlier(log, ending) { fail StartsEarlier {} }

  gap: Str = if skipped == 0 and is_mid_line(ending.text) { "\n" } else { "" }
  Addition { archive: extend(frames, concat([gap, log[skipped..]])), counts }
}

fn starts_earlier(log: [u8], ending: Ending) -> Bool {
  first = first_time_in(log) else return false
  last = ending.last_time() else return false
  (first.millis + hour_in_millis, first.nanos) < (last.millis, last.nanos)
}

fn first_time_in(log: [u8]) -> Stamp? {
  for line in log.split('\n') {
    if stamps.parse(line) is some((stamp, _)) { return stamp }
  }

  none
}

fn count_lines(log: [u8], skipped: Size) -> Counts {
  start = if skipped == log.size { skipped } else { (log[..skipped].find_last('\n') else -1) + 1 }
  (there, added) = (log[..start], log[start..].split_inclusive('\n'))
  Counts {
    added: added.size,
    already_there: there.count(byte => byte == '\n') + Int(is_mid_line(there)),
    added_without_time: added.count(line => stamps.parse(line) is none),
  }
}

fn is_mid_line(text: [u8]) -> Bool { text.last() is some(byte) and byte != '\n' }

// Returns one archive of the frames' log and then the text. Only the last block is packed again.
// Since `pack` cuts a log from its start, and each block learns alone, an archive that it made
// becomes just what it would make of the whole.
fn extend(frames: [Frame], text: [u8]) -> List<u8> {
  require frames.size > 0
  claim if endings.all_unpack(frames) {
    unpacks_to(archives.scan(result), endings.log_of(frames) + text)
  }

  last = frames.size - 1
  unpacked = blocks.unpack(frames[last].block) catch _ { panic("each block has been checked") }
  rest = concat([unpacked, text])
  pieces = blocks.split(rest)
  packed = frames[..last].map(frame => copy frame.block)
    + parallel.map(pieces, piece => blocks.pack(piece).block)
  archive = archives.join(packed)

  spec found = archives.scan(archive).frames
  prove archives.scan(archive).faults.is_empty() and archives.are_frames_of(found, packed)
  prove every at in 0..last { found[at].block == frames[at].block }
  prove every at in 0..pieces.size {
    blocks.unpack(found[last + at].block) returns back and back == pieces[at]
  }

  proof log_after_repacking(frames, found, pieces)
  archive
}

// Whether the archive has no faults, and its blocks unpack to this log.
pub spec fn unpacks_to(scan: Scan, log: [u8]) -> Bool {
  scan.faults.is_empty() and endings.all_unpack(scan.frames) and endings.log_of(scan.frames) == log
}
