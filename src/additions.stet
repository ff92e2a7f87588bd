// Adds what's new in a log to an archive.
part proofs/additions

import parallel
import ./amendments
import ./archives { Fault, Faults, Frame }
import ./blocks
import ./endings { Ending }
import ./logs { is_mid_line }
import ./overlaps
import ./pieces
import ./stamps { Stamp }
import ./unpacking { frames_in, is_undamaged, log_before, log_in, log_of, text_at, text_of }

// A log may start this long before the archive ends, as when the clocks have gone back.
const hour_in_millis = 3_600_000

// The log is probably the wrong one.
pub data StartsEarlier {}

// The damage is such that new lines wouldn't be found after it.
pub data CannotAmend {}

// Counts a log's lines. One that's partly new counts as added.
pub data Counts { added: Size, already_there: Size, added_without_time: Size }

// There's no archive if nothing is new.
pub data Addition { archive: List<u8>?, counts: Counts }

// An archive whose blocks have all been tried. Its frames are in its log's order.
pub data Checked { archive: [u8], frames: List<Frame>, ending: Ending, faults: List<Fault> }

// Keeps enough of the archive's end to add a log of that size. Refuses any damage, or with
// `salvage`, only an archive that has no block left.
pub fn check(archive: [u8], log_size: Size, salvage: Bool) -> Checked fails Faults {
  claim succeeds == can_add_to(archive, salvage)
  claim if succeeds { result.archive == archive and result.is_valid(log_size) }

  selection = unpacking.select(archive, salvage)
  (ending, faults) = endings.read(selection, log_size)
  Checked { archive, frames: selection.frames, ending, faults }
}

pub spec fn Checked.is_valid(self, log_size: Int) -> Bool {
  @frames == frames_in(@archive)
    and @frames.size > 0
    and @faults.is_empty() == is_undamaged(@archive)
    and endings.is_end_of(log_of(@frames), @ending.text, log_size)
}

pub spec fn can_add_to(archive: [u8], salvage: Bool) -> Bool {
  is_undamaged(archive) or (salvage and unpacking.any_unpacks(frames_in(archive)))
}

// With `is_all_new`, nothing is skipped, and times aren't compared.
pub fn add(checked: Checked, log: [u8], is_all_new: Bool) -> Addition {
  proved require checked.is_valid(log.size)
  spec held = log_in(checked.archive)

  // A log can only be too early if what's skipped has no time, and then it's never let in.
  claim if fails StartsEarlier(_) { not is_all_new and skips_no_time(held, log) }
  claim if succeeds and result.archive is not none and not is_all_new and skips_no_time(held, log) {
    not starts_earlier(log, checked.ending)
  }

  claim if fails CannotAmend(_) { not is_undamaged(checked.archive) }

  claim if succeeds { is_addition(result.archive, held, log, is_all_new) }

  // Nothing is lost: the archive starts with all that it held, and ends with all of the log.
  claim if succeeds and result.archive is some(larger) { keeps(larger, checked.archive) }
  claim if succeeds {
    match result.archive {
      some(larger) => ends_with_log(log_in(larger), log)
      none => ends_with_log(held, log)
    }
  }

  // So a second add of the same log changes nothing.
  claim if ends_with_log(held, log) and not is_all_new { succeeds and result.archive is none }

  ending = checked.ending
  skipped = if is_all_new { 0 } else { overlaps.longest(ending.text, log) }
  proof if not is_all_new { the_end_is_enough(held, ending.text, log, skipped) }
  counts = count_lines(log, skipped)
  if skipped == log.size { return Addition { archive: none, counts } }

  // Any log may begin with the same heading or digits, so only a time shows that it's the same one.
  is_same_log = first_time_in(log[..skipped]) is not none
  if not is_same_log and not is_all_new and starts_earlier(log, ending) { fail StartsEarlier {} }

  line_end: Str = if skipped == 0 and is_mid_line(ending.text) { "\n" } else { "" }
  Addition { archive: checked.extend(concat([line_end, log[skipped..]])), counts }
}

// What adding a log makes of an archive that held this, for proofs. None is for no change.
pub spec fn is_addition(archive: [u8]?, held: [u8], log: [u8], is_all_new: Bool) -> Bool {
  any skipped in 0..=log.size {
    (if is_all_new { skipped == 0 } else { overlaps.is_longest(held, log, skipped) })
      and match archive {
        some(larger) => skipped < log.size and log_in(larger) == log_after(held, log, skipped)
        none => skipped == log.size
      }
  }
}

spec fn log_after(held: [u8], log: [u8], skipped: Int) -> [u8] {
  require 0 <= skipped <= log.size

  if skipped == 0 and held.size > 0 and not held.ends_with("\n") {
    held + ['\n'] + log
  } else {
    held + log[skipped..]
  }
}

// Whether it starts with all that the archive held, and neither hides damage nor adds any.
pub spec fn keeps(larger: [u8], archive: [u8]) -> Bool {
  is_undamaged(larger) == is_undamaged(archive) and log_in(larger).starts_with(log_in(archive))
}

spec fn ends_with_log(held: [u8], log: [u8]) -> Bool {
  log.is_empty() or (held.ends_with(log) and overlaps.starts_line(held, held.size - log.size))
}

spec fn skips_no_time(held: [u8], log: [u8]) -> Bool {
  any skipped in 0..=log.size {
    overlaps.is_longest(held, log, skipped) and has_no_time(log[..skipped])
  }
}

spec fn has_no_time(text: [u8]) -> Bool {
  every line in text.split('\n').remaining() { stamps.parse(line) is none }
}

fn starts_earlier(log: [u8], ending: Ending) -> Bool {
  first = first_time_in(log) else return false
  last = ending.last_time() else return false
  (first.millis + hour_in_millis, first.nanos) < (last.millis, last.nanos)
}

fn first_time_in(log: [u8]) -> Stamp? {
  claim (result is none) == has_no_time(log)

  for line in log.split('\n') {
    if stamps.parse(line) is some((stamp, _)) { return stamp }
  }

  none
}

fn count_lines(log: [u8], skipped: Size) -> Counts {
  start = if skipped == log.size { skipped } else { (log[..skipped].find_last('\n') else -1) + 1 }
  (there, added) = (log[..start], log[start..].split_inclusive('\n'))
  Counts {
    added: added.size,
    already_there: there.count(byte => byte == '\n') + Int(is_mid_line(there)),
    added_without_time: added.count(line => stamps.parse(line) is none),
  }
}

// Returns the archive with the text after its log. Only the last block is packed again.
//
// An undamaged archive becomes one archive. Since `pack` cuts a log from its start, and each block
// learns alone, one that it made becomes just what it would make of the whole. That would hide any
// damage, so a damaged one is amended instead.
fn Checked.extend(self, text: [u8]) -> List<u8> fails CannotAmend {
  proved require @is_valid(0)
  claim if fails { not is_undamaged(@archive) }
  claim if succeeds {
    log_in(result) == log_in(@archive) + text and is_undamaged(result) == is_undamaged(@archive)
  }

  last = @frames.size - 1
  new_end = blocks_in_place_of(@frames[last], @archive.size, text)
  spec added = new_end
  larger = if @faults.is_empty() {
    archives.join(@frames[..last].map(frame => copy frame.block) + new_end)
  } else {
    amendments.amend(@archive, new_end) else fail CannotAmend {}
  }

  spec found = frames_in(larger)
  prove found.size == last + added.size
  prove every at in 0..last { text_at(found, at) == text_at(@frames, at) }
  prove every at in 0..added.size { text_at(found, last + at) == text_of(added[at]) }
  proof log_after_repacking(@frames, found, added)
  larger
}

// Returns blocks that hold what the last frame did, and then the text.
fn blocks_in_place_of(last: Frame, archive_size: Size, text: [u8]) -> List<List<u8>> {
  claim result.size > 0 and result.flat_map(block => text_of(block)) == text_of(last.block) + text
  claim (every block in result { blocks.unpack(block) succeeds })
    == blocks.unpack(last.block) succeeds

  reopened = text_to_repack(last, archive_size)
  rest = concat([reopened else [], text])
  texts = pieces.split(rest)
  var packed = parallel.map(texts, piece => blocks.pack(piece).block)
  prove every at in 0..texts.size { text_of(packed[at]) == texts[at] }
  prove every count in 0..=texts.size {
    packed[..count].flat_map(block => text_of(block)) == texts[..count].flat_map(piece => piece)
  }

  if reopened is none { packed.insert(0, copy last.block) }
  packed
}

// Returns the last block's text, if new text belongs in that block. It doesn't if that would put it
// before later damage, unless a line is unfinished. A line that spanned two blocks could be joined
// to half of another if one of them were lost, and so make up an event.
fn text_to_repack(last: Frame, archive_size: Size) -> List<u8>? {
  claim if result is some(text) { blocks.unpack(last.block) returns back and back == text }

  text = blocks.unpack(last.block) catch _ { return none }
  if last.end == archive_size or is_mid_line(text) { text } else { none }
}
