// Checks that each of an archive's blocks unpacks, and keeps only the end of its log, since the
// whole may not fit in memory.
import ./archives { Fault, Faults }
import ./overlaps
import ./stamps { Stamp }
import ./unpacking { Selection, all_unpack, any_unpacks, log_before, log_of }

pub type Ending {
  pub readonly text: List<u8> = [],  // the log's last lines
  earlier_time: Stamp? = none,       // the last time in the lines before those
}

// Keeps at least `size` bytes, or else the whole log. Returns all of the archive's faults too.
pub fn read(selection: Selection, size: Size) -> (Ending, List<Fault>) fails Faults {
  spec frames = selection.frames
  proved require frames.size > 0
  claim succeeds == if selection.salvage { any_unpacks(frames) } else { all_unpack(frames) }
  claim if succeeds {
    is_end_of(log_of(frames), result.0.text, size)
      and result.1.is_empty() == (selection.faults.is_empty() and all_unpack(frames))
  }

  var ending = Ending {}
  faults = selection.convert_all(
    index => unpacking.unpack_at(selection.frames, index),
    (index, text) => {
      invariant index <= frames.size and is_end_of(log_before(frames, index), ending.text, size)

      prove text == unpacking.text_at(frames, index)
      ending.text.extend(text)
      ending.shorten(size)
    },
  )

  (ending, faults)
}

// Whether it's the whole log, or its last lines and at least that many bytes.
pub spec fn is_end_of(log: [u8], end: [u8], size: Int) -> Bool {
  log.ends_with(end)
    and overlaps.starts_line(log, log.size - end.size)
    and end.size >= min(size, log.size)
}

// Drops whole lines, and keeps at least `size` bytes. In joined archives, a line may span blocks.
fn Ending.shorten(edit self, size: Size) {
  claim is_end_of(old @text, @text, size)

  // Waiting until half can go saves moving the rest for each of thousands of small blocks.
  if @text.size < 2 * size { return }
  line_end = @text[..@text.size - size].find_last('\n') else return
  @earlier_time = last_time_in(@text[..line_end]) else @earlier_time
  @text.remove_range(0, line_end + 1)
}

// Returns the time on the last line that has one.
pub fn Ending.last_time(self) -> Stamp? { last_time_in(@text) else @earlier_time }

fn last_time_in(text: [u8]) -> Stamp? {
  var end = text.size
  loop {
    start = (text[..end].find_last('\n') else -1) + 1
    if stamps.parse(text[start..end]) is some((stamp, _)) { return stamp }
    if start == 0 { return none }
    end = start - 1
  }
}
