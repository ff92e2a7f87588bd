// Checks that each of an archive's blocks unpacks, and keeps only the end of its log, since the
// whole may not fit in memory.
import cores
import parallel
import ./archives { Fault, Frame }
import ./blocks
import ./stamps { Stamp }

// The log's last lines, and the last time in the lines before those.
pub type Ending { pub readonly text: List<u8> = [], earlier_time: Stamp? = none }

// Keeps at least `size` bytes, or else the whole log. Fails at the first block that can't be
// unpacked.
pub fn read(frames: [Frame], size: Size) -> Ending fails Fault {
  var ending = Ending {}
  for batch in frames.chunks(2 * cores.count()) {
    for text in parallel.map(batch, frame => text_in(frame)) {
      ending.text.extend(text)
      ending.shorten(size)
    }
  }

  ending
}

pub fn text_in(frame: Frame) -> List<u8> fails Fault {
  blocks.unpack(frame.block) catch _ { fail Fault.damaged(frame.offset) }
}

// Drops whole lines, and keeps at least `size` bytes. In joined archives, a line may span blocks.
fn Ending.shorten(edit self, size: Size) {
  // Waiting until half can go saves moving the rest for each of thousands of small blocks.
  if @text.size < 2 * size { return }
  line_end = @text[..@text.size - size].find_last('\n') else return
  @earlier_time = last_time_in(@text[..line_end]) else @earlier_time
  @text.remove_range(0, line_end + 1)
}

// Returns the time on the last line that has one.
pub fn Ending.last_time(self) -> Stamp? { last_time_in(@text) else @earlier_time }

fn last_time_in(text: [u8]) -> Stamp? {
  var end = text.size
  loop {
    start = (text[..end].find_last('\n') else -1) + 1
    if stamps.parse(text[start..end]) is some((stamp, _)) { return stamp }
    if start == 0 { return none }
    end = start - 1
  }
}
