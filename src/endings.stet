// Checks that each of an archive's blocks unpacks, and keeps only the end of its log, since the
// whole may not fit in memory.
import cores
import parallel
import ./archives { Fault, Frame }
import ./blocks
import ./overlaps
import ./stamps { Stamp }

pub type Ending {
  pub readonly text: List<u8> = [],       // the log's last lines
  earlier_time: Stamp? = none,            // the last time in the lines before those
  pub readonly faults: List<Fault> = [],  // one for each block that was left out
}

// Keeps at least `size` bytes, or else the whole log. Leaves out a block that can't be unpacked.
pub fn read(frames: [Frame], size: Size) -> Ending {
  claim result.faults.is_empty() == all_unpack(frames)
  claim (result.faults.size != frames.size) == any_unpacks(frames)
  claim is_end_of(log_of(frames), result.text, size)

  var ending = Ending {}
  spec var done = 0
  for batch in frames.chunks(2 * cores.count()) {
    invariant 0 <= done <= frames.size
      and _rest.remaining().flat_map(each => each) == frames[done..]

    prove batch == frames[done..done + batch.size]
    texts = parallel.map(batch, frame => some(blocks.unpack(frame.block)) catch _ { none })
    for index, found in texts {
      invariant ending.faults.is_empty() == all_unpack(frames[..done + index])
      invariant ending.faults.size <= done + index
        and (ending.faults.size < done + index) == any_unpacks(frames[..done + index])
      invariant is_end_of(log_of(frames[..done + index]), ending.text, size)

      text = found else {
        ending.faults.push(batch[index].as_fault())
        continue
      }

      ending.text.extend(text)
      ending.shorten(size)
    }

    spec done += batch.size
  }

  ending
}

// What an archive holds, for proofs.
pub spec fn log_of(frames: [Frame]) -> [u8] { frames.flat_map(frame => text_of(frame.block)) }

pub spec fn text_of(block: [u8]) -> [u8] {
  if blocks.unpack(block) returns text { text } else { [] }
}

pub spec fn all_unpack(frames: [Frame]) -> Bool {
  every frame in frames { blocks.unpack(frame.block) succeeds }
}

pub spec fn any_unpacks(frames: [Frame]) -> Bool {
  any frame in frames { blocks.unpack(frame.block) succeeds }
}

// Whether it's the whole log, or its last lines and at least that many bytes.
pub spec fn is_end_of(log: [u8], end: [u8], size: Int) -> Bool {
  log.ends_with(end)
    and overlaps.starts_line(log, log.size - end.size)
    and end.size >= min(size, log.size)
}

// Drops whole lines, and keeps at least `size` bytes. In joined archives, a line may span blocks.
fn Ending.shorten(edit self, size: Size) {
  claim is_end_of(old @text, @text, size) and @faults == old @faults

  // Waiting until half can go saves moving the rest for each of thousands of small blocks.
  if @text.size < 2 * size { return }
  line_end = @text[..@text.size - size].find_last('\n') else return
  @earlier_time = last_time_in(@text[..line_end]) else @earlier_time
  @text.remove_range(0, line_end + 1)
}

// Returns the time on the last line that has one.
pub fn Ending.last_time(self) -> Stamp? { last_time_in(@text) else @earlier_time }

fn last_time_in(text: [u8]) -> Stamp? {
  var end = text.size
  loop {
    start = (text[..end].find_last('\n') else -1) + 1
    if stamps.parse(text[start..end]) is some((stamp, _)) { return stamp }
    if start == 0 { return none }
    end = start - 1
  }
}
