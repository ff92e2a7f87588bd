// Packs a run of whole lines, which can then be unpacked without any other block.
//
// A block is the size of its wording as a LEB128 number, the wording, and the timeline.
import leb128
import ./logs { Log }
import ./mining
import ./pruning
import ./range_coder { Damaged }
import ./rules { Rule }
import ./timelines { Household }
import ./wordings

// A block ends with the line that brings its text to this size, which is some 100,000 events.
// That's long enough to learn a household's ways, and short enough to follow them as they change.
pub const full_size = 4 << 20

pub data Packed { block: List<u8>, text_size: Size, lines: Size, untimed_lines: Size }

pub fn pack(text: [u8]) -> Packed {
  claim gives_back(result.block, text) and result.text_size == text.size
  claim has_rules_that_pay(result.block)

  // A finer tick makes each surprise cost more. But the few times that need it may be just those
  // that a timer sets, and digits finer than the tick can't be predicted. So each is tried.
  var log = logs.parse(text), best = pack_parsed(text, log)
  while log.finer_tick() is some(tick) {
    log = logs.parse(text, tick)
    finer = pack_parsed(text, log)
    if finer.block.size < best.block.size { best = finer }
  }

  best
}

// Whether the block would be larger without any one of the rules that are read from it, and no
// smaller without them all.
spec fn has_rules_that_pay(block: [u8]) -> Bool {
  decode(block) returns saved
    and block == encode(saved.log, saved.rules)
    and (if encode(saved.log, []) returns without { without.size >= block.size })
    and every index in 0..saved.rules.size {
      if encode(saved.log, saved.rules[..index] + saved.rules[index + 1..]) returns without {
        without.size > block.size
      }
    }
}

fn pack_parsed(text: [u8], log: Log) -> Packed {
  proved require log.is_valid()
  claim gives_back(result.block, text) and result.text_size == text.size
  claim has_rules_that_pay(result.block)

  household = Household.of(log.wording)
  untimed_lines = log.untimed_lines()

  // Text that's mostly without times isn't a log, and may have ten times as many lines to mine.
  is_log = untimed_lines * 2 <= log.events.size
  proposed = if is_log { mining.propose(household, log.events) } else { [] }
  kept = pruning.keep_what_pays(household, proposed, log.events)
  block = encode(log, kept)

  // The log may be deleted once it's packed, so a slip has to be found now.
  if not gives_back(block, text) { panic("a block didn't unpack to the text that was packed") }
  if not holds(block, log, kept) { panic("a block doesn't hold the rules that were judged") }
  Packed { block, text_size: text.size, lines: log.events.size, untimed_lines }
}

fn encode(log: Log, kept: [Rule]) -> List<u8> {
  proved require log.is_valid()
  claim result
    == leb128.encoding(wordings.encode(log.wording).size)
      + wordings.encode(log.wording)
      + timelines.encode(Household.of(log.wording), kept, log.events)

  wording = wordings.encode(log.wording)
  var block = List<u8>()
  leb128.put(edit block, u64(wording.size))
  block.extend(wording)
  block.extend(timelines.encode(Household.of(log.wording), kept, log.events))
  block
}

fn holds(block: [u8], log: Log, kept: [Rule]) -> Bool {
  saved = decode(block) catch _ { return false }
  saved.log == log and saved.rules == kept
}

fn gives_back(block: [u8], text: [u8]) -> Bool {
  unpacked = unpack(block) catch _ { return false }
  unpacked == text
}

pub fn unpack(block: [u8]) -> List<u8> fails Damaged {
  claim never panics
  claim terminates

  decode(block).text
}

pub data Contents { text: List<u8>, log: Log, rules: List<Rule>, wording_size: Size }

pub spec fn Contents.is_valid(self) -> Bool {
  @log.is_valid()
    and @log.wording.kinds.size <= full_size
    and @log.wording.styles.size <= full_size
    and @rules.size <= rules.max_rules
    and every rule in @rules {
      rule.fits(@log.wording.kinds.size, @log.wording.tick.per_day())
    }
}

pub fn decode(block: [u8]) -> Contents fails Damaged {
  claim never panics
  claim if succeeds {
    result.is_valid() and result.text == result.log.lines(result.log.events.size)
  }

  var at = 0
  wording_size = leb128.read(block, edit at) else fail Damaged {}
  if wording_size > u64(block.size - at) { fail Damaged {} }
  timeline_start = at + Int(wording_size)

  wording = wordings.decode(block[at..timeline_start], full_size)
  timeline =
    timelines.decode(Household.of(wording), block[timeline_start..], wording.spellings.size)
  log = Log { wording, events: timeline.events }
  Contents { text: text_of(log), log, rules: timeline.rules, wording_size: Int(wording_size) }
}

// A forged block of a few bytes could otherwise repeat a long line until memory ran out.
fn text_of(log: Log) -> List<u8> fails Damaged {
  proved require log.is_valid()
  claim never panics

  // The text is the line of each event, in order, and nothing else.
  claim if succeeds { result == log.lines(log.events.size) }

  var text = List<u8>()
  for index in 0..log.events.size {
    if text.size >= full_size { fail Damaged {} }
    log.write_line(index, edit text)
  }

  text
}
