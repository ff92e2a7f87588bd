import ./damage { Mishap, forged_archive, with_flipped_block }
import ./fixtures { archive_of, archive_of_bytes, frames_of, heating_on }
import ./formats { cel1_pairings_first, cel2_pairings_first }
import ./generated

fn extended(archive: [u8], text: Str) -> List<u8> { check(archive, 0, salvage: false).extend(text) }

fn unpacked(archive: [u8]) -> List<u8> {
  scan = archives.scan(archive)
  expect scan.faults.is_empty()
  scan.frames.flat_map(frame => blocks.unpack(frame.block))
}

test "new text goes into the last block" {
  expect extended(archive_of(["a\nb"]), "c\n") == archive_of(["a\nbc\n"])
  expect extended(archive_of([""]), "c\n") == archive_of(["c\n"])
}

test "new blocks are begun as the last one fills" {
  full = ("a".repeat(1023) + "\n").repeat(4096)
  held = each(1, full.size - 1, full.size)
  expect extended(archive_of([full[..held]]), full[held..] + full + "b\n")
    == archive_of([full, full, "b\n"])
}

test "joined archives become one, so no part can be lost, repeated or moved" {
  joined = concat([archive_of(["a\n"]), archive_of(["b\n"]), archive_of(["c\n"])])
  archive = extended(joined, "d\n")
  expect unpacked(archive) == "a\nb\nc\nd\n".bytes

  parts = frames_of(archive)
  order = [each(0..3), each(0..3), each(0..3), each(0..3)][..each(1..=4)]
  expect archives.scan(order.flat_map(index => parts[index])).faults.is_empty()
    == (order == [0, 1, 2])
}

test "pairings_first blocks are kept as they are, but for the last" {
  joined = concat([cel2_pairings_first, cel1_pairings_first, cel1_pairings_first])
  archive = extended(joined, "new\n")
  expect unpacked(archive) == concat([unpacked(joined), "new\n"])

  (before, after) = (archives.scan(joined).frames, archives.scan(archive).frames)
  expect after[0].block == before[0].block and after[1].block == before[1].block
  expect after.map(frame => Int(frame.count)) == [3, 3, 3]
}

test "damage is refused, or with salvage is listed, unless there's no block left" {
  (good, forged) = (archive_of(["a\n"]), forged_archive())
  at_start: List<Fault> = [:damaged(0, forged.size)]
  expect check(forged + forged + good, 9, salvage: false) fails Faults { all } and all == at_start
  expect check(forged, 9, each(false, true)) fails Faults { all } and all == at_start
  expect check("a\n", 9, salvage: true) fails Faults { all: [:not_an_archive] }

  archive = concat([forged, good, "damage", good])
  checked = check(archive, 9, salvage: true)
  expect checked.faults == [:damaged(forged.size + good.size, 6), :damaged(0, forged.size)]
  expect checked.ending.text == "a\na\n".bytes
}

fn add_to(archive: [u8], log: [u8], is_all_new: Bool) -> Addition {
  add(check(archive, log.size, salvage: false), log, is_all_new)
}

fn adding(held: Str, log: Str, is_all_new: Bool = false) -> Addition {
  add_to(archive_of([held]), log, is_all_new)
}

fn log_after(held: Str, log: Str, is_all_new: Bool = false) -> Text? {
  adding(held, log, is_all_new).archive.map(archive => unpacked(archive).utf8_lossy())
}

test "what's already there is skipped, and a half-written line is completed" {
  expect log_after("a\nb\n", each("a\nb\nc\n", "b\nc\n", "c\n")) == "a\nb\nc\n"
  expect log_after("a\nfront_do", "front_door\n") == "a\nfront_door\n"
}

test "an unfinished line is ended only if nothing is skipped, and something is new" {
  expect log_after("a", "b") == "a\nb" and log_after("a", "\n") == "a\n\n"
  expect log_after("a", "a", is_all_new: true) == "a\na"
  expect log_after("", "b") == "b"
  expect log_after("a", "", each(false, true)) is none and log_after("a", "a") is none
}

test "a line that's partly new is added, and is judged whole for whether it has a time" {
  expect adding("a\n2027-01-08T17:", "a\n2027-01-08T17:04:05 b\nc").counts
    == Counts { added: 2, already_there: 1, added_without_time: 1 }
  expect adding("a", "a\n").counts == Counts { added: 1, already_there: 0, added_without_time: 1 }
  expect adding("a", "a").counts == Counts { added: 0, already_there: 1, added_without_time: 0 }
}

table Gap        | last: Str                       | first: Str                      | is_over: Bool {
  an_hour        | "2027-01-09T06:00:00"           | "2027-01-09 05:00:00"           | false
  a_second_more  | "2027-01-09T06:00:00"           | "2027-01-09T04:59:59"           | true
  a_nano_more    | "2027-01-09T06:00:00.000000001" | "2027-01-09T05:00:00"           | true
  a_nano_less    | "2027-01-09T06:00:00"           | "2027-01-09T05:00:00,000000001" | false
  offset_ahead   | "2027-01-09T06:00:00Z"          | "2027-01-09T05:30:00+09:00"     | false
  offset_behind  | "2027-01-09T06:00:00Z"          | "2027-01-09T04:30:00-09:00"     | true
  past_midnight  | "2027-01-01T00:30:00"           | "2026-12-31T23:30:00"           | false
  all_time_back  | "9999-12-31T23:59:59"           | "0000-01-01T00:00:00"           | true
  all_time_ahead | "0000-01-01T00:00:00"           | "9999-12-31T23:59:59"           | false
  no_last        | "noon"                          | "2027-01-09T05:00:00"           | false
  no_first       | "2027-01-09T06:00:00"           | "noon"                          | false
}

test "a log that starts over an hour before the archive ends is refused" {
  gap = each(Gap.all)
  (held, log) = ("{gap.last} a\nend\n", "heading\n{gap.first} b\n")
  expect log_after(held, log, is_all_new: true) == held + log
  if gap.is_over {
    expect adding(held, log) fails StartsEarlier {}
  } else {
    expect log_after(held, log) == held + log
  }
}

test "the times that count are the first and the last, and only if no time is skipped" {
  (early, late) = ("2027-01-08T06:00:00 a\n", "2027-01-09T06:00:00 b\n")
  expect log_after(late + early, "x\n" + early) is not none
  expect log_after(late, "x\n" + late + early) is not none
  expect log_after(early + late, early + late + early) == early + late + early
  expect adding(early + late, early) fails StartsEarlier {}

  // What's skipped is judged alone, so half a time isn't one.
  expect adding(late + early[..18], early) fails StartsEarlier {}
  expect log_after(late + early[..19], early) == late + early
}

// A slow model of `add`, which applies the rules in NOTES.md to the whole text, and is kept apart
// from the code. Returns none for a log that's refused.
fn plain_add(held: [u8], log: [u8], is_all_new: Bool) -> (List<u8>, Counts)? {
  var skipped = 0
  for size in 1..=min(held.size, log.size) {
    is_line_start = size == held.size or held[held.size - size - 1] == '\n'
    if not is_all_new and is_line_start and held.ends_with(log[..size]) { skipped = size }
  }

  if nanos_in(log[..skipped]).is_empty()
      and not is_all_new
      and nanos_in(log).first() is some(first)
      and nanos_in(held).last() is some(last)
      and last - first > 3_600_000_000_000 {
    return none
  }

  var after = copy held
  if skipped == 0 and log.size > 0 and held.size > 0 and not held.ends_with("\n") {
    after.push('\n')
  }

  lines = log.split_inclusive('\n')
  added = lines.last_items(log[skipped..].split_inclusive('\n').size)
  counts = Counts {
    added: added.size,
    already_there: lines.size - added.size,
    added_without_time: added.size - nanos_in(added.flat_map(line => line)).size,
  }

  (after + log[skipped..], counts)
}

fn nanos_in(text: [u8]) -> List<i128> {
  found = text.split_inclusive('\n').filter_map(line => stamps.parse(line))
  found.map(((stamp, _)) => i128(stamp.millis) * 1_000_000 + i128(stamp.nanos))
}

// Each night, the logger has written some more bytes, and has kept some of its lines.
data Night { written: u8, lines_kept: u8, is_all_new: Bool }
type Nights = List<Night> where it.size <= 6

test "night after night, it's what packing the whole log gives, and a second add changes nothing" (
  lines: List<generated.Line>,
  nights: Nights,
) {
  text = generated.log_text(lines)
  var archive = archive_of([""]), held = List<u8>(), written = 0
  for night in nights {
    written += night.written
    kept = text.first_items(written).split_inclusive('\n').last_items(night.lines_kept % 8)
    log = kept.flat_map(line => line)
    (after, counts) = plain_add(held, log, night.is_all_new) else {
      expect add_to(archive, log, night.is_all_new) fails StartsEarlier {}
      continue
    }

    addition = add_to(archive, log, night.is_all_new)
    expect addition.counts == counts and (addition.archive is none) == (after == held)
    if addition.archive is some(larger) { archive = larger }
    held = after
    expect archive == archive_of_bytes([held])
    expect add_to(archive, log, is_all_new: false).archive is none
  }
}

// What `unpack --salvage` gives.
fn salvaged(archive: [u8]) -> List<u8> {
  frames = archives.scan(archive).in_log_order()
  List.filled_by(frames.size, index => unpacking.unpack_at(frames, index) catch _ { [] }).flatten()
}

// Returns the damaged archive as it is after an add, which has to leave it damaged.
fn after_salvage_add(archive: [u8], log: [u8], is_all_new: Bool = false) -> List<u8> {
  addition = add(check(archive, log.size, salvage: true), log, is_all_new)
  after = addition.archive else copy archive
  expect check(after, 0, salvage: false) fails Faults { .. }
  after
}

fn texts_in(archive: [u8]) -> List<Text> {
  archives.scan(archive).in_log_order().map(frame => blocks.unpack(frame.block).utf8_lossy())
}

test "a damaged archive's last block takes each night's lines, until it's full" {
  full = ("a".repeat(1023) + "\n").repeat(4096)
  var archive = with_flipped_block(archive_of(["a\n", "b\n", "c\n"]), 1)
  for log in ["d\n", "e\n"] { archive = after_salvage_add(archive, log) }
  expect texts_in(archive) == ["a\n", "c\nd\ne\n"]

  for log in [full + full + "f\n", "g\n"] { archive = after_salvage_add(archive, log) }
  expect texts_in(archive) == ["a\n", "c\nd\ne\n" + full, full, "f\ng\n"]
}

test "new lines follow a damaged last block, and a log that still has its lines brings them back" {
  archive = with_flipped_block(archive_of(["a\n", "b\n"]), 1)
  expect after_salvage_add(archive, "c\n") == archive + archive_of(["c\n"])
  expect salvaged(after_salvage_add(archive, "a\nb\nc\n")) == "a\nb\nc\n".bytes
}

test "a line is finished in the block that began it, even with damage after that" {
  archive = concat(["damage", archive_of(["a\n", "front_do"]), each("", "damage")])
  expect texts_in(after_salvage_add(archive, "front_door\nb")) == ["a\n", "front_door\nb"]
  expect texts_in(after_salvage_add(archive, "b")) == ["a\n", "front_do\nb"]
}

test "a log that reaches back across the lost lines is too early, and a later one isn't" {
  days = [7, 8, 9, 10].map(day => heating_on([day]))
  archive = with_flipped_block(archive_of([days[0], days[1], days[2]]), 1)
  expect after_salvage_add(archive, days[each(0, 1)..].join("")) fails StartsEarlier {}
  expect salvaged(after_salvage_add(archive, days[each(2, 3)..].join("")))
    == concat([days[0], days[2], days[3]])
}

type BlockCount = Int where 1 <= it <= 5
type HardNights = List<(Mishap, Night)> where it.size <= 6

test "whatever befalls the card, salvage gives what it gave and then what's new, night after night" (
  lines: List<generated.Line>,
  block_count: BlockCount,
  nights: HardNights,
) {
  text = generated.log_text(lines)
  texts: List<Text> = ["a\n", "b\n", "c\n", "d\n", "9999-01-01T00:00:00 e\n"]
  var archive = archive_of(texts[..block_count]), written = 0
  for (mishap, night) in nights {
    archive = mishap.strike(archive)
    written += night.written
    kept = text.first_items(written).split_inclusive('\n').last_items(night.lines_kept % 8)
    log = kept.flat_map(line => line)
    checked = check(archive, log.size, salvage: true) catch _ {
      expect salvaged(archive).is_empty()
      return
    }

    held = salvaged(archive)
    (after, counts) = plain_add(held, log, night.is_all_new) else {
      expect add(checked, log, night.is_all_new) fails StartsEarlier {}
      continue
    }

    faults = checked.faults.size
    addition = add(checked, log, night.is_all_new)
    expect addition.counts == counts and (addition.archive is none) == (after == held)
    if addition.archive is some(larger) { archive = larger }
    expect salvaged(archive) == after

    again = check(archive, log.size, salvage: true)
    expect again.faults.size == faults and add(again, log, is_all_new: false).archive is none
  }
}

type Day = Int where 1 <= it <= 9
type DayCount = Int where 0 <= it <= 9

table Heading | text: Str {
  no_heading  | ""
  blank       | "\n"
  columns     | "time device value\n"
  two_lines   | "# home\n2027 time device value\n"
}

test "whatever a night's run caught of the next log, an old log's events aren't stored again" (
  heading: Heading,
  first: Day,
  count: DayCount,
  is_damaged: Bool,
) {
  blocks = [heading.text + heating_on([1, 2, 3, 4]), heating_on([5, 6, 7]), heating_on([8, 9, 10])]
  next = heading.text + heating_on([11])
  old_log = heading.text + heating_on(List.filled_by(count, day => first + day))
  for caught in 0..=next.size {
    var archive = archive_of([blocks[0], blocks[1], blocks[2] + next[..caught]])
    if is_damaged { archive = with_flipped_block(archive, 1) }
    checked = check(archive, old_log.size, salvage: true)
    addition = add(checked, old_log, is_all_new: false) catch StartsEarlier(_) { continue }
    times = nanos_in(salvaged(addition.archive else archive))
    expect every at in 1..times.size { times[at - 1] < times[at] }
  }
}

// What `unpack --salvage` and `add --salvage` say of the damage.
fn damage_report(archive: [u8]) -> List<Text> {
  faults = check(archive, 0, salvage: true).faults catch Faults(refused) { refused.all }
  faults.map(fault => "{fault}")
}

type Mishaps = List<Mishap> where it.size <= 4

test "whatever the card has been through, a flipped bit that costs lines changes the report" (
  block_count: BlockCount,
  mishaps: Mishaps,
  is_added_to: Bool,
  bit: u8,
) {
  texts: List<Text> = ["a\n", "b\n", "c\n", "d\n", "e\n"]
  var archive = archive_of(texts[..block_count])
  for mishap in mishaps { archive = mishap.strike(archive) }
  if is_added_to and check(archive, 2, salvage: true) returns checked {
    archive = add(checked, "f\n", is_all_new: true).archive else panic("the line is new")
  }

  (log, report) = (salvaged(archive), damage_report(archive))
  for at in 0..archive.size {
    var worse = copy archive
    worse[at] ^= u8(1) << (bit % 8)
    left = salvaged(worse)

    // If its only damage was a forged block, an archive that was joined twice is now given once.
    has_every_line = log.split_inclusive('\n').all(line => left.contains(line))
    if has_every_line and mishaps.has(:join_forged) { continue }
    if left != log { expect damage_report(worse) != report }
  }
}

test "a flip in a forged block keeps each line of an archive that was joined twice" {
  (twice, forged) = (archive_of(["a\n", "b\n"]).repeat(2), forged_archive())
  expect salvaged(twice + forged) == "a\nb\na\nb\n".bytes
  expect salvaged(twice + with_flipped_block(forged, 0)) == "a\nb\n".bytes
}
