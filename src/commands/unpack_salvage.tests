// `celog unpack --salvage`
import server/scenarios { CommandResult, read_file, run_command, write_file }
import /src/archives
import /src/damage { Fates, Mishap, archive_after, forged_archive }
import /src/fixtures { archive_of, frames_of, heating_on }
import /src/main { added, bytes_of, damaged_at, evening, with_tool }

test "salvage gives back the blocks that are whole, and still reports the damage" with scenarios {
  with_tool(() => {
    var archive = archive_of(["a\n", "b\n", "c\n"])
    second = archive.size / 3
    archive[second + 10] ^= 1
    write_file("bad.cel", archive)
    refusal = damaged_at(second, archive.size / 3)
    expect run_command("unpack bad.cel") == refusal
    expect run_command("explain bad.cel") == refusal
    expect run_command("unpack bad.cel --salvage") == CommandResult { ..refusal, stdout: "a\nc\n" }
    expect run_command("unpack log.cel --salvage") == CommandResult { stdout: evening }
  })
}

test "salvage gives no event twice after a `cat` that was cut short and run again" with scenarios {
  with_tool(() => {
    added = archive_of(["a\n", "b\n", "c\n"])
    write_file("all.cel", concat([bytes_of("log.cel"), added[..added.size / 2], added]))
    torn = bytes_of("log.cel").size + added.size / 3
    refusal = damaged_at(torn, added.size / 2 - added.size / 3)
    expect run_command("unpack all.cel --salvage")
      == CommandResult { ..refusal, stdout: evening + "a\nb\nc\n" }
  })
}

test "salvage goes on past a block that matches its checksum and can't be decoded" with scenarios {
  with_tool(() => {
    (good, forged) = (bytes_of("log.cel"), forged_archive())
    write_file("bad.cel", concat([good, forged, good]))
    refusal = damaged_at(good.size, forged.size)
    expect run_command("unpack bad.cel --salvage -o back") == refusal
    expect read_file("back") == evening + evening
    expect run_command("unpack bad.cel -o new") == refusal

    // No file is made if nothing can be salvaged.
    write_file("forged.cel", forged)
    expect run_command("unpack forged.cel --salvage -o new").exit_code == 1
    expect read_file("new") is none
  })
}

test "whatever is wrong with the others, salvage gives each good block" (fates: Fates)
    with scenarios {
  with_tool(() => {
    var expected = ""
    for index, fate in fates {
      if fate is :whole { expected.add("{index}\n") }
    }

    write_file("bad.cel", archive_after(fates))
    salvaged = run_command("unpack bad.cel --salvage")
    expect salvaged.stdout == expected
    expect salvaged.exit_code == Int(fates.any(fate => fate is not :whole))
  })
}

type BlockIndex = Int where 0 <= it < 4

// One frame of either of two logs' archives.
data Remnant { is_second_log: Bool, index: BlockIndex, is_torn: Bool }
type Remnants = List<Remnant> where it.size <= 12

fn Remnant.line(self) -> Text { "{if @is_second_log { "b" } else { "a" }}{@index}\n" }

fn Remnant.bytes(self) -> List<u8> {
  texts = List.filled_by(4, index => Remnant { ..self, index }.line())
  mishap: Mishap = if @is_torn { :cut_end(5) } else { :nothing }
  mishap.strike(frames_of(archive_of(texts))[@index])
}

// Whether one log's blocks are in order, and some lie just where the other's are missing.
fn may_be_patched(whole: [Remnant]) -> Bool {
  var found = List<Remnant>()
  for each in whole { found.push_unique(each) }
  any start in 0..found.size {
    any end in start + 2..found.size {
      (before, after) = (found[start], found[end])
      (own, others) = (
        found.filter(each => each.is_second_log == before.is_second_log).map(each => each.index),
        found.filter(each => each.is_second_log != before.is_second_log).map(each => each.index),
      )

      after.is_second_log == before.is_second_log
        and end - start <= after.index - before.index
        and not own.any(index => before.index < index < after.index)
        and found[start..end].any(each => each.is_second_log != before.is_second_log)
        and others.is_sorted()
    }
  }
}

test "however blocks are lost, repeated or moved, salvage gives each once, and in its log's order" (
  remnants: Remnants,
) with scenarios {
  with_tool(() => {
    write_file("bad.cel", concat(["damage", remnants.flat_map(each => each.bytes())]))
    whole = remnants.filter(each => not each.is_torn)

    // The log that's met first is given first.
    var expected =
      whole.sorted_by(each => (each.is_second_log != whole[0].is_second_log, each.index))
    expected.dedup()
    salvaged = run_command("unpack bad.cel --salvage")
    var given = salvaged.stdout.lines().map(line => "{line}\n")

    // A block that could be a patch may come among the other log's, but each log keeps its order.
    if may_be_patched(whole) { given.sort_by(line => line[0] != whole[0].line()[0]) }
    expect given.join("") == expected.map(each => each.line()).join("") and salvaged.exit_code == 1
    expect salvaged.stdout.size == given.join("").size
  })
}

test "a block from yesterday's backup keeps its place, and add finds what's already there"
    with scenarios {
  with_tool(() => {
    backup = archive_of([1, 2, 3, 4, 5].map(day => heating_on([day])))
    write_file("home.cel", backup)
    expect run_command("add - home.cel", input: heating_on([6])) == added(1, 0)

    // The patch holds the third block, and an end of each of its neighbors.
    third = archives.scan(backup).frames[2]
    (start, end) = (third.offset - 9, third.end + 9)
    write_file("home.cel", concat([
      bytes_of("home.cel")[..start],
      backup[start..end],
      bytes_of("home.cel")[end..],
    ]))
    salvaged = run_command("unpack home.cel --salvage")
    expect salvaged.stdout == heating_on([1, 3, 5, 6])
    expect salvaged.exit_code == 1 and salvaged.stderr.lines().size == 2
    expect run_command("add - home.cel --salvage", input: heating_on([5, 6, 7]))
      == CommandResult { ..added(1, 2), stderr: salvaged.stderr }
    expect run_command("unpack home.cel --salvage")
      == CommandResult { ..salvaged, stdout: heating_on([1, 3, 5, 6, 7]) }
  })
}

test "a backup's half-written last line doesn't run on into a later block" with scenarios {
  with_tool(() => {
    texts = [1, 2, 3, 4].map(day => heating_on([day]))
    home = archive_of(texts)
    frames = archives.scan(home).frames
    (count, caught) = (each(1..=3), texts[0].size - each(0, 1, 2, 20))
    last = texts[count - 1][..caught]
    backup = archive_of(texts[..count - 1] + [last])

    // The patch holds the backup's last block.
    start = frames[count - 1].offset
    write_file("home.cel", concat([home[..start], backup[start..], home[frames[count - 1].end..]]))
    expected = texts[..count - 1].join("") + last.trim_suffix("\n") + "\n" + texts[count..].join("")
    salvaged = run_command("unpack home.cel --salvage")
    expect salvaged.stdout == expected and salvaged.exit_code == 1
    expect run_command("add - home.cel --salvage", input: heating_on([4, 5])).stdout
      == added(1, 1).stdout
    expect run_command("unpack home.cel --salvage").stdout == expected + heating_on([5])
  })
}
