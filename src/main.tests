// These tests run the real main on a simulated machine.
import server/scenarios {
  CommandResult, check_all_or_nothing, check_concurrent, read_file, read_file_bytes, run_command,
  write_file,
}
import sim
import tasks
import ./damage { Fates, Mishap, archive_after, forged_archive, with_flipped_block }
import ./fixtures { archive_of, archive_of_bytes, frames_of, heating_on }

const evening = """
  2027-01-08T17:04:05 front_door open
  2027-01-08T17:04:09 hall_motion detected
  2027-01-08T17:04:09 hall_light on
  2027-01-08T17:06:09 hall_light off

  """

// Runs a test's commands on a machine that has two logs, and an archive of the first.
fn with_tool(scene: fn()) {
  files = [("log", evening), ("other", "2027-01-09 08:00:00,bell,ring\r\n")]
  scenarios.run(main, autostart: false, files: files.map(x => (x.0, x.1.bytes)), () => {
    expect run_command("pack log log.cel").exit_code == 0
    scene()
  })
}

fn bytes_of(name: Str) -> List<u8> { read_file_bytes(name) else panic("{name} is missing") }

fn failure(exit_code: Int, message: Str) -> CommandResult {
  CommandResult { exit_code, stderr: "celog: {message}\n" }
}

fn damaged_at(offset: Int, skipped: Int) -> CommandResult {
  failure(1, "the block at byte {offset} is damaged or missing ({skipped} bytes skipped)")
}

test "a log comes back, on standard output or in a file" with scenarios {
  with_tool(() => {
    expect run_command("unpack log.cel") == CommandResult { stdout: evening }
    expect run_command("unpack log.cel -o back") == CommandResult {}
    expect read_file("back") == evening
  })
}

test "a log can come from standard input, and be empty or have no last newline" with scenarios {
  with_tool(() => {
    text = each("", "\n", "2027-01-08T17:04:05 bell ring", evening)
    expect run_command("pack - new.cel", input: text).exit_code == 0
    expect run_command("unpack new.cel") == CommandResult { stdout: text }
  })
}

test "an archive is never replaced" with scenarios {
  with_tool(() => {
    before = bytes_of("log.cel")
    expect run_command("pack other log.cel")
      == failure(2, "that archive already exists, and is never replaced")
    expect run_command("unpack log.cel -o ./log.cel")
      == failure(2, "\"./log.cel\": it already exists")
    expect bytes_of("log.cel") == before
  })
}

test "unpack doesn't replace another archive, or a whole log with a part of it" with scenarios {
  with_tool(() => {
    write_file("cut.cel", concat([bytes_of("log.cel"), "CEL2"]))
    (arguments, name) = each(("cut.cel --salvage", "other"), ("log.cel", "cut.cel"))
    before = bytes_of(name)
    expect run_command("unpack {arguments} -o {name}")
      == failure(2, "\"{name}\": it already exists")
    expect bytes_of(name) == before
  })
}

// Each way to make a file, from a good input, a partly damaged one, a useless one and none.
table Writer     | arguments: Str {
  pack           | "pack log"
  pack_nothing   | "pack missing"
  unpack         | "unpack log.cel -o"
  unpack_cut     | "unpack cut.cel -o"
  unpack_junk    | "unpack log -o"
  unpack_nothing | "unpack missing -o"
  salvage        | "unpack log.cel --salvage -o"
  salvage_cut    | "unpack cut.cel --salvage -o"
  salvage_junk   | "unpack log --salvage -o"
}

fn all_files() -> Map<Text, List<u8>> { scenarios.main_host().edit_disk(disk => disk.files) }

test "a command whose output's name is taken says so, and changes nothing" with scenarios {
  with_tool(() => {
    write_file("cut.cel", concat([bytes_of("log.cel"), "CEL2"]))
    write_file("empty", "")
    write_file("folder/file", "kept")
    before = all_files()
    name = each("log", "./log.cel", "cut.cel", "empty", "folder", "folder/file")
    refused = run_command("{each(Writer.all).arguments} {name}")
    expect refused.exit_code == 2 and refused.stdout == "" and refused.stderr.lines().size == 1
    expect refused.stderr.contains("already exists") and all_files() == before
  })
}

test "a file that appears while a command runs isn't replaced" with scenarios {
  with_tool(() => {
    write_file("cut.cel", concat([bytes_of("log.cel"), "CEL2"]))
    writer = each(Writer.pack, Writer.unpack, Writer.salvage_cut)
    before = all_files()
    operation = each(1..=40)
    (ended, was_free) = sim.pause_at_file_operation(
      operation,
      1m,
      () => run_command("{writer.arguments} new"),
      _ => {
        is_free = read_file_bytes("new") is none
        if is_free { write_file("new", "mine") }
        is_free
      },
    )

    if operation == 40 { expect was_free is none }  // So no operation was left out.
    if was_free == true {
      expect read_file("new") == "mine" and all_files().size == before.size + 1
      expect ended.exit_code == 2 and ended.stderr.contains("already exists")
    }
  })
}

test "a damaged archive gives no events" with scenarios {
  with_tool(() => {
    var archive = bytes_of("log.cel")
    archive[20] ^= 1
    write_file("bad.cel", archive)
    expect run_command("unpack bad.cel -o back") == damaged_at(0, archive.size)
    expect read_file("back") is none

    write_file("forged.cel", forged_archive())
    expect run_command(
      each("unpack forged.cel", "explain forged.cel", "explain forged.cel --events")
    ) == damaged_at(0, bytes_of("forged.cel").size)
    expect run_command("unpack log") == failure(1, "this isn't an archive, or its start is damaged")
  })
}

test "a missing file or command exits with 2" with scenarios {
  with_tool(() => {
    expect run_command("pack x x.cel") == failure(2, "\"x\": no such file or folder")
    expect read_file_bytes("x.cel") is none
    expect run_command("").exit_code == 2
  })
}

table Concurrent | arguments: Str {
  pack           | "pack log new.cel"
  pack_other     | "pack other new.cel"
  unpack         | "unpack new.cel"
  unpack_to_file | "unpack log.cel -o new.cel"
}

test "two commands at once act as if one ran after the other" (
  first: Concurrent,
  second: Concurrent,
) with scenarios {
  with_tool(() => check_concurrent(first.arguments, second.arguments))
}

test "whatever fails, a file is whole or isn't there" with scenarios {
  with_tool(() => check_all_or_nothing(each("pack log new.cel", "unpack log.cel -o back")))
}

test "the sample household's log comes back" with scenarios {
  with_tool(() => {
    log = run_command("sample 3").stdout
    expect log.starts_with("2024-01-01T06:00:00 heating on\n") and log.contains("2024-01-03T")
    expect run_command("pack - new.cel", input: log).exit_code == 0
    expect run_command("unpack new.cel") == CommandResult { stdout: log }
  })
}

test "explain shows the sample household's timers and habits" with scenarios {
  with_tool(() => {
    expect run_command("pack - new.cel", input: run_command("sample 21").stdout).exit_code == 0
    summary = run_command("explain new.cel").stdout
    expect summary.contains("hall_light off <- 2m0s after hall_motion detected\n")
    expect summary.contains(" <- daily at ")
    expect run_command("explain new.cel --events").stdout
      .contains("hall_light off  <- 2m0s after hall_motion detected\n")
  })
}

test "salvage gives back the blocks that are whole, and still reports the damage" with scenarios {
  with_tool(() => {
    var archive = archive_of(["a\n", "b\n", "c\n"])
    second = archive.size / 3
    archive[second + 10] ^= 1
    write_file("bad.cel", archive)
    refusal = damaged_at(second, archive.size / 3)
    expect run_command("unpack bad.cel") == refusal
    expect run_command("explain bad.cel") == refusal
    expect run_command("unpack bad.cel --salvage") == CommandResult { ..refusal, stdout: "a\nc\n" }
    expect run_command("unpack log.cel --salvage") == CommandResult { stdout: evening }
  })
}

test "salvage gives no event twice after a `cat` that was cut short and run again" with scenarios {
  with_tool(() => {
    added = archive_of(["a\n", "b\n", "c\n"])
    write_file("all.cel", concat([bytes_of("log.cel"), added[..added.size / 2], added]))
    torn = bytes_of("log.cel").size + added.size / 3
    refusal = damaged_at(torn, added.size / 2 - added.size / 3)
    expect run_command("unpack all.cel --salvage")
      == CommandResult { ..refusal, stdout: evening + "a\nb\nc\n" }
  })
}

test "salvage goes on past a block that matches its checksum and can't be decoded" with scenarios {
  with_tool(() => {
    (good, forged) = (bytes_of("log.cel"), forged_archive())
    write_file("bad.cel", concat([good, forged, good]))
    refusal = damaged_at(good.size, forged.size)
    expect run_command("unpack bad.cel --salvage -o back") == refusal
    expect read_file("back") == evening + evening
    expect run_command("unpack bad.cel -o new") == refusal

    // No file is made if nothing can be salvaged.
    write_file("forged.cel", forged)
    expect run_command("unpack forged.cel --salvage -o new").exit_code == 1
    expect read_file("new") is none
  })
}

test "whatever is wrong with the others, salvage gives each good block" (fates: Fates)
    with scenarios {
  with_tool(() => {
    var expected = ""
    for index, fate in fates {
      if fate is :whole { expected.add("{index}\n") }
    }

    write_file("bad.cel", archive_after(fates))
    salvaged = run_command("unpack bad.cel --salvage")
    expect salvaged.stdout == expected
    expect salvaged.exit_code == Int(fates.any(fate => fate is not :whole))
  })
}

type BlockIndex = Int where 0 <= it < 4

// One frame of either of two logs' archives.
data Remnant { is_second_log: Bool, index: BlockIndex, is_torn: Bool }
type Remnants = List<Remnant> where it.size <= 12

fn Remnant.line(self) -> Text { "{if @is_second_log { "b" } else { "a" }}{@index}\n" }

fn Remnant.bytes(self) -> List<u8> {
  texts = List.filled_by(4, index => Remnant { ..self, index }.line())
  mishap: Mishap = if @is_torn { :cut_end(5) } else { :nothing }
  mishap.strike(frames_of(archive_of(texts))[@index])
}

// Whether one log's blocks are in order, and some lie just where the other's are missing.
fn may_be_patched(whole: [Remnant]) -> Bool {
  var found = List<Remnant>()
  for each in whole { found.push_unique(each) }
  any start in 0..found.size {
    any end in start + 2..found.size {
      (before, after) = (found[start], found[end])
      (own, others) = (
        found.filter(each => each.is_second_log == before.is_second_log).map(each => each.index),
        found.filter(each => each.is_second_log != before.is_second_log).map(each => each.index),
      )

      after.is_second_log == before.is_second_log
        and end - start <= after.index - before.index
        and not own.any(index => before.index < index < after.index)
        and found[start..end].any(each => each.is_second_log != before.is_second_log)
        and others.is_sorted()
    }
  }
}

test "however blocks are lost, repeated or moved, salvage gives each once, and in its log's order" (
  remnants: Remnants,
) with scenarios {
  with_tool(() => {
    write_file("bad.cel", concat(["damage", remnants.flat_map(each => each.bytes())]))
    whole = remnants.filter(each => not each.is_torn)

    // The log that's met first is given first.
    var expected =
      whole.sorted_by(each => (each.is_second_log != whole[0].is_second_log, each.index))
    expected.dedup()
    salvaged = run_command("unpack bad.cel --salvage")
    var given = salvaged.stdout.lines().map(line => "{line}\n")

    // A block that could be a patch may come among the other log's, but each log keeps its order.
    if may_be_patched(whole) { given.sort_by(line => line[0] != whole[0].line()[0]) }
    expect given.join("") == expected.map(each => each.line()).join("") and salvaged.exit_code == 1
    expect salvaged.stdout.size == given.join("").size
  })
}

test "what's left of two joined archives isn't taken for one" with scenarios {
  with_tool(() => {
    first = archive_of(List.filled(each(2, 41), "a\n"))
    second = archive_of(["b\n", "c\n"])
    cut = archives.scan(first).frames[0].end
    write_file("bad.cel", first[..cut] + second[archives.scan(second).frames[0].end..])
    refusal = failure(1, "the block at byte {cut} is damaged or missing")
    expect run_command("unpack bad.cel") == refusal
    expect run_command("explain bad.cel") == refusal
    expect run_command("unpack bad.cel --salvage") == CommandResult { ..refusal, stdout: "a\nc\n" }
  })
}

test "blocks are written in order, however many batches they take" with scenarios {
  with_tool(() => {
    lines = List.filled_by(70, number => "{number}\n")
    write_file("long.cel", archive_of(lines))
    expect run_command("unpack long.cel") == CommandResult { stdout: lines.join("") }
  })
}

test "pack says what it did, and how many lines had no time" with scenarios {
  with_tool(() => {
    printed = run_command("pack - new.cel", input: "time device value\n" + evening).stdout
    expect printed
      == "5 lines, 164 bytes packed into {bytes_of("new.cel").size}\n"
        + "lines with no time like 2027-01-08T17:04:05, kept as they are: 1\n"
  })
}

const home_lines: List<Text> = [
  "2027-01-08 17:04:05,250 hall_motion detected\n",
  "2027-01-08 17:06:05.250 hall_light off\n",
  "2027-01-08T17:06:06,313381372+00:00 front_door open\n",
  "2027-01-08T17:06:09,500Z\tfront_door\tclosed\n",
  "2027-01-08T17:07:00,250,on\r\n",
  "2027-01-08T17:07:01,1234567890 ten digits\n",
  "2027-01-08T17:07:02, fan on\n",
  "2027-01-08T17:07:03.5,5 fan off\n",
  "2027-01-08T17:07:04,000\tfan on\n",
  "2027-01-08T17:07:05,25",
]

test "a log of dots and commas comes back, and only into a new file" with scenarios {
  with_tool(() => {
    home = home_lines.join("")
    write_file("home.log", home)
    write_file("old.log", "keep me\n")
    write_file("junk.cel", "not an archive\n")
    write_file("empty.log", "")
    expect run_command("pack home.log home.cel").exit_code == 0
    expect run_command("unpack home.cel") == CommandResult { stdout: home }
    expect run_command("unpack home.cel -o new.log") == CommandResult {}
    expect read_file("new.log") == home

    before = all_files()
    for (arguments, name) in [
      ("home.cel", "old.log"),
      ("home.cel --salvage", "home.log"),
      ("home.cel", "new.log"),
      ("junk.cel", "empty.log"),
    ] {
      expect run_command("unpack {arguments} -o {name}")
        == failure(2, "\"{name}\": it already exists")
    }

    expect run_command("unpack junk.cel --salvage -o fresh.log")
      == failure(1, "this isn't an archive, or its start is damaged")
    expect all_files() == before
  })
}

fn added(new_lines: Int, old_lines: Int) -> CommandResult {
  CommandResult { stdout: "lines added: {new_lines}, already there: {old_lines}\n" }
}

const starts_earlier = "that log starts earlier than the archive ends, so it may be the wrong one"

test "each night's log is added, whether it has grown, been trimmed or started afresh"
    with scenarios {
  with_tool(() => {
    trimmed = "2027-01-08T17:06:05 hall_light off\n2027-01-08T22:10:00 front_door open\n"
      + "2027-01-08T22:10:07 front_door closed"
    grown = "2027-01-08T17:04:05 hall_motion detected\n" + trimmed
    write_file("home.log", grown.cut_text("or open").0)
    write_file("trimmed.log", trimmed)
    write_file("grown.log", grown)
    expect run_command("pack home.log home.cel").exit_code == 0
    expect run_command("add trimmed.log home.cel") == added(2, 1)

    var before = all_files()
    expect run_command("add grown.log home.cel") == added(0, 4) and all_files() == before

    heating = "2027-01-09T06:00:00 heating on\n"
    fresh = "time device value\n2027-01-08T21:10:07 porch_light on\n" + heating
    untimed = "lines with no time like 2027-01-08T17:04:05, kept as they are: 1\n"
    expect run_command("add - home.cel", input: fresh)
      == CommandResult { stdout: added(3, 0).stdout + untimed }

    before = all_files()
    early = "time device value\n2027-01-09T04:59:59 hall_motion detected\n"
    expect run_command("add - home.cel", input: early) == failure(2, starts_earlier)
    expect all_files() == before
    expect run_command("add - home.cel --all", input: heating) == added(1, 0)

    before = all_files()
    expect run_command("add grown.log home.log")
      == failure(1, "this isn't an archive, or its start is damaged")
    expect all_files() == before
    expect run_command("unpack home.cel") == CommandResult { stdout: "{grown}\n{fresh}{heating}" }
  })
}

test "add's counts have commas, and it changes only its archive" with scenarios {
  with_tool(() => {
    write_file("long", "2027-01-09T06:00:00 heating on\n".repeat(1200))
    var expected = all_files()
    expect run_command("add long log.cel").stdout == "lines added: 1,200, already there: 0\n"
    expect run_command("add long log.cel").stdout == "lines added: 0, already there: 1,200\n"
    expected["log.cel"] = bytes_of("log.cel")
    expect all_files() == expected
  })
}

test "add makes no archive, and needs its log" with scenarios {
  with_tool(() => {
    before = all_files()
    (arguments, name) =
      each(("log new.cel", "new.cel"), ("log card/new.cel", "card/new.cel"), ("x log.cel", "x"))
    expect run_command("add {arguments}") == failure(2, "\"{name}\": no such file or folder")
    expect all_files() == before
  })
}

test "a log that begins like an archive is refused before anything else" with scenarios {
  with_tool(() => {
    write_file("first.cel", "CEL1")
    before = all_files()
    operands = "{each("log.cel", "first.cel")} {each("log.cel", "log", "missing")}"
    expect run_command("add {operands}{each("", " --all", " --salvage")}")
      == failure(2, "that log begins like an archive, so it isn't added")
    expect all_files() == before
    expect run_command("add - log.cel", input: "CELLAR open\nCEL2\n").exit_code == 0
  })
}

test "add reports damage as unpack does, whatever the log holds" (fates: Fates) with scenarios {
  with_tool(() => {
    write_file("bad.cel", concat([archive_after(fates), bytes_of("log.cel")]))
    unpacked = run_command("unpack bad.cel")
    expect unpacked.exit_code == Int(fates.any(fate => fate is not :whole))
    if unpacked.exit_code == 0 { return }

    before = all_files()
    for (options, input) in [
      ("", evening),
      ("", ""),
      (" --all", "new\n"),
      ("", "2000-01-01T00:00:00"),
    ] {
      expect run_command("add - bad.cel{options}", input: input)
        == CommandResult { ..unpacked, stdout: "" }
      expect all_files() == before
    }
  })
}

const morning = "2027-01-09T06:00:00 heating on\n"

test "whatever fails, the archive gets all of the new lines or none" with scenarios {
  with_tool(() => {
    write_file("grown", evening + morning)
    check_all_or_nothing(each("add grown log.cel", "add other log.cel"))
  })
}

test "a full card leaves every file as it was, and has room for nothing new" with scenarios {
  with_tool(() => {
    before = all_files()
    room = each(0, 50)
    scenarios.main_host().edit_disk(disk => disk.free_bytes = room)
    expect run_command("add other log.cel") == failure(2, "\"log.cel\": the disk is full")
    expect run_command("add log log.cel") == added(0, 4)
    expect all_files() == before
  })
}

table BesideAdd | arguments: Str {
  same_log      | "add other log.cel"
  later_log     | "add - log.cel"
  every_line    | "add other log.cel --all"
  nothing_new   | "add log log.cel"
  unpack        | "unpack log.cel"
}

test "an add and another command act as if one ran after the other, or one gives way"
    with scenarios {
  with_tool(() => {
    input = "2027-01-09T08:00:01 bell ring\n"
    check_concurrent(
      "add other log.cel",
      each(BesideAdd.all).arguments,
      busy: ["changed"],
      second_input: input,
    )
  })
}

// Adds three lines to log.cel at once, while the disk fails. Returns what `unpack` then gives.
fn check_three_adds_at_once(options: Str) -> CommandResult {
  lines = ["a", "b", "c"].map(name => "2027-01-09T06:00:00 {name} on\n")
  ended =
    simulate(() => tasks.map(lines, line => run_command("add - log.cel{options}", input: line)))
  unpacked = run_command("unpack log.cel{options}")
  log = unpacked.stdout
  expect log.starts_with(evening)
  expect log.size == evening.size + lines.filter(line => log.contains(line)).join("").size
  for index, line in lines {
    if ended[index].exit_code == 0 { expect log.contains(line) }
  }

  unpacked
}

test "of three adds at once, each that succeeds keeps its line, whatever fails" with scenarios {
  with_tool(() => { expect check_three_adds_at_once("").stderr == "" })
}

test "add --salvage adds, skips and refuses as add does" with scenarios {
  with_tool(() => {
    home = "2027-01-08T17:04:05 hall_motion detected\n2027-01-08T17:06:05 hall_light off\n"
    grown = home + "2027-01-08T22:10:00 front_door open\n"
    early = "2027-01-08T21:09:59 porch_light on\n"
    write_file("home.log", home)
    write_file("grown.log", grown)
    write_file("wreck.cel", "CEL2 and nothing more\n")
    expect run_command("pack home.log home.cel").exit_code == 0
    expect run_command("add grown.log home.cel --salvage") == added(1, 2)

    var before = all_files()
    expect run_command("add - home.cel --salvage", input: early) == failure(2, starts_earlier)
    expect all_files() == before
    expect run_command("add - home.cel --salvage --all", input: early) == added(1, 0)

    before = all_files()
    expect run_command("add grown.log home.log --salvage")
      == failure(1, "this isn't an archive, or its start is damaged")
    expect run_command("add grown.log wreck.cel --salvage") == damaged_at(0, 22)
    expect run_command("unpack wreck.cel --salvage") == damaged_at(0, 22)
    expect run_command("add grown.log missing.cel --salvage")
      == failure(2, "\"missing.cel\": no such file or folder")
    expect all_files() == before
    expect run_command("unpack home.cel") == CommandResult { stdout: grown + early }
  })
}

test "on an undamaged archive, --salvage makes no difference to add" with scenarios {
  with_tool(() => {
    archive = bytes_of("log.cel").repeat(each(1, 2))
    input = each("", evening, evening + morning, "bell", "2000-01-01T00:00:00", "CEL2")
    options = each("", " --all")
    for name in ["a.cel", "b.cel"] { write_file(name, archive) }
    expect run_command("add - a.cel{options} --salvage", input: input)
      == run_command("add - b.cel{options}", input: input)
    expect bytes_of("a.cel") == bytes_of("b.cel")
  })
}

test "add --salvage adds after any block that's left, and the damage is still reported" (
  fates: Fates,
) with scenarios {
  with_tool(() => {
    write_file("bad.cel", archive_after(fates))
    for line in [morning, "2027-01-10T06:00:00 heating on\n"] {
      (before, files) = (run_command("unpack bad.cel --salvage"), all_files())
      adding = run_command("add - bad.cel --salvage", input: line)
      if not fates.has(:whole) {
        expect adding == before and adding.exit_code == 1 and all_files() == files
        return
      }

      expect adding == CommandResult { ..added(1, 0), stderr: before.stderr }
      after = run_command("unpack bad.cel --salvage")
      expect after == CommandResult { ..before, stdout: before.stdout + line }
      for command in ["unpack bad.cel", "explain bad.cel", "add - bad.cel"] {
        expect run_command(command).exit_code == before.exit_code
      }
    }
  })
}

fn lost_start() -> Text { damaged_at(0, archive_after([:flipped]).size).stderr }

// Like `with_tool`, but the archive has a damaged block before the evening's.
fn with_damage(scene: fn()) {
  with_tool(() => {
    write_file("log.cel", concat([archive_after([:flipped]), bytes_of("log.cel")]))
    scene()
  })
}

test "add --salvage reports damage when nothing is new, or the log is too early" with scenarios {
  with_damage(() => {
    (before, early) = (all_files(), "2000-01-01T00:00:00 bell ring\n")
    expect run_command("add log log.cel --salvage")
      == CommandResult { ..added(0, 4), stderr: lost_start() }
    expect run_command("add - log.cel --salvage", input: early)
      == CommandResult { exit_code: 2, stderr: "{lost_start()}celog: {starts_earlier}\n" }
    expect all_files() == before

    expect run_command("add - log.cel --all --salvage", input: early)
      == CommandResult { ..added(1, 0), stderr: lost_start() }
    expect run_command("unpack log.cel --salvage").stdout == evening + early
  })
}

test "add --salvage refuses if its block would be taken for a copy of another" with scenarios {
  with_damage(() => {
    older = archive_after([:flipped, :whole])
    write_file("bad.cel", older)
    expect run_command("add - bad.cel --salvage", input: morning).exit_code == 0
    write_file("bad.cel", bytes_of("bad.cel") + older)
    before = all_files()
    expect run_command("add - bad.cel --salvage", input: morning) == CommandResult {
      exit_code: 1,
      stderr: run_command("unpack bad.cel").stderr
        + "celog: that archive is too damaged to add to\n",
    }

    expect all_files() == before
  })
}

test "whatever fails, a damaged archive gets all of the new lines or none" with scenarios {
  with_damage(() => check_all_or_nothing("add other log.cel --salvage"))
}

test "of three adds at once to a damaged archive, each that succeeds keeps its line"
    with scenarios {
  with_damage(() => {
    expect check_three_adds_at_once(" --salvage").stderr == lost_start()
  })
}

// Some 30 KB of a log, which takes several reads. Its lines aren't all as long.
fn minutes(first: Size, end: Size) -> List<u8> {
  lines = List.filled_by(end - first, index => {
    minute = first + index
    "2027-01-09T{(minute / 60).zero_pad(2)}:{(minute % 60).zero_pad(2)}:00 meter {minute}\n"
  })

  lines.join("").into_bytes()
}

const log_changed = "that log changed while it was being read, so nothing was saved"

test "a logger that drops its oldest lines during pack doesn't get two lines spliced"
    with scenarios {
  with_tool(() => {
    (before, after) = (minutes(0, 1000), minutes(100, 1200))
    write_file("home.log", before)
    (ended, _) = sim.pause_at_file_operation(
      each(1..=40),
      1m,
      () => run_command("pack home.log home.cel"),
      _ => write_file("home.log", after),
    )

    if ended.exit_code == 0 {
      stored = run_command("unpack home.cel").stdout
      expect stored.bytes == before or after.starts_with(stored)
    } else {
      expect ended == failure(2, log_changed) and read_file_bytes("home.cel") is none
    }
  })
}

type Minute = Int where 0 <= it < 1000

// What a logger or an editor may do to `minutes(0, 1000)`, in the same file.
type LogChange =
  | grow(added: u8)
  | drop_start(dropped: Minute, added: u8)
  | drop_line(Minute, added: u8)
  | correct_line(Minute, added: u8)
  | cut_at(Minute)
  | overwrite_start(Minute)  // A rewrite in place, which has got no further.

fn LogChange.outcome(self) -> List<u8> {
  match self {
    :grow(added) => minutes(0, 1000 + added)
    :drop_start(dropped, added) => minutes(dropped, 1000 + added)
    :drop_line(line, added) => minutes(0, line) + minutes(line + 1, 1000 + added)
    :correct_line(line, added) =>
      minutes(0, 1000 + added).replace("meter {line}\n", "motor {line}\n")
    :cut_at(line) => minutes(0, line)
    :overwrite_start(line) => {
      start = minutes(100, 100 + line)
      start + minutes(0, 1000).last_items(max(minutes(0, 1000).size - start.size, 0))
    }
  }
}

// Each command's first read of the log is at this file operation.
table Storing | arguments: Str           | first_read: Int {
  pack        | "pack home.log home.cel" | 4
  add         | "add home.log home.cel"  | 3
}

test "whenever a log changes, it's stored as it was opened, or refused unless it only grew" (
  command: Storing,
  change: LogChange,
) with scenarios {
  set_time_limit(120s)
  with_tool(() => {
    (before, after) = (minutes(0, 1000), change.outcome())
    for operation in 1..=40 {
      _ = scenarios.main_host().edit_disk(disk => disk.files.swap_remove("home.cel"))
      write_file("home.log", before)
      if command is :add { expect run_command("pack - home.cel").exit_code == 0 }
      archive = read_file_bytes("home.cel")
      (ended, changed) = sim.pause_at_file_operation(
        operation,
        1m,
        () => run_command(command.arguments),
        _ => write_file("home.log", after),
      )

      if operation == 40 { expect changed is none }  // So no operation was left out.
      if ended.exit_code != 0 {
        expect ended == failure(2, log_changed) and read_file_bytes("home.cel") == archive
        expect after == before or not after.starts_with(before)
        continue
      }

      stored = run_command("unpack home.cel").stdout.into_bytes()
      if operation < command.first_read {
        expect stored == after
      } else if stored != before {
        // No program can tell that from a log that grew, if it hadn't read the bytes that differ.
        expect after.size > before.size and stored == after[..before.size]
        expect operation == command.first_read or change is :correct_line(..)
      }
    }
  })
}

const heading = "time device value\n"

test "a script that's run twice doesn't store yesterday again after today's heading"
    with scenarios {
  with_tool(() => {
    write_file(
      "yesterday.log",
      heading + "2027-01-09T08:00:00 door open\n2027-01-09T22:00:00 door closed\n",
    )
    write_file("today.log", heading)
    for name in ["yesterday.log", "today.log"] {
      expect run_command("add {name} log.cel").exit_code == 0
    }

    before = all_files()
    expect run_command("add yesterday.log log.cel") == failure(2, starts_earlier)
    expect run_command("add today.log log.cel") == added(0, 1) and all_files() == before
  })
}

test "a heading or half a line is skipped, and the hour rule still applies" with scenarios {
  with_tool(() => {
    yesterday =
      heading + "2027-01-08T08:00:00 front_door open\n2027-01-08T22:00:00 front_door closed\n"
    (porch, hall) = ("2027-01-08T21:00:00 porch_light on\n", "2027-01-08T20:00:00 hall_light on\n")
    expect run_command("pack - home.cel", input: yesterday + heading).exit_code == 0
    var before = all_files()
    expect run_command("add - home.cel", input: yesterday) == failure(2, starts_earlier)
    expect all_files() == before

    untimed = "lines with no time like 2027-01-08T17:04:05, kept as they are: 1\n"
    expect run_command("add - home.cel", input: heading + porch + "202")
      == CommandResult { stdout: added(2, 1).stdout + untimed }

    before = all_files()
    expect run_command("add - home.cel --salvage", input: "2027-01-08T19:59:59 hall_light on\n")
      == failure(2, starts_earlier)
    expect all_files() == before
    expect run_command("add - home.cel", input: hall) == added(1, 0)

    whole = yesterday + heading + porch + hall + "1970-01-01T00:00:03 logger started\n"
    expect run_command("add - home.cel", input: whole) == added(1, 6)
    expect run_command("unpack home.cel") == CommandResult { stdout: whole }
  })
}

test "a block from yesterday's backup keeps its place, and add finds what's already there"
    with scenarios {
  with_tool(() => {
    backup = archive_of([1, 2, 3, 4, 5].map(day => heating_on([day])))
    write_file("home.cel", backup)
    expect run_command("add - home.cel", input: heating_on([6])) == added(1, 0)

    // The patch holds the third block, and an end of each of its neighbors.
    third = archives.scan(backup).frames[2]
    (start, end) = (third.offset - 9, third.end + 9)
    write_file("home.cel", concat([
      bytes_of("home.cel")[..start],
      backup[start..end],
      bytes_of("home.cel")[end..],
    ]))
    salvaged = run_command("unpack home.cel --salvage")
    expect salvaged.stdout == heating_on([1, 3, 5, 6])
    expect salvaged.exit_code == 1 and salvaged.stderr.lines().size == 2
    expect run_command("add - home.cel --salvage", input: heating_on([5, 6, 7]))
      == CommandResult { ..added(1, 2), stderr: salvaged.stderr }
    expect run_command("unpack home.cel --salvage")
      == CommandResult { ..salvaged, stdout: heating_on([1, 3, 5, 6, 7]) }
  })
}

test "a backup's half-written last line doesn't run on into a later block" with scenarios {
  with_tool(() => {
    texts = [1, 2, 3, 4].map(day => heating_on([day]))
    home = archive_of(texts)
    frames = archives.scan(home).frames
    (count, caught) = (each(1..=3), texts[0].size - each(0, 1, 2, 20))
    last = texts[count - 1][..caught]
    backup = archive_of(texts[..count - 1] + [last])

    // The patch holds the backup's last block.
    start = frames[count - 1].offset
    write_file("home.cel", concat([home[..start], backup[start..], home[frames[count - 1].end..]]))
    expected = texts[..count - 1].join("") + last.trim_suffix("\n") + "\n" + texts[count..].join("")
    salvaged = run_command("unpack home.cel --salvage")
    expect salvaged.stdout == expected and salvaged.exit_code == 1
    expect run_command("add - home.cel --salvage", input: heating_on([4, 5])).stdout
      == added(1, 1).stdout
    expect run_command("unpack home.cel --salvage").stdout == expected + heating_on([5])
  })
}

test "damage that spreads to the next block is reported as more bytes skipped" with scenarios {
  with_tool(() => {
    logs = [0, 1, 2, 3].map(
      day => samples.day_of_log(day) + samples.day_of_log(day + 4) + minutes(0, 99)
    )
    var archive = archive_of_bytes(logs)
    spans = archives.scan(archive).frames.map(frame => (frame.offset, frame.end))
    for (_, end) in spans[1..] {
      archive = with_flipped_block(archive, 1)
      write_file("bad.cel", archive)
      start = spans[1].0
      skipped = "{(end - start) / 1000},{((end - start) % 1000).zero_pad(3)} bytes skipped"
      for command in ["unpack", "unpack --salvage", "explain", "add -", "add --salvage -"] {
        expect run_command("{command} bad.cel").stderr
          == "celog: the block at byte {start} is damaged or missing ({skipped})\n"
      }
    }
  })
}
