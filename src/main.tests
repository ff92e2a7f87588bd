// These tests run the real main on a simulated machine. This file has what they share, and the
// tests that span commands. Each command's own are in commands/. Those on sparing files are in
// saving.tests, and those on a log that changes are in log_files.tests.
import server/scenarios { CommandResult, read_file, read_file_bytes, run_command, write_file }
import ./damage { forged_archive, with_flipped_block }
import ./fixtures { archive_of_bytes }

pub const evening = """
  2027-01-08T17:04:05 front_door open
  2027-01-08T17:04:09 hall_motion detected
  2027-01-08T17:04:09 hall_light on
  2027-01-08T17:06:09 hall_light off

  """

pub const morning = "2027-01-09T06:00:00 heating on\n"

// Runs a test's commands on a machine that has two logs, and an archive of the first.
pub fn with_tool(scene: fn()) {
  files = [("log", evening), ("other", "2027-01-09 08:00:00,bell,ring\r\n")]
  scenarios.run(main, autostart: false, files: files.map(x => (x.0, x.1.bytes)), () => {
    expect run_command("pack log log.cel").exit_code == 0
    scene()
  })
}

pub fn bytes_of(name: Str) -> List<u8> { read_file_bytes(name) else panic("{name} is missing") }

pub fn all_files() -> Map<Text, List<u8>> { scenarios.main_host().edit_disk(disk => disk.files) }

pub fn failure(exit_code: Int, message: Str) -> CommandResult {
  CommandResult { exit_code, stderr: "celog: {message}\n" }
}

pub fn damaged_at(offset: Int, skipped: Int) -> CommandResult {
  failure(1, "the block at byte {offset} is damaged or missing ({skipped} bytes skipped)")
}

pub fn added(new_lines: Int, old_lines: Int) -> CommandResult {
  CommandResult { stdout: "lines added: {new_lines}, already there: {old_lines}\n" }
}

pub const starts_earlier =
  "that log starts earlier than the archive ends, so it may be the wrong one"

// Some 30 KB of a log, which takes several reads. Its lines aren't all as long.
pub fn minutes(first: Size, end: Size) -> List<u8> {
  lines = List.filled_by(end - first, index => {
    minute = first + index
    "2027-01-09T{(minute / 60).zero_pad(2)}:{(minute % 60).zero_pad(2)}:00 meter {minute}\n"
  })

  lines.join("").into_bytes()
}

test "a missing file or command exits with 2" with scenarios {
  with_tool(() => {
    expect run_command("pack x x.cel") == failure(2, "\"x\": no such file or folder")
    expect read_file_bytes("x.cel") is none
    expect run_command("").exit_code == 2
  })
}

const home_lines: List<Text> = [
  "2027-01-08 17:04:05,250 hall_motion detected\n",
  "2027-01-08 17:06:05.250 hall_light off\n",
  "2027-01-08T17:06:06,313381372+00:00 front_door open\n",
  "2027-01-08T17:06:09,500Z\tfront_door\tclosed\n",
  "2027-01-08T17:07:00,250,on\r\n",
  "2027-01-08T17:07:01,1234567890 ten digits\n",
  "2027-01-08T17:07:02, fan on\n",
  "2027-01-08T17:07:03.5,5 fan off\n",
  "2027-01-08T17:07:04,000\tfan on\n",
  "2027-01-08T17:07:05,25",
]

test "a log of dots and commas comes back, and only into a new file" with scenarios {
  with_tool(() => {
    home = home_lines.join("")
    write_file("home.log", home)
    write_file("old.log", "keep me\n")
    write_file("junk.cel", "not an archive\n")
    write_file("empty.log", "")
    expect run_command("pack home.log home.cel").exit_code == 0
    expect run_command("unpack home.cel") == CommandResult { stdout: home }
    expect run_command("unpack home.cel -o new.log") == CommandResult {}
    expect read_file("new.log") == home

    before = all_files()
    for (arguments, name) in [
      ("home.cel", "old.log"),
      ("home.cel --salvage", "home.log"),
      ("home.cel", "new.log"),
      ("junk.cel", "empty.log"),
    ] {
      expect run_command("unpack {arguments} -o {name}")
        == failure(2, "\"{name}\": it already exists")
    }

    expect run_command("unpack junk.cel --salvage -o fresh.log")
      == failure(1, "this isn't an archive, or its start is damaged")
    expect all_files() == before
  })
}

test "a damaged archive gives no events" with scenarios {
  with_tool(() => {
    var archive = bytes_of("log.cel")
    archive[20] ^= 1
    write_file("bad.cel", archive)
    expect run_command("unpack bad.cel -o back") == damaged_at(0, archive.size)
    expect read_file("back") is none

    write_file("forged.cel", forged_archive())
    expect run_command(
      each("unpack forged.cel", "explain forged.cel", "explain forged.cel --events")
    ) == damaged_at(0, bytes_of("forged.cel").size)
    expect run_command("unpack log") == failure(1, "this isn't an archive, or its start is damaged")
  })
}

test "damage that spreads to the next block is reported as more bytes skipped" with scenarios {
  with_tool(() => {
    logs = [0, 1, 2, 3].map(
      day => samples.day_of_log(day) + samples.day_of_log(day + 4) + minutes(0, 99)
    )
    var archive = archive_of_bytes(logs)
    spans = archives.scan(archive).frames.map(frame => (frame.offset, frame.end))
    for (_, end) in spans[1..] {
      archive = with_flipped_block(archive, 1)
      write_file("bad.cel", archive)
      start = spans[1].0
      skipped = "{(end - start) / 1000},{((end - start) % 1000).zero_pad(3)} bytes skipped"
      for command in ["unpack", "unpack --salvage", "explain", "add -", "add --salvage -"] {
        expect run_command("{command} bad.cel").stderr
          == "celog: the block at byte {start} is damaged or missing ({skipped})\n"
      }
    }
  })
}

test "an empty log's archive is explained, added to, and never packed over" with scenarios {
  with_tool(() => {
    write_file("empty.log", "")
    expect run_command("pack empty.log home.cel")
      == CommandResult { stdout: "0 lines, 0 bytes packed into 32\n" }
    expect run_command("explain home.cel") == CommandResult { stdout: "block 1 of 1: no events\n" }

    var before = all_files()
    expect run_command("add - home.cel --all", input: "CEL1 cellar open\n")
      == failure(2, "that log begins like an archive, so it isn't added")
    expect all_files() == before

    odd = "CELLAR open\r2027-01-08T17:04:05 bell ring\n2027-02-30T00:00:00 no such day\n"
      + "2016-12-31T23:59:60 leap second\n2028-02-29T00:00:00 leap day\n"
    untimed = "lines with no time like 2027-01-08T17:04:05, kept as they are: 3\n"
    expect run_command("add - home.cel", input: odd)
      == CommandResult { stdout: added(4, 0).stdout + untimed }

    before = all_files()
    expect run_command("pack empty.log home.cel")
      == failure(2, "that archive already exists, and is never replaced")
    expect all_files() == before
  })
}
