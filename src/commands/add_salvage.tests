// `celog add --salvage`
import server/scenarios { CommandResult, check_all_or_nothing, run_command, write_file }
import ./add { check_three_adds_at_once }
import /src/damage { Fates, archive_after }
import /src/main {
  added, all_files, bytes_of, damaged_at, evening, failure, morning, starts_earlier, with_tool,
}

test "add --salvage adds, skips and refuses as add does" with scenarios {
  with_tool(() => {
    home = "2027-01-08T17:04:05 hall_motion detected\n2027-01-08T17:06:05 hall_light off\n"
    grown = home + "2027-01-08T22:10:00 front_door open\n"
    early = "2027-01-08T21:09:59 porch_light on\n"
    write_file("home.log", home)
    write_file("grown.log", grown)
    write_file("wreck.cel", "CEL2 and nothing more\n")
    expect run_command("pack home.log home.cel").exit_code == 0
    expect run_command("add grown.log home.cel --salvage") == added(1, 2)

    var before = all_files()
    expect run_command("add - home.cel --salvage", input: early) == failure(2, starts_earlier)
    expect all_files() == before
    expect run_command("add - home.cel --salvage --all", input: early) == added(1, 0)

    before = all_files()
    expect run_command("add grown.log home.log --salvage")
      == failure(1, "this isn't an archive, or its start is damaged")
    expect run_command("add grown.log wreck.cel --salvage") == damaged_at(0, 22)
    expect run_command("unpack wreck.cel --salvage") == damaged_at(0, 22)
    expect run_command("add grown.log missing.cel --salvage")
      == failure(2, "\"missing.cel\": no such file or folder")
    expect all_files() == before
    expect run_command("unpack home.cel") == CommandResult { stdout: grown + early }
  })
}

test "on an undamaged archive, --salvage makes no difference to add" with scenarios {
  with_tool(() => {
    archive = bytes_of("log.cel").repeat(each(1, 2))
    input = each("", evening, evening + morning, "bell", "2000-01-01T00:00:00", "CEL2")
    options = each("", " --all")
    for name in ["a.cel", "b.cel"] { write_file(name, archive) }
    expect run_command("add - a.cel{options} --salvage", input: input)
      == run_command("add - b.cel{options}", input: input)
    expect bytes_of("a.cel") == bytes_of("b.cel")
  })
}

test "add --salvage adds after any block that's left, and the damage is still reported" (
  fates: Fates,
) with scenarios {
  with_tool(() => {
    write_file("bad.cel", archive_after(fates))
    for line in [morning, "2027-01-10T06:00:00 heating on\n"] {
      (before, files) = (run_command("unpack bad.cel --salvage"), all_files())
      adding = run_command("add - bad.cel --salvage", input: line)
      if not fates.has(:whole) {
        expect adding == before and adding.exit_code == 1 and all_files() == files
        return
      }

      expect adding == CommandResult { ..added(1, 0), stderr: before.stderr }
      after = run_command("unpack bad.cel --salvage")
      expect after == CommandResult { ..before, stdout: before.stdout + line }
      for command in ["unpack bad.cel", "explain bad.cel", "add - bad.cel"] {
        expect run_command(command).exit_code == before.exit_code
      }
    }
  })
}

fn lost_start() -> Text { damaged_at(0, archive_after([:flipped]).size).stderr }

// Like `with_tool`, but the archive has a damaged block before the evening's.
fn with_damage(scene: fn()) {
  with_tool(() => {
    write_file("log.cel", concat([archive_after([:flipped]), bytes_of("log.cel")]))
    scene()
  })
}

test "add --salvage reports damage when nothing is new, or the log is too early" with scenarios {
  with_damage(() => {
    (before, early) = (all_files(), "2000-01-01T00:00:00 bell ring\n")
    expect run_command("add log log.cel --salvage")
      == CommandResult { ..added(0, 4), stderr: lost_start() }
    expect run_command("add - log.cel --salvage", input: early)
      == CommandResult { exit_code: 2, stderr: "{lost_start()}celog: {starts_earlier}\n" }
    expect all_files() == before

    expect run_command("add - log.cel --all --salvage", input: early)
      == CommandResult { ..added(1, 0), stderr: lost_start() }
    expect run_command("unpack log.cel --salvage").stdout == evening + early
  })
}

test "add --salvage refuses if its block would be taken for a copy of another" with scenarios {
  with_damage(() => {
    backup = archive_after([:flipped, :whole])
    write_file("bad.cel", backup)
    expect run_command("add - bad.cel --salvage", input: morning).exit_code == 0
    write_file("bad.cel", bytes_of("bad.cel") + backup)
    before = all_files()
    expect run_command("add - bad.cel --salvage", input: morning) == CommandResult {
      exit_code: 1,
      stderr: run_command("unpack bad.cel").stderr
        + "celog: that archive is too damaged to add to\n",
    }

    expect all_files() == before
  })
}

test "whatever fails, a damaged archive gets all of the new lines or none" with scenarios {
  with_damage(() => check_all_or_nothing("add other log.cel --salvage"))
}

test "of three adds at once to a damaged archive, each that succeeds keeps its line"
    with scenarios {
  with_damage(() => {
    expect check_three_adds_at_once(" --salvage").stderr == lost_start()
  })
}
