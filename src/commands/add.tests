// `celog add`
import tasks
import server/scenarios {
  CommandResult, check_all_or_nothing, check_concurrent, run_command, write_file,
}
import /src/damage { Fates, archive_after }
import /src/main {
  added, all_files, bytes_of, evening, failure, morning, starts_earlier, with_tool,
}

test "each night's log is added, whether it has grown, been trimmed or started afresh"
    with scenarios {
  with_tool(() => {
    trimmed = "2027-01-08T17:06:05 hall_light off\n2027-01-08T22:10:00 front_door open\n"
      + "2027-01-08T22:10:07 front_door closed"
    grown = "2027-01-08T17:04:05 hall_motion detected\n" + trimmed
    write_file("home.log", grown.cut_text("or open").0)
    write_file("trimmed.log", trimmed)
    write_file("grown.log", grown)
    expect run_command("pack home.log home.cel").exit_code == 0
    expect run_command("add trimmed.log home.cel") == added(2, 1)

    var before = all_files()
    expect run_command("add grown.log home.cel") == added(0, 4) and all_files() == before

    heating = "2027-01-09T06:00:00 heating on\n"
    fresh = "time device value\n2027-01-08T21:10:07 porch_light on\n" + heating
    untimed = "lines with no time like 2027-01-08T17:04:05, kept as they are: 1\n"
    expect run_command("add - home.cel", input: fresh)
      == CommandResult { stdout: added(3, 0).stdout + untimed }

    before = all_files()
    early = "time device value\n2027-01-09T04:59:59 hall_motion detected\n"
    expect run_command("add - home.cel", input: early) == failure(2, starts_earlier)
    expect all_files() == before
    expect run_command("add - home.cel --all", input: heating) == added(1, 0)

    before = all_files()
    expect run_command("add grown.log home.log")
      == failure(1, "this isn't an archive, or its start is damaged")
    expect all_files() == before
    expect run_command("unpack home.cel") == CommandResult { stdout: "{grown}\n{fresh}{heating}" }
  })
}

test "add's counts have commas, and it changes only its archive" with scenarios {
  with_tool(() => {
    write_file("long", "2027-01-09T06:00:00 heating on\n".repeat(1200))
    var expected = all_files()
    expect run_command("add long log.cel").stdout == "lines added: 1,200, already there: 0\n"
    expect run_command("add long log.cel").stdout == "lines added: 0, already there: 1,200\n"
    expected["log.cel"] = bytes_of("log.cel")
    expect all_files() == expected
  })
}

test "add makes no archive, and needs its log" with scenarios {
  with_tool(() => {
    before = all_files()
    (arguments, name) =
      each(("log new.cel", "new.cel"), ("log card/new.cel", "card/new.cel"), ("x log.cel", "x"))
    expect run_command("add {arguments}") == failure(2, "\"{name}\": no such file or folder")
    expect all_files() == before
  })
}

test "a log that begins like an archive is refused before anything else" with scenarios {
  with_tool(() => {
    write_file("cel1.cel", "CEL1")
    before = all_files()
    operands = "{each("log.cel", "cel1.cel")} {each("log.cel", "log", "missing")}"
    expect run_command("add {operands}{each("", " --all", " --salvage")}")
      == failure(2, "that log begins like an archive, so it isn't added")
    expect all_files() == before
    expect run_command("add - log.cel", input: "CELLAR open\nCEL2\n").exit_code == 0
  })
}

const heading = "time device value\n"

test "a script that's run twice doesn't store yesterday again after today's heading"
    with scenarios {
  with_tool(() => {
    write_file(
      "yesterday.log",
      heading + "2027-01-09T08:00:00 door open\n2027-01-09T22:00:00 door closed\n",
    )
    write_file("today.log", heading)
    for name in ["yesterday.log", "today.log"] {
      expect run_command("add {name} log.cel").exit_code == 0
    }

    before = all_files()
    expect run_command("add yesterday.log log.cel") == failure(2, starts_earlier)
    expect run_command("add today.log log.cel") == added(0, 1) and all_files() == before
  })
}

test "a heading or half a line is skipped, and the hour rule still applies" with scenarios {
  with_tool(() => {
    yesterday =
      heading + "2027-01-08T08:00:00 front_door open\n2027-01-08T22:00:00 front_door closed\n"
    (porch, hall) = ("2027-01-08T21:00:00 porch_light on\n", "2027-01-08T20:00:00 hall_light on\n")
    expect run_command("pack - home.cel", input: yesterday + heading).exit_code == 0
    var before = all_files()
    expect run_command("add - home.cel", input: yesterday) == failure(2, starts_earlier)
    expect all_files() == before

    untimed = "lines with no time like 2027-01-08T17:04:05, kept as they are: 1\n"
    expect run_command("add - home.cel", input: heading + porch + "202")
      == CommandResult { stdout: added(2, 1).stdout + untimed }

    before = all_files()
    expect run_command("add - home.cel --salvage", input: "2027-01-08T19:59:59 hall_light on\n")
      == failure(2, starts_earlier)
    expect all_files() == before
    expect run_command("add - home.cel", input: hall) == added(1, 0)

    whole = yesterday + heading + porch + hall + "1970-01-01T00:00:03 logger started\n"
    expect run_command("add - home.cel", input: whole) == added(1, 6)
    expect run_command("unpack home.cel") == CommandResult { stdout: whole }
  })
}

test "add reports damage as unpack does, whatever the log holds" (fates: Fates) with scenarios {
  with_tool(() => {
    write_file("bad.cel", concat([archive_after(fates), bytes_of("log.cel")]))
    unpacked = run_command("unpack bad.cel")
    expect unpacked.exit_code == Int(fates.any(fate => fate is not :whole))
    if unpacked.exit_code == 0 { return }

    before = all_files()
    for (options, input) in [
      ("", evening),
      ("", ""),
      (" --all", "new\n"),
      ("", "2000-01-01T00:00:00"),
    ] {
      expect run_command("add - bad.cel{options}", input: input)
        == CommandResult { ..unpacked, stdout: "" }
      expect all_files() == before
    }
  })
}

test "whatever fails, the archive gets all of the new lines or none" with scenarios {
  with_tool(() => {
    write_file("grown", evening + morning)
    check_all_or_nothing(each("add grown log.cel", "add other log.cel"))
  })
}

test "a full card leaves every file as it was, and has room for nothing new" with scenarios {
  with_tool(() => {
    before = all_files()
    room = each(0, 50)
    scenarios.main_host().edit_disk(disk => disk.free_bytes = room)
    expect run_command("add other log.cel") == failure(2, "\"log.cel\": the disk is full")
    expect run_command("add log log.cel") == added(0, 4)
    expect all_files() == before
  })
}

table BesideAdd | arguments: Str {
  same_log      | "add other log.cel"
  later_log     | "add - log.cel"
  every_line    | "add other log.cel --all"
  nothing_new   | "add log log.cel"
  unpack        | "unpack log.cel"
}

test "an add and another command act as if one ran after the other, or one gives way"
    with scenarios {
  with_tool(() => {
    input = "2027-01-09T08:00:01 bell ring\n"
    check_concurrent(
      "add other log.cel",
      each(BesideAdd.all).arguments,
      busy: ["changed"],
      second_input: input,
    )
  })
}

// Adds three lines to log.cel at once, while the disk fails. Returns what `unpack` then gives.
pub fn check_three_adds_at_once(options: Str) -> CommandResult {
  lines = ["a", "b", "c"].map(name => "2027-01-09T06:00:00 {name} on\n")
  ended =
    simulate(() => tasks.map(lines, line => run_command("add - log.cel{options}", input: line)))
  unpacked = run_command("unpack log.cel{options}")
  log = unpacked.stdout
  expect log.starts_with(evening)
  expect log.size == evening.size + lines.filter(line => log.contains(line)).join("").size
  for index, line in lines {
    if ended[index].exit_code == 0 { expect log.contains(line) }
  }

  unpacked
}

test "of three adds at once, each that succeeds keeps its line, whatever fails" with scenarios {
  with_tool(() => { expect check_three_adds_at_once("").stderr == "" })
}
