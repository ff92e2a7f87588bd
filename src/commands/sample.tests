// `celog sample`
import server/scenarios { CommandResult, run_command }
import /src/main { with_tool }

test "the sample household's log comes back" with scenarios {
  with_tool(() => {
    log = run_command("sample 3").stdout
    expect log.starts_with("2024-01-01T06:00:00 heating on\n") and log.contains("2024-01-03T")
    expect run_command("pack - new.cel", input: log).exit_code == 0
    expect run_command("unpack new.cel") == CommandResult { stdout: log }
  })
}

test "a sample of too many days is refused" with scenarios {
  with_tool(() => {
    refused = run_command("sample 2900001")
    expect refused.exit_code == 2 and refused.stdout == "" and refused.stderr.contains("DAYS")
  })
}
