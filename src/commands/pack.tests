// `celog pack`
import server/scenarios { CommandResult, run_command }
import /src/main { bytes_of, evening, with_tool }

test "a log can come from standard input, and be empty or have no last newline" with scenarios {
  with_tool(() => {
    text = each("", "\n", "2027-01-08T17:04:05 bell ring", evening)
    expect run_command("pack - new.cel", input: text).exit_code == 0
    expect run_command("unpack new.cel") == CommandResult { stdout: text }
  })
}

test "pack says what it did, and how many lines had no time" with scenarios {
  with_tool(() => {
    printed = run_command("pack - new.cel", input: "time device value\n" + evening).stdout
    expect printed
      == "5 lines, 164 bytes packed into {bytes_of("new.cel").size}\n"
        + "lines with no time like 2027-01-08T17:04:05, kept as they are: 1\n"
  })
}
