// `celog unpack`
import server/scenarios { CommandResult, read_file, run_command, write_file }
import /src/archives
import /src/fixtures { archive_of }
import /src/main { evening, failure, with_tool }

test "a log comes back, on standard output or in a file" with scenarios {
  with_tool(() => {
    expect run_command("unpack log.cel") == CommandResult { stdout: evening }
    expect run_command("unpack log.cel -o back") == CommandResult {}
    expect read_file("back") == evening
  })
}

test "blocks are written in order, however many batches they take" with scenarios {
  with_tool(() => {
    lines = List.filled_by(70, number => "{number}\n")
    write_file("long.cel", archive_of(lines))
    expect run_command("unpack long.cel") == CommandResult { stdout: lines.join("") }
  })
}

test "what's left of two joined archives isn't taken for one" with scenarios {
  with_tool(() => {
    first = archive_of(List.filled(each(2, 41), "a\n"))
    second = archive_of(["b\n", "c\n"])
    cut = archives.scan(first).frames[0].end
    write_file("bad.cel", first[..cut] + second[archives.scan(second).frames[0].end..])
    refusal = failure(1, "the block at byte {cut} is damaged or missing")
    expect run_command("unpack bad.cel") == refusal
    expect run_command("explain bad.cel") == refusal
    expect run_command("unpack bad.cel --salvage") == CommandResult { ..refusal, stdout: "a\nc\n" }
  })
}
