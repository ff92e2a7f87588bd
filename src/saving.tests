// No command replaces a file, or leaves part of one. These tests run the real main.
import sim
import server/scenarios {
  check_all_or_nothing, check_concurrent, read_file, read_file_bytes, run_command, write_file,
}
import ./main { all_files, bytes_of, failure, with_tool }

test "an archive is never replaced" with scenarios {
  with_tool(() => {
    before = bytes_of("log.cel")
    expect run_command("pack other log.cel")
      == failure(2, "that archive already exists, and is never replaced")
    expect run_command("unpack log.cel -o ./log.cel")
      == failure(2, "\"./log.cel\": it already exists")
    expect bytes_of("log.cel") == before
  })
}

test "unpack doesn't replace another archive, or a whole log with a part of it" with scenarios {
  with_tool(() => {
    write_file("cut.cel", concat([bytes_of("log.cel"), "CEL2"]))
    (arguments, name) = each(("cut.cel --salvage", "other"), ("log.cel", "cut.cel"))
    before = bytes_of(name)
    expect run_command("unpack {arguments} -o {name}")
      == failure(2, "\"{name}\": it already exists")
    expect bytes_of(name) == before
  })
}

// Each way to make a file, from a good input, a partly damaged one, a useless one and none.
table Writer     | arguments: Str {
  pack           | "pack log"
  pack_nothing   | "pack missing"
  unpack         | "unpack log.cel -o"
  unpack_cut     | "unpack cut.cel -o"
  unpack_junk    | "unpack log -o"
  unpack_nothing | "unpack missing -o"
  salvage        | "unpack log.cel --salvage -o"
  salvage_cut    | "unpack cut.cel --salvage -o"
  salvage_junk   | "unpack log --salvage -o"
}

test "a command whose output's name is taken says so, and changes nothing" with scenarios {
  with_tool(() => {
    write_file("cut.cel", concat([bytes_of("log.cel"), "CEL2"]))
    write_file("empty", "")
    write_file("folder/file", "kept")
    before = all_files()
    name = each("log", "./log.cel", "cut.cel", "empty", "folder", "folder/file")
    refused = run_command("{each(Writer.all).arguments} {name}")
    expect refused.exit_code == 2 and refused.stdout == "" and refused.stderr.lines().size == 1
    expect refused.stderr.contains("already exists") and all_files() == before
  })
}

test "a file that appears while a command runs isn't replaced" with scenarios {
  with_tool(() => {
    write_file("cut.cel", concat([bytes_of("log.cel"), "CEL2"]))
    writer = each(Writer.pack, Writer.unpack, Writer.salvage_cut)
    before = all_files()
    operation = each(1..=40)
    (ended, was_free) = sim.pause_at_file_operation(
      operation,
      1m,
      () => run_command("{writer.arguments} new"),
      _ => {
        is_free = read_file_bytes("new") is none
        if is_free { write_file("new", "mine") }
        is_free
      },
    )

    if operation == 40 { expect was_free is none }  // So no operation was left out.
    if was_free == true {
      expect read_file("new") == "mine" and all_files().size == before.size + 1
      expect ended.exit_code == 2 and ended.stderr.contains("already exists")
    }
  })
}

table Concurrent | arguments: Str {
  pack           | "pack log new.cel"
  pack_other     | "pack other new.cel"
  unpack         | "unpack new.cel"
  unpack_to_file | "unpack log.cel -o new.cel"
}

test "two commands at once act as if one ran after the other" (
  first: Concurrent,
  second: Concurrent,
) with scenarios {
  with_tool(() => check_concurrent(first.arguments, second.arguments))
}

test "whatever fails, a file is whole or isn't there" with scenarios {
  with_tool(() => check_all_or_nothing(each("pack log new.cel", "unpack log.cel -o back")))
}
