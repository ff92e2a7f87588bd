// A log changes while `pack` or `add` reads it. These tests run the real main.
import sim
import server/scenarios { read_file_bytes, run_command, write_file }
import ./main { failure, minutes, with_tool }

const log_changed = "that log changed while it was being read, so nothing was saved"

test "a logger that drops its oldest lines during pack doesn't get two lines spliced"
    with scenarios {
  with_tool(() => {
    (before, after) = (minutes(0, 1000), minutes(100, 1200))
    write_file("home.log", before)
    (ended, _) = sim.pause_at_file_operation(
      each(1..=40),
      1m,
      () => run_command("pack home.log home.cel"),
      _ => write_file("home.log", after),
    )

    if ended.exit_code == 0 {
      stored = run_command("unpack home.cel").stdout
      expect stored.bytes == before or after.starts_with(stored)
    } else {
      expect ended == failure(2, log_changed) and read_file_bytes("home.cel") is none
    }
  })
}

type Minute = Int where 0 <= it < 1000

// What a logger or an editor may do to `minutes(0, 1000)`, in the same file.
type LogChange =
  | grow(added: u8)
  | drop_start(dropped: Minute, added: u8)
  | drop_line(Minute, added: u8)
  | correct_line(Minute, added: u8)
  | cut_at(Minute)
  | overwrite_start(Minute)  // A rewrite in place, which has got no further.

fn LogChange.outcome(self) -> List<u8> {
  match self {
    :grow(added) => minutes(0, 1000 + added)
    :drop_start(dropped, added) => minutes(dropped, 1000 + added)
    :drop_line(line, added) => minutes(0, line) + minutes(line + 1, 1000 + added)
    :correct_line(line, added) =>
      minutes(0, 1000 + added).replace("meter {line}\n", "motor {line}\n")
    :cut_at(line) => minutes(0, line)
    :overwrite_start(line) => {
      start = minutes(100, 100 + line)
      start + minutes(0, 1000).last_items(max(minutes(0, 1000).size - start.size, 0))
    }
  }
}

// Each command's first read of the log is at this file operation.
table Storing | arguments: Str           | first_read: Int {
  pack        | "pack home.log home.cel" | 4
  add         | "add home.log home.cel"  | 3
}

test "whenever a log changes, it's stored as it was opened, or refused unless it only grew" (
  command: Storing,
  change: LogChange,
) with scenarios {
  set_time_limit(120s)
  with_tool(() => {
    (before, after) = (minutes(0, 1000), change.outcome())
    for operation in 1..=40 {
      _ = scenarios.main_host().edit_disk(disk => disk.files.swap_remove("home.cel"))
      write_file("home.log", before)
      if command is :add { expect run_command("pack - home.cel").exit_code == 0 }
      archive = read_file_bytes("home.cel")
      (ended, changed) = sim.pause_at_file_operation(
        operation,
        1m,
        () => run_command(command.arguments),
        _ => write_file("home.log", after),
      )

      if operation == 40 { expect changed is none }  // So no operation was left out.
      if ended.exit_code != 0 {
        expect ended == failure(2, log_changed) and read_file_bytes("home.cel") == archive
        expect after == before or not after.starts_with(before)
        continue
      }

      stored = run_command("unpack home.cel").stdout.into_bytes()
      if operation < command.first_read {
        expect stored == after
      } else if stored != before {
        // No program can tell that from a log that grew, if it hadn't read the bytes that differ.
        expect after.size > before.size and stored == after[..before.size]
        expect operation == command.first_read or change is :correct_line(..)
      }
    }
  })
}
