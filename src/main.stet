// The command line, and what each command does.
import cli
import file_changes
import file_details
import io
import ./additions { CannotAmend, StartsEarlier }
import ./archives { Fault, Faults, Frame, refuse }
import ./blocks
import ./log_files { LogChanged }
import ./packing
import ./range_coder { Damaged }
import ./reports
import ./samples
import ./saving
import ./unpacking { Selection }

// A command can save a file under a name that's free, and `add` can replace its archive. Nothing
// else is replaced, changed or removed.
claim never uses files except [
  files.read,
  io.save_new,
  file_details.with_parent,
  file_changes.save_many,
  file_changes.SaveBatch.stage,
  file_changes.Snapshot.replace_if_unchanged,
  io.sync,
  io.sync_parent,
]

claim before file_changes.SaveBatch.stage(_, _, _, options, _) { options.overwrite is :nothing }

// Only the ARCHIVE of an `add` is replaced, only if it has no damage or there's `--salvage`, and
// only by one that keeps all that it held, and is damaged if it was.
claim before file_changes.Snapshot.replace_if_unchanged(seen, path, _) {
  any cli.read<Command>(_, _, _, _, _) returned :add(_, file, options) {
    path == file.path()
      and seen.bytes is some(archive)
      and additions.can_add_to(archive, options.salvage)
  }
}

claim before file_changes.Snapshot.replace_if_unchanged(seen, _, larger) {
  seen.bytes is some(archive) and additions.keeps(larger, archive)
}

// Compresses a household's log, which has lines such as: 2027-01-08T17:04:05 hall_light off
type Command =
  | pack(log: cli.FileOrDash, archive: cli.File)  // compress a log into a new archive
  // add what's new in a log to an archive
  | add(log: cli.FileOrDash, archive: cli.File, AddOptions)
  | unpack(archive: cli.File, UnpackOptions)    // give the log back, byte for byte
  | explain(archive: cli.File, ExplainOptions)  // list the pairings and habits that were learned
  | sample(days: Days)                          // print the log of a made-up household

Command is cli.Cli

// The sample's dates have to end before the year 10000.
type Days = Int where 0 <= it <= 2_900_000

data AddOptions {
  all: Bool,      // add every line, even if it's already there or is earlier than the archive's end
  salvage: Bool,  // if the archive is damaged, say so, and add after the blocks that aren't
}

AddOptions is cli.Cli

data UnpackOptions {
  out: cli.File?,  // write the log to this new file, and not to standard output
  salvage: Bool,   // if the archive is damaged, give back the blocks that aren't
}

UnpackOptions is cli.Cli { out as "-o --out FILE" }

data ExplainOptions {
  events: Bool,  // list every event instead, with its cost in bits and what expected it
}

ExplainOptions is cli.Cli

data ArchiveExists {}
data LogIsArchive {}

fn pack(log: Path?, archive_path: Path) {
  if io.exists(archive_path) { fail ArchiveExists {} }

  total = packing.pack_log(log_files.open(log))
  archive = archives.join(total.blocks)
  saving.save_new(archive_path, archive)

  sizes = "{total.text_size.with_commas()} bytes packed into {archive.size.with_commas()}"
  io.write_stdout("{total.lines.with_commas()} lines, {sizes}\n")
  print_untimed(total.untimed_lines)
}

fn print_untimed(lines: Size) {
  if lines > 0 {
    untimed = lines.with_commas()
    io.write_stdout("lines with no time like 2027-01-08T17:04:05, kept as they are: {untimed}\n")
  }
}

fn add_log(log_path: Path?, archive_path: Path, is_all_new: Bool, salvage: Bool) {
  // All that's new in the log is saved at once.
  claim file_changes.Snapshot.replace_if_unchanged.calls.size <= 1
  claim before file_changes.Snapshot.replace_if_unchanged(seen, _, larger) {
    seen.bytes is some(archive) and adds_the_log(archive, larger, is_all_new)
  }

  // It only succeeds if the archive can be added to, and it has been saved or nothing is new.
  claim if succeeds {
    any file_changes.snapshot(path, _) returned seen {
      path == archive_path
        and seen.bytes is some(archive)
        and additions.can_add_to(archive, salvage)
        and (file_changes.Snapshot.replace_if_unchanged returned _
          or adds_the_log(archive, none, is_all_new))
    }
  }

  log = log_files.read_all(log_path)
  if archives.begins_like_one(log) { fail LogIsArchive {} }

  seen = file_changes.snapshot(archive_path)
  archive = seen.bytes else fail io.error(archive_path, :missing)
  checked = additions.check(archive, log.size, salvage)

  // This comes first, since lost lines may be why the log is refused.
  report(checked.faults)
  addition = additions.add(checked, log, is_all_new)
  saving.save_addition(archive_path, seen, addition.archive)

  counts = addition.counts
  (added, there) = (counts.added.with_commas(), counts.already_there.with_commas())
  io.write_stdout("lines added: {added}, already there: {there}\n")
  print_untimed(counts.added_without_time)
}

// Whether that's what becomes of the archive, given the log that was read. None is for no change.
spec fn adds_the_log(archive: [u8], larger: [u8]?, is_all_new: Bool) -> Bool {
  any io.Reader.read_all(_, _) returned log {
    additions.is_addition(larger, unpacking.log_in(archive), log, is_all_new)
  }
}

fn unpack(archive_path: Path, out: Path?, salvage: Bool) {
  // It only succeeds on an archive with no faults, even with `salvage`.
  claim if succeeds {
    any io.read(path, _) returned archive {
      path == archive_path and archives.scan(archive).faults.is_empty()
    }
  }

  // What's unpacked is the whole frames. Without `salvage`, a fault means that nothing is.
  claim never uses Stdout except [write_converted]
  claim never uses files except [files.read, write_converted]
  claim before write_converted(selection, _, _) {
    any io.read(_, _) returned archive {
      selection.frames == archives.scan(archive).in_log_order()
        and (salvage or archives.scan(archive).faults.is_empty())
    }
  }

  if out is some(path) and io.exists(path) { fail io.error(path, :exists) }

  archive = io.read(archive_path)
  selection = unpacking.select(archive, salvage)
  write_converted(selection, out, index => unpacking.unpack_at(selection.frames, index))
}

fn explain(archive_path: Path, options: ExplainOptions) {
  claim before write_converted(selection, _, _) {
    any io.read(_, _) returned archive {
      selection.frames == archives.scan(archive).frames and archives.scan(archive).faults.is_empty()
    }
  }

  archive = io.read(archive_path)
  selection = unpacking.select(archive, salvage: false)
  write_converted(selection, none, index => explain_block(selection.frames[index], options))
}

fn explain_block(frame: Frame, options: ExplainOptions) -> List<u8> fails Damaged {
  claim never panics
  claim terminates

  contents = blocks.decode(frame.block)
  if options.events { return reports.trace(contents).into_bytes() }
  blank_line = if frame.offset == 0 { "" } else { "\n" }
  "{blank_line}block {frame.number} of {frame.count}: {reports.summary(contents)}".into_bytes()
}

// Writes what can be converted, and then fails if there are any faults. If nothing can, no file is
// made.
fn write_converted(
  selection: Selection,
  out: Path?,
  convert: pure fn(Size) -> List<u8> fails Damaged,
) {
  claim if succeeds { selection.faults.is_empty() }

  var faults = selection.faults
  saving.save_new_or_print(out, add => {
    faults = selection.convert_all(convert, (_, bytes) => add(bytes))
  })

  refuse(faults)
}

fn run(command: Command) {
  match command {
    :pack(log, archive) => pack(log.path(), archive.path())
    :add(log, archive, options) => add_log(log.path(), archive.path(), options.all, options.salvage)
    :unpack(archive, options) => unpack(archive.path(), options.out?.path(), options.salvage)
    :explain(archive, options) => explain(archive.path(), options)
    :sample(days) => io.with_stdout(add => {
      for day in 0..days { add(samples.day_of_log(day)) }
    })
  }
}

fn report(faults: [Fault]) {
  for fault in faults { _ = io.report(1, "celog: {fault}") }
}

fn main() -> u8 {
  command = cli.read<Command>("celog") catch e { return cli.report(e) }
  run(command) catch e {
    return match e {
      Faults(faults) => {
        report(faults.all)
        1
      }
      ArchiveExists(_) => io.report(2, "celog: that archive already exists, and is never replaced")
      LogIsArchive(_) => io.report(2, "celog: that log begins like an archive, so it isn't added")
      LogChanged(_) =>
        io.report(2, "celog: that log changed while it was being read, so nothing was saved")
      StartsEarlier(_) => io.report(
        2,
        "celog: that log starts earlier than the archive ends, so it may be the wrong one",
      )
      CannotAmend(_) => io.report(1, "celog: that archive is too damaged to add to")
      io.Error(error) => io.report(2, "celog: {error}")
    }
  }

  0
}
