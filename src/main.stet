// The command line, and all reading and writing of files.
import cli
import cores
import io
import parallel
import system
import ./archives { Fault, Frame, Scan }
import ./blocks
import ./range_coder { Damaged }
import ./reports
import ./samples

// Compresses a household's log, which has lines such as: 2027-01-08T17:04:05 hall_light off
type Command =
  | pack(log: cli.FileOrDash, archive: cli.File)  // compress a log into a new archive
  | unpack(archive: cli.File, UnpackOptions)      // give the log back, byte for byte
  | explain(archive: cli.File, ExplainOptions)    // list the pairings and habits that were learned
  | sample(days: Days)                            // print the log of a made-up household

Command is cli.Cli

// The sample's dates have to end before the year 10000.
type Days = Int where 0 <= it <= 2_900_000

data UnpackOptions {
  out: cli.File?,  // write the log to this file, and not to standard output
  salvage: Bool,   // if the archive is damaged, give back the blocks that aren't
}

UnpackOptions is cli.Cli { out as "-o --out FILE" }

data ExplainOptions {
  events: Bool,  // list every event instead, with its cost in bits and what expected it
}

ExplainOptions is cli.Cli

type Refusal = archive_exists | output_is_archive

Refusal is Shown {
  fn text(self) -> LogLine {
    match self {
      :archive_exists => "that archive already exists, and is never replaced"
      :output_is_archive => "the output would replace the archive"
    }
  }
}

data Faults { all: List<Fault> }

data Total {
  blocks: List<List<u8>> = [],
  text_size: Size = 0,
  lines: Size = 0,
  untimed_lines: Size = 0,
}

fn Total.add(edit self, packed: blocks.Packed, text_size: Size) {
  @blocks.push(packed.block)
  @text_size += text_size
  @lines += packed.lines
  @untimed_lines += packed.untimed_lines
}

fn pack(log: Path?, archive_path: Path) {
  if io.exists(archive_path) { fail Refusal.archive_exists }

  var total = cores.fold_stream(
    io.reader_or_stdin(log),
    (edit reader) => read_block(edit reader),
    :in_order,
    Total {},
    (take text) => (blocks.pack(text), text.size),
    (edit sum, take next) => sum.add(next.0, next.1),
  ).0

  if total.blocks.is_empty() { total.add(blocks.pack([]), 0) }
  archive = archives.join(total.blocks)
  io.save_new(archive_path, archive)

  sizes = "{total.text_size.with_commas()} bytes packed into {archive.size.with_commas()}"
  Console.print("{total.lines.with_commas()} lines, {sizes}")
  if total.untimed_lines > 0 {
    Console.print(
      "lines with no time like 2027-01-08T17:04:05, kept as they are: {total.untimed_lines.with_commas()}"
    )
  }
}

// Returns the text of the next block, or none at the end of the log.
fn read_block(edit reader: io.Reader) -> List<u8>? {
  var searched = blocks.full_size - 1
  while reader.fill(searched + 1) > searched {
    searched += reader.buffered()[searched..].find_or_end('\n')
    if searched < reader.buffered().size { break }
  }

  text = copy reader.buffered().first_items(searched + 1)
  reader.skip(text.size)
  if text.is_empty() { none } else { text }
}

fn unpack(archive_path: Path, out: Path?, salvage: Bool) {
  if out is some(path) and io.is_same_file(path, archive_path) { fail Refusal.output_is_archive }

  archive = io.read(archive_path)
  scan = archives.scan(archive)
  if not salvage or scan.frames.is_empty() { refuse_faults(scan) }
  convert_blocks(scan.frames, out, frame => blocks.unpack(frame.block))
  refuse_faults(scan)
}

fn refuse_faults(scan: Scan) {
  if not scan.faults.is_empty() { fail Faults { all: scan.faults } }
}

fn explain(archive_path: Path, options: ExplainOptions) {
  archive = io.read(archive_path)
  scan = archives.scan(archive)
  refuse_faults(scan)
  convert_blocks(scan.frames, none, frame => {
    contents = blocks.decode(frame.block)
    if options.events { return reports.trace(contents).into_bytes() }
    gap = if frame.offset == 0 { "" } else { "\n" }
    "{gap}block {frame.number} of {frame.count}: {reports.summary(contents)}".into_bytes()
  })
}

// Converts the blocks on all cores, and writes the results in order.
fn convert_blocks(frames: [Frame], out: Path?, convert: pure fn(Frame) -> List<u8> fails Damaged) {
  io.save_or_print(out, add => {
    for batch in frames.chunks(2 * cores.count()) {
      texts = parallel.map(batch, frame => {
        convert(frame) catch _ { fail Faults { all: [:damaged(frame.offset)] } }
      })

      for text in texts { add(text) }
    }
  })
}

fn run(command: Command) {
  match command {
    :pack(log, archive) => pack(log.path(), archive.path())
    :unpack(archive, options) => unpack(archive.path(), options.out?.path(), options.salvage)
    :explain(archive, options) => explain(archive.path(), options)
    :sample(days) => io.with_stdout(add => {
      for day in 0..days { add(samples.day_of_log(day)) }
    })
  }
}

fn main() -> u8 {
  command = cli.read<Command>("celog") catch e { return cli.report(e) }
  run(command) catch e {
    return match e {
      Faults(faults) => {
        for fault in faults.all { _ = io.report(1, "celog: {fault}") }
        1
      }
      Refusal(refusal) => io.report(2, "celog: {refusal}")
      io.Error(error) => io.report(2, "celog: {error}")
    }
  }

  0
}
