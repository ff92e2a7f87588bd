// Reads a log as it was when it was opened, or else fails.
//
// Nothing stops a logger from rewriting its file, and a size and a time don't tell that from
// growth. So a file is read twice, and has to be the same both times. Only this module has the
// reader, so nothing is read without being hashed, and the log's end is only reached if it matches.
import io
import tasks
import xxh { Xxh64 }
import ./pieces { Piece }

pub data LogChanged {}

pub type LogFile {
  reader: io.Reader,
  first_hash: u64? = none,  // A stream can only be read once, and has none.
  hash: Xxh64 = Xxh64(),    // of what the reader has given
}

// With no path, the log is standard input.
pub fn open(path: Path?) -> LogFile {
  unless_shortened(() => {
    file = if path is some(named) {
      io.open(named)
    } else {
      io.open_stdin() else return LogFile { reader: io.stdin() }
    }

    // A file in /proc is a stream too, whose size is given as 0.
    opened = file.stat()
    if opened.kind is not :file or opened.size == 0 {
      return LogFile { reader: file.into_reader() }
    }

    (size, first_hash) = read_first_time(file, opened)
    LogFile { reader: file.into_reader(max_bytes: size), first_hash }
  })
}

// Returns the text of the next block, or none at the end of the log.
pub fn LogFile.read_piece(edit self) -> Piece? {
  piece = unless_shortened(() => pieces.read(edit @reader)) else {
    refuse_change(@first_hash, @hash)
    return none
  }

  @hash.add(piece.text)
  piece
}

pub fn read_all(path: Path?) -> List<u8> {
  unless_shortened(() => {
    var log = open(path)
    text = (take log.reader).read_all()
    log.hash.add(text)
    refuse_change(log.first_hash, log.hash)
    text
  })
}

pub fn LogFile.bytes_read(self) -> Int { @reader.position() }

fn refuse_change(first_hash: u64?, hash: Xxh64) {
  if first_hash is some(first) and first != hash.digest() { fail LogChanged {} }
}

// A read fails as busy if the file has become shorter.
fn unless_shortened<T: Owned>(read: fn() -> T fails io.Error | LogChanged) -> T {
  read() catch io.Error { reason: :busy, .. } { fail LogChanged {} }
}

// A few lines, which are enough to show that a log's end has moved.
const tail_size = 256

// Returns the size and the hash of the log as it was opened.
fn read_first_time(file: io.File, opened: io.Stat) -> (Size, u64) {
  tail_start = max(opened.size - tail_size, 0)
  tail = file.read_exact(tail_start, opened.size - tail_start)
  var hash = Xxh64(), size: Size = 0
  file.read_with(max_bytes: opened.size, f: chunk => {
    hash.add(chunk)
    size += chunk.size
  })

  // If a rewrite kept ahead of this read, the second one would agree with it.
  if file.stat() != opened {
    _ = tasks.sleep(100ms)  // An append sets the file's time a moment before its size.
    has_grown = size == opened.size
      and size < file.size()
      and tail is some(bytes)
      and file.read_exact(tail_start, bytes.size) == bytes
    if not has_grown { fail LogChanged {} }
  }

  (size, hash.digest())
}
