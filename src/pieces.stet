// Cuts a log into pieces, each of which is the text of one block. `pack` cuts it as it's read, and
// `add` in memory.
import io
import ./blocks { full_size }

// A piece ends with the line that fills it. Returns the size of the text's first piece, or none if
// the text stops before that line's LF. The piece is already known to be no smaller than
// `min_size`.
fn size_of_first(text: [u8], min_size: Size = full_size) -> Size? {
  require min_size >= full_size

  if text.size < min_size { return none }
  beyond = try text[min_size - 1..].find('\n')
  min_size + beyond
}

pub fn split(text: [u8]) -> List<[u8]> {
  claim result.size > 0 and result.flat_map(piece => piece) == text

  var pieces = List<[u8]>(), rest = text
  while size_of_first(rest) is some(size) and size < rest.size {
    pieces.push(rest[..size])
    rest = rest[size..]
  }

  pieces.push(rest)
  pieces
}

pub data Piece { offset: Size, text: List<u8> }

// Returns the text of the next block, or none at the end of the log.
pub fn read(edit reader: io.Reader) -> Piece? {
  claim never uses files except [files.read]
  claim reader.name == old reader.name and reader.end == old reader.end

  // Each piece starts where the last one ended, and there's another until the log's last byte.
  // A piece is full and ends with a whole line, unless the log ends there.
  claim every file: List<u8> {
    (log, start) = (file[..min(file.size, reader.end)], (old reader).position())
    if succeeds and io.holds(reader.name, file) and start <= log.size {
      start <= reader.position() <= log.size and match result {
        some(Piece { offset, text }) => offset == start
          and text.size > 0
          and text == log[start..reader.position()]
          and (reader.position() == log.size or (text.size >= full_size and text.ends_with("\n")))
        none => start == log.size
      }
    }
  }

  // No line starts after the piece is full, as `blocks.unpack` would refuse that.
  claim if succeeds and result is some(Piece { text, .. }) and text.size > full_size {
    not text[full_size - 1..text.size - 1].has('\n')
  }

  // A line may be very long, so what's been searched isn't searched again.
  offset = reader.position()
  var size: Size = full_size
  while reader.fill(size) >= size {
    invariant reader.name == old reader.name
      and reader.end == old reader.end
      and reader.position() == (old reader).position()
    invariant size == full_size
      or (full_size < size <= reader.buffered().size + 1
        and not reader.buffered()[full_size - 1..size - 1].has('\n'))

    size = size_of_first(reader.buffered(), min_size: size) else reader.buffered().size + 1
    if size <= reader.buffered().size { break }
  }

  text = copy reader.buffered().first_items(size)
  reader.skip(text.size)
  if text.is_empty() { none } else { Piece { offset, text } }
}
