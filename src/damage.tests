// The ways that tests damage an archive. Each is a Mishap, which strikes a whole file or one frame.
import ./archives
import ./blocks
import ./fixtures { frames_of }

// A place is some 65,536th of the way through the bytes.
pub type Mishap =
  | flip(place: u16, bit: u8)
  | cut_end(size: u8)
  | repeat_from(place: u16)
  | swap_at(place: u16)
  | join_forged
  | nothing

pub fn Mishap.strike(self, bytes: [u8]) -> List<u8> {
  var struck = copy bytes
  match self {
    :flip(place, bit) => struck[bytes.size * place / 65_536] ^= u8(1) << (bit % 8)
    :cut_end(size) => struck.truncate(max(bytes.size - size % 64, 1))
    :repeat_from(place) => struck.extend(bytes[bytes.size * place / 65_536..])
    :swap_at(place) => {
      at = bytes.size * place / 65_536
      struck = concat([bytes[at..], bytes[..at]])
    }
    :join_forged => struck.extend(forged_archive())
    :nothing => {}
  }

  struck
}

// Its one block matches its checksum, and can't be decoded.
pub fn forged_archive() -> List<u8> { archives.join([[1, 2, 3]]) }

// The mishaps whose cost a test can know, since each loses just the block that it strikes. Three
// quarters of the way through a frame is inside its block.
pub table Fate | mishap: Mishap   | is_forged: Bool {
  whole        | :nothing         | false
  flipped      | :flip(49_152, 0) | false
  cut          | :cut_end(9)      | false
  undecodable  | :nothing         | true
}

pub type Fates = List<Fate> where 1 <= it.size <= 20

// Returns an archive whose blocks each hold their index, and have met these fates.
pub fn archive_after(fates: Fates) -> List<u8> {
  var packed = List.filled_by(fates.size, index => blocks.pack("{index}\n").block)
  for index, fate in fates {
    if fate.is_forged { packed[index].push(0) }
  }

  frames = frames_of(archives.join(packed))
  List.filled_by(fates.size, index => fates[index].mishap.strike(frames[index])).flatten()
}

// Flips a bit in the block of the whole frame at that index.
pub fn with_flipped_block(archive: [u8], index: Size) -> List<u8> {
  frame = archives.scan(archive).frames[index]
  flipped = Fate.flipped.mishap.strike(archive[frame.offset..frame.end])
  concat([archive[..frame.offset], flipped, archive[frame.end..]])
}
