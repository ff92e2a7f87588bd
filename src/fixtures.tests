// Logs and archives that the tests of several modules use.
import ./archives
import ./blocks

// An archive with a block for each text.
pub fn archive_of(texts: [Text]) -> List<u8> {
  archive_of_bytes(texts.map(text => copy text.bytes))
}

pub fn archive_of_bytes(texts: [List<u8>]) -> List<u8> {
  archives.join(texts.map(text => blocks.pack(text).block))
}

// The bytes of each whole frame.
pub fn frames_of(archive: [u8]) -> List<List<u8>> {
  archives.scan(archive).frames.map(frame => copy archive[frame.offset..frame.end])
}

// A log with one event on each of these days in January.
pub fn heating_on(days: [Int]) -> Text {
  days.map(day => "2027-01-{day.zero_pad(2)}T06:00:00 heating on\n").join("")
}
