import random

fn noise(size: Size) -> List<u8> {
  var rng = random.new(1)
  List.filled_by(size, _ => u8(rng.below(256)))
}

test "a range's checksum is the one that reading it gives" (bytes: List<u8>, a: u16, b: u16) {
  long = bytes + noise(max(a, b))
  (start, end) = (Int(min(a, b)), Int(max(a, b)))
  expect Checksums(long).between(start, end) == crc.crc32(0, long[start..end])
}

test "so it is at the edges of a stride, and for megabytes" {
  bytes = noise(1024) + List.filled(8 << 20, u8(7))
  checksums = Checksums(bytes)
  for start in [0, 1, 255, 256, 257] {
    for end in [257, 511, 512, 513, bytes.size - 1, bytes.size] {
      expect checksums.between(start, end) == crc.crc32(0, bytes[start..end])
    }
  }
}
