// Gives the CRC-32 of any range of some bytes, without reading all of that range.
import crc

must not panic

// The checksum of all the bytes so far is kept this often.
const stride = 256

pub type Checksums { pub readonly bytes: [u8], prefixes: List<u32> }
  claim @prefixes.size == @bytes.size / stride + 1

pub fn Checksums.new(bytes: [u8]) -> Checksums {
  claim result.bytes == bytes

  var prefixes: List<u32> = [0]
  for index in 0..bytes.size / stride {
    prefixes.push(crc.crc32(prefixes[index], bytes[index * stride..(index + 1) * stride]))
  }

  Checksums { bytes, prefixes }
}

// A CRC is a remainder of polynomials over bits, so that of A followed by B is that of B plus that
// of A times x to the number of bits in B.
pub fn Checksums.between(self, start: Size, end: Size) -> u32 {
  require start <= end <= @bytes.size

  var moved = @up_to(start)
  size = u64(end - start)
  for bit in 0..size.bit_width() {
    if (size >> bit) & 1 == 1 { moved = multiply(moved, byte_powers[bit]) }
  }

  @up_to(end) ^ moved
}

fn Checksums.up_to(self, end: Size) -> u32 {
  require end <= @bytes.size

  crc.crc32(@prefixes[end / stride], @bytes[end / stride * stride..end])
}

// As in a CRC-32, the highest bit of a polynomial stands for 1, and the lowest for x^31.
const polynomial = u32(0xedb8_8320)
const x_to_the_8 = u32(1) << 23

// x to the number of bits in 1 byte, 2 bytes, 4 bytes and so on.
const byte_powers: [u32; 64] = squares_of(x_to_the_8)

fn squares_of(first: u32) -> [u32; 64] {
  var squares = [first; 64]
  for at in 1..64 { squares[at] = multiply(squares[at - 1], squares[at - 1]) }
  squares
}

fn multiply(a: u32, b: u32) -> u32 {
  var product = u32(0), term = b
  for bit in reverse 0..32 {
    product ^= term * ((a >> bit) & 1)
    term = (term >> 1) ^ (polynomial * (term & 1))
  }

  product
}
