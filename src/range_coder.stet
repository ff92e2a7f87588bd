// A binary arithmetic coder, which spends about -log2(p) bits on an answer whose chance was p.
//
// The Encoder and the Decoder have the same calls, so each part of the format is written once, for
// both directions. An Encoder writes the value that it's given, and returns it. A Decoder ignores
// that value, and returns the one that it reads.

// The chance that an answer is true, in 65,536ths.
pub type Chance = u16 where it > 0
pub type BitCount = Int where 0 <= it <= 56

// The input isn't something that an Encoder wrote.
pub data Damaged {}

pub trait Coder {
  // For claims. A writer never fails, and a reader may give any value.
  const is_writer: Bool

  answer(edit self, chance: Chance, value: Bool) -> Bool fails Damaged

  // Codes the low `count` bits of the value, as if all values were equally likely.
  bits(edit self, count: BitCount, value: Int) -> Size fails Damaged
}

// The range is topped up, 32 bits at a time, whenever it falls below this.
const min_range = u64(1) << 32
const full_range = u64(0xffff_ffff_ffff_ffff)

pub type Encoder { words: List<u32> = [], low: u64 = 0, range: u64 = full_range }
  claim @range >= min_range

pub fn Encoder.new() -> Encoder { Encoder {} }

pub Encoder is Coder {
  is_writer = true

  inline fn answer(edit self, chance: Chance, value: Bool) -> Bool {
    split = (@range >> 16) * u64(chance)
    @narrow(if value { 0 } else { split }, if value { split } else { @range - split })
    value
  }

  fn bits(edit self, count: BitCount, value: Int) -> Size {
    claim never panics
    claim succeeds and result == value.floor_mod(1 << count)

    for done in 0..count by 16 {
      width = min(count - done, 16)
      step = @range >> width
      @narrow(step * u64((value >> done) & ((1 << width) - 1)), step)
    }

    value & ((1 << count) - 1)
  }
}

inline fn Encoder.narrow(edit self, offset: u64, range: u64) {
  proved require range > 0

  @low = @low +% offset
  if @low < offset { carry(edit @words) }
  @range = range
  if @range < min_range {
    @words.push(u32(@low >> 32))
    @low = @low <<% 32
    @range <<= 32
  }
}

fn carry(edit words: [u32]) {
  for edit word in reverse words {
    word = word +% 1
    if word != 0 { return }
  }
}

// Counts fractions of a bit too.
pub fn Encoder.bits_written(self) -> F64 { F64(32 * @words.size + 64) - F64(@range).log2() }

pub fn Encoder.finish(self) -> List<u8> {
  var bytes = List<u8>()
  for word in @words { bytes.put_be32(word) }
  bytes.put_be64(@low)
  bytes
}

// `offset` is how far the input is above the low end of the range.
pub type Decoder { input: [u8], at: Size, offset: u64, range: u64 }
  claim @range >= min_range

pub fn Decoder.new(input: [u8]) -> Decoder {
  Decoder { input, at: 8, offset: input.be64(0) else fail Damaged {}, range: full_range }
}

pub Decoder is Coder {
  is_writer = false

  inline fn answer(edit self, chance: Chance, _value: Bool) -> Bool fails Damaged {
    split = (@range >> 16) * u64(chance)
    value = @offset < split
    @narrow(if value { 0 } else { split }, if value { split } else { @range - split })
    value
  }

  fn bits(edit self, count: BitCount, _value: Int) -> Size fails Damaged {
    claim never panics
    claim if succeeds { result < 1 << count }

    var value = 0
    for done in 0..count by 16 {
      invariant 0 <= value < 1 << min(done, count)

      width = min(count - done, 16)
      step = @range >> width
      digit = @offset / step
      if digit >> width != 0 { fail Damaged {} }
      @narrow(step * digit, step)
      value += Int(digit) << done
    }

    value
  }
}

inline fn Decoder.narrow(edit self, offset: u64, range: u64) {
  proved require range > 0

  @offset -= offset
  if range >= min_range {
    @range = range
    return
  }

  if @offset >= range { fail Damaged {} }
  word = @input.be32(@at) else fail Damaged {}
  @at += 4
  @offset = (@offset << 32) | u64(word)
  @range = range << 32
}

// Fails unless the input ends just where the Encoder finished.
pub fn Decoder.finish(self) {
  if @at != @input.size or @offset != 0 { fail Damaged {} }
}
