// Odds that learn from each answer that's coded with them, and numbers that are coded as answers.
import ./range_coder { Chance, Coder, Damaged }

// Odds follow about this many of the latest answers.
const memory = 255

// After this many answers, a situation no longer teaches the broader one that it started from.
const seen_enough = 16

// The odds of one question in one situation.
pub type Odds { chance: Chance = 32_768, seen: u8 = 0 }

// How far the odds move toward an answer, in 65,536ths, by how many they've seen. It keeps them at
// the average of their answers until `memory` is reached.
const rates: List<u16> = List.filled_by(memory + 1, seen => u16(2 * 65_536 / (2 * seen + 3)))

pub fn Odds.new() -> Odds { Odds {} }

// Whether 15 in 16 of the answers have been true.
pub inline fn Odds.is_sure(self) -> Bool { @chance >= 61_440 }

pub inline fn Odds.learn(edit self, answer: Bool) {
  target = if answer { 65_535 } else { 1 }
  @chance = Chance(Int(@chance) + (target - @chance) * rates[@seen] / 65_536)
  @seen += u8(@seen < memory)
}

pub inline fn Odds.code<C: Coder>(edit self, edit coder: C, value: Bool) -> Bool {
  answer = coder.answer(@chance, value)
  @learn(answer)
  answer
}

// Codes an answer in a narrow situation. Until that has come up often, it leans on the odds of a
// broader one.
pub inline fn Odds.code_backed<C: Coder>(
  edit self,
  edit broad: Odds,
  edit coder: C,
  value: Bool,
) -> Bool {
  if @seen >= seen_enough { return @code(edit coder, value) }
  if @seen == 0 { self = Odds { chance: broad.chance, seen: 2 } }
  answer = @code(edit coder, value)
  broad.learn(answer)
  answer
}

// Codes a symbol of `depth` bits, highest first, with odds for each node of their tree.
pub inline fn code_symbol<C: Coder>(
  edit coder: C,
  edit narrow: [Odds],
  edit broad: [Odds],
  depth: Int,
  symbol: Int,
) -> Size {
  proved require 0 <= depth <= 8 and narrow.size >= 1 << depth and broad.size >= 1 << depth
  claim never panics
  claim if succeeds { result < 1 << depth }
  claim if C.is_writer { succeeds and result == symbol.floor_mod(1 << depth) }

  var node = 1
  for bit in reverse 0..depth {
    invariant 1 << (depth - bit) <= node < 2 << (depth - bit)
    invariant if C.is_writer {
      node == (1 << (depth - bit)) + (symbol.floor_mod(1 << depth) >> bit)
    }

    is_set = narrow[node].code_backed(edit broad[node], edit coder, (symbol >> bit) & 1 == 1)
    node = 2 * node + Int(is_set)
  }

  node - (1 << depth)
}

// The odds of a number's width in bits. The bits below its highest are stored as they are.
pub type Numbers { widths: [Odds; 64] = [Odds {}; 64] }

pub fn Numbers.new() -> Numbers { Numbers {} }

pub fn Numbers.code<C: Coder>(edit self, edit coder: C, number: Size) -> Size {
  claim never panics
  claim if C.is_writer and number < 1 << 56 { succeeds and result == number }

  true_width = u64(number).bit_width()
  var node = 1
  for bit in reverse 0..6 {
    invariant 64 >> bit <= node < 128 >> bit
    invariant if C.is_writer { node == (64 + true_width) >> bit }

    node = 2 * node + Int(@widths[node].code(edit coder, (true_width >> bit) & 1 == 1))
  }

  width = node - 64
  if width <= 1 { return width }
  if width > 56 { fail Damaged {} }
  (1 << (width - 1)) + coder.bits(width - 1, number)
}

pub fn Numbers.code_below<C: Coder>(edit self, edit coder: C, limit: Int, number: Size) -> Size {
  claim never panics
  claim if succeeds { result < limit }
  claim if C.is_writer and number < limit <= 1 << 56 { succeeds and result == number }

  coded = @code(edit coder, number)
  if coded >= limit { fail Damaged {} }
  coded
}
