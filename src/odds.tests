import ./range_coder { Decoder, Encoder }

type Number = Int where 0 <= it < 1 << 56

test "numbers read back the same" (numbers: List<Number>) {
  var encoder = Encoder(), written = Numbers()
  for number in numbers { expect written.code(edit encoder, number) == number }

  bytes = encoder.finish()
  var decoder = Decoder(bytes), read = Numbers()
  for number in numbers { expect read.code(edit decoder, 0) == number }
  decoder.finish()
}

test "a number at its limit is refused" {
  var encoder = Encoder(), numbers = Numbers()
  expect numbers.code_below(edit encoder, 9, 8) == 8
  expect numbers.code_below(edit encoder, 9, 9) fails Damaged {}
}

test "an answer that never changes soon costs almost nothing" {
  var encoder = Encoder(), odds = Odds()
  answer = each(false, true)
  for _ in 0..10_000 { _ = odds.code(edit encoder, answer) }
  expect encoder.finish().size <= 16
}

test "a new situation starts from what the broad one has learned" {
  var encoder = Encoder(), broad = [Odds(); 256]
  for _ in 0..1000 {
    var narrow = [Odds(); 256]
    expect code_symbol(edit encoder, edit narrow, edit broad, 8, 77) == 77
  }

  expect encoder.finish().size <= 24
}
