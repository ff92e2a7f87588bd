type Step = answer(Chance, Bool) | bits(BitCount, Size)

// Returns what the coder gave for each step.
fn run<C: Coder>(edit coder: C, steps: [Step]) -> List<Int> {
  var values = List<Int>()
  for step in steps {
    values.push(match step {
      :answer(chance, value) => Int(coder.answer(chance, value))
      :bits(count, value) => coder.bits(count, value)
    })
  }

  values
}

fn encode(steps: [Step]) -> List<u8> {
  var encoder = Encoder()
  _ = run(edit encoder, steps)
  encoder.finish()
}

fn decode(bytes: [u8], steps: [Step]) -> List<Int> {
  var decoder = Decoder(bytes)
  values = run(edit decoder, steps)
  decoder.finish()
  values
}

test "a Decoder reads what an Encoder wrote" (steps: List<Step>) {
  expected = steps.map(step => match step {
    :answer(_, value) => Int(value)
    :bits(count, value) => value % (1 << count)
  })

  expect decode(encode(steps), steps) == expected
}

test "a carry passes through words that are all ones" {
  var encoder = Encoder { words: [7, 0xffff_ffff, 0xffff_ffff], low: full_range }
  _ = encoder.answer(1, false)
  expect encoder.words[..3] == [8, 0, 0]
}

test "an answer costs what its chance says" {
  // An answer with a chance of 15/16 is worth 0.0931 bits, and one of 1/16 is worth 4.
  expect 116 <= encode(List.filled(10_000, :answer(61_440, true))).size <= 116 + 8
  expect 5000 <= encode(List.filled(10_000, :answer(61_440, false))).size <= 5000 + 8
}

test "input that's cut short or runs on is refused" {
  steps = List.filled(10, Step.bits(20, 12_345))
  bytes = encode(steps)
  expect decode(bytes[..each(0..bytes.size)], steps) fails Damaged {}
  expect decode(bytes + [0], steps) fails Damaged {}
}

test "no input makes a Decoder panic" (bytes: List<u8>, steps: List<Step>) {
  _ = decode(bytes, steps) catch _ { [] }
  _ = decode(List.filled(64, u8(255)), steps) catch _ { [] }
}
