// Stores a log's Wording: its format and tick, the text of each kind, a sample of each style of
// time, and then each line's spelling.
import ./formats { BlockFormat }
import ./logs { Spelling, Tick, Wording }
import ./odds { Numbers, Odds }
import ./range_coder { Coder, Damaged, Decoder, Encoder }
import ./stamps { Stamp, Style }

type Model {
  counts: Numbers = Numbers(),
  text_sizes: Numbers = Numbers(),
  bytes_by_previous: List<[Odds; 256]> = List.filled(256, [Odds(); 256]),
  bytes: [Odds; 256] = [Odds(); 256],
  style: u32 = 0,
  keeps_style: Odds = Odds(),
  styles: Numbers = Numbers(),
  is_on_tick: Odds = Odds(),
}
  claim @bytes_by_previous.size == 256

pub fn encode(wording: Wording) -> List<u8> {
  var encoder = Encoder()
  write(edit encoder, wording) catch _ { panic("a parsed log's wording can be coded") }
  encoder.finish()
}

fn write(edit encoder: Encoder, wording: Wording) {
  var model = Model {}

  // These share a number, since pairings_first blocks start with just their tick.
  _ = model.counts.code(edit encoder, Int(wording.format) * Tick.all.size + Int(wording.tick))
  _ = model.counts.code(edit encoder, wording.kinds.size)
  for kind in wording.kinds { _ = model.code_text(edit encoder, kind) }

  _ = model.counts.code(edit encoder, wording.styles.size)
  for style in wording.styles { _ = model.code_text(edit encoder, sample_of(style)) }

  _ = model.counts.code(edit encoder, wording.spellings.size)
  for spelling in wording.spellings {
    _ = model.code_spelling(edit encoder, wording.tick, wording.styles, spelling)
  }
}

// Returns the bits that each line's spelling takes when it's encoded.
pub fn spelling_costs(wording: Wording) -> List<F64> {
  proved require wording.is_valid() and wording.styles.size < 1 << 32
  claim never panics
  claim result.size == wording.spellings.size

  var encoder = Encoder(), model = Model {}, costs = List<F64>()
  for spelling in wording.spellings {
    before = encoder.bits_written()
    _ = model.code_spelling(edit encoder, wording.tick, wording.styles, spelling) catch _ {
      panic("a valid spelling can be coded")
    }

    costs.push(encoder.bits_written() - before)
  }

  costs
}

pub fn decode(input: [u8], max_lines: Size) -> Wording fails Damaged {
  require max_lines < 1 << 32
  claim never panics
  claim if succeeds {
    result.is_valid() and result.kinds.size <= max_lines and result.styles.size <= max_lines
  }

  var decoder = Decoder(input), model = Model {}
  number = model.counts.code_below(edit decoder, BlockFormat.all.size * Tick.all.size, 0)
  (format, tick) = (BlockFormat.all[number / Tick.all.size], Tick.all[number % Tick.all.size])

  var kinds = List<List<u8>>()
  for _ in 0..model.counts.code_below(edit decoder, max_lines + 1, 0) {
    kinds.push(model.code_text(edit decoder, []))
  }

  var styles = List<Style?>()
  for _ in 0..model.counts.code_below(edit decoder, max_lines + 1, 0) {
    styles.push(style_of(model.code_text(edit decoder, [])))
  }

  var spellings = List<Spelling>()
  unknown = Spelling { style: 0, nanos_past_tick: 0 }
  for _ in 0..model.counts.code_below(edit decoder, max_lines + 1, 0) {
    spellings.push(model.code_spelling(edit decoder, tick, styles, unknown))
  }

  decoder.finish()
  Wording { tick, kinds, styles, spellings, format }
}

fn sample_of(style: Style?) -> List<u8> {
  var sample = List<u8>()
  if style is some(timed) {
    Stamp { millis: 0, nanos: 0, style: timed }.write(edit sample)
  }

  sample
}

fn style_of(sample: [u8]) -> Style? {
  if sample.is_empty() { return none }

  // A comma only starts a fraction if something like a space comes after it.
  line = concat([sample, " "])
  (stamp, [' ']) = stamps.parse(line) else fail Damaged {}
  stamp.style
}

fn Model.code_text<C: Coder>(edit self, edit coder: C, text: [u8]) -> List<u8> {
  claim never panics
  claim @style == old @style

  var coded = List<u8>(), previous = u8(0)
  for at in 0..@text_sizes.code(edit coder, text.size) {
    known = text.get(at) else 0  // A decoder has no text.
    previous =
      u8(odds.code_symbol(edit coder, edit @bytes_by_previous[previous], edit @bytes, 8, known))
    coded.push(previous)
  }

  coded
}

fn Model.code_spelling<C: Coder>(
  edit self,
  edit coder: C,
  tick: Tick,
  styles: [Style?],
  spelling: Spelling,
) -> Spelling {
  claim if succeeds and old @style < styles.size {
    result.style == @style and @style < styles.size and result.nanos_past_tick < tick.nanos()
  }

  if styles.is_empty() { fail Damaged {} }
  if styles.size > 1 and not @keeps_style.code(edit coder, spelling.style == @style) {
    @style = u32(@styles.code_below(edit coder, styles.size, spelling.style))
  }

  on_tick = Spelling { style: @style, nanos_past_tick: 0 }
  style = styles[@style] else return on_tick
  precision = style.precision()
  if precision >= tick.nanos() { return on_tick }
  if @is_on_tick.code(edit coder, spelling.nanos_past_tick == 0) { return on_tick }

  steps_per_tick = tick.nanos() / precision
  steps = coder.bits(u64(steps_per_tick - 1).bit_width(), spelling.nanos_past_tick / precision)
  if steps >= steps_per_tick { fail Damaged {} }
  Spelling { style: @style, nanos_past_tick: steps * precision }
}
