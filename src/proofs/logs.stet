// The terms and lemmas that show that a log's events are written as the lines that they came from.
part of logs

spec fn Line.spells(self, text: [u8], kinds: [List<u8>], styles: [Style?]) -> Bool {
  @kind < kinds.size and @style < styles.size and match styles[@style] {
    none => text == kinds[@kind]
    some(style) =>
      @millis is some(millis) and text == stamps.text_of(millis, @nanos, style) + kinds[@kind]
  }
}

spec fn Line.is_split_into(self, event: Event, spelling: Spelling, tick: Tick) -> Bool {
  event.kind == @kind
    and spelling.style == @style
    and event.time <= tick.latest_time()
    and spelling.nanos_past_tick < tick.nanos()
    and if @millis is some(millis) {
      event.time * tick.millis + spelling.nanos_past_tick / 1_000_000 == millis
        and spelling.nanos_past_tick % 1_000_000 == @nanos
    }
}

proof fn lines_make_up(text: [u8]) {
  require text.size <= 1 << 48
  decreases text.size
  claim text.split_inclusive('\n').flat_map(part => part) == text

  if text.has('\n') {
    end = text.find_or_end('\n') + 1
    prove text.split_inclusive('\n') == [text[..end]] + text[end..].split_inclusive('\n')
    lines_make_up(text[end..])
  }
}

pub proof fn start_is_in_order(devices: [u32], count: Int) {
  require are_numbered_in_order(devices), 0 <= count <= devices.size
  claim are_numbered_in_order(devices[..count])

  if count < devices.size { start_is_in_order(devices[..devices.size - 1], count) }
}
