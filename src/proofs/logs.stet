// The terms and lemmas that show that a log's events are written as the lines that they came from.
part of logs

spec fn Line.spells(self, text: [u8], kinds: [List<u8>], styles: [Style?]) -> Bool {
  @kind < kinds.size and @style < styles.size and match styles[@style] {
    none => text == kinds[@kind]
    some(style) =>
      @millis is some(millis) and text == stamps.text_of(millis, @nanos, style) + kinds[@kind]
  }
}

proof fn lines_make_up(text: [u8]) {
  require text.size <= 1 << 48
  decreases text.size
  claim text.split_inclusive('\n').flat_map(part => part) == text

  if text.has('\n') {
    end = text.find_or_end('\n') + 1
    lines_make_up(text[end..])
  }
}
