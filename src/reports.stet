// Says in words what a block has learned, and what its events cost.
import printf
import time
import unicode
import ./blocks { Contents }
import ./logs { Log, Wording }
import ./rules { Rule }
import ./stamps
import ./timelines { Cost, Household }
import ./wordings

// Lists the rules, with the bytes that each saves once it has been paid for.
pub fn summary(contents: Contents) -> Text {
  proved require contents.is_valid()
  claim never panics

  Contents { log, rules: kept, wording_size, .. } = contents
  if log.events.is_empty() { return "no events\n" }

  household = Household.of(log.wording)
  costs = whole_costs(contents)
  size = timelines.encode(household, kept, log.events).size
  savings = List.filled_by(kept.size, index => {
    timelines.encode(household, kept[..index] + kept[index + 1..], log.events).size - size
  })

  var rows: List<List<Text>> = [["events", "bits each", "bytes saved", "named as"]]
  for index in List.filled_by(kept.size, index => index).sorted_by(index => -savings[index]) {
    named = costs.filter(cost => cost.rule == index)
    rows.push(row(named, savings[index].with_commas(), describe(kept[index], log.wording)))
  }

  rows.push(row(costs.filter(cost => cost.rule is none), "", "surprise"))
  spelled = (wordings.spelling_costs(log.wording).sum() / 8.0).to_int_clamped(0, wording_size)
  rows.push(row(costs, "", "all, and {(wording_size - spelled).with_commas()} bytes of names"))

  "{line_at(log, 0)} ... {line_at(log, log.events.size - 1)}\n"
    + unicode.format_table(rows, [:right, :right, :right, :left])
}

// Returns what each event costs, with the style of its time and any digits finer than the tick.
fn whole_costs(contents: Contents) -> List<Cost> {
  proved require contents.is_valid()
  claim never panics
  claim result.size == contents.log.events.size
  claim every cost in result {
    if cost.rule is some(rule) { rule < contents.rules.size }
  }

  log = contents.log
  costs = timelines.costs(Household.of(log.wording), contents.rules, log.events)
  spelled = wordings.spelling_costs(log.wording)
  List.filled_by(costs.size, at => Cost { ..costs[at], bits: costs[at].bits + spelled[at] })
}

fn row(costs: [Cost], saving: Str, name: Str) -> List<Text> {
  average = if costs.is_empty() {
    ""
  } else {
    (costs.sum(cost => cost.bits) / F64(costs.size)).to_fixed(2)
  }

  [costs.size.with_commas(), average, saving, name]
}

// Lists each event, with its cost in bits and what it was named as.
pub fn trace(contents: Contents) -> Text {
  proved require contents.is_valid()
  claim never panics

  log = contents.log
  names = contents.rules.map(rule => describe_timing(rule, log.wording))
  var text = ""
  for index, cost in whole_costs(contents) {
    name: Str = if cost.rule is some(rule) { names[rule] } else { "surprise" }
    text.add("{cost.bits.to_fixed(2).pad_start(6)}  {line_at(log, index)}  <- {name}\n")
  }

  text
}

fn line_at(log: Log, index: Int) -> Text {
  var line = List<u8>()
  log.write_line(index, edit line)
  printable(line)
}

fn printable(bytes: [u8]) -> Text {
  printf.replace_control_chars(bytes.trim().trim_start_chars(",").utf8_lossy().replace("\t", " "))
}

// Many rules may have the same name, so only the ends of a long one are shown.
const name_end_size = 100

fn name_of(kind: [u8]) -> Text {
  if kind.size <= 2 * name_end_size { return printable(kind) }
  "{printable(kind.first_items(name_end_size))}...{printable(kind.last_items(name_end_size))}"
}

fn describe(rule: Rule, wording: Wording) -> Text {
  "{name_of(wording.kinds[rule.effect])} <- {describe_timing(rule, wording)}"
}

fn describe_timing(rule: Rule, wording: Wording) -> Text {
  earliest = rule.earliest * wording.tick.millis
  latest = (rule.earliest + rule.spread) * wording.tick.millis
  match rule.trigger {
    :after(cause) => "{span(delay(earliest), delay(latest))} after {name_of(wording.kinds[cause])}"
    :daily => "daily at {span(time_of_day(earliest), time_of_day(latest))}"
  }
}

fn span(from: Str, to: Str) -> Text {
  if from == to { from } else { "{from} to {to}" }
}

fn delay(millis: Int) -> Text { time.format_duration(Duration.from_ms(millis)) }

fn time_of_day(millis: Int) -> Text {
  "{time.TimeOfDay.from_ms_since_midnight(millis % stamps.millis_per_day)}"
}
