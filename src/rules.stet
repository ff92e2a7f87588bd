// What has been learned about a household, as it's stored at the start of a timeline.
import ./logs { Kind, Ticks }
import ./odds { Numbers }
import ./range_coder { Coder, Damaged }

pub const max_rules = 128

// A pairing counts from the last event of its cause, and a daily habit from midnight.
pub type Trigger = after(Kind) | daily

// Expects the effect between `earliest` and `earliest + spread` after the trigger.
pub data Rule { trigger: Trigger, effect: Kind, earliest: Ticks, spread: Ticks }

// Whether it's a rule that can be stored, for a log with this many kinds and ticks in a day.
pub fn Rule.fits(self, kind_count: Size, day: logs.TicksPerDay) -> Bool {
  (if @trigger is :after(cause) { cause < kind_count } else { true })
    and @effect < kind_count
    and @earliest < 2 * day
    and @spread < 2 * day
}

// A decoder passes no rules. `day` is the number of ticks in one, and no delay is longer than two.
pub fn code_all<C: Coder>(
  edit coder: C,
  rules: [Rule],
  kind_count: Size,
  day: logs.TicksPerDay,
) -> List<Rule> {
  proved require kind_count < 1 << 32
  claim never panics
  claim if succeeds {
    result.size <= max_rules and every rule in result { rule.fits(kind_count, day) }
  }

  // A writer stores the very rules that it's given.
  claim if C.is_writer
      and rules.size <= max_rules
      and rules.all(rule => rule.fits(kind_count, day)) {
    succeeds and result == rules
  }

  var kinds = Numbers(), delays = Numbers(), coded = List<Rule>()
  count = coder.bits(8, rules.size)
  if count > max_rules { fail Damaged {} }
  for index in 0..count {
    rule = rules.get(index) else Rule { trigger: :daily, effect: 0, earliest: 0, spread: 0 }
    trigger_number = if rule.trigger is :after(cause) { Int(cause) + 1 } else { 0 }
    coded.push(Rule {
      trigger: match kinds.code_below(edit coder, kind_count + 1, trigger_number) {
        0 => :daily
        number => :after(Kind(number - 1))
      },
      effect: Kind(kinds.code_below(edit coder, kind_count, rule.effect)),
      earliest: delays.code_below(edit coder, 2 * day, rule.earliest),
      spread: delays.code_below(edit coder, 2 * day, rule.spread),
    })
  }

  coded
}
