// What has been learned about a household, as it's stored at the start of a timeline.
import ./logs { Kind, Ticks }
import ./odds { Numbers }
import ./range_coder { Coder, Damaged }

pub const max_rules = 128

// A pairing counts from the last event of its cause, and a daily habit from midnight.
pub type Trigger = after(Kind) | daily

// Expects the effect between `earliest` and `earliest + spread` after the trigger.
pub data Rule { trigger: Trigger, effect: Kind, earliest: Ticks, spread: Ticks }

// A decoder passes no rules. `day` is the number of ticks in one, and no delay is longer than two.
pub fn code_all<C: Coder>(edit coder: C, rules: [Rule], kind_count: Size, day: Int) -> List<Rule> {
  var kinds = Numbers(), delays = Numbers(), coded = List<Rule>()
  count = coder.bits(8, rules.size)
  if count > max_rules { fail Damaged {} }
  for index in 0..count {
    rule = rules.get(index) else Rule { trigger: :daily, effect: 0, earliest: 0, spread: 0 }
    trigger_number = if rule.trigger is :after(cause) { Int(cause) + 1 } else { 0 }
    coded.push(Rule {
      trigger: match kinds.code_below(edit coder, kind_count + 1, trigger_number) {
        0 => :daily
        number => :after(Kind(number - 1))
      },
      effect: Kind(kinds.code_below(edit coder, kind_count, rule.effect)),
      earliest: delays.code_below(edit coder, 2 * day, rule.earliest),
      spread: delays.code_below(edit coder, 2 * day, rule.spread),
    })
  }

  coded
}
