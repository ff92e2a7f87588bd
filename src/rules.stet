// What has been learned about a household, as it's stored at the start of a timeline.
import ./logs { Kind, Ticks }
import ./odds { Numbers }
import ./range_coder { Coder, Damaged }

pub const max_rules = 128

// Expects the effect between `earliest` and `earliest + spread` after the last event of the cause.
pub data Rule { cause: Kind, effect: Kind, earliest: Ticks, spread: Ticks }

// A decoder passes no rules. `day` is the number of ticks in one, and no delay is longer than two.
pub fn code_all<C: Coder>(edit coder: C, rules: [Rule], kind_count: Size, day: Int) -> List<Rule> {
  var kinds = Numbers(), delays = Numbers(), coded = List<Rule>()
  count = coder.bits(8, rules.size)
  if count > max_rules { fail Damaged {} }
  for index in 0..count {
    rule = rules.get(index) else Rule { cause: 0, effect: 0, earliest: 0, spread: 0 }
    coded.push(Rule {
      cause: Kind(kinds.code_below(edit coder, kind_count, rule.cause)),
      effect: Kind(kinds.code_below(edit coder, kind_count, rule.effect)),
      earliest: delays.code_below(edit coder, 2 * day, rule.earliest),
      spread: delays.code_below(edit coder, 2 * day, rule.spread),
    })
  }

  coded
}
