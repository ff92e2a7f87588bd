// Decides which rules are kept, by encoding the events with and without each one.
import ./logs { Event }
import ./rules { Rule }
import ./timelines { Household }

// Returns the rules that save more than they cost. It's quickest if the least promising are last.
pub fn keep_what_pays(household: Household, proposed: [Rule], events: [Event]) -> List<Rule> {
  proved require household.has(events)

  // Without any one of them, the timeline would be larger. Its size includes the rules themselves.
  claim every index in 0..result.size {
    timelines.encode(household, result[..index] + result[index + 1..], events).size
      > timelines.encode(household, result, events).size
  }

  // Learning never makes a timeline larger.
  claim timelines.encode(household, result, events).size
    <= timelines.encode(household, [], events).size

  var kept = copy proposed, size = timelines.encode(household, proposed, events).size
  var has_paid = List.filled(kept.size, false), last_tried = kept.size

  // The rules are tried in a circle, since dropping one changes what all the others save.
  while next_to_try(has_paid, last_tried) is some(index) {
    invariant has_paid.size == kept.size and size == timelines.encode(household, kept, events).size
    invariant every each in 0..kept.size {
      if has_paid[each] {
        timelines.encode(household, kept[..each] + kept[each + 1..], events).size > size
      }
    }

    others = kept[..index] + kept[index + 1..]
    size_without = timelines.encode(household, others, events).size
    if size_without > size {
      has_paid[index] = true
    } else {
      (kept, size) = (others, size_without)
      has_paid = List.filled(kept.size, false)
    }

    last_tried = index
  }

  // Rules that each help the others can still lose as a set.
  if size < timelines.encode(household, [], events).size { kept } else { [] }
}

fn next_to_try(has_paid: [Bool], last_tried: Size) -> Int? {
  has_paid[..last_tried].find_last(false) else has_paid.find_last(false)
}
