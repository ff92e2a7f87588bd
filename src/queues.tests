fn due(rule: Size, closes: Int) -> Expectation {
  Expectation { rule, effect: Kind(rule % 5), opens: closes - 2, closes }
}

fn Queue.rules(self) -> List<Int> { @pending.map(each => Int(each.rule)) }

test "a rule's new expectation takes the place of its old one" {
  var queue = Queue()
  for expectation in [due(1, 120), due(2, 130), due(1, 140)] { queue.add(expectation) }
  expect queue.pending == [due(2, 130), due(1, 140)]
}

test "a full queue forgets what closes last" {
  var queue = Queue()
  for rule in 0..capacity { queue.add(due(rule, 100 + rule)) }
  queue.add(due(98, 500))
  expect queue.rules() == List.filled_by(capacity, rule => rule)
  queue.add(due(99, 50))
  expect queue.rules() == [99] + List.filled_by(capacity - 1, rule => rule)
}

test "an expectation lasts through other events, up to the time that it closes" {
  var queue = Queue()
  queue.add(due(1, 120))
  queue.settle(Event { time: 120, kind: 2 })
  expect queue.rules() == [1]
  queue.settle(each(Event { time: 121, kind: 2 }, Event { time: 5, kind: 1 }))
  expect queue.pending.is_empty()
}

test "only the right kind at the right time meets an expectation" {
  (time, kind) = (each(115..125), Kind(each(1, 2)))
  expect due(1, 120).is_met_by(Event { time, kind }) == (kind == 1 and time is 118 | 119 | 120)
}

type Step = add(rule: u8, closes: u8) | add_many(first_rule: u8) | event(time: u8, kind: u8)

test "the queue agrees with a list that's sorted and cut each time" (steps: List<Step>) {
  var queue = Queue(), model = List<Expectation>()
  for step in steps {
    var added = List<Expectation>()
    match step {
      :add(rule, closes) => added.push(due(rule, closes))
      :add_many(first) => added = List.filled_by(20, n => due(first + n, (first + n) * 37 % 256))
      :event(time, kind) => {
        queue.settle(Event { time, kind })
        model.retain(each => each.effect != kind and each.closes >= time)
      }
    }

    for expectation in added {
      queue.add(expectation)
      model = model.filter(each => each.rule != expectation.rule) + [expectation]
      model.sort_by(each => each.closes)
      model.truncate(32)
    }

    expect queue.pending == model
  }
}
