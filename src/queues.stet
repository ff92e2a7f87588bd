// The queue of pending expectations.
import ./logs { Event, Kind, Ticks }

pub const capacity = 32

// A rule expects an event of the kind `effect`, at a time from `opens` to `closes`.
pub data Expectation { rule: Size, effect: Kind, opens: Int, closes: Int }

pub fn Expectation.is_met_by(self, event: Event) -> Bool {
  event.kind == @effect and @opens <= event.time <= @closes
}

pub type Queue { pub readonly pending: List<Expectation> = [] }
  claim @pending.size <= 32
  // They're in the order that they close, and no rule has two.
  claim every later in 0..@pending.size {
    every earlier in 0..later {
      @pending[earlier].closes <= @pending[later].closes
        and @pending[earlier].rule != @pending[later].rule
    }
  }

pub fn Queue.new() -> Queue { Queue {} }

// Adds an expectation in place of any that its rule already has, as a timer starts again with each
// motion. If there's no room, the one that closes last is forgotten, which may be the new one.
pub fn Queue.add(edit self, expectation: Expectation) {
  spec is_renewal = (old @pending).any(each => each.rule == expectation.rule)
  spec has_room = is_renewal or old @pending.size < capacity
  claim @pending.size == old @pending.size + Int(has_room and not is_renewal)
  claim every each in @pending {
    each == expectation or ((old @pending).has(each) and each.rule != expectation.rule)
  }

  // If there's room, nothing is forgotten. Otherwise, nothing that's kept closes later than what's
  // forgotten.
  claim @pending.has(expectation) or (not has_room and @closes_by(expectation.closes))
  claim every each in old @pending {
    each.rule == expectation.rule
      or @pending.has(each)
      or (not has_room and @closes_by(each.closes))
  }

  claim every time: Ticks {
    every stale in old @pending {
      if stale.rule == expectation.rule {
        @backlog(time) == (old self).backlog(time) - stale.age(time) + expectation.age(time)
      }
    }
  }

  claim never panics

  if @pending.find_where(each => each.rule == expectation.rule) is some(stale) {
    _ = @pending.remove(stale)
  }

  place = @pending.find_where(each => each.closes > expectation.closes) else @pending.size
  if place == capacity { return }
  @pending.truncate(capacity - 1)
  @pending.insert(place, expectation)
}

// How long the windows have been open at a time, in all. It shows that catching up comes to an end.
pub spec fn Queue.backlog(self, time: Int) -> Int {
  claim result >= 0

  @pending.sum(each => each.age(time))
}

pub spec fn Expectation.age(self, time: Int) -> Int { max(time + 1 - @opens, 0) }

pub spec fn Queue.is_full(self) -> Bool { @pending.size == capacity }

pub spec fn Queue.has_rule(self, rule: Int) -> Bool {
  any each in @pending { each.rule == rule }
}

spec fn Queue.closes_by(self, time: Int) -> Bool {
  every each in @pending { each.closes <= time }
}

// Forgets the expectations that an event has ended: those that were for its kind, whether or not
// it came on time, and those that it came too late for.
pub fn Queue.settle(edit self, event: Event) {
  claim every each in @pending {
    each.closes >= event.time and each.effect != event.kind and (old @pending).has(each)
  }

  claim every each in old @pending { is_ended(each, event) or @pending.has(each) }
  claim never panics

  @pending.retain(each => not is_ended(each, event))
}

pub fn is_ended(expectation: Expectation, event: Event) -> Bool {
  claim result == (expectation.effect == event.kind or expectation.closes < event.time)

  expectation.effect == event.kind or expectation.closes < event.time
}
