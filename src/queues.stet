// The queue of pending expectations.
import ./logs { Event, Kind }

pub const capacity = 32

// A rule expects an event of the kind `effect`, at a time from `opens` to `closes`.
pub data Expectation { rule: Size, effect: Kind, opens: Int, closes: Int }

pub fn Expectation.is_met_by(self, event: Event) -> Bool {
  event.kind == @effect and @opens <= event.time <= @closes
}

// The expectations are in the order that they close.
pub type Queue { pub readonly pending: List<Expectation> = [] }
  claim @pending.size <= capacity

pub fn Queue.new() -> Queue { Queue {} }

// Adds an expectation in place of any that its rule already has, as a timer starts again with each
// motion. If there's no room, the one that closes last is forgotten, which may be the new one.
pub fn Queue.add(edit self, expectation: Expectation) {
  claim every each in @pending { each == expectation or (old @pending).has(each) }
  claim if old @pending.size < capacity { @pending.has(expectation) }
  claim never panics

  if @pending.find_where(each => each.rule == expectation.rule) is some(stale) {
    _ = @pending.remove(stale)
  }

  place = @pending.find_where(each => each.closes > expectation.closes) else @pending.size
  if place == capacity { return }
  @pending.truncate(capacity - 1)
  @pending.insert(place, expectation)
}

// Forgets the expectations that an event has ended: those that were for its kind, whether or not
// it came on time, and those that it came too late for.
pub fn Queue.settle(edit self, event: Event) {
  claim every each in @pending { each.closes >= event.time and (old @pending).has(each) }
  claim every each in old @pending { is_ended(each, event) or @pending.has(each) }
  claim never panics

  @pending.retain(each => not is_ended(each, event))
}

pub fn is_ended(expectation: Expectation, event: Event) -> Bool {
  claim result == (expectation.effect == event.kind or expectation.closes < event.time)

  (expectation.effect == event.kind) | (expectation.closes < event.time)
}
