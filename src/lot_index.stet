// An index of lots, ripe or not. It finds the first to expire of those that will be ripe and still
// good at a given time, without visiting the others.
import ./lots { LotId }
import ./tree { Branch, Tree }

// A lot's expiry. Its id breaks ties.
type Key = (Moment, LotId)

// A lot's value is when it ripens, so each branch knows the soonest that any of its lots does.
pub type LotIndex { tree: Tree<Moment, LotId, Moment> = Tree.new() }

pub fn LotIndex.new() -> LotIndex {
  claim result.is_empty()

  LotIndex {}
}

pub fn LotIndex.is_empty(self) -> Bool { @tree.is_empty() }

pub fn LotIndex.add(edit self, key: Key, ready_at: Moment) {
  proved require @ready_at_of(key) is none

  claim @ready_at_of(key) == ready_at and @differs_only_in(key, old self)

  @tree.add(key, ready_at)
}

// Takes out a lot, if it's here.
pub fn LotIndex.remove(edit self, key: Key) {
  claim @ready_at_of(key) is none and @differs_only_in(key, old self)

  @tree.remove(key)
}

// Returns the first lot that's ripe by `time`, and expires at `start` or later.
pub fn LotIndex.find(self, time: Moment, start: Moment) -> Key? {
  claim if result is some(key) { @has_ripe_by(time, key) and key.0 >= start }
  claim every key: Key {
    if @has_ripe_by(time, key) and key.0 >= start { result is some(found) and found <= key }
  }

  search(try @tree.root, time, start)
}

fn search(branch: Branch<Moment, LotId, Moment>, time: Moment, start: Moment) -> Key? {
  claim if result is some(key) { is_ripe_by(time, branch.get(key)) and key.0 >= start }
  claim every key: Key {
    if is_ripe_by(time, branch.get(key)) and key.0 >= start {
      result is some(found) and found <= key
    }
  }

  if branch.least > time or branch.last.0 < start { return none }
  some((low, high)) = branch.halves else return branch.first
  search(low, time, start) else search(high, time, start)
}

// The claims above are written in terms of these definitions.

// When a lot ripens, or none if it isn't in the index.
pub spec fn LotIndex.ready_at_of(self, key: Key) -> Moment? { @tree.get(key) }

pub spec fn LotIndex.has_ripe_by(self, time: Moment, key: Key) -> Bool {
  is_ripe_by(time, @ready_at_of(key))
}

spec fn is_ripe_by(time: Moment, ready_at: Moment?) -> Bool {
  ready_at is some(moment) and moment <= time
}

pub spec fn LotIndex.differs_only_in(self, key: Key, before: LotIndex) -> Bool {
  @tree.differs_only_in(key, before.tree)
}
