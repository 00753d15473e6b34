// A search tree in which each branch knows the least of its values, so that a search can rule out a
// whole branch at once. LotIndex and Backlog each have a search of their own.
//
// It forks where the bits of two keys first differ, so it needs no balancing.
import ./lots { LotId }
import ./requests { RequestId }
import ./tally { bits_of }

// A part of a key. Only the tree's depth depends on its bits, which should be in the same order.
pub trait KeyPart: Plain + Ordered { key_bits(self) -> u64 uses nothing }

u64 is KeyPart {
  fn key_bits(self) -> u64 { self }
}

Moment is KeyPart {
  fn key_bits(self) -> u64 { bits_of(self) }
}

LotId is KeyPart {
  fn key_bits(self) -> u64 { u64.wrap(Int(self)) }
}

RequestId is KeyPart {
  fn key_bits(self) -> u64 { u64.wrap(Int(self)) }
}

// A value that can also sum up several. If it has several terms, each is the least of its kind.
pub trait Summary: Plain + Equal { least_with(self, other: Self) -> Self uses nothing }

Moment is Summary {
  fn least_with(self, other: Moment) -> Moment { min(self, other) }
}

// The highest bit in which two keys differ, with the rank's bits above the id's.
fn gap<Rank: KeyPart, Id: KeyPart>(a: (Rank, Id), b: (Rank, Id)) -> Int {
  if a.0 != b.0 {
    64 + (a.0.key_bits() ^ b.0.key_bits()).bit_width()
  } else {
    (a.1.key_bits() ^ b.1.key_bits()).bit_width()
  }
}

// Each value is filed under a rank, and an id that breaks ties.
pub type Tree<Rank: KeyPart, Id: KeyPart, Value: Summary> {
  pub readonly root: Branch<Rank, Id, Value>? = none,
}

// Without halves, it's a leaf, and has just the one key and value.
pub type Branch<Rank: KeyPart, Id: KeyPart, Value: Summary> {
  pub readonly first: (Rank, Id),
  pub readonly last: (Rank, Id),
  pub readonly least: Value,
  pub readonly halves: Box<(Branch<Rank, Id, Value>, Branch<Rank, Id, Value>)>? = none,
}
  claim @first <= @last
  claim if @halves is some((low, high)) {
    low.last < high.first
      and @first == low.first
      and @last == high.last
      and @least == low.least.least_with(high.least)
  } else {
    @first == @last
  }

pub fn Tree.new() -> Tree<Rank, Id, Value> { Tree {} }

pub fn Tree.is_empty(self) -> Bool { @root is none }

pub fn Tree.add(edit self, key: (Rank, Id), value: Value) {
  proved require @get(key) is none

  claim @get(key) == value and @differs_only_in(key, old self)

  if edit @root is some(root) { root.add(key, value) } else { @root = Branch.leaf(key, value) }
}

// Takes out a key, if it's here.
pub fn Tree.remove(edit self, key: (Rank, Id)) {
  claim @get(key) is none and @differs_only_in(key, old self)

  some(root) = edit @root else return
  if root.has_only(key) { @root = none } else { root.remove(key) }
}

fn Branch.leaf(key: (Rank, Id), value: Value) -> Branch<Rank, Id, Value> {
  Branch { first: key, last: key, least: value }
}

fn Branch.joined(
  take low: Branch<Rank, Id, Value>,
  take high: Branch<Rank, Id, Value>,
) -> Branch<Rank, Id, Value> {
  proved require low.last < high.first

  Branch {
    first: low.first,
    last: high.last,
    least: low.least.least_with(high.least),
    halves: Box.of((low, high)),
  }
}

fn Branch.has_only(self, key: (Rank, Id)) -> Bool { @halves is none and @first == key }

fn Branch.add(edit self, key: (Rank, Id), value: Value) {
  proved require @get(key) is none

  claim @get(key) == value and @differs_only_in(key, old self)
  claim @least == (old @least).least_with(value)
  claim @first == (if key < old @first { key } else { old @first })
  claim @last == (if key > old @last { key } else { old @last })

  is_outside = key < @first or key > @last
  if @halves is none or (is_outside and gap(key, @first) > gap(@first, @last)) {
    rest = replace(edit self, Branch.leaf(key, value))
    added = Branch.leaf(key, value)
    self = if key < rest.first { Branch.joined(added, rest) } else { Branch.joined(rest, added) }
  } else if edit @halves is some((low, high)) {
    is_low = key < low.last or (key < high.first and gap(key, low.last) < gap(key, high.first))
    if is_low { low.add(key, value) } else { high.add(key, value) }
    (@first, @last, @least) = (low.first, high.last, low.least.least_with(high.least))
  }
}

// A branch can't be empty, so a leaf is removed by what holds it.
fn Branch.remove(edit self, key: (Rank, Id)) {
  proved require not @has_only(key)

  claim @get(key) is none and @differs_only_in(key, old self)
  claim @first >= old @first and @last <= old @last

  if key < @first or key > @last { return }
  some((low, high)) = edit @halves else return
  if low.has_only(key) {
    self = replace(edit high, Branch.leaf(key, low.least))
  } else if high.has_only(key) {
    self = replace(edit low, Branch.leaf(key, high.least))
  } else {
    if key <= low.last { low.remove(key) } else { high.remove(key) }
    (@first, @last, @least) = (low.first, high.last, low.least.least_with(high.least))
  }
}

// The claims above are written in terms of these definitions.

pub spec fn Tree.get(self, key: (Rank, Id)) -> Value? { (try @root).get(key) }

pub spec fn Branch.get(self, key: (Rank, Id)) -> Value? {
  claim if result is some(value) {
    @first <= key <= @last and @least.least_with(value) == @least
  }

  claim if key == @first or key == @last { result is not none }

  (low, high) = @halves else return if key == @first { @least } else { none }
  low.get(key) else high.get(key)
}

pub spec fn Tree.differs_only_in(self, key: (Rank, Id), before: Tree<Rank, Id, Value>) -> Bool {
  every other: (Rank, Id) { other == key or @get(other) == before.get(other) }
}

spec fn Branch.differs_only_in(self, key: (Rank, Id), before: Branch<Rank, Id, Value>) -> Bool {
  every other: (Rank, Id) { other == key or @get(other) == before.get(other) }
}
