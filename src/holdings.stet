// The rows that one node has on its disk: those that it serves, and those on their way out.
import ./policy { NodeId }
import ./ranges { Range, Side }
import ./shard { Change, Row, Shard, before_all_changes }

// Rows that have been given away. The giver no longer serves them, and never takes them back, but
// it keeps them until the taker confirms that they're on its own disk.
pub data Parcel { to: NodeId, shard: Frozen<Shard> }

// A node has no shard only while it's a recruit, between its old range and its new one.
pub type Holdings { pub readonly shard: Shard?, pub readonly parcel: Parcel? }
  // A node doesn't serve a name that it has given away.
  claim if @shard is some(kept) and @parcel is some(given) {
    every name: Text {
      not (kept.range.covers(name) and given.shard.range.covers(name))
    }
  }

pub fn Holdings.new(take range: Range) -> Holdings {
  Holdings { shard: Shard(range), parcel: none }
}

pub fn Holdings.serves(self, name: Str) -> Bool { @shard is some(kept) and kept.range.covers(name) }

pub fn Holdings.row_count(self) -> Size {
  if @shard is some(kept) { kept.rows.size } else { 0 }
}

// True if the name is in the shard's range or the parcel's.
pub spec fn Holdings.covers(self, name: Text) -> Bool {
  (@shard is some(kept) and kept.range.covers(name))
    or (@parcel is some(given) and given.shard.range.covers(name))
}

// The row that's stored for a name, in the shard or the parcel.
pub spec fn Holdings.stored(self, name: Text) -> Row? {
  if @shard is some(kept) and kept.range.covers(name) { return kept.rows.get(name) }
  if @parcel is some(given) { given.shard.rows.get(name) } else { none }
}

// The last delete that's known where this name is kept.
pub spec fn Holdings.last_delete(self, name: Text) -> Int {
  if @shard is some(kept) and kept.range.covers(name) { return kept.last_delete }
  if @parcel is some(given) and given.shard.range.covers(name) { return given.shard.last_delete }
  before_all_changes
}

// Only a put or a delete with a higher number than this can change what's stored for the name.
pub spec fn Holdings.latest(self, name: Text) -> Int {
  if @stored(name) is some(row) { row.number } else { @last_delete(name) }
}

// True if the parcel has `count` rows, and lies at that side of the range that's still served.
pub spec fn Holdings.has_packed(self, side: Side, count: Int) -> Bool {
  @shard is some(kept)
    and @parcel is some(given)
    and given.shard.rows.size == count
    and if side is :left {
      given.shard.range.high == kept.range.low
    } else {
      kept.range.high == given.shard.range.low
    }
}

pub spec fn has_same_contents(a: Holdings, b: Holdings) -> Bool {
  every name: Text {
    a.covers(name) == b.covers(name)
      and a.stored(name) == b.stored(name)
      and a.last_delete(name) == b.last_delete(name)
  }
}

// True if `after` has every part of a range that `before` has, and each name there is as it was,
// unless something later has happened to it.
pub spec fn loses_nothing(before: Holdings, after: Holdings) -> Bool {
  every name: Text {
    not before.covers(name)
      or (after.covers(name)
        and after.latest(name) >= before.latest(name)
        and (after.stored(name) == before.stored(name) or after.latest(name) > before.latest(name)))
  }
}

// True if `after` is `before` with this one change made, or as it was if the change is too old.
pub spec fn gains_change(before: Holdings, after: Holdings, change: Change) -> Bool {
  is_new = change.number > before.latest(change.name)
  before.serves(change.name) and every name: Text {
    after.covers(name) == before.covers(name)
      and after.stored(name)
        == (if is_new and name == change.name { change.row() } else { before.stored(name) })
      and after.last_delete(name)
        == if is_new and change.value is none and before.serves(name) {
          max(before.last_delete(name), change.number)
        } else {
          before.last_delete(name)
        }
  }
}

// True if `after` is `before` with all of `given`, which it serves, and `before` had none of that.
// No delete is forgotten on either side.
pub spec fn gains_shard(before: Holdings, after: Holdings, given: Shard) -> Bool {
  every name: Text {
    if given.range.covers(name) {
      not before.covers(name)
        and after.serves(name)
        and after.stored(name) == given.rows.get(name)
        and after.last_delete(name) >= given.last_delete
    } else {
      after.covers(name) == before.covers(name)
        and after.stored(name) == before.stored(name)
        and after.last_delete(name) >= before.last_delete(name)
    }
  }
}

// Returns false for a put that a later delete has shut out.
pub fn Holdings.apply(edit self, change: Change) -> ignorable Bool {
  require @serves(change.name)

  claim loses_nothing(old self, self)
  claim gains_change(old self, self, change) and identical(@parcel, old @parcel)
  claim result == (change.value is none or @stored(change.name) is not none)

  edit kept = @shard else panic("a node that serves a name has a shard")
  kept.apply(change)
}

// Moves the `count` rows at one end into a parcel.
pub fn Holdings.give(edit self, to: NodeId, side: Side, count: Int) {
  require @parcel is none

  claim has_same_contents(old self, self) and @has_packed(side, count)

  edit kept = @shard else panic("only a node with a range gives rows away")
  part = kept.cut(side, count)
  @parcel = Parcel { to, shard: Frozen.of(part) }
}

// Moves the whole range into a parcel.
pub fn Holdings.give_all(edit self, to: NodeId) {
  require @parcel is none

  claim has_same_contents(old self, self) and @shard is none

  whole = @shard.take() else panic("only a node with a range gives it away")
  @parcel = Parcel { to, shard: Frozen.of(whole) }
}

// Takes in another node's parcel, which has to touch this node's range if it has one.
pub fn Holdings.accept(edit self, given: Shard) {
  require @parcel is none

  claim loses_nothing(old self, self)
  claim gains_shard(old self, self, given)

  if edit @shard is some(kept) { kept.join(given) } else { @shard = given }
}

pub fn Holdings.drop_parcel(edit self) {
  claim identical(@shard, old @shard) and @parcel is none

  @parcel = none
}

test "rows that are given away are kept, but not served, until the parcel is dropped" {
  var giver = Holdings(Range { low: "", high: "m" })
  var taker = Holdings(Range { low: "m", high: none })
  for number, name in ["al", "bo", "cy"] { giver.apply(Change { name, number }) }
  giver.give(1, :right, 2)
  expect giver.serves("al") and not giver.serves("bo") and giver.row_count() == 1

  parcel = giver.parcel else panic("no parcel")
  taker.accept(parcel.shard.value)
  expect taker.serves("bo") and taker.serves("zed") and taker.row_count() == 2
  giver.drop_parcel()
  expect giver.parcel is none and giver.row_count() == 1
}

test "a node that has given its whole range away can take a distant one" {
  var node = Holdings(Range { low: "t", high: none })
  node.give_all(1)
  expect not node.serves("zed")
  node.drop_parcel()
  node.accept(Shard(Range { low: "b", high: "c" }))
  expect node.serves("bo") and not node.serves("zed")
}
