// Where each name and its row are, and how one step can change that.
import ../node { Node }
import ../policy { NodeId }
import ./moves { is_fair_step }
import ./steps { Event }

// A name's home is the node that serves it, or that has it in a parcel which its taker hasn't
// taken. Once the taker has, the giver's copy is only waiting for the receipt.
pub spec fn is_home(nodes: [Node], id: Int, name: Text) -> Bool {
  node = nodes.get(id) else return false
  node.holdings.serves(name)
    or (node.holdings.parcel is some(parcel)
      and parcel.shard.range.covers(name)
      and node.role.move() is some(move)
      and not moves.is_past_parcel(nodes, parcel.to, move))
}

pub spec fn has_one_home(nodes: [Node], name: Text) -> Bool {
  any home in 0..nodes.size {
    is_home(nodes, home, name)
      and every other in 0..nodes.size { other == home or not is_home(nodes, other, name) }
  }
}

pub spec fn is_served_once(nodes: [Node], name: Text) -> Bool {
  any home in 0..nodes.size {
    every id in 0..nodes.size { nodes[id].holdings.serves(name) == (id == home) }
  }
}

// True if no put or delete with this number, or a lower one, can change the name at its home.
pub spec fn is_home_past(nodes: [Node], name: Text, number: Int) -> Bool {
  any id in 0..nodes.size {
    is_home(nodes, id, name) and nodes[id].holdings.latest(name) >= number
  }
}

// The row at a name's home is the same after a step, unless that step was a later put or delete of
// that name. What was too old to change it still is, and so is what has just changed it.
pub spec fn keeps_row(before: [Node], after: [Node], event: Event, name: Text) -> Bool {
  every from in 0..before.size {
    every to in 0..after.size {
      (was, now) = (before[from].holdings, after[to].holdings)
      not is_home(before, from, name)
        or not is_home(after, to, name)
        or (now.stored(name) == was.stored(name) and now.latest(name) >= was.latest(name))
        or (event is :arrival(_, :apply(change))
          and change.name == name
          and was.latest(name) < change.number <= now.latest(name)
          and now.stored(name) == change.row())
    }
  }
}

// The node whose parcel has this name, if node `id` takes it in this step.
spec fn giver_of(before: [Node], after: [Node], id: NodeId, event: Event, name: Text) -> NodeId? {
  :arrival(:node(giver), :move(move, :parcel(given))) = event else return none
  is_taken = not moves.is_past_parcel(before, id, move) and moves.is_past_parcel(after, id, move)
  if is_taken and given.range.covers(name) { giver } else { none }
}

// A home only changes when a parcel is taken, and then from its giver to its taker.
proof fn follows_parcel(
  before: [Node],
  after: [Node],
  id: NodeId,
  event: Event,
  name: Text,
  other: Int,
) {
  require is_fair_step(before, after, id, event), 0 <= other < before.size

  claim if giver_of(before, after, id, event, name) is some(giver) {
    is_home(before, giver, name)
      and is_home(after, other, name)
        == (other == id or (other != giver and is_home(before, other, name)))
  } else {
    is_home(after, other, name) == is_home(before, other, name)
  }

  moves.nodes_stay_in_step(before, after, id, event)
}

pub proof fn keeps_home_and_row(
  before: [Node],
  after: [Node],
  id: NodeId,
  event: Event,
  name: Text,
) {
  require is_fair_step(before, after, id, event), has_one_home(before, name)

  claim has_one_home(after, name) and keeps_row(before, after, event, name)

  follows_parcel(before, after, id, event, name, id)
  prove every other in 0..after.size {
    is_home(after, other, name)
      == if giver_of(before, after, id, event, name) is none {
        is_home(before, other, name)
      } else {
        other == id
      }
  } by {
    follows_parcel(before, after, id, event, name, other)
  }
}
