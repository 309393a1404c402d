// What the nodes and the messages of a move always say about each other, and why each step keeps it
// true. A message may arrive at any later time, so what it promises has to stay true for good.
import ../messages { Envelope, Move, Step }
import ../node { Node, Phase }
import ../policy { Load, NodeId }
import ./steps { Event, is_step }

pub spec fn are_in_step(nodes: [Node]) -> Bool {
  every id in 0..nodes.size { is_in_step(nodes, id) }
}

spec fn is_in_step(nodes: [Node], id: Int) -> Bool {
  node = nodes.get(id) else return false
  has_range_alone = node.holdings.shard is not none and node.holdings.parcel is none
  node.id == id
    and (every move: Move { not node.is_released_from(move) or has_ended(nodes, move) })
    and match node.role {
      :leading(move, _, :gathering(held)) => {
        has_range_alone and every load in held { is_held(nodes, move, load) }
      }
      :leading(_, _, :handing_over) => node.holdings.parcel is not none
      :helping(move, :vacating) => is_awaited_recruit(nodes, node, move)
      :helping(move, :received) => has_range_alone and is_under_way(nodes, move)
      else => has_range_alone
    }
}

// The node that this load describes is part of the move, and has exactly that load.
pub spec fn is_held(nodes: [Node], move: Move, load: Load) -> Bool {
  nodes.get(load.node) is some(node) and node.role.move() == move and node.load() == load
}

// The leader is waiting for this recruit to vacate, or it has vacated and has a parcel coming.
spec fn is_awaited_recruit(nodes: [Node], recruit: Node, move: Move) -> Bool {
  match phase_of(nodes, move) {
    some(:recruiting(chosen, _)) => chosen == recruit.id
    some(:handing_over) => {
      recruit.holdings.parcel is none and nodes.get(move.leader)?.holdings.parcel?.to == recruit.id
    }
    else => false
  }
}

// What a message that has been sent says about the cluster now.
pub spec fn is_backed(nodes: [Node], envelope: Envelope) -> Bool {
  :move(move, step) = envelope.message else return true
  (:node(from), :node(to)) = (envelope.from, envelope.to) else return false
  is_step_backed(nodes, from, to, move, step)
}

pub spec fn is_step_backed(
  nodes: [Node],
  from: NodeId,
  to: NodeId,
  move: Move,
  step: Step,
) -> Bool {
  sender = nodes.get(from) else return false
  match step {
    :held(report) => {
      has_decided(nodes, move) or report.load is not some(load) or is_held(nodes, move, load)
    }
    :vacate(_) => {
      (phase_of(nodes, move) is some(:recruiting(recruit, _)) and recruit == to)
        or is_past_parcel(nodes, to, move)
        or nodes.get(to)?.role == :helping(move, :vacating)
    }
    :vacated => {
      is_under_way(nodes, move)
        and (phase_of(nodes, move) is not some(:recruiting(recruit, _))
          or nodes.get(recruit)?.holdings.parcel is none)
    }
    :parcel(given) => {
      is_past_parcel(nodes, to, move)
        or (sender.role.move() == move
          and sender.holdings.parcel is some(parcel)
          and parcel.to == to
          and identical(parcel.shard, given))
    }
    :received => sender.is_past_parcel(move)
    :release => has_ended(nodes, move)
    :hold | :refused | :released => true
  }
}

pub spec fn is_past_parcel(nodes: [Node], id: NodeId, move: Move) -> Bool {
  nodes.get(id) is some(node) and node.is_past_parcel(move)
}

pub spec fn phase_of(nodes: [Node], move: Move) -> Phase? {
  leader = try nodes.get(move.leader)
  if leader.role is :leading(led, _, phase) and led == move { phase } else { none }
}

// The leader has stopped gathering loads for this move.
pub spec fn has_decided(nodes: [Node], move: Move) -> Bool {
  leader = nodes.get(move.leader) else return false
  move.number < leader.moves_led
    or (move.number == leader.moves_led and leader.role is not :leading(_, _, :gathering(_)))
}

// The leader has decided, and any recruit has given up its range.
spec fn is_under_way(nodes: [Node], move: Move) -> Bool {
  has_decided(nodes, move)
    and (phase_of(nodes, move) is not some(:recruiting(recruit, _))
      or nodes.get(recruit)?.role == :helping(move, :vacating))
}

// No more rows will leave any node in this move.
spec fn has_ended(nodes: [Node], move: Move) -> Bool {
  leader = nodes.get(move.leader) else return false
  move.number < leader.moves_led
    or (move.number == leader.moves_led
      and (leader.role is not :leading(_, _, phase) or phase is :releasing(_)))
}

// In a cluster that was in step, node `id` took one step, for no message but one that was sent.
pub spec fn is_fair_step(before: [Node], after: [Node], id: NodeId, event: Event) -> Bool {
  id < before.size
    and after.size == before.size
    and (every other in 0..before.size { other == id or identical(after[other], before[other]) })
    and is_step(before[id], after[id], event)
    and are_in_step(before)
    and (event is not :arrival(from, :move(move, step))
      or (from is :node(sender) and is_step_backed(before, sender, id, move, step)))
}

pub proof fn never_goes_back(before: [Node], after: [Node], id: NodeId, event: Event, move: Move) {
  require is_fair_step(before, after, id, event)

  claim if has_decided(before, move) { has_decided(after, move) }
  claim if has_ended(before, move) { has_ended(after, move) }
  claim if before[id].is_past_parcel(move) { after[id].is_past_parcel(move) }
  claim if is_under_way(before, move) { is_under_way(after, move) }
}

proof fn node_stays_in_step(before: [Node], after: [Node], id: NodeId, event: Event, other: Int) {
  require is_fair_step(before, after, id, event), 0 <= other < after.size

  claim is_in_step(after, other)

  prove is_in_step(before, other) and is_in_step(before, id)
  prove every move: Move { not has_ended(before, move) or has_ended(after, move) } by {
    never_goes_back(before, after, id, event, move)
  }

  if after[other].role is :helping(move, _) { never_goes_back(before, after, id, event, move) }
}

pub proof fn nodes_stay_in_step(before: [Node], after: [Node], id: NodeId, event: Event) {
  require is_fair_step(before, after, id, event)

  claim are_in_step(after)

  prove every other in 0..after.size { is_in_step(after, other) } by {
    node_stays_in_step(before, after, id, event, other)
  }
}

pub proof fn stays_backed(before: [Node], after: [Node], id: NodeId, event: Event, sent: Envelope) {
  require is_fair_step(before, after, id, event), is_backed(before, sent)

  claim is_backed(after, sent)

  prove is_in_step(before, id)

  if sent.message is :move(move, _) { never_goes_back(before, after, id, event, move) }
}

pub proof fn starts_backed(nodes: [Node], id: NodeId, sent: Envelope) {
  require are_in_step(nodes), id < nodes.size, nodes[id].may_send(sent)

  claim is_backed(nodes, sent)
}
