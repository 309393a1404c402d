// Proves the spec's rules for a whole cluster. The command doesn't use this module, which drives
// the same nodes as Cluster does. Here any message that was ever sent may arrive at any time, any
// number of times or never, any change may be offered to any node, and any node may tick or
// restart.
import ../holdings { has_same_contents }
import ../messages { Envelope }
import ../node { Node }
import ../policy { NodeId, Threshold }
import ../ranges { Range, has_no_gap_or_overlap }
import ./homes { has_one_home, is_home_past, is_served_once, keeps_row }
import ./moves { are_in_step, is_backed, is_fair_step }
import ./neighbors { could_help }
import ./steps { Event }

pub type World { pub readonly nodes: List<Node>, pub readonly sent: List<Envelope> = [] }
  // Every name has exactly one home, even in the middle of any number of moves.
  claim every name: Text { has_one_home(@nodes, name) }
  // Once no move is under way, each node has a range, and exactly one node serves each name.
  claim if every node in @nodes { node.role is :free } {
    (every node in @nodes { node.holdings.shard is not none })
      and every name: Text { is_served_once(@nodes, name) }
  }
  // Once a put or a delete has been confirmed, only a later one can change that name.
  claim every envelope in @sent {
    envelope.message is not :applied(name, number) or is_home_past(@nodes, name, number)
  }
  // These are what the proof remembers from one step to the next.
  claim are_in_step(@nodes) and every envelope in @sent { is_backed(@nodes, envelope) }
  claim every node in @nodes { node.outbox().is_empty() }

pub fn World.new(ranges: [Range], first: Threshold) -> World {
  // Layout, which gives the command its first ranges, claims this.
  proved require has_no_gap_or_overlap(ranges)

  World { nodes: List.filled_by(ranges.size, id => Node(id, ranges.size, first, ranges[id])) }
}

pub fn World.step(edit self, id: NodeId, event: Event) {
  require id < @nodes.size

  // All that's assumed of the network is that it doesn't forge a step of a move.
  proved require if event is :arrival(from, message) and message is :move(_, _) {
    any envelope in @sent {
      identical(envelope, Envelope { from, to: :node(id), message })
    }
  }

  // No row is lost, changed or made up, but by a later put or delete of its name.
  claim every name: Text { keeps_row(old @nodes, @nodes, event, name) }

  // A copy of a put or a delete that has been confirmed changes nothing, at any node and however
  // late, and nor does an earlier one of that name.
  claim if event is :arrival(_, :apply(change)) and any envelope in old @sent {
    envelope.message is :applied(name, number) and name == change.name and number >= change.number
  } {
    has_same_contents(old @nodes[id].holdings, @nodes[id].holdings)
  }

  // A node only starts recruiting when neither of its real neighbors is light enough to help.
  claim if @nodes[id].role is :leading(_, _, :recruiting(_, _))
      and @nodes[id].role != old @nodes[id].role {
    @nodes[id].load() is some(own)
      and every node in @nodes { not could_help(node, @nodes[id].first_threshold, own) }
  }

  // It only packs a range for its recruit when the recruit has nothing left of its old one.
  claim if old @nodes[id].role is :leading(_, _, :recruiting(recruit, _))
      and @nodes[id].holdings.parcel is some(parcel) {
    parcel.to == recruit
      and @nodes.get(recruit) is some(taker)
      and taker.holdings.shard is none
      and taker.holdings.parcel is none
  }

  spec before = @nodes
  outbox = steps.take_step(edit @nodes[id], event)
  proof moves.nodes_stay_in_step(before, @nodes, id, event)
  prove every envelope in @sent { is_backed(@nodes, envelope) } by {
    moves.stays_backed(before, @nodes, id, event, envelope)
  }

  // A new message is backed because it's true of its sender's disk.
  prove every envelope in outbox { is_backed(@nodes, envelope) } by {
    moves.starts_backed(@nodes, id, envelope)
  }

  prove every name: Text {
    has_one_home(@nodes, name) and keeps_row(before, @nodes, event, name)
  } by {
    homes.keeps_home_and_row(before, @nodes, id, event, name)
  }

  proof if before[id].role is :leading(move, _, :gathering(earlier))
      and @nodes[id].role is :leading(_, _, :recruiting(_, _))
      and @nodes[id].load() is some(own)
      and event is :arrival(_, :move(_, :held(report)))
      and report.load is some(load) {
    first = @nodes[id].first_threshold
    prove every other in 0..before.size { not could_help(before[other], first, own) } by {
      neighbors.none_is_missed(before, first, own, move, earlier + [load], other)
    }
  }

  @sent.append(outbox)
}
