// Proves the spec's rules for a whole cluster. The command doesn't use this module, which drives
// the same nodes as Cluster does. Here any message that was ever sent may arrive at any time, any
// number of times or never, any row may be offered to any node, and any node may tick or restart.
import ../messages { Envelope }
import ../node { Node }
import ../policy { NodeId, Threshold }
import ../ranges { Range }
import ./moves { are_in_step, is_backed, is_fair_step }
import ./steps { Event }

pub type World { pub readonly nodes: List<Node>, pub readonly sent: List<Envelope> = [] }
  // These are what the proof remembers from one step to the next.
  claim are_in_step(@nodes) and every envelope in @sent { is_backed(@nodes, envelope) }
  claim every node in @nodes { node.outbox().is_empty() }

pub fn World.new(ranges: [Range], first: Threshold) -> World {
  World { nodes: List.filled_by(ranges.size, id => Node(id, ranges.size, first, ranges[id])) }
}

pub fn World.step(edit self, id: NodeId, event: Event) {
  require id < @nodes.size

  // All that's assumed of the network is that it doesn't forge a step of a move.
  proved require if event is :arrival(from, message) and message is :move(_, _) {
    any envelope in @sent {
      identical(envelope, Envelope { from, to: :node(id), message })
    }
  }

  spec before = @nodes
  outbox = steps.take_step(edit @nodes[id], event)
  prove is_fair_step(before, @nodes, id, event)
  proof moves.nodes_stay_in_step(before, @nodes, id, event)
  prove every envelope in @sent { is_backed(@nodes, envelope) } by {
    moves.stays_backed(before, @nodes, id, event, envelope)
  }

  prove every envelope in outbox { is_backed(@nodes, envelope) } by {
    moves.starts_backed(@nodes, id, envelope)
  }

  @sent.append(outbox)
}
