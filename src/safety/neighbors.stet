// Why the nodes that a leader holds beside it are its only neighbors.
import ../messages { Move }
import ../node { Node }
import ../policy { Load, Threshold, has_full_neighbors, has_light_neighbor }
import ./homes { has_one_home, is_home }
import ./moves { is_held }

// True if this node is beside `own`, and light enough to help it.
pub spec fn could_help(node: Node, first: Threshold, own: Load) -> Bool {
  node.load() is some(load) and has_light_neighbor(first, own, [load])
}

pub proof fn none_is_missed(
  nodes: [Node],
  first: Threshold,
  own: Load,
  move: Move,
  held: [Load],
  id: Int,
) {
  require 0 <= id < nodes.size, has_full_neighbors(first, own, held)
  require every name: Text { has_one_home(nodes, name) }
  require every load in held { is_held(nodes, move, load) }

  claim not could_help(nodes[id], first, own)

  // Two ranges with an end in common would both cover the later of their first names.
  if nodes[id].load() is some(real) {
    prove every load in held {
      if load.range.low == real.range.low or load.range.high == real.range.high { load.node == id }
    } by {
      name = if load.range.low < real.range.low { real.range.low } else { load.range.low }
      prove is_home(nodes, id, name)
        and is_home(nodes, load.node, name)
        and has_one_home(nodes, name)
    }
  }
}
