// Which node gets a new copy of a fragment.
import ./cluster { Node, NodeId }

// The nodes that have one fragment.
pub data Copies {
  counted: List<NodeId> = [],  // These count toward `survives`.
  unknown: List<NodeId> = [],  // These only count toward `at_best`.
}

pub fn Copies.is_lost(self) -> Bool { @counted.is_empty() and @unknown.is_empty() }

// How many copies of one object a rack has.
data Crowding { counted: Size = 0, unknown: Size = 0 }

// Racks are numbered from 0, and there are no more of them than nodes.
fn crowding_by_rack(fragments: [Copies], nodes: [Node]) -> List<Crowding> {
  var by_rack = List.filled(nodes.size, Crowding {})
  for copies in fragments {
    for id in copies.counted { by_rack[nodes[id].rack].counted += 1 }
    for id in copies.unknown { by_rack[nodes[id].rack].unknown += 1 }
  }

  by_rack
}

pub fn can_take(id: NodeId, index: Size, fragments: [Copies], nodes: [Node]) -> Bool {
  claim result == qualifies(id, index, fragments, nodes)

  nodes[id].listed is not none
    and fragments[index].counted.all(holder => nodes[holder].rack != nodes[id].rack)
    and fragments.all(copies => not copies.counted.has(id) and not copies.unknown.has(id))
}

// The node is fully listed, has no counted or unknown copy of the object, and is in a rack with no
// counted copy of this fragment.
pub spec fn qualifies(id: Int, index: Int, fragments: [Copies], nodes: [Node]) -> Bool {
  0 <= id < nodes.size
    and nodes[id].listed is not none
    and (every copies in fragments { not copies.counted.has(id) and not copies.unknown.has(id) })
    and 0 <= index < fragments.size
    and every holder in fragments[index].counted { nodes.get(holder)?.rack != nodes[id].rack }
}

// Chooses the node for a new copy of fragment `index`. `nodes` are as the finished merge left them,
// so that a listed one is fully listed. `steps_to` has how many steps each has been given so far.
pub fn destination(index: Size, fragments: [Copies], nodes: [Node], steps_to: [Size]) -> NodeId? {
  claim if result is some(id) { qualifies(id, index, fragments, nodes) }
  claim if result is none {
    every id in 0..nodes.size { not qualifies(id, index, fragments, nodes) }
  }

  crowding = crowding_by_rack(fragments, nodes)
  var best: NodeId? = none, least_cost = (0, 0, 0)
  for id, node in nodes {
    // The cost is compared first, since it's quicker, and rules out nearly every node.
    cost = (crowding[node.rack].counted, crowding[node.rack].unknown, steps_to[id])
    if (best is none or cost < least_cost) and can_take(id, index, fragments, nodes) {
      best = id
      least_cost = cost
    }
  }

  best
}
