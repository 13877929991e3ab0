// Small values for the tests of the rules. Times are minutes, and the dump begins at minute 100.
import ./cluster { Entry, Home, Node, NodeId, Sighting, Timing }
import ./roster { Roster }

pub fn minute(count: Int) -> Moment { Moment.epoch() + count * 1m }

pub fn sample_timing() -> Timing { Timing { dump_began: minute(100), grace: 10m, skew: 1m } }

// Nodes 0 to 3 were listed at minute 110, and node 4 is silent. Each has a rack of its own.
pub fn sample_nodes() -> List<Node> {
  List.filled_by(5, id => {
    Node { name: "n{id}", rack: id, listed: if id < 4 { minute(110) } else { none } }
  })
}

// Generation 2 of an object, with one fragment on each of `homes`, any two of which rebuild it.
pub fn sample_entry(homes: [NodeId], placed: Int = 0) -> Entry {
  fragments: List<List<Home>> = homes.map(node => [Home { node, placed: minute(placed) }])
  Entry { generation: 2, needed: 2, fragments }
}

pub fn sighted(node: NodeId, index: u64, generation: u64 = 2, written: Int = 0) -> Sighting {
  Sighting { node, generation, index, written: minute(written), listing_began: minute(110) }
}

// A fully listed node in each of these racks.
pub fn nodes_in(racks: [Size]) -> List<Node> {
  List.filled_by(racks.size, id => Node { name: "n{id}", rack: racks[id], listed: minute(110) })
}

pub fn sample_roster() -> Roster {
  var roster = Roster.new()
  for line in ["a\track 1", "b\track 2", "c\track 1"] { roster.add(line) }
  roster
}
