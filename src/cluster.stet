// What the catalog and the listings say, apart from how their files are written.

// A node's position in the list of nodes.
pub type NodeId = Size

pub data Node {
  name: Text,
  rack: Size,
  // When its listing began. It's none for a silent node, which has no listing, or one that stopped
  // before it got past the object that's being judged.
  listed: Moment? = none,
}

// A place where the catalog says that a copy of a fragment is, and when it was put there.
pub data Home { node: NodeId, placed: Moment }

// The catalog's record of an object. `fragments` has the homes of each fragment, by its index.
pub data Entry { generation: u64, needed: Size, fragments: List<List<Home>> }
  where 1 <= needed <= fragments.size

// A copy of a fragment that a node listed.
pub data Sighting {
  node: NodeId,
  generation: u64,
  index: u64,
  written: Moment,
  // Unlike the node's `listed`, this is known even if the listing stops early.
  listing_began: Moment,
}

// Returns which of the entry's fragments this is a copy of. It's none for a copy of another
// generation, or of an index that the object doesn't have.
pub fn Entry.fragment_of(self, sighting: Sighting) -> Size? {
  if sighting.generation != @generation or sighting.index >= @fragments.size { return none }
  Int(sighting.index)
}

// What tells one of an object's copies from another: its node, generation and index.
pub type CopyId = (NodeId, u64, u64)

pub fn Sighting.copy_id(self) -> CopyId { (@node, @generation, @index) }

// All that's known about one object. It has no entry if only the listings mention it.
pub data Object { name: List<u8>, entry: Entry?, sightings: List<Sighting> }

pub type Margin = Duration where it >= 0s, "can't be negative"

pub data Timing {
  dump_began: Moment,
  // The longest that it takes from writing a fragment until the catalog has its object.
  grace: Margin,
  // The most by which a node's clock and the catalog's differ.
  skew: Margin,
}

// Says whether the dump may have missed the write that made this copy.
pub fn Timing.is_recent(self, sighting: Sighting) -> Bool {
  claim if sighting.written >= @dump_began { result }

  sighting.written >= @dump_began - @grace - @skew
}
