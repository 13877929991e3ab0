// What has become of each fragment of an object's current generation.
import ./cluster { Entry, Home, Node, NodeId, Sighting, Timing }

// The nodes that have, or should have, a copy of one fragment.
pub data Fragment {
  seen: List<NodeId>,          // These listed it, whether or not the catalog puts it there.
  too_new: List<NodeId> = [],  // It may have been placed here after the listing had passed.
  unknown: List<NodeId> = [],  // There's no telling whether it's here, or still ought to be.
  missing: List<NodeId> = [],  // It ought to be here, and isn't.
}

pub fn Fragment.is_lost(self) -> Bool {
  @seen.is_empty() and @too_new.is_empty() and @unknown.is_empty()
}

// Says whether a later generation may have replaced the entry since the dump. The entry's
// fragments may then have been removed on purpose.
pub fn may_be_overwritten(entry: Entry, sightings: [Sighting], timing: Timing) -> Bool {
  sightings.any(sighting => sighting.generation > entry.generation and timing.is_recent(sighting))
}

pub spec fn was_seen(entry: Entry, sightings: [Sighting], index: Int, node: Int) -> Bool {
  any sighting in sightings {
    sighting.generation == entry.generation and sighting.index == index and sighting.node == node
  }
}

// Returns the nodes that listed each of the entry's fragments.
pub fn holders(entry: Entry, sightings: [Sighting]) -> List<List<NodeId>> {
  claim result.size == entry.fragments.size
  claim every index, nodes in result {
    every node: NodeId { nodes.has(node) == was_seen(entry, sightings, index, node) }
  }

  var by_index = List.filled(entry.fragments.size, List<NodeId>())
  for sighting in sightings {
    if sighting.generation == entry.generation and sighting.index < by_index.size {
      by_index[Int(sighting.index)].push_unique(sighting.node)
    }
  }

  by_index
}

// A fragment on a silent node is never lost. It's unknown, unless the node did list it.
spec fn spares_silent_nodes(fragment: Fragment, homes: [Home], nodes: [Node]) -> Bool {
  every home in homes {
    if listed(nodes, home) is none {
      not fragment.is_lost()
        and not fragment.missing.has(home.node)
        and fragment.unknown.has(home.node) != fragment.seen.has(home.node)
    }
  }
}

// Nobody listed the fragment, and each node that should have it was listed after it was placed.
spec fn is_shown_lost(fragment: Fragment, homes: [Home], nodes: [Node], skew: Duration) -> Bool {
  fragment.seen.is_empty() and every home in homes {
    listed(nodes, home) is some(began) and home.placed + skew < began
  }
}

// A copy that wasn't listed is only presumed to exist if it was placed too late for the listing.
spec fn presumes_only_late(
  fragment: Fragment,
  homes: [Home],
  nodes: [Node],
  skew: Duration,
) -> Bool {
  every node in fragment.too_new {
    any home in homes {
      home.node == node and listed(nodes, home) is some(began) and home.placed + skew >= began
    }
  }
}

spec fn listed(nodes: [Node], home: Home) -> Moment? { nodes.get(home.node)?.listed }

// Sorts one fragment's homes by what their nodes' listings show.
fn judge_fragment(
  homes: [Home],
  seen: [NodeId],
  nodes: [Node],
  skew: Duration,
  is_overwritten: Bool,
) -> Fragment {
  claim result.seen == seen
  claim spares_silent_nodes(result, homes, nodes)
  claim presumes_only_late(result, homes, nodes, skew)
  claim if not is_overwritten {
    result.is_lost() == is_shown_lost(result, homes, nodes, skew)
  }

  var fragment = Fragment { seen }
  for home in homes {
    invariant every node in fragment.unknown { not seen.has(node) }
    invariant every node in fragment.missing { nodes.get(node)?.listed is not none }

    if seen.has(home.node) { continue }
    match nodes[home.node].listed {
      none => fragment.unknown.push(home.node)
      some(_) if is_overwritten => fragment.unknown.push(home.node)
      some(began) if home.placed + skew >= began => fragment.too_new.push(home.node)
      some(_) => fragment.missing.push(home.node)
    }
  }

  fragment
}

// Returns an item for each of the entry's fragments.
pub fn judge_fragments(
  entry: Entry,
  sightings: [Sighting],
  nodes: [Node],
  timing: Timing,
) -> List<Fragment> {
  // A fragment has one item, however many copies there are, and other generations add nothing.
  claim result.size == entry.fragments.size
  claim every index, fragment in result {
    every node: NodeId {
      fragment.seen.has(node) == was_seen(entry, sightings, index, node)
    }
  }

  claim every index, homes in entry.fragments { spares_silent_nodes(result[index], homes, nodes) }
  claim every index, homes in entry.fragments {
    presumes_only_late(result[index], homes, nodes, timing.skew)
  }

  claim may_be_overwritten(entry, sightings, timing) or every index, homes in entry.fragments {
    result[index].is_lost() == is_shown_lost(result[index], homes, nodes, timing.skew)
  }

  is_overwritten = may_be_overwritten(entry, sightings, timing)
  seen = holders(entry, sightings)
  List.filled_by(seen.size, index => {
    judge_fragment(entry.fragments[index], seen[index], nodes, timing.skew, is_overwritten)
  })
}
