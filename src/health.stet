// What has become of each fragment of an object's current generation.
import ./cluster { Entry, Home, Node, NodeId, Sighting, Timing }

// The nodes that have, or should have, a copy of one fragment.
pub data Fragment {
  seen: List<NodeId>,                 // These listed it, and it's taken to be there still.
  possibly_moved: List<NodeId> = [],  // These listed it, but it may have been moved away since.
  too_new: List<NodeId> = [],         // It may have been placed here after the listing had passed.
  unverified: List<NodeId> = [],      // It's cataloged here, but no listing can settle that.
  missing: List<NodeId> = [],         // It ought to be here, and isn't.
}

pub fn Fragment.is_lost(self) -> Bool {
  @seen.is_empty() and @too_new.is_empty() and @unverified.is_empty() and @possibly_moved.is_empty()
}

// Both kinds of unknown copy, in the order that they're reported.
pub fn Fragment.unknown(self) -> List<NodeId> { @unverified + @possibly_moved }

pub fn Fragment.unknown_count(self) -> Size { @unverified.size + @possibly_moved.size }

// A copy of a later generation was written since the dump began, or so shortly before that the dump
// may have missed it.
pub spec fn has_newer_write(entry: Entry, sightings: [Sighting], timing: Timing) -> Bool {
  any sighting in sightings {
    entry.generation < sighting.generation
      and timing.dump_began - timing.grace - timing.skew <= sighting.written
  }
}

// Says whether a later generation may have replaced the entry since the dump. The entry's
// fragments may then have been removed on purpose.
pub fn may_be_overwritten(entry: Entry, sightings: [Sighting], timing: Timing) -> Bool {
  claim result == has_newer_write(entry, sightings, timing)

  sightings.any(sighting => sighting.generation > entry.generation and timing.is_recent(sighting))
}

// Says whether one of its fragment's `homes` may have taken this copy's place since it was listed.
fn is_possibly_moved(sighting: Sighting, homes: [Home], skew: Duration) -> Bool {
  // A copy is relied on just when the catalog names it, or it was listed after every placement.
  claim not result
    == (any home in homes { home.node == sighting.node }
      or every home in homes { home.placed + skew < sighting.listing_began })

  homes.all(home => home.node != sighting.node)
    and homes.any(home => home.placed + skew >= sighting.listing_began)
}

pub spec fn is_copy_of(sighting: Sighting, entry: Entry, index: Int) -> Bool {
  sighting.generation == entry.generation
    and sighting.index == index
    and index < entry.fragments.size
}

// This is a copy of that fragment, and the dump gives no reason to think that it has left.
spec fn is_in_place(sighting: Sighting, entry: Entry, index: Int, skew: Duration) -> Bool {
  is_copy_of(sighting, entry, index)
    and not is_possibly_moved(sighting, entry.fragments[index], skew)
}

pub spec fn was_seen(
  entry: Entry,
  sightings: [Sighting],
  index: Int,
  node: Int,
  skew: Duration,
) -> Bool {
  any sighting in sightings {
    sighting.node == node and is_in_place(sighting, entry, index, skew)
  }
}

spec fn may_have_left(
  entry: Entry,
  sightings: [Sighting],
  index: Int,
  node: Int,
  skew: Duration,
) -> Bool {
  any sighting in sightings {
    sighting.node == node
      and is_copy_of(sighting, entry, index)
      and not is_in_place(sighting, entry, index, skew)
  }
}

// The nodes that listed one fragment, divided as they are in a Fragment.
data Holders { seen: List<NodeId> = [], possibly_moved: List<NodeId> = [] }

// Returns the nodes that listed each of the entry's fragments.
fn holders(entry: Entry, sightings: [Sighting], skew: Duration) -> List<Holders> {
  claim result.size == entry.fragments.size
  claim every index, found in result {
    every node: NodeId {
      found.seen.has(node) == was_seen(entry, sightings, index, node, skew)
    }
  }

  claim every index, found in result {
    every node: NodeId {
      found.possibly_moved.has(node) == may_have_left(entry, sightings, index, node, skew)
    }
  }

  var by_index = List.filled(entry.fragments.size, Holders {})
  for sighting in sightings {
    index = entry.fragment_of(sighting) else continue
    if is_possibly_moved(sighting, entry.fragments[index], skew) {
      by_index[index].possibly_moved.push_unique(sighting.node)
    } else {
      by_index[index].seen.push_unique(sighting.node)
    }
  }

  by_index
}

// A fragment on a silent node is never lost. It's unknown, unless the node did list it.
spec fn spares_silent_nodes(fragment: Fragment, homes: [Home], nodes: [Node]) -> Bool {
  every home in homes {
    if listed(nodes, home) is none {
      not fragment.is_lost()
        and not fragment.missing.has(home.node)
        and fragment.unverified.has(home.node) != fragment.seen.has(home.node)
    }
  }
}

// Nobody listed the fragment, and each node that should have it was listed after it was placed.
spec fn is_shown_lost(fragment: Fragment, homes: [Home], nodes: [Node], skew: Duration) -> Bool {
  fragment.seen.is_empty()
    and fragment.possibly_moved.is_empty()
    and every home in homes { is_due(home, nodes, skew) }
}

// The node's listing began so long after the copy was placed that it ought to show it.
pub spec fn is_due(home: Home, nodes: [Node], skew: Duration) -> Bool {
  listed(nodes, home) is some(began) and home.placed + skew < began
}

pub spec fn is_too_new(home: Home, nodes: [Node], skew: Duration) -> Bool {
  listed(nodes, home) is some(began) and home.placed + skew >= began
}

// A cataloged copy that wasn't listed is unverified if its node is silent, or if the object may
// have been overwritten. Otherwise it's too new or missing. No other copy is any of those.
spec fn explains_unlisted(
  fragment: Fragment,
  homes: [Home],
  nodes: [Node],
  skew: Duration,
  is_overwritten: Bool,
) -> Bool {
  unlisted = homes.filter(home => not fragment.seen.has(home.node))
  unverified = unlisted.filter(home => is_overwritten or listed(nodes, home) is none)
  too_new = unlisted.filter(home => not is_overwritten and is_too_new(home, nodes, skew))
  missing = unlisted.filter(home => not is_overwritten and is_due(home, nodes, skew))
  fragment.unverified == unverified.map(home => home.node)
    and fragment.too_new == too_new.map(home => home.node)
    and fragment.missing == missing.map(home => home.node)
}

// An overwrite may have removed any copy on purpose, so a fragment is then only lost if it has no
// copy in the catalog or in a listing.
spec fn spares_overwritten(fragment: Fragment, homes: [Home]) -> Bool {
  fragment.is_lost()
    == (homes.is_empty() and fragment.seen.is_empty() and fragment.possibly_moved.is_empty())
}

spec fn listed(nodes: [Node], home: Home) -> Moment? { nodes.get(home.node)?.listed }

// That node's copy of that fragment counts toward `survives`. It was listed and hasn't moved, or
// it's too new for the listing of an object that shows no sign of an overwrite.
pub spec fn is_counted(
  entry: Entry,
  sightings: [Sighting],
  nodes: [Node],
  timing: Timing,
  index: Int,
  node: Int,
) -> Bool {
  was_seen(entry, sightings, index, node, timing.skew)
    or (not has_newer_write(entry, sightings, timing)
      and 0 <= index < entry.fragments.size
      and any home in entry.fragments[index] {
        home.node == node and is_too_new(home, nodes, timing.skew)
      })
}

// That copy counts toward `at_best`. It was listed, or it's cataloged and isn't shown to be
// missing.
pub spec fn may_exist(
  entry: Entry,
  sightings: [Sighting],
  nodes: [Node],
  timing: Timing,
  index: Int,
  node: Int,
) -> Bool {
  (any sighting in sightings { sighting.node == node and is_copy_of(sighting, entry, index) })
    or (0 <= index < entry.fragments.size and any home in entry.fragments[index] {
      home.node == node
        and (has_newer_write(entry, sightings, timing) or not is_due(home, nodes, timing.skew))
    })
}

// Sorts one fragment's homes by what their nodes' listings show.
fn judge_fragment(
  homes: [Home],
  found: Holders,
  nodes: [Node],
  skew: Duration,
  is_overwritten: Bool,
) -> Fragment {
  claim result.seen == found.seen and result.possibly_moved == found.possibly_moved
  claim spares_silent_nodes(result, homes, nodes)
  claim explains_unlisted(result, homes, nodes, skew, is_overwritten)
  claim every node: NodeId {
    (result.too_new.has(node) or result.unverified.has(node))
      == (not found.seen.has(node) and any home in homes {
        home.node == node and (is_overwritten or not is_due(home, nodes, skew))
      })
  }

  claim if is_overwritten {
    spares_overwritten(result, homes)
  } else {
    result.is_lost() == is_shown_lost(result, homes, nodes, skew)
  }

  var fragment = Fragment { seen: found.seen, possibly_moved: found.possibly_moved }
  for at, home in homes {
    invariant explains_unlisted(fragment, homes[..at], nodes, skew, is_overwritten)
    invariant every node in fragment.unverified { not found.seen.has(node) }
    invariant every node in fragment.missing { nodes.get(node)?.listed is not none }

    if found.seen.has(home.node) { continue }
    match nodes[home.node].listed {
      none => fragment.unverified.push(home.node)
      some(_) if is_overwritten => fragment.unverified.push(home.node)
      some(began) if home.placed + skew >= began => fragment.too_new.push(home.node)
      some(_) => fragment.missing.push(home.node)
    }
  }

  fragment
}

// Returns an item for each of the entry's fragments.
pub fn judge_fragments(
  entry: Entry,
  sightings: [Sighting],
  nodes: [Node],
  timing: Timing,
) -> List<Fragment> {
  // A fragment has one item, however many copies there are, and other generations add nothing.
  claim result.size == entry.fragments.size
  claim every index, fragment in result {
    every node: NodeId {
      fragment.seen.has(node) == was_seen(entry, sightings, index, node, timing.skew)
    }
  }

  claim every index, fragment in result {
    every node: NodeId {
      fragment.possibly_moved.has(node) == may_have_left(entry, sightings, index, node, timing.skew)
    }
  }

  claim every index, homes in entry.fragments { spares_silent_nodes(result[index], homes, nodes) }

  spec has_newer = has_newer_write(entry, sightings, timing)
  claim every index, homes in entry.fragments {
    explains_unlisted(result[index], homes, nodes, timing.skew, has_newer)
  }

  claim every index, homes in entry.fragments {
    if has_newer {
      spares_overwritten(result[index], homes)
    } else {
      result[index].is_lost() == is_shown_lost(result[index], homes, nodes, timing.skew)
    }
  }

  claim every index, fragment in result {
    every node: NodeId {
      (fragment.seen.has(node) or fragment.too_new.has(node))
        == is_counted(entry, sightings, nodes, timing, index, node)
    }
  }

  claim every index, fragment in result {
    every node: NodeId {
      (fragment.seen.has(node)
          or fragment.too_new.has(node)
          or fragment.unverified.has(node)
          or fragment.possibly_moved.has(node))
        == may_exist(entry, sightings, nodes, timing, index, node)
    }
  }

  is_overwritten = may_be_overwritten(entry, sightings, timing)
  found = holders(entry, sightings, timing.skew)
  List.filled_by(found.size, index => {
    judge_fragment(entry.fragments[index], found[index], nodes, timing.skew, is_overwritten)
  })
}
