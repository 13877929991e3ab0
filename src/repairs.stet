// Whether an object needs repair, and how urgently.
import ./cluster { Entry, Node, NodeId, Sighting, Timing }
import ./health { Fragment }
import ./survival { Outage, Racks, Survival, fragments_left, is_destroyed, survival }

part proofs/repairs

// An object's place in the queue. The fields are compared in order, and the lowest comes first.
pub data Rank {
  survives: Int,  // The rack failures that it would survive if no unknown copy exists.
  at_best: Int,   // The same, if they all exist.
  spare: Int,     // The available fragments beyond those that are needed.
}

pub Rank is Ordered

pub data Assessment {
  fragments: List<Fragment>,
  rank: Rank,
  is_exact: Bool,
  may_be_overwritten: Bool,
  has_unrecorded_copy: Bool,
}

// The fragment was seen in place, or the catalog placed it too late for that.
spec fn is_available(fragment: Fragment) -> Bool {
  not fragment.seen.is_empty() or not fragment.too_new.is_empty()
}

// The catalog has a home for every fragment. Each of those nodes listed its copy, or was listed too
// early to show it, and then there's no sign of an overwrite.
spec fn is_intact(entry: Entry, sightings: [Sighting], nodes: [Node], timing: Timing) -> Bool {
  every index, homes in entry.fragments {
    not homes.is_empty() and every home in homes {
      health.was_seen(entry, sightings, index, home.node, timing.skew)
        or (health.is_too_new(home, nodes, timing.skew)
          and not health.has_newer_write(entry, sightings, timing))
    }
  }
}

// The catalog has a copy that its node didn't list, though the node is silent or ought to have.
pub spec fn lacks_copy(entry: Entry, sightings: [Sighting], nodes: [Node], skew: Duration) -> Bool {
  any index, homes in entry.fragments {
    any home in homes {
      not health.was_seen(entry, sightings, index, home.node, skew)
        and not health.is_too_new(home, nodes, skew)
    }
  }
}

// How many different fragments have a copy that counts, on a node outside the failed racks.
pub spec fn surely_left(
  entry: Entry,
  sightings: [Sighting],
  nodes: [Node],
  timing: Timing,
  outage: Outage,
) -> Int {
  range_list(0, entry.fragments.size).count(index => any id, node in nodes {
    health.is_counted(entry, sightings, nodes, timing, index, id)
      and not outage.racks.has(node.rack)
  })
}

// The same, if every unknown copy exists.
spec fn possibly_left(
  entry: Entry,
  sightings: [Sighting],
  nodes: [Node],
  timing: Timing,
  outage: Outage,
) -> Int {
  range_list(0, entry.fragments.size).count(index => any id, node in nodes {
    health.may_exist(entry, sightings, nodes, timing, index, id) and not outage.racks.has(node.rack)
  })
}

// Says whether a node listed a fragment that has no home, so that a reader can't find it.
fn has_unrecorded_copy(entry: Entry, sightings: [Sighting]) -> Bool {
  sightings.any(sighting => {
    entry.fragment_of(sighting) is some(index) and entry.fragments[index].is_empty()
  })
}

pub fn racks_of(ids: [NodeId], nodes: [Node]) -> Racks {
  claim every outage: Outage {
    is_destroyed(result, outage)
      == every id, node in nodes { not ids.has(id) or outage.racks.has(node.rack) }
  }

  ids.map(id => nodes[id].rack)
}

pub fn assess(entry: Entry, sightings: [Sighting], nodes: [Node], timing: Timing) -> Assessment {
  claim result.fragments == health.judge_fragments(entry, sightings, nodes, timing)

  // An object is said to be rebuildable just when enough different fragments are available.
  claim result.rank.spare
    == result.fragments.count(fragment => is_available(fragment)) - entry.needed
  claim (result.rank.survives >= 0) == (result.rank.spare >= 0)

  // It's only said to be beyond repair if too many are lost. Unknown ones don't count as lost.
  claim (result.rank.at_best >= 0)
    == (result.fragments.count(fragment => not fragment.is_lost()) >= entry.needed)

  // Whichever racks fail, up to as many as it's said to survive, it can still be rebuilt.
  claim every outage: Outage {
    if outage.racks.size <= result.rank.survives {
      surely_left(entry, sightings, nodes, timing, outage) >= entry.needed
    }
  }

  claim every outage: Outage {
    if outage.racks.size <= result.rank.at_best {
      possibly_left(entry, sightings, nodes, timing, outage) >= entry.needed
    }
  }

  // Unless it's marked as a lower bound, neither number could be any higher.
  claim if result.is_exact {
    any outage: Outage {
      outage.racks.size <= result.rank.survives + 1
        and surely_left(entry, sightings, nodes, timing, outage) < entry.needed
    }
  }

  claim if result.is_exact {
    any outage: Outage {
      outage.racks.size <= result.rank.at_best + 1
        and possibly_left(entry, sightings, nodes, timing, outage) < entry.needed
    }
  }

  // An object with a missing copy, or one on a silent node, is queued whatever the target is.
  claim if lacks_copy(entry, sightings, nodes, timing.skew) {
    every target: Size { result.needs_repair(target) }
  }

  claim result.may_be_overwritten == health.has_newer_write(entry, sightings, timing)

  // It's noted as unrecorded just when a fragment with no home was listed.
  claim result.has_unrecorded_copy == any index, homes in entry.fragments {
    homes.is_empty() and any sighting in sightings { health.is_copy_of(sighting, entry, index) }
  }

  // Only the target can queue an intact object, whatever its moves left in other listings.
  claim if is_intact(entry, sightings, nodes, timing) {
    every target: Size {
      result.needs_repair(target) == (result.rank.survives < target)
    }
  }

  fragments = health.judge_fragments(entry, sightings, nodes, timing)
  proof fragments_show_damage(fragments, entry, sightings, nodes, timing)
  proof unknown_copies_only_add(fragments, entry, sightings, nodes, timing)

  available = fragments.map(fragment => racks_of(fragment.seen + fragment.too_new, nodes))
  proof racks_match_copies(available, fragments, entry, sightings, nodes, timing, at_best: false)

  worst = survival(available, entry.needed)
  best = if fragments.all(fragment => fragment.unknown_count() == 0) {
    worst
  } else {
    possible = fragments.map(fragment => {
      racks_of(fragment.seen + fragment.too_new + fragment.unknown(), nodes)
    })

    proof racks_match_copies(possible, fragments, entry, sightings, nodes, timing, at_best: true)
    survival(possible, entry.needed)
  }

  Assessment {
    fragments,
    rank: Rank {
      survives: worst.failures,
      at_best: max(best.failures, worst.failures),  // A search that gives up may answer too low.
      spare: available.count(racks => not racks.is_empty()) - entry.needed,
    },
    is_exact: worst.is_exact and best.is_exact,
    may_be_overwritten: health.may_be_overwritten(entry, sightings, timing),
    has_unrecorded_copy: has_unrecorded_copy(entry, sightings),
  }
}

// An object that has all of its copies is still endangered if they're crowded into too few racks
// to survive `target` failures. A possibly moved copy is no reason to queue it, since the catalog
// doesn't expect that copy to exist.
pub fn Assessment.needs_repair(self, target: Size) -> Bool {
  // An object that can't be rebuilt, or that has lost a fragment, is always queued.
  claim if @rank.survives < 0 or @fragments.any(fragment => fragment.is_lost()) { result }

  // So is one that's under the target, or has a copy that readers can't find.
  claim if @rank.survives < target or @has_unrecorded_copy { result }

  @rank.survives < target or @has_unrecorded_copy or @fragments.any(fragment => {
    fragment.is_lost() or not fragment.unverified.is_empty() or not fragment.missing.is_empty()
  })
}
