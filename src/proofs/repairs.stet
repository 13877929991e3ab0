// Why `assess`, in repairs.stet, ranks an object as the catalog and the listings say.
part of repairs

// An object that lacks a copy has a fragment that says so, and an intact one has none.
proof fn fragments_show_damage(
  fragments: [Fragment],
  entry: Entry,
  sightings: [Sighting],
  nodes: [Node],
  timing: Timing,
) {
  require fragments == health.judge_fragments(entry, sightings, nodes, timing)
  claim if lacks_copy(entry, sightings, nodes, timing.skew) {
    any fragment in fragments {
      not fragment.unverified.is_empty() or not fragment.missing.is_empty()
    }
  }

  claim if is_intact(entry, sightings, nodes, timing) {
    every fragment in fragments {
      not fragment.is_lost() and fragment.unverified.is_empty() and fragment.missing.is_empty()
    }
  }

  prove if is_intact(entry, sightings, nodes, timing) {
    every index, homes in entry.fragments {
      fragments[index].seen.has(homes[0].node) or fragments[index].too_new.has(homes[0].node)
    }
  }
}

// The best case leaves at least what the worst does, and just the same if no copy is unknown.
proof fn unknown_copies_only_add(
  fragments: [Fragment],
  entry: Entry,
  sightings: [Sighting],
  nodes: [Node],
  timing: Timing,
) {
  require fragments == health.judge_fragments(entry, sightings, nodes, timing)
  claim every outage: Outage {
    surely_left(entry, sightings, nodes, timing, outage)
      <= possibly_left(entry, sightings, nodes, timing, outage)
  }

  spec is_all_known = fragments.all(fragment => fragment.unknown_count() == 0)
  claim if is_all_known {
    every outage: Outage {
      surely_left(entry, sightings, nodes, timing, outage)
        == possibly_left(entry, sightings, nodes, timing, outage)
    }
  }

  prove if is_all_known {
    every index in 0..fragments.size {
      every id in 0..nodes.size {
        health.is_counted(entry, sightings, nodes, timing, index, id)
          == health.may_exist(entry, sightings, nodes, timing, index, id)
      }
    }
  }
}

// The nodes whose copies count toward `survives` or, in the best case, toward `at_best`.
spec fn holders(fragment: Fragment, at_best: Bool) -> [NodeId] {
  counted = fragment.seen + fragment.too_new
  if at_best { counted + (fragment.unverified + fragment.possibly_moved) } else { counted }
}

// The search is only given each fragment's racks, but that's enough to count the fragments left.
// left.
proof fn racks_match_copies(
  racks: [Racks],
  fragments: [Fragment],
  entry: Entry,
  sightings: [Sighting],
  nodes: [Node],
  timing: Timing,
  at_best: Bool,
) {
  require fragments == health.judge_fragments(entry, sightings, nodes, timing)
  require racks.size == fragments.size
  require every index, fragment in fragments {
    racks[index].size == holders(fragment, at_best).size and every outage: Outage {
      is_destroyed(racks[index], outage) == every id, node in nodes {
        not holders(fragment, at_best).has(id) or outage.racks.has(node.rack)
      }
    }
  }

  claim every outage: Outage {
    fragments_left(racks, outage)
      == if at_best {
        possibly_left(entry, sightings, nodes, timing, outage)
      } else {
        surely_left(entry, sightings, nodes, timing, outage)
      }
  }

  claim if at_best {
    racks.count(each => not each.is_empty()) == fragments.count(fragment => not fragment.is_lost())
  }

  prove every index, fragment in fragments {
    every id: NodeId {
      holders(fragment, at_best).has(id)
        == if at_best {
          health.may_exist(entry, sightings, nodes, timing, index, id)
        } else {
          health.is_counted(entry, sightings, nodes, timing, index, id)
        }
    }
  }
}
