// Which copies are safe to remove.
import ./cluster { Entry, Object, Sighting, Timing }

pub type Reason =
  | uncataloged  // The catalog has no such object.
  | superseded   // The catalog has a later generation.
  | uncommitted  // The catalog has an earlier generation, so this one's write never finished.

pub fn reason(entry: Entry?, sighting: Sighting) -> Reason {
  current = entry else return :uncataloged
  if sighting.generation < current.generation { :superseded } else { :uncommitted }
}

// The catalog sends readers to this copy: it names this node for this generation and fragment.
spec fn is_named(sighting: Sighting, entry: Entry) -> Bool {
  sighting.generation == entry.generation
    and sighting.index < entry.fragments.size
    and any home in entry.fragments[Int(sighting.index)] { home.node == sighting.node }
}

spec fn was_seen_at_home(entry: Entry, sightings: [Sighting], index: Int) -> Bool {
  any sighting in sightings { sighting.index == index and is_named(sighting, entry) }
}

// Enough different fragments of the entry's own generation to rebuild it were each listed by a node
// that the catalog names for that fragment.
pub spec fn was_seen_whole(entry: Entry, sightings: [Sighting]) -> Bool {
  range_list(0, entry.fragments.size).count(index => was_seen_at_home(entry, sightings, index))
    >= entry.needed
}

// This asks more than whether the object can be rebuilt, since a copy that's only presumed to
// exist, or that readers can't find, can't justify a removal.
fn has_enough_at_home(entry: Entry, sightings: [Sighting]) -> Bool {
  claim result == was_seen_whole(entry, sightings)

  var is_at_home = List.filled(entry.fragments.size, false)
  for at, sighting in sightings {
    invariant every index, is_found in is_at_home {
      is_found == was_seen_at_home(entry, sightings[..at], index)
    }

    index = entry.fragment_of(sighting) else continue
    if entry.fragments[index].any(home => home.node == sighting.node) { is_at_home[index] = true }
  }

  is_at_home.count(is_found => is_found) >= entry.needed
}

// One recent copy holds back its whole generation, whose upload may still be going on.
pub spec fn is_settled(generation: u64, sightings: [Sighting], timing: Timing) -> Bool {
  every sighting in sightings {
    if sighting.generation == generation {
      sighting.written < timing.dump_began - timing.grace - timing.skew
    }
  }
}

// Returns the generations that have a recent copy.
fn unsettled_generations(sightings: [Sighting], timing: Timing) -> Set<u64> {
  claim every generation: u64 {
    result.has(generation) != is_settled(generation, sightings, timing)
  }

  var generations = Set<u64>()
  for sighting in sightings {
    if timing.is_recent(sighting) { generations.add(sighting.generation) }
  }

  generations
}

pub fn abandoned_copies(object: Object, timing: Timing) -> List<Sighting> {
  // A fragment written after the catalog dump began is never called abandoned.
  claim every sighting in result { sighting.written < timing.dump_began }

  // Nor is one of the current generation, or any other unless the current one can be rebuilt.
  claim every sighting in result {
    if object.entry is some(entry) {
      sighting.generation != entry.generation and was_seen_whole(entry, object.sightings)
    }
  }

  // Every other copy is, once its generation has settled.
  claim every sighting: Sighting {
    result.has(sighting)
      == (object.sightings.has(sighting)
        and is_settled(sighting.generation, object.sightings, timing)
        and if object.entry is some(entry) {
          sighting.generation != entry.generation and was_seen_whole(entry, object.sightings)
        })
  }

  claim if object.sightings.all_distinct(sighting => sighting.copy_id()) {
    result.all_distinct(sighting => sighting.copy_id())
  }

  of_other_generations =
    object.sightings.filter(sighting => sighting.generation != object.entry?.generation)
  if of_other_generations.is_empty() { return [] }
  if object.entry is some(entry) and not has_enough_at_home(entry, object.sightings) { return [] }

  unsettled = unsettled_generations(object.sightings, timing)
  of_other_generations.filter(sighting => not unsettled.has(sighting.generation))
}

// A copy that the catalog doesn't name never gets another copy removed. If any such copies are left
// out of the listings, the others that were abandoned still are.
pub proof fn unnamed_copies_remove_nothing(object: Object, fewer: Object, timing: Timing) {
  require fewer.entry == object.entry
  require every sighting in fewer.sightings { object.sightings.has(sighting) }
  require every sighting in object.sightings {
    if object.entry is some(entry) and is_named(sighting, entry) { fewer.sightings.has(sighting) }
  }

  claim every sighting in abandoned_copies(object, timing) {
    if fewer.sightings.has(sighting) { abandoned_copies(fewer, timing).has(sighting) }
  }
}
