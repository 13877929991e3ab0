// Which copies are safe to remove.
import ./cluster { Entry, Object, Sighting, Timing }
import ./health

pub type Reason =
  | uncataloged  // The catalog has no such object.
  | superseded   // The catalog has a later generation.
  | uncommitted  // The catalog has an earlier generation, so this one's write never finished.

pub fn reason(entry: Entry?, sighting: Sighting) -> Reason {
  current = entry else return :uncataloged
  if sighting.generation < current.generation { :superseded } else { :uncommitted }
}

// The catalog sends readers to this copy: it names this node for this generation and fragment.
spec fn is_named(sighting: Sighting, entry: Entry) -> Bool {
  sighting.generation == entry.generation
    and sighting.index < entry.fragments.size
    and any home in entry.fragments[Int(sighting.index)] { home.node == sighting.node }
}

spec fn was_in_place(entry: Entry, sightings: [Sighting], index: Int, skew: Duration) -> Bool {
  any sighting in sightings { health.is_in_place(sighting, entry, index, skew) }
}

// Enough different fragments of the entry's own generation were listed to rebuild it, leaving out
// the copies that may have been moved.
pub spec fn was_seen_whole(entry: Entry, sightings: [Sighting], skew: Duration) -> Bool {
  range_list(0, entry.fragments.size).count(index => was_in_place(entry, sightings, index, skew))
    >= entry.needed
}

// A copy that's presumed to exist, or that may have been moved, can't justify a removal.
fn can_rebuild(entry: Entry, sightings: [Sighting], skew: Duration) -> Bool {
  claim result == was_seen_whole(entry, sightings, skew)

  var count = 0
  for index, found in health.holders(entry, sightings, skew) {
    // A fragment was seen just when one of its copies was in place.
    prove found.seen.is_empty() or was_in_place(entry, sightings, index, skew)

    prove not found.seen.is_empty() or not was_in_place(entry, sightings, index, skew)

    if not found.seen.is_empty() { count += 1 }
  }

  count >= entry.needed
}

// One recent copy holds back its whole generation, whose upload may still be going on.
pub spec fn is_settled(generation: u64, sightings: [Sighting], timing: Timing) -> Bool {
  every sighting in sightings {
    if sighting.generation == generation {
      sighting.written < timing.dump_began - timing.grace - timing.skew
    }
  }
}

// Returns the generations that have a recent copy.
fn unsettled_generations(sightings: [Sighting], timing: Timing) -> Set<u64> {
  claim every generation: u64 {
    result.has(generation) != is_settled(generation, sightings, timing)
  }

  var generations = Set<u64>()
  for sighting in sightings {
    if timing.is_recent(sighting) { generations.add(sighting.generation) }
  }

  generations
}

pub fn abandoned_copies(object: Object, timing: Timing) -> List<Sighting> {
  // A fragment written after the catalog dump began is never called abandoned.
  claim every sighting in result { sighting.written < timing.dump_began }

  // Nor is one of the current generation, or any other unless the current one can be rebuilt.
  claim every sighting in result {
    if object.entry is some(entry) {
      sighting.generation != entry.generation
        and was_seen_whole(entry, object.sightings, timing.skew)
    }
  }

  // Every other copy is, once its generation has settled.
  claim every sighting: Sighting {
    result.has(sighting)
      == (object.sightings.has(sighting)
        and is_settled(sighting.generation, object.sightings, timing)
        and if object.entry is some(entry) {
          sighting.generation != entry.generation
            and was_seen_whole(entry, object.sightings, timing.skew)
        })
  }

  unused = object.sightings.filter(sighting => sighting.generation != object.entry?.generation)
  if unused.is_empty() { return [] }
  if object.entry is some(entry) and not can_rebuild(entry, object.sightings, timing.skew) {
    return []
  }

  unsettled = unsettled_generations(object.sightings, timing)
  unused.filter(sighting => not unsettled.has(sighting.generation))
}

// A copy that the catalog doesn't name never gets another copy removed. If any such copies are left
// out of the listings, the others that were abandoned still are.
pub proof fn unnamed_copies_remove_nothing(object: Object, fewer: Object, timing: Timing) {
  require fewer.entry == object.entry
  require every sighting in fewer.sightings { object.sightings.has(sighting) }
  require every sighting in object.sightings {
    if object.entry is some(entry) and is_named(sighting, entry) { fewer.sightings.has(sighting) }
  }

  claim every sighting in abandoned_copies(object, timing) {
    if fewer.sightings.has(sighting) { abandoned_copies(fewer, timing).has(sighting) }
  }
}
