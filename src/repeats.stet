// A listing's lines with the same object, generation and index are one copy.
import ./cluster { CopyId, Sighting }

// One of the sightings is of that copy, with its time or a later one.
pub spec fn has_copy(sightings: [Sighting], listed: Sighting) -> Bool {
  any kept in sightings {
    kept.copy_id() == listed.copy_id() and kept.written >= listed.written
  }
}

// Returns each of one object's copies where it first came, with the latest of its times.
pub fn without_repeats(take sightings: List<Sighting>) -> List<Sighting> {
  claim result.all_distinct(sighting => sighting.copy_id())
  claim every listed in old sightings { has_copy(result, listed) }
  claim every kept in result { (old sightings).has(kept) }

  // Most objects' copies come in this order, which is much quicker to check than to fill a map.
  if is_strictly_rising(sightings) { return sightings }

  var latest = Map<CopyId, Sighting>()
  for at, sighting in sightings {
    invariant every id, kept in latest { kept.copy_id() == id and sightings.has(kept) }
    invariant every listed in sightings[..at] {
      latest.get(listed.copy_id()) is some(kept) and kept.written >= listed.written
    }

    edit kept = latest.get_or_insert(sighting.copy_id(), sighting)
    if sighting.written > kept.written { kept = sighting }
  }

  latest.values()
}

fn is_strictly_rising(sightings: [Sighting]) -> Bool {
  claim if result { sightings.all_distinct(sighting => sighting.copy_id()) }

  for at in 1..sightings.size {
    invariant every i in 0..min(at, sightings.size) {
      every j in 0..i { sightings[j].copy_id() < sightings[i].copy_id() }
    }

    if sightings[at - 1].copy_id() >= sightings[at].copy_id() { return false }
  }

  true
}
