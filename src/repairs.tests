import ./samples { sample_entry, sample_nodes, sample_timing, sighted }

fn assessed(entry: Entry, sightings: [Sighting]) -> Assessment {
  assess(entry, sightings, sample_nodes(), sample_timing())
}

test "a whole object is queued only if it survives fewer failures than the target" {
  whole = assessed(sample_entry([0, 1, 2]), [sighted(0, 0), sighted(1, 1), sighted(2, 2)])
  expect whole.rank == Rank { survives: 1, at_best: 1, spare: 1 }
  expect not whole.needs_repair(1) and whole.needs_repair(2)

  crowded = assessed(sample_entry([0, 0, 2]), [sighted(0, 0), sighted(0, 1), sighted(2, 2)])
  expect crowded.rank == Rank { survives: 0, at_best: 0, spare: 1 }
  expect crowded.needs_repair(1) and not crowded.needs_repair(0)
}

test "a fragment on a silent node only counts toward the best case" {
  assessment = assessed(sample_entry([0, 1, 4]), [sighted(0, 0)])
  expect assessment.rank == Rank { survives: -1, at_best: 0, spare: -1 }
  expect assessment.needs_repair(0)
}

test "duplicates and stale fragments don't make an object rebuildable" {
  sightings = [sighted(0, 0), sighted(2, 0), sighted(3, 0), sighted(1, 1, generation: 1)]
  expect assessed(sample_entry([0, 1]), sightings).rank
    == Rank { survives: -1, at_best: -1, spare: -1 }
}

test "an object that was written after the listings began isn't a false alarm" {
  expect not assessed(sample_entry([0, 1, 2], placed: 120), []).needs_repair(1)
}

test "an object is queued if a copy isn't where the catalog says" {
  expect assessed(sample_entry([0, 1]), [sighted(0, 0), sighted(2, 1)]).needs_repair(0)
}

test "a listed copy of a fragment that has no home counts, but queues its object" {
  var entry = sample_entry([0, 1, 2])
  entry.fragments[0].clear()
  others = [sighted(1, 1), sighted(2, 2)]
  assessment = assessed(entry, others + [sighted(0, 0)])
  expect assessment.rank == Rank { survives: 1, at_best: 1, spare: 1 }
  expect assessment.has_unrecorded_copy and assessment.needs_repair(0)

  stray = each(sighted(0, 0, generation: 1), sighted(0, 0, generation: 3), sighted(0, 3))
  expect not assessed(entry, others + [stray]).has_unrecorded_copy
}

test "fewer failures come first, then the worse best case, then fewer spare fragments" {
  expect Rank { survives: 0, at_best: 5, spare: 5 } < Rank { survives: 1, at_best: 1, spare: 1 }
  expect Rank { survives: 0, at_best: 0, spare: 5 } < Rank { survives: 0, at_best: 1, spare: 0 }
  expect Rank { survives: 0, at_best: 0, spare: 0 } < Rank { survives: 0, at_best: 0, spare: 1 }
}
