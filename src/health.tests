import ./samples { sample_entry, sample_nodes, sample_timing, sighted }

fn judged(entry: Entry, sightings: [Sighting]) -> List<Fragment> {
  judge_fragments(entry, sightings, sample_nodes(), sample_timing())
}

test "a fragment is seen, lost, or unknown on a silent node" {
  fragments = judged(sample_entry([0, 1, 4]), [sighted(0, 0)])
  expect fragments[0] == Fragment { seen: [0] }
  expect fragments[1] == Fragment { seen: [], missing: [1] }
  expect fragments[2] == Fragment { seen: [], unverified: [4] }
  expect fragments.map(fragment => fragment.is_lost()) == [false, true, false]
}

test "a copy on another node keeps a fragment from being lost" {
  fragments = judged(sample_entry([0, 1]), [sighted(2, 0), sighted(3, 0), sighted(3, 0)])
  expect fragments[0] == Fragment { seen: [2, 3], missing: [0] }
  expect not fragments[0].is_lost() and fragments[1].is_lost()
}

test "other generations, and indexes that the object doesn't have, stand in for nothing" {
  sightings = [sighted(0, 0, generation: 1), sighted(1, 1, generation: 3), sighted(0, 2)]
  expect judged(sample_entry([0, 1]), sightings).all(fragment => fragment.is_lost())
}

test "a listing says nothing of what was placed after it began, give or take the skew" {
  expect judged(sample_entry([0, 1], placed: 108), [])[0] == Fragment { seen: [], missing: [0] }
  expect judged(sample_entry([0, 1], placed: 109), [])[0] == Fragment { seen: [], too_new: [0] }
  expect judged(sample_entry([4, 1], placed: 120), [])[0] == Fragment { seen: [], unverified: [4] }
}

test "fragments that are gone are unknown if the object may have been overwritten" {
  newer = sighted(0, 0, generation: 3, written: 105)
  expect judged(sample_entry([0, 1]), [newer])[1] == Fragment { seen: [], unverified: [1] }

  older = sighted(0, 0, generation: 1, written: 105)
  expect judged(sample_entry([0, 1]), [older])[1].is_lost()
}
