import ./samples { sample_entry, sample_timing, sighted }

fn abandoned_of(entry: Entry?, sightings: List<Sighting>) -> List<Sighting> {
  abandoned_copies(Object { name: copy "a".bytes, entry, sightings }, sample_timing())
}

test "a copy is abandoned only if it's older than the dump, the grace period and the skew" {
  expect abandoned_of(none, [sighted(0, 0, written: 88)]) == [sighted(0, 0, written: 88)]
  expect abandoned_of(none, [sighted(0, 0, written: each(89, 100, 101, 1_000_000_000))]) == []
}

test "a recent copy holds back its own generation, and no other" {
  other = sighted(2, 0, generation: 1)
  expect abandoned_of(none, [sighted(0, 0), sighted(1, 1, written: 101), other]) == [other]
}

test "other generations are abandoned, and extra copies of the current one aren't" {
  entry = sample_entry([0, 1])
  stale = sighted(0, 0, generation: 1)
  failed = sighted(0, 0, generation: 3)
  current = [sighted(0, 0), sighted(1, 1), sighted(2, 1), sighted(2, 9)]
  expect abandoned_of(entry, current + [stale, failed]) == [stale, failed]
  expect reason(entry, stale) == :superseded and reason(entry, failed) == :uncommitted
  expect reason(none, stale) == :uncataloged
}

test "a stale generation is kept while the current one can't be seen to rebuild" {
  stale = sighted(1, 1, generation: 1)
  expect abandoned_of(sample_entry([0, 1]), [sighted(0, 0), sighted(2, 0), stale]) == []
  expect abandoned_of(sample_entry([0, 4]), [sighted(0, 0), stale]) == []
  expect abandoned_of(sample_entry([0, 1], placed: 120), [stale]) == []
}
