import random
import ./cluster { Home }
import ./repairs
import ./samples { minute, sample_timing, sighted }

test "an object whose search gave up is marked, and still ranked" {
  // 80 fragments, each in three of 100 racks, of which 52 have to be destroyed.
  var rng = random.new(1), sightings = List<Sighting>()
  nodes = List.filled_by(100, id => Node { name: "n{id}", rack: id, listed: minute(110) })
  for index in 0..80 {
    for node in [index, rng.below(100), rng.below(100)] {
      sightings.push(sighted(node, u64(index)))
    }
  }

  fragments = List<List<Home>>.filled_by(80, node => [Home { node, placed: minute(0) }])
  entry = Entry { generation: 2, needed: 29, fragments }
  assessment = repairs.assess(entry, sightings, nodes, sample_timing())
  expect assessment.rank.survives > 0
  expect repair_line("wide", entry, assessment, nodes)
    .ends_with("\twide\t2\t-\t-\t-\t-\tlower-bound\n")

  // It gets the other two notes if it's overwritten, and its first fragment has no home.
  var homeless = copy entry
  homeless.fragments[0].clear()
  sightings.push(sighted(0, 0, generation: 3, written: 105))
  with_notes = repairs.assess(homeless, sightings, nodes, sample_timing())
  expect repair_line("wide", homeless, with_notes, nodes)
    .ends_with("\tnewer-generation,lower-bound,unrecorded\n")
}
