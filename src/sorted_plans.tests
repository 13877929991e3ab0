import system { FakeDisk }
import ./repairs { Rank }

with Fs, Disk, FileInfo, FileControl = FakeDisk.new()

type Level = Int where -1 <= it <= 1

fn expect_stable_sort(plans: [Planned], max_held: Size) {
  io.make_folders("out")
  var sorted = SortedPlans("out", max_held), read_back = List<Planned>()
  for planned in plans { sorted.add(planned) }
  sorted.each(planned => read_back.push(planned))
  expect read_back == plans.sorted_by(planned => planned.object.rank)
  expect io.list_names("out").is_empty()
}

test "plans come back by rank, and otherwise in order, however often it spills" (
  drawn: List<(Planned, Level)>,
  max_held: u8,
) {
  var plans = drawn.map(item => item.0)
  for at, (_, survives) in drawn {
    plans[at].object.rank = Rank { survives, at_best: 1, spare: 0 }
  }

  expect_stable_sort(plans, max_held)
}

test "a plan can be longer than a piece of the scratch file" (planned: Planned) {
  var long = copy planned
  long.object.name = List.filled(200_000, u8('x'))
  expect_stable_sort([planned, long, planned, long, planned], 250_000)
}
