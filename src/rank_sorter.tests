import system { FakeDisk }

with Fs, Disk, FileInfo, FileControl = FakeDisk.new()

type Level = Int where -1 <= it <= 1

test "it's a stable sort, however often it spills" (levels: List<(Level, Level)>, max_held: u8) {
  io.make_folders("out")
  var sorter = RankSorter("out", max_held)
  for at, (survives, spare) in levels {
    sorter.add(Rank { survives, at_best: 1, spare }, "line {at}\n")
  }

  var expected = ""
  for survives in -1..=1 {
    for spare in -1..=1 {
      for at, level in levels {
        if level.0 == survives and level.1 == spare { expected.add("line {at}\n") }
      }
    }
  }

  var written = List<u8>()
  sorter.write_to(bytes => written.extend(bytes))
  expect written.utf8() == expected
  expect io.list_names("out").is_empty()
}
