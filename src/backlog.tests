import system { FakeDisk }

with Fs, Disk, FileInfo, FileControl = FakeDisk.new()

test "objects come back as they went in, however often it spills" (
  objects: List<Endangered>,
  max_held: u8,
) {
  io.make_folders("out")
  var backlog = Backlog("out", max_held), read_back = List<Endangered>()
  for object in objects { backlog.add(object) }
  backlog.each(object => read_back.push(object))
  expect read_back == objects
  expect io.list_names("out").is_empty()
}

test "an object can be longer than the reader's buffer" (object: Endangered) {
  io.make_folders("out")
  objects = [object, Endangered { ..object, name: List.filled(200_000, u8('x')) }, object]
  var backlog = Backlog("out"), read_back = List<Endangered>()
  for each in objects { backlog.add(each) }
  backlog.each(each => read_back.push(each))
  expect read_back == objects
}
