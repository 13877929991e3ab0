import system { FakeDisk }

with Fs, Disk, FileInfo, FileControl = FakeDisk.new()

// Saves a file whose fields are written with spaces, and whose times are written as T.
fn write(path: Path, text: Str) {
  io.save(path, text.replace(" ", "\t").replace("T", "2027-01-07T00:00:00Z"))
}

fn write_cluster() {
  io.make_folders("in")
  write("nodes", "a r1\n\nb r2\n")
  write("catalog", "catalog T\nk 1 1 T a\nm 1 1 T b\nz 1 1 T a\nend 3\n")
  write("in/a.list", "listing a T\nj 1 0 T\nk 1 0 T\nk 2 0 T\nz 1 0 T\nend 4\n")
  write("in/b.list", "listing b T\nk 1 0 T\nzz 1 0 T\nend 2\n")
}

// Describes each object by its name, a * if it's in the catalog, the nodes that listed it, and a ?
// for each silent node.
fn merged() -> Text {
  var merge = Merge.open("catalog", "nodes", "in", window: 12h), objects = List<Text>()
  while merge.next() is some(object) {
    star = if object.entry is none { "" } else { "*" }
    holders = object.sightings.map(sighting => merge.nodes()[sighting.node].name).join("")
    silent = "?".repeat(merge.nodes().count(node => node.listed is none))
    objects.push("{object.name.utf8_lossy()}{star}:{holders}{silent}")
  }

  objects.join(" ")
}

test "each object comes once, in order, with all that's said of it" {
  write_cluster()
  expect merged() == "j:a k*:aab m*: z*:a zz:b"
}

test "a node is silent if its listing is absent, or stops before its first record" {
  write_cluster()
  io.remove("in/b.list")
  expect merged() == "j:a? k*:aa? m*:? z*:a?"

  write("in/b.list", each("", "listing b 20", "listing b T\n", "listing b T\nk 1 0 T"))
  expect merged() == "j:a? k*:aa? m*:? z*:a?"
}

test "a node that has nothing isn't silent" {
  write_cluster()
  write("in/b.list", "listing b T\nend 0\n")
  expect merged() == "j:a k*:aa m*: z*:a"
}

test "a listing that stops early is silent from its last object on" {
  write_cluster()
  write("in/a.list", "listing a T\nj 1 0 T\nk 1 0 T\nk 2")
  expect merged() == "j:a k*:ab? m*:? z*:? zz:b?"
}

test "a catalog that's unfinished, or has an object twice, is refused" {
  write_cluster()
  write("catalog", each("", "catalog T\n", "catalog T\nk 1 1 T a\n", "catalog T\nend 0"))
  expect merged() fails BadInput { .. }

  write("catalog", "catalog T\nk 1 1 T a\nk 2 1 T a\nend 2\n")
  expect merged() fails BadInput { message: "catalog:3: the object \"k\" appears twice" }
}

test "a listing of a node that nobody has heard of is refused" {
  write_cluster()
  write("in/notes.txt", "anything")
  _ = merged()

  write("in/c.list", "listing c T\nend 0\n")
  expect merged() fails BadInput { .. }
}
