import system { FakeDisk }

with Fs, Disk, FileInfo, FileControl = FakeDisk.new()

// Returns the names of the records, and how the file ended.
fn scan(contents: Str) -> Text {
  io.save("f", contents)
  var file = RecordFile.open("f"), seen = ""
  expect file.next_whole_line() and file.line() == "header"
  loop {
    file.advance()
    position = file.position else panic("advance sets the position")
    if position != :at_record { return seen + position.name }
    seen.add("{file.name.utf8_lossy()} ")
  }
}

test "a file is finished only by a whole end line" {
  expect scan("header\nend\t0\n") == "finished"
  expect scan("header\r\na\t1\r\na\t2\r\nb\t1\r\nend\t3\r\n") == "a a b finished"
  expect scan("header\na\t1\n") == "a cut_short"
  expect scan("header\na\t1\nb\t1") == "a cut_short"
  expect scan("header\na\t1\nend\t1") == "a cut_short"
}

test "a wrong count, a wrong order and lines after the end are refused" {
  expect scan("header\na\t1\nend\t2\n") fails BadInput {
    message: "f:3: the end line counts 2, but there are 1 records",
  }

  expect scan("header\na\t1\nB\t1\nend\t2\n") fails BadInput {
    message: "f:3: \"B\" should be sorted before \"a\"",
  }

  expect scan("header\nend\t0\na") fails BadInput {
    message: "f:3: there's more after the end line",
  }
}
