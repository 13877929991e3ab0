// Input that's oddly written, malformed, cut short or not there.
import server/scenarios { CommandResult, read_file, run_command, write_file }
import ./support/clusters { holder, write_cluster, write_fields }
import ./support/machine {
  a1, b1, catalog, command, edit_file, nodes, printed_summary, refusal, report_in, rows, summary_of,
  with_empty_disk, with_example,
}

test "CR LF, a byte-order mark, time zones and an object named end are accepted" with scenarios {
  with_empty_disk(() => {
    write_fields("catalog", "catalog T10:00:00+01:00\r\nend 1 1 OLD a1 b1\r\nend 1\r\n")
    write_fields("nodes", "\u{feff}a1 rack-a\r\n\r\nb1 rack-b\r\n")
    write_fields("in/a1.list", "listing a1 T03:30:00-05:00\r\nend 1 0 OLD\r\nend 1\r\n")
    write_fields("in/b1.list", "listing b1 T09:00:00Z\nend 1 1 OLD\nend 1\n")
    expect printed_summary() == summary_of(queued: "0 of 1", oldest: "08:30", listed: "2 of 2")
    expect rows("repairs").is_empty() and rows("abandoned").is_empty()
  })
}

test "bad input at the very end leaves the last report as it was" with scenarios {
  with_example(() => {
    expect run_command("{command} --target 2 --grace 200h").exit_code == 0
    before = (rows("repairs"), rows("abandoned"))

    edit_file("catalog", "end\t5\n", "")
    expect run_command(command) == CommandResult {
      exit_code: 1,
      stderr: "reconcile: catalog:6: the dump is unfinished: it has to close with an end line and a newline\n",
    }

    expect (rows("repairs"), rows("abandoned")) == before
  })
}

test "a listing that's out of order gives no report" with scenarios {
  with_example(() => {
    edit_file("in/b1.list", "upload.mp4", "Upload.mp4")
    expect run_command(command) == CommandResult {
      exit_code: 1,
      stderr: "reconcile: in/b1.list:7: \"Upload.mp4\" should be sorted before \"thesis.pdf\"\n",
    }

    expect read_file("out/repairs.tsv") is none and read_file("out/abandoned.tsv") is none
  })
}

test "what a listing didn't get to is unknown, and not lost" with scenarios {
  with_example(() => {
    edit_file("in/c1.list", "end\t2\n", "")
    summary = run_command(command).stdout
    expect summary.contains("stopped early: c1\n") and summary.contains("copies exist: 1\n")
    expect rows("repairs")[0] == "-1 0 -1 thesis.pdf 3 1 2@c1 1@b1 - -"
  })
}

test "a mistyped folder isn't taken for a silent cluster" with scenarios {
  with_example(() => {
    expect run_command("--catalog catalog --nodes nodes --listings inn --out out")
      == CommandResult { exit_code: 3, stderr: "reconcile: \"inn\": no such file or folder\n" }
  })
}

test "a listing of a node that isn't in the nodes file is named" with scenarios {
  with_empty_disk(() => {
    write_cluster(["x 1 1 OLD a1 b1"], [holder("a1 x0"), holder("b1 x1")])
    write_fields("in/c1.list", "listing c1 T09:00:00Z\nend 0\n")
    expect refusal() == "reconcile: c1.list is a listing of a node that isn't in the nodes file\n"
  })
}

test "a run with no listings leaves the last report" with scenarios {
  with_example(() => {
    expect run_command("{command} --plan").exit_code == 0
    before = report_in("out")

    write_file("zipped/a1.list.gz", a1)
    write_file("zipped/b1.list", "")
    zipped = command.replace(" in ", " zipped ")
    result = run_command(zipped)
    expect (result.exit_code, result.stdout) == (1, "")
    expect result.stderr.contains("--listings") and report_in("out") == before

    write_fields("zipped/b1.list", "listing b1 T08:00:00Z\n")
    expect run_command(zipped).stdout.contains("nodes fully listed: 0 of 5\n")
  })
}

test "a no-break space after a rack's name doesn't make it another rack" with scenarios {
  with_example(() => {
    edit_file("nodes", "a2\track-a\n", "a2\track-a\u{a0}\n")
    result = run_command(command)
    expect result.exit_code == 1 and result.stderr.starts_with("reconcile: nodes:2: the rack ")
  })
}

test "racks that look alike don't hide an object that's all in one" with scenarios {
  (first, second) = each(
    ("A", concat(["A", [0xa0]])),
    ("A", concat(["A", [0xad]])),
    ("A", concat(["A", "\u{2800}"])),
    ("\u{e9}", concat(["e", "\u{301}"])),
  )
  with_empty_disk(() => {
    write_cluster(["x 1 1 OLD a1 a2"], [holder("a1 x0"), holder("a2 x1")])
    write_file("nodes", "a1\tHall 2/row #3~\na2\tHall 2/row #3~\n")
    expect run_command(command).exit_code == 0 and rows("repairs") == ["0 0 1 x 1 - - - - -"]

    write_file("nodes", concat(["a1\t{first}\na2\t", second, "\n"]))
    line_number = if first == "A" { 2 } else { 1 }
    expect refusal().starts_with("reconcile: nodes:{line_number}: the rack ")
  })
}

test "a nodes file without its last two bytes doesn't invent a rack" with scenarios {
  with_example(() => {
    edit_file("nodes", "rack-d\n", "rack-")
    expect refusal() == "reconcile: nodes:5: the last line has no newline, so it may be cut short\n"
  })
}

test "a nodes file is refused wherever it's cut, and accepted whole" with scenarios {
  whole = concat([each("", "\u{feff}"), nodes.replace("\n", each("\n", "\r\n"))])
  with_example(() => {
    summary = run_command(command).stdout
    for size in 0..whole.size {
      cut = whole[..size]
      write_file("nodes", cut)

      // A cut between lines drops a node that the other files name.
      is_between_lines = cut.is_empty() or cut.ends_with("\n")
      expect refusal()
        .contains(if is_between_lines { "isn't in the nodes file" } else { "newline" })
    }

    write_file("nodes", whole)
    expect run_command(command) == CommandResult { stdout: summary }
  })
}

test "a damaged input never panics, and a cut one never adds to what's lost or abandoned" (
  position: u16,
  new_byte: u8?,
) with scenarios {
  (path, original) = each(("catalog", catalog), ("nodes", nodes), ("in/b1.list", b1))
  var damaged = copy original
  at = Int(position) % damaged.size
  if new_byte is some(byte) { damaged[at] = byte } else { damaged.truncate(at) }

  with_example(() => {
    expect run_command(command).exit_code == 0
    before = rows("abandoned")
    write_file(path, damaged)
    result = run_command(command)
    expect result.exit_code is 0 | 1
    if new_byte is none and path == "catalog" { expect result.exit_code == 1 }
    if new_byte is none and path == "in/b1.list" {
      expect result.exit_code == 0 and rows("abandoned").all(row => before.has(row))
      expect ["fragments lost: 1\n", "fragments lost: 2\n"].any(
        line => result.stdout.contains(line)
      )
    }
  })
}
