// Times that are too far from the dump's: --window.
import server/scenarios { CommandResult, run_command, write_file }
import ./support/clusters { cut_short, holder, listed, write_cluster, write_fields }
import ./support/machine {
  command, edit_file, printed_summary, refusal, report_in, rows, summary_of, with_empty_disk,
  with_example,
}

test "a listing that's left from last month doesn't hide its node's losses" with scenarios {
  with_example(() => {
    edit_file("in/b1.list", "b1\t2027-01-07", "b1\t2026-12-07")
    summary = run_command(command).stdout
    expect rows("repairs").has("-1 0 -1 thesis.pdf 3 2 1@b1 2@c1 - -")
    expect summary.contains("nodes fully listed: 3 of 5\n  set aside: b1\n  silent: d1\n")
  })
}

test "a listing is set aside if it began more than the window from the dump, either way"
    with scenarios {
  with_empty_disk(() => {
    write_cluster(
      ["x 1 4 OLD a b c d e"],
      [
        listed("a", "2027-01-06T21:00:00Z", ["x 1 0 OLD"]),
        listed("b", "2027-01-06T20:59:59Z", ["gone 1 0 OLD", "x 1 1 OLD"]),
        listed("c", "T21:00:00Z", []),
        cut_short("d", "T21:00:01Z", ["x 1 3 OLD", "not a line"]),
        listed("e", "T09:00:00Z", ["x 1 4 OLD"]),
      ],
    )
    answers = "3 of 5\n  set aside: b\n  set aside: d"
    summary = summary_of(
      queued: "1 of 1",
      unknown: 2,
      oldest: "21:00",
      listed: answers,
      unconfirmed: 1,
      lost: 1,
    )
    expect run_command(command) == CommandResult { stdout: summary.replace("07T21", "06T21") }
    expect rows("repairs") == ["-1 0 -2 x 1 2 1@b,3@d 2@c - -"] and rows("abandoned").is_empty()
  })
}

test "whatever is in a listing that's set aside, the report is as if there were none" (
  junk: List<u8>,
) with scenarios {
  body = each("", "cat.jpg\t1\t2\t2027-01-05T08:00:00Z\nend\t1\n", "end\t7\n", "z\na\n")
  with_example(() => {
    summary = run_command(command).stdout
    without = report_in("out")
    write_file("in/d1.list", concat(["listing\td1\t2026-12-07T09:00:00Z\n{body}", junk]))
    expect run_command(command)
      == CommandResult { stdout: summary.replace("silent:", "set aside:") }
    expect report_in("out") == without
  })
}

test "a header alone bears the dump out, and a cluster with no header is refused" with scenarios {
  with_empty_disk(() => {
    write_cluster(["x 1 1 OLD a b"], [cut_short("a", "OLD", []), cut_short("b", "T09:00:00Z", [])])
    expect run_command(command).stdout.contains("0 of 2\n  set aside: a\n  silent: b\n")

    write_fields("in/b.list", "listing b T09:00:00Z")
    expect refusal().contains("--window")

    write_fields("in/a.list", "listing a OLD")
    expect refusal() == "reconcile: the --listings folder has no NODE.list with a whole header\n"
  })
}

test "a dump that's dated a year ahead doesn't get an upload abandoned" with scenarios {
  with_example(() => {
    expect run_command(command).exit_code == 0
    edit_file("catalog", "catalog\t2027", "catalog\t2028")
    expect refusal().contains("--window")
  })
}

test "a dump that every listing disagrees with is refused, unless the window is widened"
    with scenarios {
  with_empty_disk(() => {
    write_cluster(["x 1 2 OLD a b c"], [holder("a x0"), holder("b x1"), holder("c x2")])
    edit_file("catalog", "catalog\t2027", "catalog\t2028")
    expect refusal()
      == "reconcile: no listing began within --window of the dump, "
        + "which began at 2028-01-07T09:00:00.000Z\n"
    expect run_command("{command} --window 8760h").exit_code == 0
  })
}

test "an object that's written in 9999 doesn't leave the queue" with scenarios {
  with_example(() => {
    expect run_command(command).exit_code == 0
    edit_file("catalog", "thesis.pdf\t3\t2\t2027", "thesis.pdf\t3\t2\t9999")
    message = refusal()
    expect message.starts_with("reconcile: catalog:6: ") and message.contains("--window")
  })
}

test "an object that no node has isn't excused by a time in 9999" with scenarios {
  with_empty_disk(() => {
    write_cluster(["x 1 2 9999-01-01T00:00:00Z a b c"], [holder("a"), holder("b"), holder("c")])
    expect refusal().contains("--window")
  })
}

test "a narrower window has the same exact edges" with scenarios {
  with_empty_disk(() => {
    write_cluster(
      ["x 1 2 OLD a1 b1 c1"],
      [
        listed("a1", "T08:00:00Z", ["x 1 0 OLD"]),
        listed("b1", "T10:00:00Z", ["x 1 1 OLD"]),
        listed("c1", "T07:59:59Z", ["x 1 2 OLD"]),
      ],
    )
    answers = "2 of 3\n  set aside: c1"
    expect printed_summary("--window 1h")
      == summary_of(queued: "1 of 1", unknown: 1, oldest: "08:00", listed: answers)
    expect rows("repairs") == ["0 1 0 x 1 - 2@c1 - - -"] and rows("abandoned").is_empty()
  })
}
