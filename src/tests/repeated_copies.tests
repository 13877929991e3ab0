// A copy that the catalog names twice, or that a listing has twice.
import server/scenarios { CommandResult, run_command }
import ./support/clusters { listed, silent, write_cluster, write_fields }
import ./support/machine { command, printed_summary, refusal, rows, summary_of, with_empty_disk }

test "a node that's named twice for a fragment is reported once, and counts once" with scenarios {
  with_empty_disk(() => {
    write_cluster(
      ["x 1 2 OLD a,a d,d", "y 1 1 OLD b,b@T08:00:00Z"],
      [
        listed("a", "T07:00:00Z", ["x 1 0 OLD"]),
        listed("b", "T07:00:00Z", []),
        listed("c", "T07:00:00Z", []),
        silent("d"),
      ],
    )
    write_fields("in/d.list", "listing d ")
    summary = printed_summary()
    expect rows("repairs") == ["-1 0 -1 x 1 - 1@d - - -", "0 0 0 y 1 - - - 0@b -"]
    expect summary.contains("copies unknown: 1\ncopies too new for their listing: 1\n")
  })
}

test "a node's latest time decides, and a copy that readers can't find is queued" with scenarios {
  with_empty_disk(() => {
    write_cluster(
      [
        "w 1 2 OLD a@T09:00:00Z,a,a@T09:00:00Z b c",
        "x 1 2 OLD a,a@T21:00:00Z b c",
        "y 1 2 OLD a@T07:00:00Z,a b c",
        "z 1 2 OLD - b c",
      ],
      [
        listed("a", "T09:00:00Z", ["z 1 0 OLD"]),
        listed("b", "T09:00:00Z", ["w 1 1 OLD", "x 1 1 OLD", "y 1 1 OLD", "z 1 1 OLD"]),
        listed("c", "T09:00:00Z", ["w 1 2 OLD", "x 1 2 OLD", "y 1 2 OLD", "z 1 2 OLD"]),
      ],
    )
    summary = summary_of(queued: "2 of 4", oldest: "09:00", listed: "3 of 3", lost: 1, too_new: 2)
    expect run_command(command) == CommandResult { stdout: summary }
    expect rows("repairs") == ["0 0 0 y 1 0 - 0@a - -", "1 1 1 z 1 - - - - unrecorded"]
  })
}

test "a repeated line is one copy, reported where it first came with its latest time"
    with scenarios {
  with_empty_disk(() => {
    write_cluster(
      ["x 2 1 OLD a b"],
      [
        listed("a", "T08:00:00Z", ["x 1 0 OLDER", "x 1 1 OLDER", "x 1 0 OLD", "x 2 0 OLD"]),
        listed("b", "T08:00:00Z", [
          "x 1 0 OLDER", "x 2 1 OLD", "y 1 0 T07:59:30Z", "y 1 0 T07:59:30Z",
        ]),
      ],
    )
    summary =
      summary_of(queued: "0 of 1", oldest: "08:00", listed: "2 of 2", abandoned: 3, held_back: 1)
    expect run_command(command) == CommandResult { stdout: summary }
    expect rows("abandoned") == [
      "a x 1 0 2027-01-01T00:00:00.000Z superseded",
      "a x 1 1 2026-12-31T00:00:00.000Z superseded",
      "b x 1 0 2026-12-31T00:00:00.000Z superseded",
    ]
  })
}

test "a repeated line counts once on both sides of the uncataloged share" with scenarios {
  with_empty_disk(() => {
    write_cluster(
      ["x 1 1 OLD a b", "y 1 1 OLD a b"],
      [
        listed("a", "T08:00:00Z", ["x 1 0 OLD", "y 1 0 OLD", "z 1 0 OLD", "z 1 0 OLD"]),
        listed("b", "T08:00:00Z", ["x 1 1 OLD", "y 1 1 OLD"]),
      ],
    )
    summary = summary_of(queued: "0 of 2", oldest: "08:00", listed: "2 of 2", abandoned: 1)
    expect run_command(command) == CommandResult { stdout: summary }
    expect rows("abandoned") == ["a z 1 0 2027-01-01T00:00:00.000Z uncataloged"]
    expect refusal("--max-uncataloged 19").contains(" 1 of the 5 ")
  })
}
