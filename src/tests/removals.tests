// What keeps copies off the abandoned list, including --max-uncataloged and --grace.
import server/scenarios { CommandResult, run_command }
import ./support/clusters { holder, listed, write_cluster, write_fields }
import ./support/machine {
  any_share, command, printed_summary, refusal, rows, summary_of, with_empty_disk, with_example,
}

test "an empty catalog doesn't get the cluster wiped" with scenarios {
  with_example(() => {
    expect run_command(command).exit_code == 0
    write_fields("catalog", "catalog T09:00:00Z\nend 0\n")
    expect refusal()
      == "reconcile: 13 of the 16 listed copies would be abandoned as uncataloged, "
        + "but --max-uncataloged allows 20%. Is this the right catalog?\n"
  })
}

test "every copy is only called uncataloged if the user allows it" with scenarios {
  with_empty_disk(() => {
    write_cluster([], [holder("a x0"), holder("b x1"), holder("c x2")])
    expect refusal(each("", "--max-uncataloged 99")).contains("--max-uncataloged")
    expect run_command("{command} {any_share}") == CommandResult {
      stdout: summary_of(queued: "0 of 0", oldest: "09:00", listed: "3 of 3", abandoned: 3),
    }
  })
}

test "exactly the share passes, and other unused copies count only in the total" with scenarios {
  with_empty_disk(() => {
    write_cluster(
      ["x 2 1 OLD a b"],
      [
        listed("a", "T09:00:00Z", ["gone 1 0 OLD", "x 2 0 OLD"]),
        listed("b", "T09:00:00Z", ["upload 1 0 T09:00:00Z", "x 2 1 OLD"]),
        listed("c", "T09:00:00Z", ["x 1 0 OLDER"]),
      ],
    )
    expect run_command(command) == CommandResult {
      stdout: summary_of(
        queued: "0 of 1",
        oldest: "09:00",
        listed: "3 of 3",
        abandoned: 2,
        held_back: 1,
      ),
    }

    expect rows("abandoned") == [
      "a gone 1 0 2027-01-01T00:00:00.000Z uncataloged",
      "c x 1 0 2026-12-31T00:00:00.000Z superseded",
    ]
    expect refusal("--max-uncataloged 19").contains(" 1 of the 5 ")
  })
}

test "a copy that readers can't find doesn't get the last good generation removed" with scenarios {
  with_empty_disk(() => {
    write_cluster(
      ["x 2 2 OLD a -"],
      [
        listed("a", "T08:00:00Z", ["x 1 0 OLDER", "x 2 0 OLD"]),
        listed("b", "T08:00:00Z", ["x 1 1 OLDER", "x 2 1 OLD"]),
      ],
    )
    summary = summary_of(queued: "1 of 1", oldest: "08:00", listed: "2 of 2", held_back: 2)
    expect run_command(command) == CommandResult { stdout: summary }
    expect rows("abandoned").is_empty() and rows("repairs") == ["0 0 0 x 2 - - - - unrecorded"]
  })
}

test "a copy on a node that's named for another fragment gets nothing removed" with scenarios {
  with_empty_disk(() => {
    write_cluster(
      ["x 2 2 OLD a b c", "y 2 2 OLD a b c"],
      [
        listed("a", "T08:00:00Z", ["x 1 0 OLDER", "x 2 0 OLD", "y 1 0 OLDER", "y 2 0 OLD"]),
        listed("b", "T08:00:00Z", ["x 3 1 OLD", "y 2 1 OLD"]),
        listed("c", "T08:00:00Z", ["x 2 1 OLD", "y 2 1 OLD"]),
      ],
    )
    summary = summary_of(
      queued: "2 of 2",
      oldest: "08:00",
      listed: "3 of 3",
      lost: 2,
      abandoned: 1,
      held_back: 2,
    )
    expect run_command(command) == CommandResult { stdout: summary }
    expect rows("abandoned") == ["a y 1 0 2026-12-31T00:00:00.000Z superseded"]
  })
}

test "the grace and the skew add up, and an index that the object lacks is kept" with scenarios {
  with_empty_disk(() => {
    write_cluster(
      ["x 3 1 T08:40:00Z a1 b1"],
      [
        listed("a1", "T09:00:00Z", ["x 1 0 T08:29:59Z", "x 2 0 T08:30:00Z", "x 3 0 T08:40:00Z"]),
        listed("b1", "T09:00:00Z", ["x 3 1 T08:40:00Z", "x 3 2 T08:40:00Z"]),
      ],
    )
    expect printed_summary("--grace 25m --skew 5m")
      == summary_of(queued: "0 of 1", oldest: "09:00", listed: "2 of 2", abandoned: 1, held_back: 2)
    expect rows("abandoned") == ["a1 x 1 0 2027-01-07T08:29:59.000Z superseded"]
    expect rows("repairs").is_empty()
  })
}
