// Copies that were moved or placed at about the time of a listing.
import server/scenarios
import ./support/clusters { cut_short, holder, listed, write_cluster }
import ./support/machine { printed_summary, rows, summary_of, with_empty_disk }

test "a moved fragment isn't counted in the rack that it left" with scenarios {
  with_empty_disk(() => {
    write_cluster(
      ["x 1 2 OLD b@T08:00:00Z b c"],
      [
        listed("a", "T07:00:00Z", ["x 1 0 OLD"]),
        listed("b", "T09:00:00Z", ["x 1 0 T08:00:00Z", "x 1 1 OLD"]),
        listed("c", "T09:00:00Z", ["x 1 2 OLD"]),
        listed("d", "T09:00:00Z", []),
      ],
    )
    summary = printed_summary()
    expect rows("repairs") == ["0 1 1 x 1 - 0@a - - -"] and rows("abandoned").is_empty()
    expect summary == summary_of(queued: "1 of 1", unknown: 1)
  })
}

test "a move to an empty rack queues nothing" with scenarios {
  with_empty_disk(() => {
    write_cluster(
      ["x 1 2 OLD d@T08:00:00Z b c"],
      [
        listed("a", "T07:00:00Z", ["x 1 0 OLD"]),
        listed("b", "T09:00:00Z", ["x 1 1 OLD"]),
        listed("c", "T09:00:00Z", ["x 1 2 OLD"]),
        listed("d", "T09:00:00Z", ["x 1 0 T08:00:00Z"]),
      ],
    )
    summary = printed_summary()
    expect rows("repairs").is_empty() and rows("abandoned").is_empty()
    expect summary == summary_of(queued: "0 of 1", unknown: 1)
  })
}

test "a copy counts if its listing began more than the skew after the move" with scenarios {
  with_empty_disk(() => {
    write_cluster(
      ["x 1 2 OLD b@T08:00:00Z b c", "y 1 2 OLD b@T07:59:59Z b c"],
      [
        listed("a", "T08:01:00Z", ["x 1 0 OLD", "y 1 0 OLD"]),
        listed("b", "T09:00:00Z", [
          "x 1 0 T08:00:00Z", "x 1 1 OLD", "y 1 0 T07:59:59Z", "y 1 1 OLD",
        ]),
        listed("c", "T09:00:00Z", ["x 1 2 OLD", "y 1 2 OLD"]),
        listed("d", "T09:00:00Z", []),
      ],
    )
    summary = printed_summary()
    expect rows("repairs") == ["0 1 1 x 1 - 0@a - - -"] and rows("abandoned").is_empty()
    expect summary == summary_of(queued: "1 of 2", unknown: 1, oldest: "08:01")
  })
}

test "a possibly moved copy isn't lost, and gets nothing removed" with scenarios {
  with_empty_disk(() => {
    write_cluster(
      ["x 2 2 OLD d@T08:00:00Z b c"],
      [
        listed("a", "T07:00:00Z", ["x 2 0 OLD"]),
        listed("b", "T09:00:00Z", ["x 1 1 OLDER", "x 2 1 OLD"]),
        listed("c", "T09:00:00Z", []),
        listed("d", "T09:00:00Z", []),
      ],
    )
    summary = printed_summary()
    expect rows("abandoned").is_empty()
    expect rows("repairs") == ["-1 0 -1 x 2 2 0@a 0@d,2@c - -"]
    expect summary
      == summary_of(queued: "1 of 1", unknown: 1, unconfirmed: 1, lost: 1, held_back: 1)
  })
}

test "a copy counts if the catalog still names it, or only another fragment moved" with scenarios {
  with_empty_disk(() => {
    write_cluster(
      ["x 1 2 OLD a,b@T08:00:00Z b c", "y 1 2 OLD b b d@T08:00:00Z"],
      [
        listed("a", "T07:00:00Z", ["x 1 0 OLD", "y 1 0 OLD"]),
        listed("b", "T09:00:00Z", ["x 1 0 T08:00:00Z", "x 1 1 OLD", "y 1 0 OLD", "y 1 1 OLD"]),
        listed("c", "T09:00:00Z", ["x 1 2 OLD"]),
        listed("d", "T09:00:00Z", ["y 1 2 T08:00:00Z"]),
      ],
    )
    summary = printed_summary()
    expect rows("repairs").is_empty() and rows("abandoned").is_empty()
    expect summary == summary_of(queued: "0 of 2", unknown: 0)
  })
}

test "a move is judged by when the listing began, even if it stopped early" with scenarios {
  with_empty_disk(() => {
    write_cluster(
      ["x 1 2 OLD b@T08:00:00Z b c", "y 1 2 OLD b@T08:00:00Z b c"],
      [
        cut_short("a", "T07:00:00Z", ["x 1 0 OLD"]),
        listed("b", "T09:00:00Z", [
          "x 1 0 T08:00:00Z", "x 1 1 OLD", "y 1 0 T08:00:00Z", "y 1 1 OLD",
        ]),
        listed("c", "T09:00:00Z", ["x 1 2 OLD", "y 1 2 OLD"]),
        cut_short("d", "T09:00:00Z", ["y 1 0 OLD"]),
      ],
    )
    summary = printed_summary()
    expect rows("repairs") == ["0 1 1 x 1 - 0@a - - -"] and rows("abandoned").is_empty()
    answers = "2 of 4\n  stopped early: a\n  stopped early: d"
    expect summary == summary_of(queued: "1 of 2", unknown: 1, listed: answers)
  })
}

test "possibly moved copies come once each, after their fragment's other unknown copies"
    with scenarios {
  with_empty_disk(() => {
    // With no @TIME, WRITTEN is when each copy was placed. Node d is silent.
    write_cluster(
      ["x 1 1 T08:00:00Z d d"],
      [
        listed("a", "T07:00:00Z", ["x 1 1 OLD", "x 1 0 OLD", "x 1 0 OLD"]),
        listed("b", "T07:00:00Z", ["x 1 0 OLD"]),
        listed("c", "T07:00:00Z", []),
        cut_short("d", "T07:00:00Z", []),
      ],
    )
    summary = printed_summary()
    expect rows("repairs") == ["-1 2 -1 x 1 - 0@d,0@a,0@b,1@d,1@a - - -"]
    expect summary.contains("copies unknown: 5\n")
  })
}

test "a copy is too new for its listing if it was placed within the skew of it" with scenarios {
  with_empty_disk(() => {
    write_cluster(
      ["x 1 2 OLD a1 b1 c1@T08:50:00Z", "y 1 2 OLD a1 b1 c1@T08:49:59Z"],
      [holder("a1 x0 y0"), holder("b1 x1 y1"), holder("c1")],
    )
    expect printed_summary("--skew 10m")
      == summary_of(queued: "1 of 2", oldest: "09:00", listed: "3 of 3", lost: 1, too_new: 1)
    expect rows("repairs") == ["0 0 0 y 1 2 - 2@c1 - -"] and rows("abandoned").is_empty()
  })
}
