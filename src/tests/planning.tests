// The steps that --plan chooses, and when plan.tsv is removed.
import server/scenarios { run_command }
import ./support/clusters { cut_short, holder, listed, silent, write_cluster, write_fields }
import ./support/machine { command, planned_rows, refusal, report_in, with_empty_disk }

// Object x has a copy that's too new and one that's possibly moved, y may be overwritten, and z is
// on every node.
fn write_unsettled_cluster() {
  write_cluster(
    ["x 1 2 OLD b1@T09:00:00Z c1 d1", "y 1 1 OLD a1 -", "z 1 2 OLD a1 b1 c1 d1 -"],
    [
      holder("a1 x0 y0 z0"),
      listed("b1", "T09:00:00Z", ["y 2 0 T09:00:00Z", "z 1 1 OLD"]),
      holder("c1 x1 z2"),
      holder("d1 z3"),
    ],
  )
}

test "a plan is in the queue's order, and has nothing for what's beyond repair" with scenarios {
  with_empty_disk(() => {
    write_cluster(
      ["x 1 2 OLD a1 b1 d1", "y 1 2 OLD a1 a2 b1", "z 1 2 OLD a1 b1 c1"],
      [holder("a1 x0 y0 z0"), holder("a2 y1"), holder("b1 x1 y2"), holder("c1"), silent("d1")],
    )
    expect planned_rows(rebuilds: 1, copies: 1, left_lost: 2, left_under: 1)
      == ["y 1 0 copy 0@a1 c1 1", "x 1 2 rebuild 0@a1,1@b1 c1 1"]
  })
}

test "steps are spread over the nodes in the catalog's order" with scenarios {
  with_empty_disk(() => {
    write_cluster(
      ["x 1 2 OLD a2,a1 b1 c1 d1", "y 1 2 OLD a1 b1 c1 d1"],
      [
        holder("a1 x0"),
        holder("a2 x0"),
        holder("b1 x1 y1"),
        holder("c1"),
        holder("c2"),
        holder("d1 x3 y3"),
      ],
    )
    expect planned_rows(rebuilds: 3) == [
      "y 1 0 rebuild 1@b1,3@d1 a1 1",
      "y 1 2 rebuild 1@b1,3@d1 c2 2",
      "x 1 2 rebuild 0@a1,1@b1 c1 2",
    ]
  })
}

test "a node is no destination if its listing stops later on, or is set aside" with scenarios {
  with_empty_disk(() => {
    write_cluster(
      ["x 1 2 OLD a1 b1 c1 d1", "y 1 3 OLD a1 b1 c1 d1"],
      [
        holder("a1 x0 y0"),
        holder("b1 x1 y1"),
        holder("c1 x2 y2"),
        silent("d1"),
        holder("d2"),
        cut_short("e1", "T09:00:00Z", ["z 1 0 T09:00:00Z"]),
        listed("f1", "2027-01-06T09:00:00Z", []),
        holder("g1"),
      ],
    )
    expect planned_rows(rebuilds: 1) == ["y 1 3 rebuild 0@a1,1@b1,2@c1 g1 1"]
  })
}

test "copies are only kept up to the last that raised survives" with scenarios {
  with_empty_disk(() => {
    write_cluster(
      ["w 1 4 OLD a1 b1 c1 d1", "x 1 2 OLD a1 b1 c1", "y 1 3 OLD a1 a2 a3 b1"],
      [
        holder("a1 w0 x0 y0"),
        holder("a2 y1"),
        holder("a3 y2"),
        holder("b1 w1 x1 y3"),
        holder("c1 w2 x2"),
        holder("d1 w3"),
      ],
    )
    expect planned_rows(copies: 4, left_under: 2, target: 2) == [
      "y 1 0 copy 0@a1 c1 0",
      "y 1 1 copy 1@a2 d1 1",
      "x 1 0 copy 0@a1 d1 1",
      "x 1 1 copy 1@b1 a2 2",
    ]
  })
}

test "the first copy is from the rack with the most confined fragments" with scenarios {
  with_empty_disk(() => {
    write_cluster(
      ["x 1 4 OLD c1 b1 b2 a1 a2 a3"],
      [
        holder("a1 x3"),
        holder("a2 x4"),
        holder("a3 x5"),
        holder("b1 x1"),
        holder("b2 x2"),
        holder("b3"),
        holder("c1 x0"),
        holder("c2"),
      ],
    )
    expect planned_rows(copies: 1) == ["x 1 3 copy 3@a1 c2 1"]
  })
}

test "a step reads a copy that's too new, and keeps away from a possibly moved one" with scenarios {
  with_empty_disk(() => {
    write_unsettled_cluster()
    expect planned_rows(rebuilds: 1, left_lost: 2, left_under: 1)
      == ["x 1 2 rebuild 0@b1,1@c1 d1 1"]
  })
}

test "a refused run leaves the plan, and a successful one without --plan removes it"
    with scenarios {
  with_empty_disk(() => {
    write_unsettled_cluster()
    expect run_command("{command} --plan").exit_code == 0
    (repairs, abandoned, some(_)) = report_in("out") else panic("there's no plan")

    write_fields("catalog", "catalog T09:00:00Z\n")
    expect refusal(each("", "--plan")).contains("unfinished")

    write_unsettled_cluster()
    expect run_command(command).exit_code == 0
    expect report_in("out") == (repairs, abandoned, none)
  })
}
