// How --max-per-node cuts the plan down.
import server/scenarios { run_command }
import ./support/clusters { holder, write_cluster }
import ./support/machine { command, planned_rows, report_in, with_empty_disk }

// Objects x and y have both lost fragment 3, and y has lost 2 as well.
fn write_two_losses() {
  write_cluster(
    ["x 1 3 OLD a1 b1 c1 d1", "y 1 2 OLD a1 b1 c1 d1"],
    [holder("a1 x0 y0"), holder("b1 x1 y1"), holder("c1 x2"), holder("d1")],
  )
}

test "a node's steps go to the most endangered objects, up to the limit" with scenarios {
  with_empty_disk(() => {
    write_cluster(
      ["x 1 1 OLD a1 b1 c1", "y 1 2 OLD a1 b1 c1"],
      [holder("a1 x0 y0"), holder("b1 x1 y1"), holder("c1")],
    )
    expect planned_rows(rebuilds: 1, left_lost: 1, limit: 1, put_off: 1)
      == ["y 1 2 rebuild 0@a1,1@b1 c1 1"]
    expect planned_rows(rebuilds: 2, limit: 2)
      == ["y 1 2 rebuild 0@a1,1@b1 c1 1", "x 1 2 rebuild 0@a1 c1 2"]
  })
}

test "a step that's put off isn't sent to another node" with scenarios {
  with_empty_disk(() => {
    write_cluster(
      ["x 1 2 OLD a1 b1 c1", "y 1 1 OLD a1 b1 c1", "z 1 2 OLD a1 b1 c1"],
      [holder("a1 x0 y0 z0"), holder("b1 x1 y1 z1"), holder("c1"), holder("c2")],
    )
    expect planned_rows(rebuilds: 2, left_lost: 1, left_under: 1, limit: 1, put_off: 1)
      == ["x 1 2 rebuild 0@a1,1@b1 c1 1", "y 1 2 rebuild 0@a1 c2 2"]
  })
}

test "rebuilds and copies count alike toward the limit" with scenarios {
  with_empty_disk(() => {
    write_cluster(
      ["x 1 2 OLD a1 a2 b1", "y 1 2 OLD a1 a2 b1", "z 1 2 OLD a1 b1 c1"],
      [holder("a1 x0 y0 z0"), holder("a2 x1 y1"), holder("b1 x2 y2 z1"), holder("c1")],
    )
    expect planned_rows(rebuilds: 1, copies: 1, left_under: 1, limit: 2, put_off: 1)
      == ["z 1 2 rebuild 0@a1,1@b1 c1 1", "x 1 0 copy 0@a1 c1 1"]
  })
}

test "each of an object's steps that's put off is counted" with scenarios {
  with_empty_disk(() => {
    write_cluster(
      ["x 1 2 OLD a1 a2", "y 1 2 OLD a1 a2"],
      [holder("a1 x0 y0"), holder("a2 x1 y1"), holder("b1"), holder("c1")],
    )
    expect planned_rows(copies: 2, left_under: 1, limit: 1, put_off: 2)
      == ["x 1 0 copy 0@a1 b1 0", "x 1 1 copy 1@a2 c1 1"]
  })
}

test "a step stays even if it doesn't finish its object's repair" with scenarios {
  with_empty_disk(() => {
    write_two_losses()
    expect planned_rows(rebuilds: 2, left_lost: 1, left_under: 2, target: 2, limit: 1, put_off: 1)
      == ["x 1 3 rebuild 0@a1,1@b1,2@c1 d1 1", "y 1 2 rebuild 0@a1,1@b1 c1 1"]
  })
}

test "a step that stays after one that's put off only promises what it gives" with scenarios {
  with_empty_disk(() => {
    write_cluster(
      ["x 1 1 OLD a1 b1 c1 d1", "y 1 3 OLD a1 b1 c1 d1"],
      [holder("a1 x0 y0"), holder("b1 x1 y1"), holder("c1"), holder("d1 y3")],
    )
    first = "y 1 2 rebuild 0@a1,1@b1,3@d1 c1 1"
    expect planned_rows(rebuilds: 3, left_under: 1, target: 3)
      == [first, "x 1 2 rebuild 0@a1 c1 2", "x 1 3 rebuild 0@a1 d1 3"]
    expect planned_rows(rebuilds: 2, left_lost: 1, left_under: 2, target: 3, limit: 1, put_off: 1)
      == [first, "x 1 3 rebuild 0@a1 d1 2"]
  })
}

test "the steps put off are reported even if nothing is queued" with scenarios {
  with_empty_disk(() => {
    write_cluster(["x 1 1 OLD a1 b1"], [holder("a1 x0"), holder("b1 x1")])
    expect planned_rows(limit: each(1, Int.max_value())).is_empty()
  })
}

test "a bad limit, or one with no plan, is named, and leaves the last report" with scenarios {
  with_empty_disk(() => {
    write_two_losses()
    expect run_command("{command} --target 2 --plan --max-per-node 1").exit_code == 0
    before = report_in("out")
    bad_limits = ["0", "-1", "1.5", "1e3", "many", ""].map(value => "--plan --max-per-node {value}")
    for options in bad_limits + ["--max-per-node 1", "--plan --max-per-node="] {
      result = run_command("{command} {options}")
      expect (result.exit_code, result.stdout) == (2, "")
      expect result.stderr.contains("--max-per-node") and report_in("out") == before
    }
  })
}
