// The example and the command line. The whole command's other tests are in tests/, by subject.
import server/scenarios { CommandResult, run_command }
import ./tests/support/clusters { cut_short, holder, listed, silent, write_cluster, write_fields }
import ./tests/support/history { History, history_options, random_history }
import ./tests/support/machine {
  any_share, command, plan_options, printed_summary, refusal, report_in, rows, summary_of,
  with_empty_disk, with_example,
}
import ./tests/support/model { World, random_world, roomy_world }
import ./tests/support/uploads { random_uploads, uploads_options }

test "the example" with scenarios {
  with_example(() => {
    expect run_command(command).exit_code == 0
    expect rows("repairs") == [
      "-1 -1 -1 thesis.pdf 3 1,2 - 1@b1,2@c1 - -",
      "0 0 1 crowded.zip 1 - - - - -",
      "0 1 0 cat.jpg 1 - 2@d1 - - -",
    ]
    expect rows("abandoned") == [
      "a1 budget.xls 1 0 2027-01-02T08:00:00.000Z superseded",
      "a2 deleted.tmp 1 0 2027-01-02T08:00:00.000Z uncataloged",
    ]
  })
}

test "the summary of the example" with scenarios {
  with_example(() => {
    summary = """
      dump began: 2027-01-07T09:00:00.000Z
      oldest listing began: 2027-01-07T08:30:00.000Z
      nodes fully listed: 4 of 5
        silent: d1
      objects queued: 3 of 5
        beyond repair: 1
        rebuildable only if unknown copies exist: 0
      fragments lost: 2
      copies unknown: 1
      copies too new for their listing: 1
      copies abandoned: 2
      copies unused, but not safe to remove: 2
      """
    expect run_command(command) == CommandResult { stdout: summary + "\n" }
  })
}

test "the options" with scenarios {
  with_example(() => {
    expect run_command("{command} --target 2").exit_code == 0
    expect rows("repairs").last() == "1 1 1 fresh.log 1 - - - 0@a2 -"

    expect run_command("{command} --grace 200h").exit_code == 0
    expect rows("abandoned").is_empty()

    expect run_command("{command} --grace 0s --skew 0s").exit_code == 0
    expect rows("abandoned").size == 2

    expect run_command("{command} --grace=-1h").exit_code == 2
    expect run_command("{command} --skew=-1s").exit_code == 2
    expect run_command("{command} --target=-1").exit_code == 2
    expect run_command("{command} --window=-1s").exit_code == 2
    expect run_command("{command} --window soon").exit_code == 2
    for share in ["-1", "101", "20.5", "20%", ""] {
      expect run_command("{command} --max-uncataloged={share}").exit_code == 2
    }
  })
}

fn expect_as_modeled(given: World) {
  given.write()
  world = given.believed()
  if world.refusal() is some(message) {
    expect refusal(world.options()).contains(message)
    expect refusal("{world.options()} --plan").contains(message)
    return
  }

  (summary, repairs, abandoned) = (world.summary(), world.repairs(), world.abandoned())
  expect run_command("{command} {world.options()}") == CommandResult { stdout: summary }
  expect report_in("out") == (repairs, abandoned, none)

  limits: List<Int?> = [none, 1, 2]
  for limit in limits {
    (plan, totals) = world.plan(limit)
    expect run_command("{command} {world.options()} {plan_options(limit)}")
      == CommandResult { stdout: summary + totals }
    expect report_in("out") == (repairs, abandoned, plan)
  }
}

test "the files and the summary match the model's" (seed: u64) with scenarios {
  world = random_world(seed)
  with_empty_disk(() => {
    expect_as_modeled(World { ..world, max_uncataloged: 100, window: 60 })  // All is believed.
    expect_as_modeled(World { ..world, max_uncataloged: 100 })
    expect_as_modeled(world)
  })
}

test "the plan matches the model's where there's room for many steps" (seed: u64) with scenarios {
  with_empty_disk(() => expect_as_modeled(roomy_world(seed)))
}

test "a moved fragment isn't counted in the rack that it left" with scenarios {
  with_empty_disk(() => {
    write_cluster(
      ["x 1 2 OLD b@T08:00:00Z b c"],
      [
        listed("a", "T07:00:00Z", ["x 1 0 OLD"]),
        listed("b", "T09:00:00Z", ["x 1 0 T08:00:00Z", "x 1 1 OLD"]),
        listed("c", "T09:00:00Z", ["x 1 2 OLD"]),
        listed("d", "T09:00:00Z", []),
      ],
    )
    summary = printed_summary()
    expect rows("repairs") == ["0 1 1 x 1 - 0@a - - -"] and rows("abandoned").is_empty()
    expect summary == summary_of(queued: "1 of 1", unknown: 1)
  })
}

test "a move to an empty rack queues nothing" with scenarios {
  with_empty_disk(() => {
    write_cluster(
      ["x 1 2 OLD d@T08:00:00Z b c"],
      [
        listed("a", "T07:00:00Z", ["x 1 0 OLD"]),
        listed("b", "T09:00:00Z", ["x 1 1 OLD"]),
        listed("c", "T09:00:00Z", ["x 1 2 OLD"]),
        listed("d", "T09:00:00Z", ["x 1 0 T08:00:00Z"]),
      ],
    )
    summary = printed_summary()
    expect rows("repairs").is_empty() and rows("abandoned").is_empty()
    expect summary == summary_of(queued: "0 of 1", unknown: 1)
  })
}

test "a copy counts if its listing began more than the skew after the move" with scenarios {
  with_empty_disk(() => {
    write_cluster(
      ["x 1 2 OLD b@T08:00:00Z b c", "y 1 2 OLD b@T07:59:59Z b c"],
      [
        listed("a", "T08:01:00Z", ["x 1 0 OLD", "y 1 0 OLD"]),
        listed("b", "T09:00:00Z", [
          "x 1 0 T08:00:00Z", "x 1 1 OLD", "y 1 0 T07:59:59Z", "y 1 1 OLD",
        ]),
        listed("c", "T09:00:00Z", ["x 1 2 OLD", "y 1 2 OLD"]),
        listed("d", "T09:00:00Z", []),
      ],
    )
    summary = printed_summary()
    expect rows("repairs") == ["0 1 1 x 1 - 0@a - - -"] and rows("abandoned").is_empty()
    expect summary == summary_of(queued: "1 of 2", unknown: 1, oldest: "08:01")
  })
}

test "a possibly moved copy isn't lost, and gets nothing removed" with scenarios {
  with_empty_disk(() => {
    write_cluster(
      ["x 2 2 OLD d@T08:00:00Z b c"],
      [
        listed("a", "T07:00:00Z", ["x 2 0 OLD"]),
        listed("b", "T09:00:00Z", ["x 1 1 OLDER", "x 2 1 OLD"]),
        listed("c", "T09:00:00Z", []),
        listed("d", "T09:00:00Z", []),
      ],
    )
    summary = printed_summary()
    expect rows("abandoned").is_empty()
    expect rows("repairs") == ["-1 0 -1 x 2 2 0@a 0@d,2@c - -"]
    expect summary
      == summary_of(queued: "1 of 1", unknown: 1, unconfirmed: 1, lost: 1, held_back: 1)
  })
}

test "a copy counts if the catalog still names it, or only another fragment moved" with scenarios {
  with_empty_disk(() => {
    write_cluster(
      ["x 1 2 OLD a,b@T08:00:00Z b c", "y 1 2 OLD b b d@T08:00:00Z"],
      [
        listed("a", "T07:00:00Z", ["x 1 0 OLD", "y 1 0 OLD"]),
        listed("b", "T09:00:00Z", ["x 1 0 T08:00:00Z", "x 1 1 OLD", "y 1 0 OLD", "y 1 1 OLD"]),
        listed("c", "T09:00:00Z", ["x 1 2 OLD"]),
        listed("d", "T09:00:00Z", ["y 1 2 T08:00:00Z"]),
      ],
    )
    summary = printed_summary()
    expect rows("repairs").is_empty() and rows("abandoned").is_empty()
    expect summary == summary_of(queued: "0 of 2", unknown: 0)
  })
}

test "a move is judged by when the listing began, even if it stopped early" with scenarios {
  with_empty_disk(() => {
    write_cluster(
      ["x 1 2 OLD b@T08:00:00Z b c", "y 1 2 OLD b@T08:00:00Z b c"],
      [
        cut_short("a", "T07:00:00Z", ["x 1 0 OLD"]),
        listed("b", "T09:00:00Z", [
          "x 1 0 T08:00:00Z", "x 1 1 OLD", "y 1 0 T08:00:00Z", "y 1 1 OLD",
        ]),
        listed("c", "T09:00:00Z", ["x 1 2 OLD", "y 1 2 OLD"]),
        cut_short("d", "T09:00:00Z", ["y 1 0 OLD"]),
      ],
    )
    summary = printed_summary()
    expect rows("repairs") == ["0 1 1 x 1 - 0@a - - -"] and rows("abandoned").is_empty()
    answers = "2 of 4\n  stopped early: a\n  stopped early: d"
    expect summary == summary_of(queued: "1 of 2", unknown: 1, listed: answers)
  })
}

fn run_history(history: History, target: Int, options: Str = "") {
  history.write()
  expect run_command("{command} {history_options} --target {target} {options}").exit_code == 0
}

// Returns the fields of an output file's row for an object.
fn row_of(file: Str, object: Str) -> List<Text>? {
  row = try rows(file).first_where(each => each.contains(" {object} "))
  row.words().map(word => "{word}")
}

test "while fragments move, no object looks safer than it really is" (seed: u64) with scenarios {
  history = random_history(seed, has_faults: true)
  with_empty_disk(() => {
    run_history(history, target: 9)  // This queues every object.
    for object in history.objects {
      row = row_of("repairs", object.name) else panic("{object.name} isn't queued")
      (some(survives), some(at_best)) = (row[0].to_int(), row[1].to_int()) else panic("no rank")
      expect survives <= history.survives(object) <= at_best
    }
  })
}

test "while fragments move, each step can really be done, and does what it says" (seed: u64)
    with scenarios {
  history = random_history(seed, has_faults: true)
  options = each("--plan", "--plan --max-per-node 1", "--plan --max-per-node 3")
  with_empty_disk(() => {
    run_history(history, target: 3, options: options)
    for object in history.objects {
      var repaired = copy object
      for row in rows("plan").filter(row => row.starts_with("{object.name} ")) {
        [_, "2", index, action, from, to, survives_after] = row.words().list() else panic("no step")
        var read = Set<Int>()
        for source in from.split(',') {
          (fragment, some(node)) = source.cut('@') else panic("no source")
          expect object.is_on(number_in(fragment), number_in(node))
          read.add(number_in(fragment))
        }

        expect if action == "copy" {
          read.keys() == [number_in(index)]
        } else {
          read.size == object.needed
        }

        expect history.is_fully_listed(number_in(to))
        expect not repaired.has_any_on(number_in(to))
        repaired.add_copy(number_in(index), number_in(to))
        expect history.survives(repaired) >= number_in(survives_after)
      }
    }
  })
}

// Reads a number, or a node's name such as "n3".
fn number_in(field: Str) -> Int {
  field.trim_prefix("n").to_int() else panic("{field} isn't a number")
}

test "while fragments move, all is kept of an object that can't be rebuilt" (seed: u64)
    with scenarios {
  history = random_history(seed, has_faults: true)
  with_empty_disk(() => {
    run_history(history, target: 1)
    for object in history.objects {
      if history.survives(object) < 0 { expect row_of("abandoned", object.name) is none }
    }
  })
}

test "moves alone queue just the objects that are really under the target" (seed: u64)
    with scenarios {
  history = random_history(seed, has_faults: false)
  target = each(0, 1, 2)
  with_empty_disk(() => {
    run_history(history, target)
    for object in history.objects {
      survives = history.survives(object)
      expect row_of("repairs", object.name)?.first()?.to_int()
        == if survives < target { survives } else { none }
    }
  })
}

test "while writes go on, nothing that will be needed is abandoned, and nothing looks lost" (
  seed: u64,
) with scenarios {
  uploads = random_uploads(seed)
  with_empty_disk(() => {
    uploads.write()
    result = run_command("{command} {uploads_options} {any_share}")
    expect result.exit_code == 0 and result.stdout.contains("fragments lost: 0\n")
    for row in rows("abandoned") {
      [_, some(object), some(generation), ..] =
        row.words().map(word => word.to_int()) else panic("no object")

      expect not uploads.will_be_needed(object, generation)
    }
  })
}

test "possibly moved copies come once each, after their fragment's other unknown copies"
    with scenarios {
  with_empty_disk(() => {
    // With no @TIME, WRITTEN is when each copy was placed. Node d is silent.
    write_cluster(
      ["x 1 1 T08:00:00Z d d"],
      [
        listed("a", "T07:00:00Z", ["x 1 1 OLD", "x 1 0 OLD", "x 1 0 OLD"]),
        listed("b", "T07:00:00Z", ["x 1 0 OLD"]),
        listed("c", "T07:00:00Z", []),
        cut_short("d", "T07:00:00Z", []),
      ],
    )
    summary = printed_summary()
    expect rows("repairs") == ["-1 2 -1 x 1 - 0@d,0@a,0@b,1@d,1@a - - -"]
    expect summary.contains("copies unknown: 5\n")
  })
}

test "a node that's named twice for a fragment is reported once, and counts once" with scenarios {
  with_empty_disk(() => {
    write_cluster(
      ["x 1 2 OLD a,a d,d", "y 1 1 OLD b,b@T08:00:00Z"],
      [
        listed("a", "T07:00:00Z", ["x 1 0 OLD"]),
        listed("b", "T07:00:00Z", []),
        listed("c", "T07:00:00Z", []),
        silent("d"),
      ],
    )
    write_fields("in/d.list", "listing d ")
    summary = printed_summary()
    expect rows("repairs") == ["-1 0 -1 x 1 - 1@d - - -", "0 0 0 y 1 - - - 0@b -"]
    expect summary.contains("copies unknown: 1\ncopies too new for their listing: 1\n")
  })
}

test "an empty catalog doesn't get the cluster wiped" with scenarios {
  with_example(() => {
    expect run_command(command).exit_code == 0
    write_fields("catalog", "catalog T09:00:00Z\nend 0\n")
    expect refusal()
      == "reconcile: 13 of the 16 listed copies would be abandoned as uncataloged, "
        + "but --max-uncataloged allows 20%. Is this the right catalog?\n"
  })
}

test "every copy is only called uncataloged if the user allows it" with scenarios {
  with_empty_disk(() => {
    write_cluster([], [holder("a x0"), holder("b x1"), holder("c x2")])
    expect refusal(each("", "--max-uncataloged 99")).contains("--max-uncataloged")
    expect run_command("{command} {any_share}") == CommandResult {
      stdout: summary_of(queued: "0 of 0", oldest: "09:00", listed: "3 of 3", abandoned: 3),
    }
  })
}

test "exactly the share passes, and other unused copies count only in the total" with scenarios {
  with_empty_disk(() => {
    write_cluster(
      ["x 2 1 OLD a b"],
      [
        listed("a", "T09:00:00Z", ["gone 1 0 OLD", "x 2 0 OLD"]),
        listed("b", "T09:00:00Z", ["upload 1 0 T09:00:00Z", "x 2 1 OLD"]),
        listed("c", "T09:00:00Z", ["x 1 0 OLDER"]),
      ],
    )
    expect run_command(command) == CommandResult {
      stdout: summary_of(
        queued: "0 of 1",
        oldest: "09:00",
        listed: "3 of 3",
        abandoned: 2,
        held_back: 1,
      ),
    }

    expect rows("abandoned") == [
      "a gone 1 0 2027-01-01T00:00:00.000Z uncataloged",
      "c x 1 0 2026-12-31T00:00:00.000Z superseded",
    ]
    expect refusal("--max-uncataloged 19").contains(" 1 of the 5 ")
  })
}

test "a node's latest time decides, and a copy that readers can't find is queued" with scenarios {
  with_empty_disk(() => {
    write_cluster(
      [
        "w 1 2 OLD a@T09:00:00Z,a,a@T09:00:00Z b c",
        "x 1 2 OLD a,a@T21:00:00Z b c",
        "y 1 2 OLD a@T07:00:00Z,a b c",
        "z 1 2 OLD - b c",
      ],
      [
        listed("a", "T09:00:00Z", ["z 1 0 OLD"]),
        listed("b", "T09:00:00Z", ["w 1 1 OLD", "x 1 1 OLD", "y 1 1 OLD", "z 1 1 OLD"]),
        listed("c", "T09:00:00Z", ["w 1 2 OLD", "x 1 2 OLD", "y 1 2 OLD", "z 1 2 OLD"]),
      ],
    )
    summary = summary_of(queued: "2 of 4", oldest: "09:00", listed: "3 of 3", lost: 1, too_new: 2)
    expect run_command(command) == CommandResult { stdout: summary }
    expect rows("repairs") == ["0 0 0 y 1 0 - 0@a - -", "1 1 1 z 1 - - - - unrecorded"]
  })
}

// Runs the command with --plan, and checks that it prints what it would without, and these totals.
fn planned_rows(
  rebuilds: Int = 0,
  copies: Int = 0,
  left_lost: Int = 0,
  left_under: Int = 0,
  target: Int = 1,
  limit: Int? = none,
  put_off: Int = 0,
) -> List<Text> {
  summary = run_command("{command} --target {target}").stdout
  without = (rows("repairs"), rows("abandoned"))
  totals = """
    rebuilds planned: {rebuilds}
    copies planned: {copies}
    fragments left lost: {left_lost}
    objects left under the target: {left_under}

    """
  last_line = if limit is none { "" } else { "steps put off: {put_off}\n" }
  expect run_command("{command} --target {target} {plan_options(limit)}")
    == CommandResult { stdout: summary + totals + last_line }
  expect (rows("repairs"), rows("abandoned")) == without
  rows("plan")
}

test "a plan is in the queue's order, and has nothing for what's beyond repair" with scenarios {
  with_empty_disk(() => {
    write_cluster(
      ["x 1 2 OLD a1 b1 d1", "y 1 2 OLD a1 a2 b1", "z 1 2 OLD a1 b1 c1"],
      [holder("a1 x0 y0 z0"), holder("a2 y1"), holder("b1 x1 y2"), holder("c1"), silent("d1")],
    )
    expect planned_rows(rebuilds: 1, copies: 1, left_lost: 2, left_under: 1)
      == ["y 1 0 copy 0@a1 c1 1", "x 1 2 rebuild 0@a1,1@b1 c1 1"]
  })
}

test "steps are spread over the nodes in the catalog's order" with scenarios {
  with_empty_disk(() => {
    write_cluster(
      ["x 1 2 OLD a2,a1 b1 c1 d1", "y 1 2 OLD a1 b1 c1 d1"],
      [
        holder("a1 x0"),
        holder("a2 x0"),
        holder("b1 x1 y1"),
        holder("c1"),
        holder("c2"),
        holder("d1 x3 y3"),
      ],
    )
    expect planned_rows(rebuilds: 3) == [
      "y 1 0 rebuild 1@b1,3@d1 a1 1",
      "y 1 2 rebuild 1@b1,3@d1 c2 2",
      "x 1 2 rebuild 0@a1,1@b1 c1 2",
    ]
  })
}

test "a node is no destination if its listing stops later on, or is set aside" with scenarios {
  with_empty_disk(() => {
    write_cluster(
      ["x 1 2 OLD a1 b1 c1 d1", "y 1 3 OLD a1 b1 c1 d1"],
      [
        holder("a1 x0 y0"),
        holder("b1 x1 y1"),
        holder("c1 x2 y2"),
        silent("d1"),
        holder("d2"),
        cut_short("e1", "T09:00:00Z", ["z 1 0 T09:00:00Z"]),
        listed("f1", "2027-01-06T09:00:00Z", []),
        holder("g1"),
      ],
    )
    expect planned_rows(rebuilds: 1) == ["y 1 3 rebuild 0@a1,1@b1,2@c1 g1 1"]
  })
}

test "copies are only kept up to the last that raised survives" with scenarios {
  with_empty_disk(() => {
    write_cluster(
      ["w 1 4 OLD a1 b1 c1 d1", "x 1 2 OLD a1 b1 c1", "y 1 3 OLD a1 a2 a3 b1"],
      [
        holder("a1 w0 x0 y0"),
        holder("a2 y1"),
        holder("a3 y2"),
        holder("b1 w1 x1 y3"),
        holder("c1 w2 x2"),
        holder("d1 w3"),
      ],
    )
    expect planned_rows(copies: 4, left_under: 2, target: 2) == [
      "y 1 0 copy 0@a1 c1 0",
      "y 1 1 copy 1@a2 d1 1",
      "x 1 0 copy 0@a1 d1 1",
      "x 1 1 copy 1@b1 a2 2",
    ]
  })
}

test "the first copy is from the rack with the most confined fragments" with scenarios {
  with_empty_disk(() => {
    write_cluster(
      ["x 1 4 OLD c1 b1 b2 a1 a2 a3"],
      [
        holder("a1 x3"),
        holder("a2 x4"),
        holder("a3 x5"),
        holder("b1 x1"),
        holder("b2 x2"),
        holder("b3"),
        holder("c1 x0"),
        holder("c2"),
      ],
    )
    expect planned_rows(copies: 1) == ["x 1 3 copy 3@a1 c2 1"]
  })
}

// Object x has a copy that's too new and one that's possibly moved, y may be overwritten, and z is
// on every node.
fn write_unsettled_cluster() {
  write_cluster(
    ["x 1 2 OLD b1@T09:00:00Z c1 d1", "y 1 1 OLD a1 -", "z 1 2 OLD a1 b1 c1 d1 -"],
    [
      holder("a1 x0 y0 z0"),
      listed("b1", "T09:00:00Z", ["y 2 0 T09:00:00Z", "z 1 1 OLD"]),
      holder("c1 x1 z2"),
      holder("d1 z3"),
    ],
  )
}

test "a step reads a copy that's too new, and keeps away from a possibly moved one" with scenarios {
  with_empty_disk(() => {
    write_unsettled_cluster()
    expect planned_rows(rebuilds: 1, left_lost: 2, left_under: 1)
      == ["x 1 2 rebuild 0@b1,1@c1 d1 1"]
  })
}

test "a refused run leaves the plan, and a successful one without --plan removes it"
    with scenarios {
  with_empty_disk(() => {
    write_unsettled_cluster()
    expect run_command("{command} --plan").exit_code == 0
    (repairs, abandoned, some(_)) = report_in("out") else panic("there's no plan")

    write_fields("catalog", "catalog T09:00:00Z\n")
    expect refusal(each("", "--plan")).contains("unfinished")

    write_unsettled_cluster()
    expect run_command(command).exit_code == 0
    expect report_in("out") == (repairs, abandoned, none)
  })
}

test "a node's steps go to the most endangered objects, up to the limit" with scenarios {
  with_empty_disk(() => {
    write_cluster(
      ["x 1 1 OLD a1 b1 c1", "y 1 2 OLD a1 b1 c1"],
      [holder("a1 x0 y0"), holder("b1 x1 y1"), holder("c1")],
    )
    expect planned_rows(rebuilds: 1, left_lost: 1, limit: 1, put_off: 1)
      == ["y 1 2 rebuild 0@a1,1@b1 c1 1"]
    expect planned_rows(rebuilds: 2, limit: 2)
      == ["y 1 2 rebuild 0@a1,1@b1 c1 1", "x 1 2 rebuild 0@a1 c1 2"]
  })
}

test "a step that's put off isn't sent to another node" with scenarios {
  with_empty_disk(() => {
    write_cluster(
      ["x 1 2 OLD a1 b1 c1", "y 1 1 OLD a1 b1 c1", "z 1 2 OLD a1 b1 c1"],
      [holder("a1 x0 y0 z0"), holder("b1 x1 y1 z1"), holder("c1"), holder("c2")],
    )
    expect planned_rows(rebuilds: 2, left_lost: 1, left_under: 1, limit: 1, put_off: 1)
      == ["x 1 2 rebuild 0@a1,1@b1 c1 1", "y 1 2 rebuild 0@a1 c2 2"]
  })
}

test "rebuilds and copies count alike toward the limit" with scenarios {
  with_empty_disk(() => {
    write_cluster(
      ["x 1 2 OLD a1 a2 b1", "y 1 2 OLD a1 a2 b1", "z 1 2 OLD a1 b1 c1"],
      [holder("a1 x0 y0 z0"), holder("a2 x1 y1"), holder("b1 x2 y2 z1"), holder("c1")],
    )
    expect planned_rows(rebuilds: 1, copies: 1, left_under: 1, limit: 2, put_off: 1)
      == ["z 1 2 rebuild 0@a1,1@b1 c1 1", "x 1 0 copy 0@a1 c1 1"]
  })
}

test "each of an object's steps that's put off is counted" with scenarios {
  with_empty_disk(() => {
    write_cluster(
      ["x 1 2 OLD a1 a2", "y 1 2 OLD a1 a2"],
      [holder("a1 x0 y0"), holder("a2 x1 y1"), holder("b1"), holder("c1")],
    )
    expect planned_rows(copies: 2, left_under: 1, limit: 1, put_off: 2)
      == ["x 1 0 copy 0@a1 b1 0", "x 1 1 copy 1@a2 c1 1"]
  })
}

// Objects x and y have both lost fragment 3, and y has lost 2 as well.
fn write_two_losses() {
  write_cluster(
    ["x 1 3 OLD a1 b1 c1 d1", "y 1 2 OLD a1 b1 c1 d1"],
    [holder("a1 x0 y0"), holder("b1 x1 y1"), holder("c1 x2"), holder("d1")],
  )
}

test "a step stays even if it doesn't finish its object's repair" with scenarios {
  with_empty_disk(() => {
    write_two_losses()
    expect planned_rows(rebuilds: 2, left_lost: 1, left_under: 2, target: 2, limit: 1, put_off: 1)
      == ["x 1 3 rebuild 0@a1,1@b1,2@c1 d1 1", "y 1 2 rebuild 0@a1,1@b1 c1 1"]
  })
}

test "a step that stays after one that's put off only promises what it gives" with scenarios {
  with_empty_disk(() => {
    write_cluster(
      ["x 1 1 OLD a1 b1 c1 d1", "y 1 3 OLD a1 b1 c1 d1"],
      [holder("a1 x0 y0"), holder("b1 x1 y1"), holder("c1"), holder("d1 y3")],
    )
    first = "y 1 2 rebuild 0@a1,1@b1,3@d1 c1 1"
    expect planned_rows(rebuilds: 3, left_under: 1, target: 3)
      == [first, "x 1 2 rebuild 0@a1 c1 2", "x 1 3 rebuild 0@a1 d1 3"]
    expect planned_rows(rebuilds: 2, left_lost: 1, left_under: 2, target: 3, limit: 1, put_off: 1)
      == [first, "x 1 3 rebuild 0@a1 d1 2"]
  })
}

test "the steps put off are reported even if nothing is queued" with scenarios {
  with_empty_disk(() => {
    write_cluster(["x 1 1 OLD a1 b1"], [holder("a1 x0"), holder("b1 x1")])
    expect planned_rows(limit: each(1, Int.max_value())).is_empty()
  })
}

test "a bad limit, or one with no plan, is named, and leaves the last report" with scenarios {
  with_empty_disk(() => {
    write_two_losses()
    expect run_command("{command} --target 2 --plan --max-per-node 1").exit_code == 0
    before = report_in("out")
    bad_limits = ["0", "-1", "1.5", "1e3", "many", ""].map(value => "--plan --max-per-node {value}")
    for options in bad_limits + ["--max-per-node 1", "--plan --max-per-node="] {
      result = run_command("{command} {options}")
      expect (result.exit_code, result.stdout) == (2, "")
      expect result.stderr.contains("--max-per-node") and report_in("out") == before
    }
  })
}

test "a copy that readers can't find doesn't get the last good generation removed" with scenarios {
  with_empty_disk(() => {
    write_cluster(
      ["x 2 2 OLD a -"],
      [
        listed("a", "T08:00:00Z", ["x 1 0 OLDER", "x 2 0 OLD"]),
        listed("b", "T08:00:00Z", ["x 1 1 OLDER", "x 2 1 OLD"]),
      ],
    )
    summary = summary_of(queued: "1 of 1", oldest: "08:00", listed: "2 of 2", held_back: 2)
    expect run_command(command) == CommandResult { stdout: summary }
    expect rows("abandoned").is_empty() and rows("repairs") == ["0 0 0 x 2 - - - - unrecorded"]
  })
}

test "a copy on a node that's named for another fragment gets nothing removed" with scenarios {
  with_empty_disk(() => {
    write_cluster(
      ["x 2 2 OLD a b c", "y 2 2 OLD a b c"],
      [
        listed("a", "T08:00:00Z", ["x 1 0 OLDER", "x 2 0 OLD", "y 1 0 OLDER", "y 2 0 OLD"]),
        listed("b", "T08:00:00Z", ["x 3 1 OLD", "y 2 1 OLD"]),
        listed("c", "T08:00:00Z", ["x 2 1 OLD", "y 2 1 OLD"]),
      ],
    )
    summary = summary_of(
      queued: "2 of 2",
      oldest: "08:00",
      listed: "3 of 3",
      lost: 2,
      abandoned: 1,
      held_back: 2,
    )
    expect run_command(command) == CommandResult { stdout: summary }
    expect rows("abandoned") == ["a y 1 0 2026-12-31T00:00:00.000Z superseded"]
  })
}

test "a repeated line is one copy, reported where it first came with its latest time"
    with scenarios {
  with_empty_disk(() => {
    write_cluster(
      ["x 2 1 OLD a b"],
      [
        listed("a", "T08:00:00Z", ["x 1 0 OLDER", "x 1 1 OLDER", "x 1 0 OLD", "x 2 0 OLD"]),
        listed("b", "T08:00:00Z", [
          "x 1 0 OLDER", "x 2 1 OLD", "y 1 0 T07:59:30Z", "y 1 0 T07:59:30Z",
        ]),
      ],
    )
    summary =
      summary_of(queued: "0 of 1", oldest: "08:00", listed: "2 of 2", abandoned: 3, held_back: 1)
    expect run_command(command) == CommandResult { stdout: summary }
    expect rows("abandoned") == [
      "a x 1 0 2027-01-01T00:00:00.000Z superseded",
      "a x 1 1 2026-12-31T00:00:00.000Z superseded",
      "b x 1 0 2026-12-31T00:00:00.000Z superseded",
    ]
  })
}

test "a repeated line counts once on both sides of the uncataloged share" with scenarios {
  with_empty_disk(() => {
    write_cluster(
      ["x 1 1 OLD a b", "y 1 1 OLD a b"],
      [
        listed("a", "T08:00:00Z", ["x 1 0 OLD", "y 1 0 OLD", "z 1 0 OLD", "z 1 0 OLD"]),
        listed("b", "T08:00:00Z", ["x 1 1 OLD", "y 1 1 OLD"]),
      ],
    )
    summary = summary_of(queued: "0 of 2", oldest: "08:00", listed: "2 of 2", abandoned: 1)
    expect run_command(command) == CommandResult { stdout: summary }
    expect rows("abandoned") == ["a z 1 0 2027-01-01T00:00:00.000Z uncataloged"]
    expect refusal("--max-uncataloged 19").contains(" 1 of the 5 ")
  })
}
