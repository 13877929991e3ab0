// The example and the command line. The whole command's other tests are in tests/, by subject.
import server/scenarios { CommandResult, run_command }
import ./tests/support/clusters { cut_short, holder, listed, silent, write_cluster, write_fields }
import ./tests/support/history { History, history_options, random_history }
import ./tests/support/machine {
  any_share, command, plan_options, refusal, report_in, rows, with_empty_disk, with_example,
}
import ./tests/support/model { World, random_world, roomy_world }
import ./tests/support/uploads { random_uploads, uploads_options }

test "the example" with scenarios {
  with_example(() => {
    expect run_command(command).exit_code == 0
    expect rows("repairs") == [
      "-1 -1 -1 thesis.pdf 3 1,2 - 1@b1,2@c1 - -",
      "0 0 1 crowded.zip 1 - - - - -",
      "0 1 0 cat.jpg 1 - 2@d1 - - -",
    ]
    expect rows("abandoned") == [
      "a1 budget.xls 1 0 2027-01-02T08:00:00.000Z superseded",
      "a2 deleted.tmp 1 0 2027-01-02T08:00:00.000Z uncataloged",
    ]
  })
}

test "the summary of the example" with scenarios {
  with_example(() => {
    summary = """
      dump began: 2027-01-07T09:00:00.000Z
      oldest listing began: 2027-01-07T08:30:00.000Z
      nodes fully listed: 4 of 5
        silent: d1
      objects queued: 3 of 5
        beyond repair: 1
        rebuildable only if unknown copies exist: 0
      fragments lost: 2
      copies unknown: 1
      copies too new for their listing: 1
      copies abandoned: 2
      copies unused, but not safe to remove: 2
      """
    expect run_command(command) == CommandResult { stdout: summary + "\n" }
  })
}

test "the options" with scenarios {
  with_example(() => {
    expect run_command("{command} --target 2").exit_code == 0
    expect rows("repairs").last() == "1 1 1 fresh.log 1 - - - 0@a2 -"

    expect run_command("{command} --grace 200h").exit_code == 0
    expect rows("abandoned").is_empty()

    expect run_command("{command} --grace 0s --skew 0s").exit_code == 0
    expect rows("abandoned").size == 2

    expect run_command("{command} --grace=-1h").exit_code == 2
    expect run_command("{command} --skew=-1s").exit_code == 2
    expect run_command("{command} --target=-1").exit_code == 2
    expect run_command("{command} --window=-1s").exit_code == 2
    expect run_command("{command} --window soon").exit_code == 2
    for share in ["-1", "101", "20.5", "20%", ""] {
      expect run_command("{command} --max-uncataloged={share}").exit_code == 2
    }
  })
}

fn expect_as_modeled(given: World) {
  given.write()
  world = given.believed()
  if world.refusal() is some(message) {
    expect refusal(world.options()).contains(message)
    expect refusal("{world.options()} --plan").contains(message)
    return
  }

  (summary, repairs, abandoned) = (world.summary(), world.repairs(), world.abandoned())
  expect run_command("{command} {world.options()}") == CommandResult { stdout: summary }
  expect report_in("out") == (repairs, abandoned, none)

  limits: List<Int?> = [none, 1, 2]
  for limit in limits {
    (plan, totals) = world.plan(limit)
    expect run_command("{command} {world.options()} {plan_options(limit)}")
      == CommandResult { stdout: summary + totals }
    expect report_in("out") == (repairs, abandoned, plan)
  }
}

test "the files and the summary match the model's" (seed: u64) with scenarios {
  world = random_world(seed)
  with_empty_disk(() => {
    expect_as_modeled(World { ..world, max_uncataloged: 100, window: 60 })  // All is believed.
    expect_as_modeled(World { ..world, max_uncataloged: 100 })
    expect_as_modeled(world)
  })
}

test "the plan matches the model's where there's room for many steps" (seed: u64) with scenarios {
  with_empty_disk(() => expect_as_modeled(roomy_world(seed)))
}

fn run_history(history: History, target: Int, options: Str = "") {
  history.write()
  expect run_command("{command} {history_options} --target {target} {options}").exit_code == 0
}

// Returns the fields of an output file's row for an object.
fn row_of(file: Str, object: Str) -> List<Text>? {
  row = try rows(file).first_where(each => each.contains(" {object} "))
  row.words().map(word => "{word}")
}

test "while fragments move, no object looks safer than it really is" (seed: u64) with scenarios {
  history = random_history(seed, has_faults: true)
  with_empty_disk(() => {
    run_history(history, target: 9)  // This queues every object.
    for object in history.objects {
      row = row_of("repairs", object.name) else panic("{object.name} isn't queued")
      (some(survives), some(at_best)) = (row[0].to_int(), row[1].to_int()) else panic("no rank")
      expect survives <= history.survives(object) <= at_best
    }
  })
}

test "while fragments move, each step can really be done, and does what it says" (seed: u64)
    with scenarios {
  history = random_history(seed, has_faults: true)
  options = each("--plan", "--plan --max-per-node 1", "--plan --max-per-node 3")
  with_empty_disk(() => {
    run_history(history, target: 3, options: options)
    for object in history.objects {
      var repaired = copy object
      for row in rows("plan").filter(row => row.starts_with("{object.name} ")) {
        [_, "2", index, action, from, to, survives_after] = row.words().list() else panic("no step")
        var read = Set<Int>()
        for source in from.split(',') {
          (fragment, some(node)) = source.cut('@') else panic("no source")
          expect object.is_on(number_in(fragment), number_in(node))
          read.add(number_in(fragment))
        }

        expect if action == "copy" {
          read.keys() == [number_in(index)]
        } else {
          read.size == object.needed
        }

        expect history.is_fully_listed(number_in(to))
        expect not repaired.has_any_on(number_in(to))
        repaired.add_copy(number_in(index), number_in(to))
        expect history.survives(repaired) >= number_in(survives_after)
      }
    }
  })
}

// Reads a number, or a node's name such as "n3".
fn number_in(field: Str) -> Int {
  field.trim_prefix("n").to_int() else panic("{field} isn't a number")
}

test "while fragments move, all is kept of an object that can't be rebuilt" (seed: u64)
    with scenarios {
  history = random_history(seed, has_faults: true)
  with_empty_disk(() => {
    run_history(history, target: 1)
    for object in history.objects {
      if history.survives(object) < 0 { expect row_of("abandoned", object.name) is none }
    }
  })
}

test "moves alone queue just the objects that are really under the target" (seed: u64)
    with scenarios {
  history = random_history(seed, has_faults: false)
  target = each(0, 1, 2)
  with_empty_disk(() => {
    run_history(history, target)
    for object in history.objects {
      survives = history.survives(object)
      expect row_of("repairs", object.name)?.first()?.to_int()
        == if survives < target { survives } else { none }
    }
  })
}

test "while writes go on, nothing that will be needed is abandoned, and nothing looks lost" (
  seed: u64,
) with scenarios {
  uploads = random_uploads(seed)
  with_empty_disk(() => {
    uploads.write()
    result = run_command("{command} {uploads_options} {any_share}")
    expect result.exit_code == 0 and result.stdout.contains("fragments lost: 0\n")
    for row in rows("abandoned") {
      [_, some(object), some(generation), ..] =
        row.words().map(word => word.to_int()) else panic("no object")

      expect not uploads.will_be_needed(object, generation)
    }
  })
}

// Runs the command with --plan, and checks that it prints what it would without, and these totals.
fn planned_rows(
  rebuilds: Int = 0,
  copies: Int = 0,
  left_lost: Int = 0,
  left_under: Int = 0,
  target: Int = 1,
  limit: Int? = none,
  put_off: Int = 0,
) -> List<Text> {
  summary = run_command("{command} --target {target}").stdout
  without = (rows("repairs"), rows("abandoned"))
  totals = """
    rebuilds planned: {rebuilds}
    copies planned: {copies}
    fragments left lost: {left_lost}
    objects left under the target: {left_under}

    """
  last_line = if limit is none { "" } else { "steps put off: {put_off}\n" }
  expect run_command("{command} --target {target} {plan_options(limit)}")
    == CommandResult { stdout: summary + totals + last_line }
  expect (rows("repairs"), rows("abandoned")) == without
  rows("plan")
}

test "a plan is in the queue's order, and has nothing for what's beyond repair" with scenarios {
  with_empty_disk(() => {
    write_cluster(
      ["x 1 2 OLD a1 b1 d1", "y 1 2 OLD a1 a2 b1", "z 1 2 OLD a1 b1 c1"],
      [holder("a1 x0 y0 z0"), holder("a2 y1"), holder("b1 x1 y2"), holder("c1"), silent("d1")],
    )
    expect planned_rows(rebuilds: 1, copies: 1, left_lost: 2, left_under: 1)
      == ["y 1 0 copy 0@a1 c1 1", "x 1 2 rebuild 0@a1,1@b1 c1 1"]
  })
}

test "steps are spread over the nodes in the catalog's order" with scenarios {
  with_empty_disk(() => {
    write_cluster(
      ["x 1 2 OLD a2,a1 b1 c1 d1", "y 1 2 OLD a1 b1 c1 d1"],
      [
        holder("a1 x0"),
        holder("a2 x0"),
        holder("b1 x1 y1"),
        holder("c1"),
        holder("c2"),
        holder("d1 x3 y3"),
      ],
    )
    expect planned_rows(rebuilds: 3) == [
      "y 1 0 rebuild 1@b1,3@d1 a1 1",
      "y 1 2 rebuild 1@b1,3@d1 c2 2",
      "x 1 2 rebuild 0@a1,1@b1 c1 2",
    ]
  })
}

test "a node is no destination if its listing stops later on, or is set aside" with scenarios {
  with_empty_disk(() => {
    write_cluster(
      ["x 1 2 OLD a1 b1 c1 d1", "y 1 3 OLD a1 b1 c1 d1"],
      [
        holder("a1 x0 y0"),
        holder("b1 x1 y1"),
        holder("c1 x2 y2"),
        silent("d1"),
        holder("d2"),
        cut_short("e1", "T09:00:00Z", ["z 1 0 T09:00:00Z"]),
        listed("f1", "2027-01-06T09:00:00Z", []),
        holder("g1"),
      ],
    )
    expect planned_rows(rebuilds: 1) == ["y 1 3 rebuild 0@a1,1@b1,2@c1 g1 1"]
  })
}

test "copies are only kept up to the last that raised survives" with scenarios {
  with_empty_disk(() => {
    write_cluster(
      ["w 1 4 OLD a1 b1 c1 d1", "x 1 2 OLD a1 b1 c1", "y 1 3 OLD a1 a2 a3 b1"],
      [
        holder("a1 w0 x0 y0"),
        holder("a2 y1"),
        holder("a3 y2"),
        holder("b1 w1 x1 y3"),
        holder("c1 w2 x2"),
        holder("d1 w3"),
      ],
    )
    expect planned_rows(copies: 4, left_under: 2, target: 2) == [
      "y 1 0 copy 0@a1 c1 0",
      "y 1 1 copy 1@a2 d1 1",
      "x 1 0 copy 0@a1 d1 1",
      "x 1 1 copy 1@b1 a2 2",
    ]
  })
}

test "the first copy is from the rack with the most confined fragments" with scenarios {
  with_empty_disk(() => {
    write_cluster(
      ["x 1 4 OLD c1 b1 b2 a1 a2 a3"],
      [
        holder("a1 x3"),
        holder("a2 x4"),
        holder("a3 x5"),
        holder("b1 x1"),
        holder("b2 x2"),
        holder("b3"),
        holder("c1 x0"),
        holder("c2"),
      ],
    )
    expect planned_rows(copies: 1) == ["x 1 3 copy 3@a1 c2 1"]
  })
}

// Object x has a copy that's too new and one that's possibly moved, y may be overwritten, and z is
// on every node.
fn write_unsettled_cluster() {
  write_cluster(
    ["x 1 2 OLD b1@T09:00:00Z c1 d1", "y 1 1 OLD a1 -", "z 1 2 OLD a1 b1 c1 d1 -"],
    [
      holder("a1 x0 y0 z0"),
      listed("b1", "T09:00:00Z", ["y 2 0 T09:00:00Z", "z 1 1 OLD"]),
      holder("c1 x1 z2"),
      holder("d1 z3"),
    ],
  )
}

test "a step reads a copy that's too new, and keeps away from a possibly moved one" with scenarios {
  with_empty_disk(() => {
    write_unsettled_cluster()
    expect planned_rows(rebuilds: 1, left_lost: 2, left_under: 1)
      == ["x 1 2 rebuild 0@b1,1@c1 d1 1"]
  })
}

test "a refused run leaves the plan, and a successful one without --plan removes it"
    with scenarios {
  with_empty_disk(() => {
    write_unsettled_cluster()
    expect run_command("{command} --plan").exit_code == 0
    (repairs, abandoned, some(_)) = report_in("out") else panic("there's no plan")

    write_fields("catalog", "catalog T09:00:00Z\n")
    expect refusal(each("", "--plan")).contains("unfinished")

    write_unsettled_cluster()
    expect run_command(command).exit_code == 0
    expect report_in("out") == (repairs, abandoned, none)
  })
}

test "a node's steps go to the most endangered objects, up to the limit" with scenarios {
  with_empty_disk(() => {
    write_cluster(
      ["x 1 1 OLD a1 b1 c1", "y 1 2 OLD a1 b1 c1"],
      [holder("a1 x0 y0"), holder("b1 x1 y1"), holder("c1")],
    )
    expect planned_rows(rebuilds: 1, left_lost: 1, limit: 1, put_off: 1)
      == ["y 1 2 rebuild 0@a1,1@b1 c1 1"]
    expect planned_rows(rebuilds: 2, limit: 2)
      == ["y 1 2 rebuild 0@a1,1@b1 c1 1", "x 1 2 rebuild 0@a1 c1 2"]
  })
}

test "a step that's put off isn't sent to another node" with scenarios {
  with_empty_disk(() => {
    write_cluster(
      ["x 1 2 OLD a1 b1 c1", "y 1 1 OLD a1 b1 c1", "z 1 2 OLD a1 b1 c1"],
      [holder("a1 x0 y0 z0"), holder("b1 x1 y1 z1"), holder("c1"), holder("c2")],
    )
    expect planned_rows(rebuilds: 2, left_lost: 1, left_under: 1, limit: 1, put_off: 1)
      == ["x 1 2 rebuild 0@a1,1@b1 c1 1", "y 1 2 rebuild 0@a1 c2 2"]
  })
}

test "rebuilds and copies count alike toward the limit" with scenarios {
  with_empty_disk(() => {
    write_cluster(
      ["x 1 2 OLD a1 a2 b1", "y 1 2 OLD a1 a2 b1", "z 1 2 OLD a1 b1 c1"],
      [holder("a1 x0 y0 z0"), holder("a2 x1 y1"), holder("b1 x2 y2 z1"), holder("c1")],
    )
    expect planned_rows(rebuilds: 1, copies: 1, left_under: 1, limit: 2, put_off: 1)
      == ["z 1 2 rebuild 0@a1,1@b1 c1 1", "x 1 0 copy 0@a1 c1 1"]
  })
}

test "each of an object's steps that's put off is counted" with scenarios {
  with_empty_disk(() => {
    write_cluster(
      ["x 1 2 OLD a1 a2", "y 1 2 OLD a1 a2"],
      [holder("a1 x0 y0"), holder("a2 x1 y1"), holder("b1"), holder("c1")],
    )
    expect planned_rows(copies: 2, left_under: 1, limit: 1, put_off: 2)
      == ["x 1 0 copy 0@a1 b1 0", "x 1 1 copy 1@a2 c1 1"]
  })
}

// Objects x and y have both lost fragment 3, and y has lost 2 as well.
fn write_two_losses() {
  write_cluster(
    ["x 1 3 OLD a1 b1 c1 d1", "y 1 2 OLD a1 b1 c1 d1"],
    [holder("a1 x0 y0"), holder("b1 x1 y1"), holder("c1 x2"), holder("d1")],
  )
}

test "a step stays even if it doesn't finish its object's repair" with scenarios {
  with_empty_disk(() => {
    write_two_losses()
    expect planned_rows(rebuilds: 2, left_lost: 1, left_under: 2, target: 2, limit: 1, put_off: 1)
      == ["x 1 3 rebuild 0@a1,1@b1,2@c1 d1 1", "y 1 2 rebuild 0@a1,1@b1 c1 1"]
  })
}

test "a step that stays after one that's put off only promises what it gives" with scenarios {
  with_empty_disk(() => {
    write_cluster(
      ["x 1 1 OLD a1 b1 c1 d1", "y 1 3 OLD a1 b1 c1 d1"],
      [holder("a1 x0 y0"), holder("b1 x1 y1"), holder("c1"), holder("d1 y3")],
    )
    first = "y 1 2 rebuild 0@a1,1@b1,3@d1 c1 1"
    expect planned_rows(rebuilds: 3, left_under: 1, target: 3)
      == [first, "x 1 2 rebuild 0@a1 c1 2", "x 1 3 rebuild 0@a1 d1 3"]
    expect planned_rows(rebuilds: 2, left_lost: 1, left_under: 2, target: 3, limit: 1, put_off: 1)
      == [first, "x 1 3 rebuild 0@a1 d1 2"]
  })
}

test "the steps put off are reported even if nothing is queued" with scenarios {
  with_empty_disk(() => {
    write_cluster(["x 1 1 OLD a1 b1"], [holder("a1 x0"), holder("b1 x1")])
    expect planned_rows(limit: each(1, Int.max_value())).is_empty()
  })
}

test "a bad limit, or one with no plan, is named, and leaves the last report" with scenarios {
  with_empty_disk(() => {
    write_two_losses()
    expect run_command("{command} --target 2 --plan --max-per-node 1").exit_code == 0
    before = report_in("out")
    bad_limits = ["0", "-1", "1.5", "1e3", "many", ""].map(value => "--plan --max-per-node {value}")
    for options in bad_limits + ["--max-per-node 1", "--plan --max-per-node="] {
      result = run_command("{command} {options}")
      expect (result.exit_code, result.stdout) == (2, "")
      expect result.stderr.contains("--max-per-node") and report_in("out") == before
    }
  })
}
