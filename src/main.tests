// The example and the command line. The whole command's other tests are in tests/, by subject.
import server/scenarios { CommandResult, run_command }
import ./tests/support/history { History, history_options, random_history }
import ./tests/support/machine {
  any_share, command, plan_options, refusal, report_in, rows, with_empty_disk, with_example,
}
import ./tests/support/model { World, random_world, roomy_world }
import ./tests/support/uploads { random_uploads, uploads_options }

test "the example" with scenarios {
  with_example(() => {
    expect run_command(command).exit_code == 0
    expect rows("repairs") == [
      "-1 -1 -1 thesis.pdf 3 1,2 - 1@b1,2@c1 - -",
      "0 0 1 crowded.zip 1 - - - - -",
      "0 1 0 cat.jpg 1 - 2@d1 - - -",
    ]
    expect rows("abandoned") == [
      "a1 budget.xls 1 0 2027-01-02T08:00:00.000Z superseded",
      "a2 deleted.tmp 1 0 2027-01-02T08:00:00.000Z uncataloged",
    ]
  })
}

test "the summary of the example" with scenarios {
  with_example(() => {
    summary = """
      dump began: 2027-01-07T09:00:00.000Z
      oldest listing began: 2027-01-07T08:30:00.000Z
      nodes fully listed: 4 of 5
        silent: d1
      objects queued: 3 of 5
        beyond repair: 1
        rebuildable only if unknown copies exist: 0
      fragments lost: 2
      copies unknown: 1
      copies too new for their listing: 1
      copies abandoned: 2
      copies unused, but not safe to remove: 2
      """
    expect run_command(command) == CommandResult { stdout: summary + "\n" }
  })
}

test "the options" with scenarios {
  with_example(() => {
    expect run_command("{command} --target 2").exit_code == 0
    expect rows("repairs").last() == "1 1 1 fresh.log 1 - - - 0@a2 -"

    expect run_command("{command} --grace 200h").exit_code == 0
    expect rows("abandoned").is_empty()

    expect run_command("{command} --grace 0s --skew 0s").exit_code == 0
    expect rows("abandoned").size == 2

    expect run_command("{command} --grace=-1h").exit_code == 2
    expect run_command("{command} --skew=-1s").exit_code == 2
    expect run_command("{command} --target=-1").exit_code == 2
    expect run_command("{command} --window=-1s").exit_code == 2
    expect run_command("{command} --window soon").exit_code == 2
    for share in ["-1", "101", "20.5", "20%", ""] {
      expect run_command("{command} --max-uncataloged={share}").exit_code == 2
    }
  })
}

fn expect_as_modeled(given: World) {
  given.write()
  world = given.believed()
  if world.refusal() is some(message) {
    expect refusal(world.options()).contains(message)
    expect refusal("{world.options()} --plan").contains(message)
    return
  }

  (summary, repairs, abandoned) = (world.summary(), world.repairs(), world.abandoned())
  expect run_command("{command} {world.options()}") == CommandResult { stdout: summary }
  expect report_in("out") == (repairs, abandoned, none)

  limits: List<Int?> = [none, 1, 2]
  for limit in limits {
    (plan, totals) = world.plan(limit)
    expect run_command("{command} {world.options()} {plan_options(limit)}")
      == CommandResult { stdout: summary + totals }
    expect report_in("out") == (repairs, abandoned, plan)
  }
}

test "the files and the summary match the model's" (seed: u64) with scenarios {
  world = random_world(seed)
  with_empty_disk(() => {
    expect_as_modeled(World { ..world, max_uncataloged: 100, window: 60 })  // All is believed.
    expect_as_modeled(World { ..world, max_uncataloged: 100 })
    expect_as_modeled(world)
  })
}

test "the plan matches the model's where there's room for many steps" (seed: u64) with scenarios {
  with_empty_disk(() => expect_as_modeled(roomy_world(seed)))
}

fn run_history(history: History, target: Int, options: Str = "") {
  history.write()
  expect run_command("{command} {history_options} --target {target} {options}").exit_code == 0
}

// Returns the fields of an output file's row for an object.
fn row_of(file: Str, object: Str) -> List<Text>? {
  row = try rows(file).first_where(each => each.contains(" {object} "))
  row.words().map(word => "{word}")
}

test "while fragments move, no object looks safer than it really is" (seed: u64) with scenarios {
  history = random_history(seed, has_faults: true)
  with_empty_disk(() => {
    run_history(history, target: 9)  // This queues every object.
    for object in history.objects {
      row = row_of("repairs", object.name) else panic("{object.name} isn't queued")
      (some(survives), some(at_best)) = (row[0].to_int(), row[1].to_int()) else panic("no rank")
      expect survives <= history.survives(object) <= at_best
    }
  })
}

test "while fragments move, each step can really be done, and does what it says" (seed: u64)
    with scenarios {
  history = random_history(seed, has_faults: true)
  options = each("--plan", "--plan --max-per-node 1", "--plan --max-per-node 3")
  with_empty_disk(() => {
    run_history(history, target: 3, options: options)
    for object in history.objects {
      var repaired = copy object
      for row in rows("plan").filter(row => row.starts_with("{object.name} ")) {
        [_, "2", index, action, from, to, survives_after] = row.words().list() else panic("no step")
        var read = Set<Int>()
        for source in from.split(',') {
          (fragment, some(node)) = source.cut('@') else panic("no source")
          expect object.is_on(number_in(fragment), number_in(node))
          read.add(number_in(fragment))
        }

        expect if action == "copy" {
          read.keys() == [number_in(index)]
        } else {
          read.size == object.needed
        }

        expect history.is_fully_listed(number_in(to))
        expect not repaired.has_any_on(number_in(to))
        repaired.add_copy(number_in(index), number_in(to))
        expect history.survives(repaired) >= number_in(survives_after)
      }
    }
  })
}

// Reads a number, or a node's name such as "n3".
fn number_in(field: Str) -> Int {
  field.trim_prefix("n").to_int() else panic("{field} isn't a number")
}

test "while fragments move, all is kept of an object that can't be rebuilt" (seed: u64)
    with scenarios {
  history = random_history(seed, has_faults: true)
  with_empty_disk(() => {
    run_history(history, target: 1)
    for object in history.objects {
      if history.survives(object) < 0 { expect row_of("abandoned", object.name) is none }
    }
  })
}

test "moves alone queue just the objects that are really under the target" (seed: u64)
    with scenarios {
  history = random_history(seed, has_faults: false)
  target = each(0, 1, 2)
  with_empty_disk(() => {
    run_history(history, target)
    for object in history.objects {
      survives = history.survives(object)
      expect row_of("repairs", object.name)?.first()?.to_int()
        == if survives < target { survives } else { none }
    }
  })
}

test "while writes go on, nothing that will be needed is abandoned, and nothing looks lost" (
  seed: u64,
) with scenarios {
  uploads = random_uploads(seed)
  with_empty_disk(() => {
    uploads.write()
    result = run_command("{command} {uploads_options} {any_share}")
    expect result.exit_code == 0 and result.stdout.contains("fragments lost: 0\n")
    for row in rows("abandoned") {
      [_, some(object), some(generation), ..] =
        row.words().map(word => word.to_int()) else panic("no object")

      expect not uploads.will_be_needed(object, generation)
    }
  })
}
