// Every file and the summary, on random clusters, against the model in support/model.tests.
import server/scenarios { CommandResult, run_command }
import ./support/machine { command, plan_options, refusal, report_in, with_empty_disk }
import ./support/model { World, random_world, roomy_world }

fn expect_as_modeled(given: World) {
  given.write()
  world = given.believed()
  if world.refusal() is some(message) {
    expect refusal(world.options()).contains(message)
    expect refusal("{world.options()} --plan").contains(message)
    return
  }

  (summary, repairs, abandoned) = (world.summary(), world.repairs(), world.abandoned())
  expect run_command("{command} {world.options()}") == CommandResult { stdout: summary }
  expect report_in("out") == (repairs, abandoned, none)

  limits: List<Int?> = [none, 1, 2]
  for limit in limits {
    (plan, totals) = world.plan(limit)
    expect run_command("{command} {world.options()} {plan_options(limit)}")
      == CommandResult { stdout: summary + totals }
    expect report_in("out") == (repairs, abandoned, plan)
  }
}

test "the files and the summary match the model's" (seed: u64) with scenarios {
  world = random_world(seed)
  with_empty_disk(() => {
    expect_as_modeled(World { ..world, max_uncataloged: 100, window: 60 })  // All is believed.
    expect_as_modeled(World { ..world, max_uncataloged: 100 })
    expect_as_modeled(world)
  })
}

test "the plan matches the model's where there's room for many steps" (seed: u64) with scenarios {
  with_empty_disk(() => expect_as_modeled(roomy_world(seed)))
}
