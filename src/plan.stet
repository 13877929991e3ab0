// Plans the queued objects' repairs, and cuts the plan down if a node's steps are limited.
import io
import ./backlog { Backlog }
import ./cluster { Node }
import ./rank_sorter { RankSorter }
import ./report
import ./sorted_plans { Planned, SortedPlans }
import ./steps { Endangered, Step, StepLimit, new_copies, plan_steps, steps_that_stay }
import ./summary { PlanSummary }

// Adds the plan's lines to `lines`, which puts them in the queue's order. `nodes` are as the
// finished merge left them.
pub fn plan_repairs(
  edit backlog: Backlog,
  nodes: [Node],
  target: Size,
  edit lines: RankSorter,
) -> PlanSummary {
  // A line shows one of its object's steps.
  claim before report.plan_line(object, step, _) {
    last plan_steps(planned, given, _, _) returned steps
      and planned == object
      and given == nodes
      and steps.has(step)
  }

  claim never uses RankSorter.add except [add_lines]

  var summary = PlanSummary()
  plan_each(edit backlog, nodes, target, (object, steps) => {
    add_lines(object, steps, nodes, edit lines)
    summary.add(object, steps, target)
  })

  summary
}

// Works out the same plan, to be cut down by `limit_plan`.
pub fn sort_plans(
  edit backlog: Backlog,
  nodes: [Node],
  target: Size,
  scratch_folder: Path,
) -> SortedPlans {
  // An object goes in with the copies that its own steps add.
  claim before SortedPlans.add(_, planned) {
    last plan_steps(object, given, _, _) returned steps
      and given == nodes
      and planned.object == object
      and planned.copies == new_copies(steps)
  }

  var plans = SortedPlans(scratch_folder)
  plan_each(edit backlog, nodes, target, (object, steps) => {
    plans.add(Planned { object, copies: new_copies(steps) })
  })

  plans
}

// Adds the lines of the steps that stay to `lines`.
pub fn limit_plan(
  plans: SortedPlans,
  nodes: [Node],
  target: Size,
  limit: StepLimit,
  edit lines: RankSorter,
) -> PlanSummary {
  // Over the whole plan, no node is the destination of more steps than the limit.
  claim if succeeds {
    every id in 0..nodes.size { result.steps.count(step => step.to == id) <= limit }
  }

  // No step gets a line without being counted there.
  claim before report.plan_line(_, step, _) {
    last PlanSummary.add(_, _, counted, _) returned _ and counted.has(step)
  }

  // A line shows one of its object's steps that stay.
  claim before report.plan_line(object, step, _) {
    last steps_that_stay(limited, _, given, _, _) returned steps
      and limited == object
      and given == nodes
      and steps.has(step)
  }

  claim never uses RankSorter.add except [add_lines]

  var summary = PlanSummary(), stayed = List<Size>.filled(nodes.size, 0), put_off: Size = 0
  plans.each(planned => {
    invariant every id, count in stayed {
      count == summary.steps.count(step => step.to == id) and count <= limit
    }

    object = planned.object
    steps = steps_that_stay(object, planned.copies, nodes, edit stayed, limit)
    summary.add(object, steps, target)
    put_off += planned.copies.size - steps.size
    add_lines(object, steps, nodes, edit lines)
  })

  summary.put_off = put_off
  summary
}

fn add_lines(object: Endangered, steps: [Step], nodes: [Node], edit lines: RankSorter) {
  proved require every step in steps { nodes.get(step.to)?.listed is not none }

  // A line's step writes to a listed node, and the line goes under its object's rank.
  claim before report.plan_line(_, step, _) { nodes.get(step.to)?.listed is not none }
  claim before RankSorter.add(_, rank, line) {
    last report.plan_line(shown, _, _) returned made and made == line and rank == shown.rank
  }

  for step in steps {
    lines.add(object.rank, report.plan_line(object, step, nodes))
  }
}

// Passes each object and its steps to `visit`, in the catalog's order.
fn plan_each(
  edit backlog: Backlog,
  nodes: [Node],
  target: Size,
  visit: fn(Endangered, [Step]) fails io.Error,
) {
  var steps_to = List<Size>.filled(nodes.size, 0)
  backlog.each(object => {
    steps = plan_steps(object, nodes, steps_to, target)
    for step in steps { steps_to[step.to] += 1 }
    visit(object, steps)
  })
}
