// One pass over the queued objects, which plans their repairs.
import ./backlog { Backlog }
import ./cluster { Node }
import ./repair_queue { RepairQueue }
import ./report
import ./steps { plan_steps }
import ./summary { PlanSummary }

// Adds the plan's lines to `lines`, which puts them in the queue's order. `nodes` are as the
// finished merge left them.
pub fn plan_repairs(
  edit backlog: Backlog,
  nodes: [Node],
  target: Size,
  edit lines: RepairQueue,
) -> PlanSummary {
  // A line shows one of its object's steps, and goes under that object's rank.
  claim before report.plan_line(object, step, _) {
    last plan_steps(planned, given, _, _) returned steps
      and planned == object
      and given == nodes
      and steps.has(step)
  }

  claim before RepairQueue.add(_, rank, line) {
    last report.plan_line(object, _, _) returned made and made == line and rank == object.rank
  }

  claim before report.plan_line(_, step, _) { nodes.get(step.to)?.listed is not none }

  var summary = PlanSummary(), steps_to = List<Size>.filled(nodes.size, 0)
  backlog.each(object => {
    steps = plan_steps(object, nodes, steps_to, target)
    for step in steps {
      steps_to[step.to] += 1
      lines.add(object.rank, report.plan_line(object, step, nodes))
    }

    summary.add(object, steps, target)
  })

  summary
}
