// One pass over all of the objects.
import io
import ./abandoned
import ./cluster { Timing }
import ./merge { Merge }
import ./repair_queue { RepairQueue }
import ./repairs
import ./report
import ./summary { Summary }

pub fn reconcile(
  edit merge: Merge,
  timing: Timing,
  target: Size,
  edit queue: RepairQueue,
  write_abandoned: fn([u8]) fails io.Error,
) -> Summary {
  proved require merge.is_in_step()

  // No line of the abandoned list is for a copy that's newer than the dump, or that's current.
  claim before report.abandoned_line(object, sighting, _) {
    sighting.written < timing.dump_began and sighting.generation != object.entry?.generation
  }

  var summary = Summary(timing.dump_began, merge.nodes())
  while merge.next() is some(object) {
    invariant merge.is_in_step()

    nodes = merge.nodes()
    copies = abandoned.abandoned_copies(object, timing)
    for sighting in copies {
      write_abandoned(report.abandoned_line(object, sighting, nodes))
    }

    summary.add_abandoned(object, copies.size)

    entry = object.entry else continue
    assessment = repairs.assess(entry, object.sightings, nodes, timing)
    is_queued = assessment.needs_repair(target)
    if is_queued {
      queue.add(assessment.rank, report.repair_line(object.name, entry, assessment, nodes))
    }

    summary.add_assessment(assessment, is_queued)
  }

  summary
}
