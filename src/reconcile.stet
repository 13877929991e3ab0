// One pass over all of the objects.
import io
import ./abandoned
import ./cluster { Entry, Node, Object, Timing }
import ./lines { BadInput }
import ./merge { Merge }
import ./rank_sorter { Ranked, RankSorter }
import ./repairs { Assessment }
import ./report
import ./summary { Summary }

pub type Percent = Int where 0 <= it <= 100

// The lines of the abandoned list so far that give that reason.
spec fn uncataloged_lines() -> Int {
  abandoned.reason.calls.count(call => call.result == :uncataloged)
}

// The copies that have been read from listings so far.
spec fn listed_copies() -> Int {
  Merge.next.calls.sum(call => if call.result is some(some(object)) {
    object.sightings.size
  } else {
    0
  })
}

pub fn reconcile(
  edit merge: Merge,
  timing: Timing,
  target: Size,
  max_uncataloged: Percent,
  edit queue: RankSorter,
  write_abandoned: fn([u8]) fails io.Error,
  on_queued: fn([u8], Entry, Assessment) fails io.Error,
) -> Summary {
  proved require merge.is_in_step()

  // No line of the abandoned list is for a copy that's newer than the dump, or that's current.
  claim before report.abandoned_line(object, sighting, _) {
    sighting.written < timing.dump_began and sighting.generation != object.entry?.generation
  }

  // Each is for a copy of the object just merged, whose current generation was seen whole.
  claim before report.abandoned_line(object, sighting, _) {
    last Merge.next returned some(merged)
      and merged == object
      and object.sightings.has(sighting)
      and if object.entry is some(entry) { abandoned.was_seen_whole(entry, object.sightings) }
  }

  // Its generation has no copy that an upload may still be waiting to commit.
  claim before report.abandoned_line(object, sighting, _) {
    abandoned.is_settled(sighting.generation, object.sightings, timing)
  }

  // No copy gets two lines.
  claim before report.abandoned_line(object, sighting, _) {
    every report.abandoned_line(earlier_object, earlier, _) returned _ {
      earlier_object.name != object.name or earlier.copy_id() != sighting.copy_id()
    }
  }

  // No object's abandoned copies are left out.
  claim if succeeds {
    after Merge.next(merged) returned some(object) {
      list_abandoned(object, timing, merged.nodes()) returned _
    }
  }

  // No more than the allowed share of the listed copies is called uncataloged.
  claim if succeeds {
    100 * uncataloged_lines() <= max_uncataloged * listed_copies()
  }

  // Every object that needs repair is queued, judged by the nodes as the merge had them then.
  claim if succeeds {
    every Merge.next(merged) returned next {
      if next is some(object)
          and object.entry is some(entry)
          and repairs.assess(entry, object.sightings, merged.nodes(), timing) returns assessment
          and assessment.needs_repair(target)
          and report.repair_line(object.name, entry, assessment, merged.nodes()) returns line {
        queue.added.has(Ranked { rank: assessment.rank, record: line })
      }
    }
  }

  // No other is, and a line is queued under the rank that it shows.
  claim before RankSorter.add(_, rank, line) {
    last report.repair_line(_, _, assessment, _) returned made
      and made == line
      and rank == assessment.rank
      and assessment.needs_repair(target)
  }

  // That line is for the object just merged, which is only queued once.
  claim before RankSorter.add(_, _, _) {
    last Merge.next(merged) returned some(object)
      and last report.repair_line(name, entry, assessment, _) returned _
      and name == object.name
      and entry == object.entry
      and assessment == repairs.assess(entry, object.sightings, merged.nodes(), timing)
  }

  claim before RankSorter.add(_, _, _) {
    after RankSorter.add(_, _, _) returned _ { Merge.next called }
  }

  // It only succeeds if all of the input was read, and none of it was refused.
  claim if succeeds {
    merge.is_in_step() and merge.is_finished() and Merge.next never failed
  }

  var summary = Summary(timing.dump_began, merge.nodes())
  while merge.next() is some(object) {
    invariant summary.uncataloged == uncataloged_lines()
    invariant summary.listed == listed_copies()
    invariant every report.abandoned_line(earlier, _, _) returned _ {
      merge.has_reached(earlier.name)
    }

    nodes = merge.nodes()
    summary.add_abandoned(object, list_abandoned(object, timing, nodes, write_abandoned))

    entry = object.entry else continue
    assessment = repairs.assess(entry, object.sightings, nodes, timing)
    is_queued = assessment.needs_repair(target)
    if is_queued {
      queue.add(assessment.rank, report.repair_line(object.name, entry, assessment, nodes))
      on_queued(object.name, entry, assessment)
    }

    summary.add_assessment(assessment, is_queued)
  }

  refuse_wrong_catalog(summary.uncataloged, summary.listed, max_uncataloged)
  summary
}

// An empty catalog, or another cluster's, would have nearly every copy removed.
fn refuse_wrong_catalog(uncataloged: Size, listed: Size, max_uncataloged: Percent) {
  if 100 * uncataloged > max_uncataloged * listed {
    fail BadInput {
      message: "{uncataloged} of the {listed} listed copies would be abandoned as uncataloged, "
        + "but --max-uncataloged allows {max_uncataloged}%. Is this the right catalog?",
    }
  }
}

// Writes a line for each of the object's abandoned copies, and returns how many there are.
fn list_abandoned(
  object: Object,
  timing: Timing,
  nodes: [Node],
  write: fn([u8]) fails io.Error,
) -> Size {
  claim if succeeds {
    every sighting in abandoned.abandoned_copies(object, timing) {
      report.abandoned_line(object, sighting, nodes) returned _
    }
  }

  claim every report.abandoned_line(listed, _, _) returned _ { listed.name == object.name }
  claim if succeeds {
    uncataloged_lines() == if object.entry is none { result } else { 0 }
  }

  copies = abandoned.abandoned_copies(object, timing)
  for at, sighting in copies {
    invariant uncataloged_lines() == if object.entry is none { at } else { 0 }
    invariant every report.abandoned_line(_, earlier, _) returned _ { copies[..at].has(earlier) }

    write(report.abandoned_line(object, sighting, nodes))
  }

  copies.size
}
