// The totals that are printed when a run ends.
import time
import ./cluster { Node, Object }
import ./listings { Answer }
import ./repairs { Assessment }
import ./steps { Endangered, Step }

pub type Summary {
  dump_began: Moment,
  oldest_listing: Moment?,
  objects: Size = 0,
  queued: Size = 0,
  beyond_repair: Size = 0,
  unconfirmed: Size = 0,
  lost: Size = 0,
  unknown: Size = 0,
  too_new: Size = 0,
  abandoned: Size = 0,
  held_back: Size = 0,  // The unused copies that aren't abandoned.
  // The copies that were listed, and those abandoned as uncataloged. These two aren't printed.
  pub readonly listed: Size = 0,
  pub readonly uncataloged: Size = 0,
}

pub fn Summary.new(dump_began: Moment, nodes: [Node]) -> Summary {
  Summary { dump_began, oldest_listing: nodes.filter_map(node => node.listed).min() }
}

pub fn Summary.add_assessment(edit self, assessment: Assessment, is_queued: Bool) {
  @objects += 1
  if is_queued { @queued += 1 }
  if assessment.rank.at_best < 0 {
    @beyond_repair += 1
  } else if assessment.rank.survives < 0 {
    @unconfirmed += 1
  }

  for fragment in assessment.fragments {
    if fragment.is_lost() { @lost += 1 }
    @unknown += fragment.unknown_count()
    @too_new += fragment.too_new.size
  }
}

pub fn Summary.add_abandoned(edit self, object: Object, abandoned: Size) {
  // A copy is unused if it isn't of any fragment that the catalog has.
  unused = object.sightings.count(sighting => object.entry?.fragment_of(sighting) is none)

  @abandoned += abandoned
  @held_back += unused - abandoned
  @listed += object.sightings.size
  if object.entry is none { @uncataloged += abandoned }
}

pub fn Summary.text(self, nodes: [Node], answers: [Answer]) -> Text {
  var lines: List<Text> = ["dump began: {time.format(@dump_began)}"]
  if @oldest_listing is some(began) { lines.push("oldest listing began: {time.format(began)}") }
  lines.push("nodes fully listed: {answers.count(answer => answer is :complete)} of {nodes.size}")
  for node, answer in answers {
    match answer {
      :complete => {}
      :silent | :header_only => lines.push("  silent: {nodes[node].name}")
      :set_aside => lines.push("  set aside: {nodes[node].name}")
      :stopped_early => lines.push("  stopped early: {nodes[node].name}")
    }
  }

  lines.append([
    "objects queued: {@queued} of {@objects}",
    "  beyond repair: {@beyond_repair}",
    "  rebuildable only if unknown copies exist: {@unconfirmed}",
    "fragments lost: {@lost}",
    "copies unknown: {@unknown}",
    "copies too new for their listing: {@too_new}",
    "copies abandoned: {@abandoned}",
    "copies unused, but not safe to remove: {@held_back}",
  ])

  lines.join("\n") + "\n"
}

// The lines that --plan adds. An object that isn't queued would add to none of them.
pub type PlanSummary {
  rebuilds: Size = 0,
  copies: Size = 0,
  left_lost: Size = 0,
  left_under_target: Size = 0,
  pub put_off: Size? = none,  // It's none if there's no limit on a node's steps.
  // Every step that has been added.
  pub readonly steps: ProofOnly<List<Step>> = proof_only([]),
}

pub fn PlanSummary.new() -> PlanSummary { PlanSummary {} }

pub fn PlanSummary.add(edit self, object: Endangered, steps: [Step], target: Size) {
  claim @steps == old @steps + steps

  @steps = proof_only(@steps + steps)
  @rebuilds += steps.count(step => step.action == :rebuild)
  @copies += steps.count(step => step.action == :copy)
  @left_lost += object.fragments.count(copies => copies.is_lost())
    - steps.count(step => object.fragments[step.index].is_lost())

  survives = steps.last()?.survives_after else object.rank.survives
  if survives < target { @left_under_target += 1 }
}

pub fn PlanSummary.text(self) -> Text {
  totals = """
    rebuilds planned: {@rebuilds}
    copies planned: {@copies}
    fragments left lost: {@left_lost}
    objects left under the target: {@left_under_target}

    """
  if @put_off is some(count) { "{totals}steps put off: {count}\n" } else { totals }
}
