// The lines of the output files, whose fields are separated by tabs.
import time
import ./abandoned
import ./cluster { Entry, Node, NodeId, Object, Sighting }
import ./health { Fragment }
import ./repairs { Assessment }
import ./steps { Endangered, Step }

pub const repairs_header =
  "survives\tat_best\tspare\tobject\tgeneration\tlost\tunknown\tmissing\ttoo_new\tnotes\n"

pub const abandoned_header = "node\tobject\tgeneration\tindex\twritten\treason\n"

pub const plan_header = "object\tgeneration\tindex\taction\tfrom\tto\tsurvives_after\n"

pub fn repair_line(name: [u8], entry: Entry, assessment: Assessment, nodes: [Node]) -> List<u8> {
  fragments = assessment.fragments
  var lost = List<Text>(), notes = List<Text>()
  for index, fragment in fragments {
    if fragment.is_lost() { lost.push("{index}") }
  }

  if assessment.may_be_overwritten { notes.push("newer-generation") }
  if not assessment.is_exact { notes.push("lower-bound") }
  if assessment.has_unrecorded_copy { notes.push("unrecorded") }

  rank = assessment.rank
  details = [
    list(lost),
    copies(fragments, nodes, fragment => fragment.unknown()),
    copies(fragments, nodes, fragment => fragment.missing),
    copies(fragments, nodes, fragment => fragment.too_new),
    list(notes),
  ].join("\t")

  concat([
    "{rank.survives}\t{rank.at_best}\t{rank.spare}\t",
    name,
    "\t{entry.generation}\t{details}\n",
  ])
}

fn list(items: [Text]) -> Text {
  if items.is_empty() { "-" } else { items.join(",") }
}

// Lists the chosen copies, each as INDEX@NODE.
fn copies(fragments: [Fragment], nodes: [Node], choose: fn(Fragment) -> List<NodeId>) -> Text {
  var items = List<Text>()
  for index, fragment in fragments {
    for node in choose(fragment) { items.push("{index}@{nodes[node].name}") }
  }

  list(items)
}

pub fn abandoned_line(object: Object, sighting: Sighting, nodes: [Node]) -> List<u8> {
  reason = abandoned.reason(object.entry, sighting)
  concat([
    "{nodes[sighting.node].name}\t",
    object.name,
    "\t{sighting.generation}\t{sighting.index}\t{time.format(sighting.written)}\t{reason.name}\n",
  ])
}

pub fn plan_line(object: Endangered, step: Step, nodes: [Node]) -> List<u8> {
  from = list(step.from.map(source => "{source.index}@{nodes[source.node].name}"))
  concat([
    object.name,
    "\t{object.generation}\t{step.index}\t{step.action.name}",
    "\t{from}\t{nodes[step.to].name}\t{step.survives_after}\n",
  ])
}
