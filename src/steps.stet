// The steps that repair one object. Each adds one copy of one fragment.
import bytes { Bytes }
import ./cluster { Entry, Node, NodeId }
import ./destinations { Copies, destination }
import ./repairs { Assessment, Rank, racks_of }
import ./survival { survival }

// What the plan needs to know about a queued object.
pub data Endangered {
  name: List<u8>,
  generation: u64,
  needed: Size,
  rank: Rank,
  may_be_overwritten: Bool,
  fragments: List<Copies>,
}

pub Endangered is Bytes

pub fn Endangered.new(name: [u8], entry: Entry, assessment: Assessment) -> Endangered {
  Endangered {
    name,
    generation: entry.generation,
    needed: entry.needed,
    rank: assessment.rank,
    may_be_overwritten: assessment.may_be_overwritten,
    fragments: assessment.fragments.map(fragment => {
      Copies { counted: fragment.seen + fragment.too_new, unknown: fragment.all_unknown() }
    }),
  }
}

pub type Action = rebuild | copy

pub data Source { index: Size, node: NodeId }

pub data Step { index: Size, action: Action, from: List<Source>, to: NodeId, survives_after: Int }

// Returns how to make fragment `index`, from the copies that were there before any step.
fn recipe(object: Endangered, index: Size) -> (Action, List<Source>) {
  if object.fragments[index].counted.min() is some(node) {
    return (:copy, [Source { index, node }])
  }

  var sources = List<Source>()
  for other, copies in object.fragments {
    if sources.size < object.needed and copies.counted.min() is some(node) {
      sources.push(Source { index: other, node })
    }
  }

  (:rebuild, sources)
}

// An object as it would be after the steps so far.
data Draft {
  fragments: List<Copies>,
  survives: Int,
  steps: List<Step> = [],
  // How many steps it takes to reach the last that rebuilt a lost fragment or raised `survives`.
  kept: Size = 0,
}

// Passes over a fragment that has no destination.
fn Draft.add_step(edit self, object: Endangered, index: Size, nodes: [Node], steps_to: [Size]) {
  to = destination(index, @fragments, nodes, steps_to) else return
  @fragments[index].counted.push(to)

  // Another copy can't do harm, but a search that gives up may answer too low.
  racks = @fragments.map(copies => racks_of(copies.counted, nodes))
  survives_after = max(survival(racks, object.needed).failures, @survives)

  (action, from) = recipe(object, index)
  @steps.push(Step { index, action, from, to, survives_after })
  if object.fragments[index].is_lost() or survives_after > @survives { @kept = @steps.size }
  @survives = survives_after
}

// Returns the one rack that has all of the fragment's counted copies, if it's confined.
fn only_rack(copies: Copies, nodes: [Node]) -> Size? {
  rack = nodes[try copies.counted.first()].rack
  if copies.counted.all(id => nodes[id].rack == rack) { rack } else { none }
}

// Returns the position in `waiting` of the lowest index whose rack has the most confined fragments.
fn next_to_copy(waiting: [Size], fragments: [Copies], nodes: [Node]) -> Int? {
  var confined_in = Map<Size?, Int>()
  racks = fragments.map(copies => only_rack(copies, nodes))
  for rack in racks { confined_in.increment(rack) }
  waiting.find_min_by(index => (-confined_in[racks[index]], index))
}

// `nodes` and `steps_to` are as `destination` takes them.
pub fn plan_steps(object: Endangered, nodes: [Node], steps_to: [Size], target: Size) -> List<Step> {
  if object.rank.survives < 0 or object.may_be_overwritten { return [] }

  var draft = Draft { fragments: object.fragments, survives: object.rank.survives }
  var only_unknown = List<Size>(), confined = List<Size>()
  for index, copies in object.fragments {
    if copies.is_lost() {
      draft.add_step(object, index, nodes, steps_to)
    } else if copies.counted.is_empty() {
      only_unknown.push(index)
    } else if only_rack(copies, nodes) is not none {
      confined.push(index)
    }
  }

  for index in only_unknown {
    if draft.survives < target { draft.add_step(object, index, nodes, steps_to) }
  }

  while draft.survives < target and next_to_copy(confined, draft.fragments, nodes) is some(at) {
    draft.add_step(object, confined.remove(at), nodes, steps_to)
  }

  draft.steps.truncate(draft.kept)
  draft.steps
}
