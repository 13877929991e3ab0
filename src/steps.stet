// The steps that repair one object. Each adds one copy of one fragment.
import bytes { Bytes }
import ./cluster { Entry, Node, NodeId, Sighting, Timing }
import ./destinations { Copies, can_take, destination, qualifies }
import ./health
import ./repairs { Assessment, Rank, assess, racks_of }
import ./survival { Outage, fragments_left, is_destroyed, survival }

part proofs/steps

// What the plan needs to know about a queued object.
pub data Endangered {
  name: List<u8>,
  generation: u64,
  needed: Size,
  rank: Rank,
  may_be_overwritten: Bool,
  fragments: List<Copies>,
}

// These bytes only go in the backlog's scratch file, so no later run reads them.
pub Endangered is Bytes

pub fn Endangered.new(name: [u8], entry: Entry, assessment: Assessment) -> Endangered {
  Endangered {
    name,
    generation: entry.generation,
    needed: entry.needed,
    rank: assessment.rank,
    may_be_overwritten: assessment.may_be_overwritten,
    fragments: assessment.fragments.map(fragment => {
      Copies { counted: fragment.seen + fragment.too_new, unknown: fragment.unknown() }
    }),
  }
}

pub type Action = rebuild | copy

pub data Source { index: Size, node: NodeId }

pub data Step { index: Size, action: Action, from: List<Source>, to: NodeId, survives_after: Int }

// That node's copy of that fragment counted before any step.
pub spec fn Endangered.counts(self, index: Int, node: Int) -> Bool {
  0 <= index < @fragments.size and @fragments[index].counted.has(node)
}

// The sources were counted before any step. A copy reads its own fragment, and a rebuild reads as
// many different ones as are needed.
spec fn can_make(object: Endangered, index: Int, action: Action, from: [Source]) -> Bool {
  (every source in from { object.counts(source.index, source.node) })
    and from.all_distinct(source => source.index)
    and match action {
      :copy => from.size == 1 and from[0].index == index
      :rebuild => from.size == object.needed
    }
}

spec fn has_sources(step: Step, object: Endangered) -> Bool {
  can_make(object, step.index, step.action, step.from)
}

// Each step writes to a different fully listed node, which had no counted or unknown copy.
spec fn have_free_nodes(steps: [Step], object: Endangered, nodes: [Node]) -> Bool {
  steps.all_distinct(step => step.to) and every step in steps {
    step.index < object.fragments.size
      and nodes.get(step.to)?.listed is not none
      and every copies in object.fragments {
        not copies.counted.has(step.to) and not copies.unknown.has(step.to)
      }
  }
}

spec fn adds(steps: [Step], index: Int, node: Int) -> Bool {
  any step in steps { step.index == index and step.to == node }
}

// How many different fragments have a counted copy outside the failed racks, after these steps.
spec fn left_after(steps: [Step], object: Endangered, nodes: [Node], outage: Outage) -> Int {
  range_list(0, object.fragments.size).count(index => any id, node in nodes {
    (object.counts(index, id) or adds(steps, index, id)) and not outage.racks.has(node.rack)
  })
}

// After these steps, the object can be rebuilt whichever racks fail, up to that many.
spec fn withstands(failures: Int, steps: [Step], object: Endangered, nodes: [Node]) -> Bool {
  every outage: Outage {
    if outage.racks.size <= failures { left_after(steps, object, nodes, outage) >= object.needed }
  }
}

spec fn is_rebuildable(object: Endangered) -> Bool {
  object.fragments.count(copies => not copies.counted.is_empty()) >= object.needed
}

// The object's `survives` isn't too high.
pub spec fn is_ranked_safely(object: Endangered, nodes: [Node]) -> Bool {
  withstands(object.rank.survives, [], object, nodes)
    and (object.rank.survives < 0 or is_rebuildable(object))
}

// Each step's `survives_after` is true once it and the earlier ones are done.
spec fn keep_their_word(steps: [Step], object: Endangered, nodes: [Node]) -> Bool {
  every at, step in steps {
    withstands(step.survives_after, steps[..at + 1], object, nodes)
  }
}

// Every fully listed node has a counted or unknown copy of the object, after these steps.
spec fn has_no_free_node(steps: [Step], object: Endangered, nodes: [Node]) -> Bool {
  every id, node in nodes {
    node.listed is none
      or (any step in steps { step.to == id })
      or any copies in object.fragments { copies.counted.has(id) or copies.unknown.has(id) }
  }
}

// Each lost fragment before `end` has a step, unless there's nowhere left to put it.
spec fn rebuild_the_lost(steps: [Step], end: Int, object: Endangered, nodes: [Node]) -> Bool {
  has_no_free_node(steps, object, nodes) or every index, copies in object.fragments {
    if index < end and copies.counted.is_empty() and copies.unknown.is_empty() {
      any step in steps { step.index == index }
    }
  }
}

// Returns how to make fragment `index`, from the copies that were there before any step.
fn recipe(object: Endangered, index: Size) -> (Action, List<Source>) {
  claim if is_rebuildable(object) { can_make(object, index, result.0, result.1) }

  if object.fragments[index].counted.min() is some(node) {
    return (:copy, [Source { index, node }])
  }

  var sources = List<Source>()
  for other, copies in object.fragments {
    invariant sources.size
      == min(object.needed, object.fragments[..other].count(each => not each.counted.is_empty()))
    invariant every source in sources {
      source.index < other and object.counts(source.index, source.node)
    }

    if sources.size < object.needed and copies.counted.min() is some(node) {
      sources.push(Source { index: other, node })
    }
  }

  (:rebuild, sources)
}

// An object as it would be after the steps so far.
data Draft {
  fragments: List<Copies>,
  survives: Int,
  steps: List<Step> = [],
  // How many steps it takes to reach the last that rebuilt a lost fragment or raised `survives`.
  kept: Size = 0,
}

// Passes over a fragment that has no destination.
fn Draft.add_step(edit self, object: Endangered, index: Size, nodes: [Node], steps_to: [Size]) {
  proved require @follows(object, nodes)
  claim @follows(object, nodes)
  claim if (old self).is_sound(object, nodes) { @is_sound(object, nodes) }

  // No step is taken back, and one that rebuilds a lost fragment is kept.
  claim @steps.size >= (old @steps).size and @steps[..(old @steps).size] == old @steps
  claim @kept == old @kept or @kept == @steps.size
  claim if index < object.fragments.size
      and object.fragments[index].is_lost()
      and every step in old @steps { step.index != index } {
    (@steps == old @steps and has_no_free_node(@steps, object, nodes))
      or (@kept == @steps.size == (old @steps).size + 1 and @steps[@kept - 1].index == index)
  }

  to = destination(index, @fragments, nodes, steps_to) else return
  @add_copy(object, index, to, nodes)
}

fn Draft.add_copy(edit self, object: Endangered, index: Size, to: NodeId, nodes: [Node]) {
  proved require @follows(object, nodes) and qualifies(to, index, @fragments, nodes)
  claim @follows(object, nodes)
  claim if (old self).is_sound(object, nodes) { @is_sound(object, nodes) }

  // It adds just that step, which is kept if it rebuilds a lost fragment.
  claim @steps.size == (old @steps).size + 1 and @steps[..(old @steps).size] == old @steps
  claim @steps[@steps.size - 1].index == index and @steps[@steps.size - 1].to == to
  claim @kept == @steps.size or (@kept == old @kept and not object.fragments[index].is_lost())

  spec was_sound = @is_sound(object, nodes)
  prove every step in @steps { @fragments[step.index].counted.has(step.to) }
  prove every step in @steps { step.to != to }
  @fragments[index].counted.push(to)

  // Another copy can't do harm, but a search that gives up may answer too low.
  racks = @fragments.map(copies => racks_of(copies.counted, nodes))
  survives_after = max(survival(racks, object.needed).failures, @survives)

  (action, from) = recipe(object, index)
  @steps.push(Step { index, action, from, to, survives_after })
  if object.fragments[index].is_lost() or survives_after > @survives { @kept = @steps.size }
  @survives = survives_after

  prove has_copies_after(@steps, object, @fragments)
  prove if was_sound {
    every outage: Outage {
      fragments_left(racks, outage) == left_after(@steps, object, nodes, outage)
    }
  } by {
    racks_are_counted(racks, @fragments, @steps, object, nodes)
  }

  prove every outage: Outage {
    left_after(old @steps, object, nodes, outage) <= left_after(@steps, object, nodes, outage)
  }

  prove if was_sound { withstands(@survives, @steps, object, nodes) }
  prove every at in 0..(old @steps).size { @steps[..at + 1] == (old @steps)[..at + 1] }
}

// Returns the one rack that has all of the fragment's counted copies, if it's confined.
fn only_rack(copies: Copies, nodes: [Node]) -> Size? {
  rack = nodes[try copies.counted.first()].rack
  if copies.counted.all(id => nodes[id].rack == rack) { rack } else { none }
}

// Returns the position in `waiting` of the lowest index whose rack has the most confined fragments.
fn next_to_copy(waiting: [Size], fragments: [Copies], nodes: [Node]) -> Int? {
  var confined_in = Map<Size?, Int>()
  racks = fragments.map(copies => only_rack(copies, nodes))
  for rack in racks { confined_in.increment(rack) }
  waiting.find_min_by(index => (-confined_in[racks[index]], index))
}

// `nodes` and `steps_to` are as `destination` takes them.
pub fn plan_steps(object: Endangered, nodes: [Node], steps_to: [Size], target: Size) -> List<Step> {
  claim if is_ranked_safely(object, nodes) { keep_their_word(result, object, nodes) }
  claim if is_ranked_safely(object, nodes) {
    every step in result { has_sources(step, object) }
  }

  claim have_free_nodes(result, object, nodes)
  claim if object.rank.survives < 0 or object.may_be_overwritten {
    result.is_empty()
  } else {
    rebuild_the_lost(result, object.fragments.size, object, nodes)
  }

  if object.rank.survives < 0 or object.may_be_overwritten { return [] }

  var draft = Draft { fragments: object.fragments, survives: object.rank.survives }
  var only_unknown = List<Size>(), confined = List<Size>()
  for index, copies in object.fragments {
    invariant if is_ranked_safely(object, nodes) { draft.is_sound(object, nodes) }
    invariant draft.kept == draft.steps.size and every step in draft.steps { step.index < index }
    invariant rebuild_the_lost(draft.steps, index, object, nodes)

    if copies.is_lost() {
      draft.add_step(object, index, nodes, steps_to)
    } else if copies.counted.is_empty() {
      only_unknown.push(index)
    } else if only_rack(copies, nodes) is not none {
      confined.push(index)
    }
  }

  spec rebuilds = draft.steps
  for index in only_unknown {
    // Later steps may be dropped, but never the rebuilds of lost fragments.
    invariant draft.keeps(rebuilds)

    if draft.survives < target { draft.add_step(object, index, nodes, steps_to) }
  }

  while draft.survives < target and next_to_copy(confined, draft.fragments, nodes) is some(at) {
    invariant if is_ranked_safely(object, nodes) { draft.is_sound(object, nodes) }

    draft.add_step(object, confined.remove(at), nodes, steps_to)
  }

  draft.steps.truncate(draft.kept)
  draft.steps
}

// The most steps that may write to one node.
pub type StepLimit = Int where it >= 1, "has to be 1 or more"

// What a step adds. The rest of the step is worked out again once it's known which others stay.
pub data NewCopy { index: Size, to: NodeId }

pub fn new_copies(steps: [Step]) -> List<NewCopy> {
  steps.map(step => NewCopy { index: step.index, to: step.to })
}

// Returns the steps that stay, of those that were planned for one object. `stayed` has how many
// steps above them write to each node, and these are added to it.
//
// A step can't keep its first `survives_after`, which may count on a step that's put off.
pub fn steps_that_stay(
  object: Endangered,
  planned: [NewCopy],
  nodes: [Node],
  edit stayed: [Size],
  limit: StepLimit,
) -> List<Step> {
  // The steps that stay are as safe as those of a whole plan.
  claim have_free_nodes(result, object, nodes)
  claim if is_ranked_safely(object, nodes) and object.rank.survives >= 0 {
    keep_their_word(result, object, nodes) and every step in result { has_sources(step, object) }
  }

  // Just those stay whose nodes aren't full, in the same order. No plan writes to a node twice.
  claim if planned.all_distinct(added => added.to) {
    new_copies(result)
      == planned.filter(added => (old stayed).get(added.to) is some(n) and n < limit)
  }

  // Each of them is counted, and takes no node past the limit.
  claim every id, count in stayed {
    count == (old stayed)[id] + result.count(step => step.to == id)
      and count <= max(limit, (old stayed)[id])
  }

  var draft = Draft { fragments: object.fragments, survives: object.rank.survives }
  for at, added in planned {
    invariant if is_ranked_safely(object, nodes) and object.rank.survives >= 0 {
      draft.is_sound(object, nodes)
    }

    invariant if planned.all_distinct(each => each.to) {
      new_copies(draft.steps)
        == planned[..at].filter(each => (old stayed).get(each.to) is some(n) and n < limit)
    }

    invariant every id, count in stayed {
      count == (old stayed)[id] + draft.steps.count(step => step.to == id)
        and count <= max(limit, (old stayed)[id])
    }

    if stayed[added.to] >= limit { continue }
    if not can_take(added.to, added.index, draft.fragments, nodes) {
      panic("putting off a step leaves the others' destinations free")
    }

    stayed[added.to] += 1
    draft.add_copy(object, added.index, added.to, nodes)
  }

  draft.steps
}
