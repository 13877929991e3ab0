import random
import ./samples { nodes_in }
import ./survival { Survival }

fn on(node: NodeId) -> Copies { Copies { counted: [node] } }

fn sample_object(needed: Size, fragments: [Copies], nodes: [Node]) -> Endangered {
  survives = survival(fragments.map(copies => racks_of(copies.counted, nodes)), needed).failures
  rank = Rank { survives, at_best: survives, spare: 0 }
  Endangered { name: ['x'], generation: 1, needed, rank, may_be_overwritten: false, fragments }
}

fn planned(object: Endangered, nodes: [Node], target: Size) -> List<Text> {
  described(plan_steps(object, nodes, List<Size>.filled(nodes.size, 0), target))
}

// Returns each step as "INDEX ACTION FROM TO SURVIVES_AFTER".
fn described(steps: [Step]) -> List<Text> {
  steps.map(step => {
    from = step.from.map(source => "{source.index}@{source.node}").join(",")
    "{step.index} {step.action.name} {from} {step.to} {step.survives_after}"
  })
}

test "lost fragments are rebuilt whatever the target, and never from a new copy" {
  nodes = nodes_in([0, 1, 2, 3, 4, 5])
  object = sample_object(2, [Copies {}, Copies { counted: [3, 1] }, Copies {}, on(0), on(2)], nodes)
  expect planned(object, nodes, 0) == ["0 rebuild 1@1,3@0 4 2", "2 rebuild 1@1,3@0 5 3"]
}

test "an object that can't be rebuilt, or may be overwritten, gets no steps" {
  nodes = nodes_in([0, 1, 2, 3])
  fragments = [on(0), Copies { unknown: [1] }, Copies {}]
  expect planned(sample_object(2, fragments, nodes), nodes, 1).is_empty()

  overwritten = Endangered { ..sample_object(1, fragments, nodes), may_be_overwritten: true }
  expect planned(overwritten, nodes, 1).is_empty()
}

test "lost fragments come first, then unknown ones, then copies, until the target is met" {
  nodes = nodes_in([0, 1, 2, 3, 4])
  object = sample_object(1, [on(0), Copies { unknown: [1] }, Copies {}], nodes)
  all: List<Text> = ["2 rebuild 0@0 2 1", "1 rebuild 0@0 3 2", "0 copy 0@0 4 3"]
  target = each(1..=3)
  expect planned(object, nodes, target) == all[..target]
}

test "a step that doesn't raise survives is only kept if a later one does" {
  nodes = nodes_in([0, 1, 2, 3])
  object = sample_object(2, [on(0), on(1)], nodes)
  expect planned(object, nodes, 9) == ["0 copy 0@0 2 0", "1 copy 1@1 3 1"]
  expect planned(object, nodes[..3], 9).is_empty()
}

test "a fragment with no destination is passed over, and a later one is still copied" {
  nodes = nodes_in([0, 0, 1, 2, 0])
  object = sample_object(2, [on(0), on(1), on(2), on(3)], nodes)
  var draft = Draft { fragments: object.fragments, survives: object.rank.survives }
  for index in 0..3 { draft.add_step(object, index, nodes, [0; 5]) }
  expect draft.steps.map(step => (step.index, step.to)) == [(2, 4)]
}

test "a rebuilt fragment adds to its rack's confined ones, but isn't copied" {
  nodes = nodes_in([0, 1, 1])
  expect next_to_copy([0, 1], [on(0), on(1), Copies {}], nodes) == 0
  expect next_to_copy([0, 1], [on(0), on(1), on(2)], nodes) == 1
}

test "survives_after doesn't go down when a later search answers lower" {
  nodes = nodes_in([0, 1])
  var object = sample_object(1, [on(0), Copies {}], nodes)
  object.rank.survives = 5
  expect planned(object, nodes, 1) == ["1 rebuild 0@0 1 5"]
}

// Plans for a target that's never met, and then allows each node two steps.
fn staying(object: Endangered, nodes: [Node], edit stayed: [Size]) -> List<Text> {
  steps = plan_steps(object, nodes, List<Size>.filled(nodes.size, 0), 9)
  copies = steps.map(step => NewCopy { index: step.index, to: step.to })
  described(steps_that_stay(object, copies, nodes, edit stayed, 2))
}

test "steps stay as planned until their nodes are full, however much those are read" {
  nodes = nodes_in([0, 1, 2, 3])
  object = sample_object(2, [on(0), on(1)], nodes)
  var stayed: List<Size> = [2, 2, 0, 1]
  expect staying(object, nodes, edit stayed) == planned(object, nodes, 9)
  expect staying(object, nodes, edit stayed) == ["0 copy 0@0 2 0"]  // It stays, though it's no use.
  expect staying(object, nodes, edit stayed).is_empty()
  expect stayed == [2, 2, 2, 2]
}

test "survives_after doesn't count on a step that's put off" {
  nodes = nodes_in([0, 1, 2, 3])
  object = sample_object(1, [on(0), Copies {}, Copies {}], nodes)
  expect planned(object, nodes, 9) == ["1 rebuild 0@0 1 1", "2 rebuild 0@0 2 2", "0 copy 0@0 3 3"]

  var stayed: List<Size> = [0, 2, 0, 0]
  expect staying(object, nodes, edit stayed) == ["2 rebuild 0@0 2 1", "0 copy 0@0 3 2"]
}

// The work is limited for each step, so if it grew exponentially with a code's width, codes this
// wide would only get lower bounds.
test "each step of a wide code's plan gets an exact survives_after" (seed: u64) {
  var rng = random.new(seed)
  width = 30 + rng.below(35)
  rack_count = width + rng.below(3)
  silent_racks = 1 + rng.below(4)
  var nodes = nodes_in(List<Size>.filled_by(3 * rack_count, id => id % rack_count))
  rng.shuffle(edit nodes)
  for edit node in nodes {
    if node.rack < silent_racks { node.listed = none }
  }

  var fragments = List.filled_by(width, rack => {
    id = nodes.find_last_where(node => node.rack == rack) else panic("each rack has nodes")
    if rack < silent_racks { Copies { unknown: [id] } } else { on(id) }
  })

  needed = width / 2 + rng.below(width / 3)
  object = sample_object(needed, fragments, nodes)
  steps = plan_steps(object, nodes, List<Size>.filled(nodes.size, 0), target: width - needed)
  for step in steps {
    fragments[step.index].counted.push(step.to)
    expect survival(fragments.map(copies => racks_of(copies.counted, nodes)), needed)
      == Survival { failures: step.survives_after }
  }
}
