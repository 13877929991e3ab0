import ./samples { nodes_in }

test "a node that isn't fully listed, or may have any of the object, is no destination" {
  var nodes = nodes_in([0, 1, 2, 3, 1])
  nodes[3].listed = none
  fragments = [Copies { counted: [0] }, Copies { counted: [1], unknown: [2] }]
  expect destination(0, fragments, nodes, [0, 0, 0, 0, 9]) == 4
  expect destination(0, fragments, nodes[..4], [0; 4]) is none
}

test "a rack is ruled out by a counted copy of the fragment, but not by an unknown one" {
  nodes = nodes_in([0, 0])
  expect destination(0, [Copies { counted: [0] }], nodes, [0; 2]) is none
  expect destination(0, [Copies { unknown: [0] }], nodes, [0; 2]) == 1
}

test "the rack with fewest counted copies comes first, and duplicates each count" {
  fragments = [Copies {}, Copies { counted: [0, 1] }, Copies { counted: [3], unknown: [4] }]
  expect destination(0, fragments, nodes_in([0, 0, 0, 1, 1, 1]), [0, 0, 0, 0, 0, 9]) == 5
}

test "then fewest unknown copies, then fewest steps, then the first node" {
  nodes = nodes_in([0, 0, 1, 2, 1])
  fragments = [Copies { unknown: [0] }]
  expect destination(0, fragments, nodes, [0, 0, 5, 5, 5]) == 2
  expect destination(0, fragments, nodes, [0, 0, 5, 5, 4]) == 4
  expect destination(0, fragments, nodes, [0, 0, 5, 4, 4]) == 3
}
