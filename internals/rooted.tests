import /tests/plain/rooted as plain
import /tests/shapes { Shape }
import /tests/trees { Lengths, Sample, edge }

fn check_hung(sample: Sample) {
  (tree, whole) = hang(sample.node_count, sample.edges)
  weights = whole.map(member => member.weight)
  model = plain.Rooted.new(sample.node_count, sample.edges)
  var counted = List.filled(sample.node_count, u32(1))
  for at in reverse 1..sample.node_count {
    parent = tree.parents.items[at]
    link = model.links[model.positions[tree.nodes[at]]]
    expect tree.positions[tree.nodes[at]] == at and tree.nodes[parent] == model.nodes[link.parent]
    expect tree.depths[at] == tree.depths[parent] + link.length
    expect parent < at and u32(at) + weights[at] <= parent + weights[parent]
    counted[parent] += counted[at]
  }

  expect weights == counted and tree.nodes[0] == 0 and tree.depths[0] == 0
  expect tree.height == tree.depths.max()
  expect tree.longest_edge == (sample.edges.map(each => each.length).max() else 0)
}

test "a tree hangs from node 0 in depth-first order" (shape: Shape, lengths: Lengths, seed: Int) {
  check_hung(Sample.new(shape, lengths, 1 + seed.floor_mod(400), seed))
}

test "so does one that's toured by several jobs" {
  check_hung(Sample.new(each(Shape.line, :star, :bushy), :varied, 70_000, 1))
}

test "a tour of every edge isn't enough if a node is left out" {
  // Three edges between two nodes can be toured in one go, since their rings are in the same order.
  expect hang(4, [edge(0, 1, 1), edge(0, 1, 1), edge(0, 1, 1)]) fails :cycle(1)
}

test "a cycle that node 0 can't reach leaves the tree disconnected" {
  expect hang(5, [edge(0, 1, 1), edge(2, 3, 1), edge(3, 4, 1), edge(4, 2, 1)]) fails :disconnected
}
