import centroid { NoSuchNode, Tree }
import ./shapes { Shape }
import ./trees { Lengths, Sample, edge }
import ./walks { walk }

test "a distance is the sum of the lengths on the path" {
  tree = Tree.new(4, [edge(0, 1, 5), edge(1, 2, 7), edge(3, 1, 2)])
  expect tree.distance(0, 2) == 12 and tree.distance(2, 3) == 9 and tree.distance(3, 3) == 0
}

test "a distance needs two of the tree's nodes" {
  tree = Tree.new(2, [edge(0, 1, 5)])
  expect tree.distance(0, 2) fails NoSuchNode { node: 2 }
  expect tree.distance(-1, 0) fails NoSuchNode { node: -1 }
}

test "every distance matches a full walk" (seed: Int) {
  sample = Sample.new(each(Shape.all), each(Lengths.all), 1 + seed.floor_mod(24), seed)
  tree = sample.tree()
  for from in 0..sample.node_count {
    for to, distance in walk(sample.edges, from) { expect tree.distance(from, to) == distance }
  }
}

test "no shape needs more than log2(n) split points" {
  shape = each(Shape.all)
  for node_count in List.filled_by(70, i => i + 1) + [1023, 1024, 5000] {
    tree = Sample.new(shape, :one, node_count, node_count).tree()
    expect 1 << tree.level_count() <= node_count
  }
}

test "a line is halved each time, and a star is split once" {
  expect Sample.new(:line, :one, 1024, 1).tree().level_count() == 10
  expect Sample.new(:star, :one, 1024, 1).tree().level_count() == 1
}
