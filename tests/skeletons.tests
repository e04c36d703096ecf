import centroid { NoSuchNode, Skeleton, Tree }
import random
import ./shapes { Shape }
import ./trees { Lengths, Sample, edge }
import ./walks { walk }

// 1 -1- 0 -2- 2 -4- 3, with 4 and 5 hanging from 3 by 8 and 16.
fn branching() -> Tree {
  Tree.new(6, [edge(1, 0, 1), edge(0, 2, 2), edge(2, 3, 4), edge(3, 4, 8), edge(3, 5, 16)])
}

test "a skeleton has the forks, and passes over the other nodes" {
  edges = [edge(1, 3, 7), edge(3, 4, 8), edge(3, 5, 16)]
  expect branching().skeleton([5, 1, 4, 5]) == Skeleton { nodes: [1, 3, 4, 5], edges }
}

test "a fork is kept even if it's at no distance from a chosen node" {
  tree = Tree.new(7, [
    edge(0, 1, 5),
    edge(1, 2, 7),
    edge(1, 3, 2),
    edge(3, 4, 5),
    edge(0, 5, 12),
    edge(3, 6, 0),
  ])
  edges = [edge(2, 3, 9), edge(3, 4, 5), edge(3, 6, 0)]
  expect tree.skeleton([4, 6, 2]) == Skeleton { nodes: [2, 3, 4, 6], edges }
}

test "two nodes need one edge, and fewer need none" {
  tree = branching()
  expect tree.skeleton([5, 4]) == Skeleton { nodes: [4, 5], edges: [edge(4, 5, 24)] }
  expect tree.skeleton([2, 2]) == Skeleton { nodes: [2], edges: [] }
  expect tree.skeleton([]) == Skeleton { nodes: [], edges: [] }
  expect Tree.new(0, []).skeleton([]) == Skeleton { nodes: [], edges: [] }
}

test "a skeleton needs the tree's own nodes" {
  expect branching().skeleton([1, 6]) fails NoSuchNode { node: 6 }
}

// The chosen nodes, and any node that has chosen ones in three or more directions.
fn needed_nodes(sample: Sample, chosen: [Int]) -> List<Int> {
  List.filled_by(sample.node_count, node => node).filter(node => {
    others = sample.edges.filter(each => each.from != node and each.to != node)
    directions = sample.edges.count(each => {
      if each.from != node and each.to != node { return false }
      beyond = walk(others, each.from + each.to - node)
      chosen.any(target => beyond.has(target))
    })

    chosen.has(node) or directions >= 3
  })
}

fn ends_of(skeleton: Skeleton) -> List<(Int, Int)> {
  skeleton.edges.map(each => (each.from, each.to))
}

fn check_skeleton(sample: Sample, tree: Tree, chosen: [Int]) {
  skeleton = tree.skeleton(chosen)
  expect skeleton.nodes == needed_nodes(sample, chosen)
  expect skeleton.edges.size == max(skeleton.nodes.size - 1, 0)
  expect skeleton.edges.all(each => each.from < each.to)
  expect skeleton.edges.is_sorted_by(each => (each.from, each.to))
  for from in skeleton.nodes {
    in_tree = walk(sample.edges, from)
    in_skeleton = walk(skeleton.edges, from)
    for to in skeleton.nodes { expect in_skeleton.get(to) == in_tree[to] }
  }

  // The lengths don't decide which nodes are joined, even where they're 0.
  evened = Tree.new(sample.node_count, sample.edges.map(each => edge(each.from, each.to, 1)))
  expect ends_of(skeleton) == ends_of(evened.skeleton(chosen))
}

test "a skeleton is the smallest tree that keeps the distances" (
  shape: Shape,
  lengths: Lengths,
  seed: Int,
) {
  var rng = random.new(seed)
  sample = Sample.new(shape, lengths, rng.between(1, 40), seed)
  chosen = List.filled_by(rng.below(16), _ => rng.below(sample.node_count))
  check_skeleton(sample, sample.tree(), chosen)
}

test "that holds for every choice of nodes in small trees" {
  sample = Sample.new(each(Shape.all), :varied, 7, each(1, 2))
  tree = sample.tree()
  for bits in 0..1 << 7 {
    check_skeleton(sample, tree, List.filled_by(7, i => i).filter(i => (bits >> i) & 1 == 1))
  }
}
