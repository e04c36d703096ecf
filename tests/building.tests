import centroid { Edge, Marks, NoSuchNode, Tree, TreeError }
import random
import ./shapes { Shape }
import ./trees { Sample, edge }
import ./walks { walk }

test "a tree may have one node, or none" {
  expect Tree.new(0, []).node_count() == 0
  expect Tree.new(1, []).node_count() == 1
}

test "a tree with no nodes has no levels, and no node 0" {
  tree = Tree.new(0, [])
  var marks = Marks.new(tree)
  expect tree.level_count() == 0
  expect marks.mark(0) fails NoSuchNode { node: 0 }
  expect marks.unmark(0) fails NoSuchNode { node: 0 }
  expect marks.has(0) fails NoSuchNode { node: 0 }
  expect marks.nearest(0) fails NoSuchNode { node: 0 }
  expect marks.count_within(0, 12) fails NoSuchNode { node: 0 }
  expect tree.distance(0, 0) fails NoSuchNode { node: 0 }
  expect tree.skeleton([0]) fails NoSuchNode { node: 0 }
}

test "what isn't a tree is refused, with the reason" {
  expect Tree.new(-1, []) fails :bad_size
  expect Tree.new(Int.max_value(), []) fails :bad_size
  expect Tree.new(0, [edge(0, 0, 1)]) fails :unknown_node(0)
  expect Tree.new(3, [edge(0, 1, 1), edge(1, 3, 1)]) fails :unknown_node(1)
  expect Tree.new(2, [edge(-1, 1, 1)]) fails :unknown_node(0)
  expect Tree.new(3, [edge(0, 1, 1), edge(1, 2, -1)]) fails :negative_length(1)
  expect Tree.new(2, [edge(0, 1, 1), edge(1, 1, 0)]) fails :cycle(1)
  expect Tree.new(2, [edge(0, 1, 1), edge(1, 0, 1)]) fails :cycle(1)
  expect Tree.new(3, [edge(0, 1, 1)]) fails :disconnected
  expect Tree.new(1 << 30, []) fails :disconnected
}

test "a path may be as long as the largest Int, and no longer" {
  most = Int.max_value()
  expect Tree.new(3, [edge(0, 1, most - 1), edge(1, 2, 1)]) succeeds
  expect Tree.new(3, [edge(0, 1, most), edge(1, 2, 1)]) fails :path_too_long
  expect Tree.new(3, [edge(0, 1, most), edge(0, 2, 1)]) fails :path_too_long

  // The lengths add up to more than an Int, but no one path does.
  expect Tree.new(4, [edge(0, 1, most / 2), edge(0, 2, most / 2), edge(0, 3, most / 2)]) succeeds
}

test "all small graphs are accepted exactly if they're trees, and each reason is true" {
  for node_count in 1..=4 {
    pairs = node_count * node_count
    for edge_count in 0..=4 {
      for code in 0..pairs.pow(edge_count) {
        edges = List.filled_by(edge_count, i => {
          pair = code / pairs.pow(i) % pairs
          edge(pair / node_count, pair % node_count, 1)
        })

        check_verdict(node_count, edges)
      }
    }
  }
}

test "so are larger graphs that are a few edges away from a tree" (shape: Shape, seed: Int) {
  var rng = random.new(seed)
  node_count = rng.between(5, 600)
  var edges = Sample.new(shape, :small, node_count, seed).edges
  for _ in 0..rng.between(1, 3) {
    (at, node) = (rng.below(edges.size), rng.below(node_count))
    match rng.below(5) {
      0 => edges.insert(at, edge(node, rng.below(node_count), 1))
      1 => _ = edges.remove(at)
      2 => edges[at] = edges[rng.below(edges.size)]
      else => edges[at].to = node
    }
  }

  check_verdict(node_count, edges)
}

fn check_verdict(node_count: Size, edges: [Edge]) {
  is_connected = walk(edges, 0).size == node_count
  _ = Tree.new(node_count, edges) catch e {
    if e is :cycle(index) {
      var others = copy edges
      blamed = others.remove(index)
      expect walk(others, blamed.from).has(blamed.to)
    } else {
      expect e == :disconnected and not is_connected
    }

    return
  }

  expect is_connected and edges.size == node_count - 1
}

test "a failure says what was wrong" {
  expect "{TreeError.cycle(3)}" == "edge 3 is part of a cycle"
  expect "{TreeError.unknown_node(0)}" == "edge 0 ends at a node that isn't in the tree"
  expect "{NoSuchNode { node: -1 }}" == "the tree has no node -1"
}

fn refusal_text(node_count: Int, edges: [Edge]) -> Text? {
  _ = Tree.new(node_count, edges) catch e { return "{e}" }
  none
}

test "a refusal reads as a sentence" {
  expect refusal_text(-1, []) == "the numbers of nodes and edges have to be from 0 to 1073741824"
  expect refusal_text(2, [edge(0, 1, -1)]) == "edge 0 has a negative length"
  expect refusal_text(3, [edge(0, 1, 1)]) == "the edges don't connect all of the nodes"
  expect refusal_text(3, [edge(0, 1, Int.max_value()), edge(1, 2, 1)])
    == "a path is longer than 9223372036854775807"
}
