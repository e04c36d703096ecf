// Trees for the other tests to use, and the full walk that they compare answers with.

import centroid { Edge, Tree }
import random

pub fn edge(from: Int, to: Int, length: Int) -> Edge { Edge { from, to, length } }

pub type Shape = line | star | binary | caterpillar | broom | stringy | bushy

// Zeros and small lengths make many ties. Huge ones add up to nearly the largest Int.
pub type Lengths = zero | one | small | varied | huge

pub data Sample { node_count: Size, edges: List<Edge> }

// A tree whose nodes are numbered at random, with its edges in any order and either direction.
pub fn Sample.new(shape: Shape, lengths: Lengths, node_count: Size, seed: Int) -> Sample {
  var rng = random.new(seed), names = List.filled_by(node_count, i => i), edges = List<Edge>()
  rng.shuffle(edit names)
  for i in 1..node_count {
    parent = match shape {
      :line => i - 1
      :star => 0
      :binary => (i - 1) / 2
      :caterpillar => (i - 1) / 2 * 2
      :broom => min(i - 1, node_count / 2)
      :stringy => rng.between(max(i - 3, 0), i - 1)
      :bushy => rng.below(i)
    }

    length = match lengths {
      :zero => 0
      :one => 1
      :small => rng.below(3)
      :varied => rng.below(1000)
      :huge => Int.max_value() / (node_count - 1) - rng.below(2)
    }

    (from, to) = if rng.chance(0.5) { (i, parent) } else { (parent, i) }
    edges.push(edge(names[from], names[to], length))
  }

  rng.shuffle(edit edges)
  Sample { node_count, edges }
}

pub fn Sample.tree(self) -> Tree { Tree.new(@node_count, @edges) }

// The distance from start to each node that the edges lead to.
pub fn walk(edges: [Edge], start: Int) -> Map<Int, Int> {
  var leaving = Map<Int, List<(Int, Int)>>()
  for each in edges {
    leaving.get_or_insert(each.from, []).push((each.to, each.length))
    leaving.get_or_insert(each.to, []).push((each.from, each.length))
  }

  var distances = Map.of_pairs([(start, 0)]), pending: List<Int> = [start]
  while pending.pop() is some(node) {
    for (next, length) in leaving.get_or_insert(node, []) {
      if distances.has(next) { continue }
      distances[next] = distances[node] + length
      pending.push(next)
    }
  }

  distances
}
