// The shapes of tree that the tests, the scripts and the benchmarks use.
//
// The checksums of bench/load.stet depend on the order in which random numbers are drawn here.

import centroid { Edge }
import random { Rng }

pub type Shape = line | star | binary | caterpillar | broom | feeder | stringy | bushy

// The earlier node that a node hangs from.
fn Shape.parent(self, node: Int, node_count: Size, edit rng: Rng) -> Int {
  match self {
    :line => node - 1
    :star => 0
    :binary => (node - 1) / 2
    :caterpillar => (node - 1) / 2 * 2
    :broom => min(node - 1, node_count / 2)
    :feeder => {
      trunk = node_count / 4 + 1
      if node >= trunk and rng.below(3) == 0 { rng.below(trunk) } else { node - 1 }
    }
    :stringy => rng.between(max(node - 3, 0), node - 1)
    :bushy => rng.below(node)
  }
}

// A tree whose edge i leads to node i + 1 from an earlier one.
pub fn Shape.edges(
  self,
  node_count: Size,
  edit rng: Rng,
  length: fn(edit Rng) -> Int,
) -> List<Edge> {
  List.filled_by(node_count - 1, i => {
    Edge { from: @parent(i + 1, node_count, edit rng), to: i + 1, length: length(edit rng) }
  })
}

// A tree whose nodes are numbered at random, with its edges in any order and either direction.
pub fn Shape.shuffled_edges(
  self,
  node_count: Size,
  edit rng: Rng,
  length: fn(edit Rng) -> Int,
) -> List<Edge> {
  var names = List.filled_by(node_count, i => u32(i))
  rng.shuffle(edit names)
  var edges = List.filled_by(node_count - 1, i => {
    parent = @parent(i + 1, node_count, edit rng)
    (from, to) = if rng.chance(0.5) { (parent, i + 1) } else { (i + 1, parent) }
    Edge { from: names[from], to: names[to], length: length(edit rng) }
  })

  rng.shuffle(edit edges)
  edges
}
