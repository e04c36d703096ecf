// Trees for the other tests to use.

import centroid { Edge, Tree }
import random
import ./shapes { Shape }

pub fn edge(from: Int, to: Int, length: Int) -> Edge { Edge { from, to, length } }

// Zeros and small lengths make many ties. Huge ones add up to nearly the largest Int.
pub type Lengths = zero | one | small | varied | huge

pub data Sample { node_count: Size, edges: List<Edge> }

// A tree whose nodes are numbered at random, with its edges in any order and either direction.
pub fn Sample.new(shape: Shape, lengths: Lengths, node_count: Size, seed: Int) -> Sample {
  var rng = random.new(seed)
  edges = shape.shuffled_edges(node_count, edit rng, source => match lengths {
    :zero => 0
    :one => 1
    :small => source.below(3)
    :varied => source.below(1000)
    :huge => Int.max_value() / (node_count - 1) - source.below(2)
  })

  Sample { node_count, edges }
}

pub fn Sample.tree(self) -> Tree { Tree.new(@node_count, @edges) }
