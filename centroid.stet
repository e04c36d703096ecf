// Distance queries on a fixed tree whose edges have lengths.

pub module

import ./internals/levels { Index }
import ./internals/rooted { Rooted }

pub type Edge = rooted.Edge
pub type TreeError = rooted.TreeError

// A call was given a number that isn't one of the tree's nodes.
pub data NoSuchNode { node: Int }

NoSuchNode is Shown {
  fn text(self) -> Text { "the tree has no node {@node}" }
}

// A tree that never changes. Its copies share their memory, so they cost nothing.
pub type Tree { index: Frozen<Index> }

// Indexes the tree that the edges make, whose nodes are numbered from 0 to node_count - 1.
pub fn Tree.new(node_count: Int, edges: [Edge]) -> Tree fails TreeError {
  Tree { index: Frozen.of(Index.new(Rooted.new(node_count, edges))) }
}

pub fn Tree.node_count(self) -> Size { @index.tree.nodes.size }

// How many split points a query consults. It's at most log2 of the number of nodes.
pub fn Tree.level_count(self) -> Size { @index.levels.size }

// The length of the path between two nodes.
pub fn Tree.distance(self, from: Int, to: Int) -> Int fails NoSuchNode {
  @index.distance(@position(from), @position(to))
}

fn Tree.position(self, node: Int) -> Size fails NoSuchNode {
  @index.tree.positions.get(node) else fail NoSuchNode { node }
}
