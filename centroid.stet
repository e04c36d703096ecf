// Distance queries on a fixed tree whose edges have lengths.

pub module

import ./internals/rooted { Rooted }

pub type Edge = rooted.Edge
pub type TreeError = rooted.TreeError

// A tree that never changes. Its copies share their memory, so they cost nothing.
pub type Tree { rooted: Frozen<Rooted> }

// Indexes the tree that the edges make, whose nodes are numbered from 0 to node_count - 1.
pub fn Tree.new(node_count: Int, edges: [Edge]) -> Tree fails TreeError {
  Tree { rooted: Frozen.of(Rooted.new(node_count, edges)) }
}

pub fn Tree.node_count(self) -> Size { @rooted.nodes.size }
