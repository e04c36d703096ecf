// Distance queries on a fixed tree whose edges have lengths.

pub module

import ./internals/levels { Index }
import ./internals/marking { Marking }
import ./internals/rooted { Rooted }
import ./internals/skeletons { Chains }

pub type Edge = rooted.Edge
pub type Nearest = marking.Nearest
pub type Skeleton = skeletons.Skeleton
pub type TreeError = rooted.TreeError

// A call was given a number that isn't one of the tree's nodes.
pub data NoSuchNode { node: Int }

NoSuchNode is Shown {
  fn text(self) -> Text { "the tree has no node {@node}" }
}

// A tree that never changes. Its copies share their memory, so they cost nothing.
pub type Tree { index: Frozen<Index>, chains: Frozen<Chains> }

// Indexes the tree that the edges make, whose nodes are numbered from 0 to node_count - 1.
pub fn Tree.new(node_count: Int, edges: [Edge]) -> Tree fails TreeError {
  tree = Rooted.new(node_count, edges)
  Tree { chains: Frozen.of(Chains.new(tree.links)), index: Frozen.of(Index.new(tree)) }
}

pub fn Tree.node_count(self) -> Size { @index.tree.nodes.size }

// How many split points a query consults. It's at most log2 of the number of nodes.
pub fn Tree.level_count(self) -> Size { @index.levels.size }

// The length of the path between two nodes.
pub fn Tree.distance(self, from: Int, to: Int) -> Int fails NoSuchNode {
  @index.distance(@position(from), @position(to))
}

// The smallest tree that connects the chosen nodes and keeps their distances. It has those nodes,
// and the ones where the paths between them fork. Their order and any repeats don't matter.
pub fn Tree.skeleton(self, chosen: [Int]) -> Skeleton fails NoSuchNode {
  @chains.skeleton(@index.tree, chosen.map(node => u32(@position(node))))
}

fn Tree.position(self, node: Int) -> Size fails NoSuchNode {
  @index.tree.positions.get(node) else fail NoSuchNode { node }
}

// A changing set of marked nodes. One tree can have any number of these.
pub type Marks { pub readonly tree: Tree, marking: Marking }

// Starts with no node marked.
pub fn Marks.new(take tree: Tree) -> Marks { Marks { marking: Marking.new(tree.index), tree } }

pub fn Marks.has(self, node: Int) -> Bool fails NoSuchNode {
  @marking.is_marked[@tree.position(node)]
}

// Returns false, and changes nothing, if the node was already marked.
pub fn Marks.mark(edit self, node: Int) -> ignorable Bool fails NoSuchNode { @set(node, true) }

// Returns false, and changes nothing, if the node wasn't marked.
pub fn Marks.unmark(edit self, node: Int) -> ignorable Bool fails NoSuchNode { @set(node, false) }

fn Marks.set(edit self, node: Int, is_marked: Bool) -> Bool fails NoSuchNode {
  at = @tree.position(node)
  if @marking.is_marked[at] == is_marked { return false }
  @marking.toggle(@tree.index, at)
  true
}

// The mark that's nearest to a node, which may be the node itself, or none if nothing is marked.
// A tie goes to the node with the lowest number.
pub fn Marks.nearest(self, from: Int) -> Nearest? fails NoSuchNode {
  @marking.nearest(@tree.index, @tree.position(from))
}

// How many marks are no farther than radius from a node, including its own.
pub fn Marks.count_within(self, from: Int, radius: Int) -> Int fails NoSuchNode {
  at = @tree.position(from)
  if radius < 0 { 0 } else { @marking.count_within(@tree.index, at, radius) }
}
