// The values that the package takes and returns.

// The most nodes, and the most edges. Both directions of every edge can then be numbered in 31
// bits.
pub const max_size = 1 << 30

// Joins two nodes, in both directions.
pub data Edge { from: Int, to: Int, length: Int }

// Why some edges were refused. `edge` is an index into the list of edges.
pub type TreeError =
  | bad_size
  | unknown_node(edge: Int)
  | negative_length(edge: Int)
  | cycle(edge: Int)
  | disconnected
  | path_too_long

pub TreeError is Shown {
  fn text(self) -> Text {
    match self {
      :bad_size => "the numbers of nodes and edges have to be from 0 to {max_size}"
      :unknown_node(edge) => "edge {edge} ends at a node that isn't in the tree"
      :negative_length(edge) => "edge {edge} has a negative length"
      :cycle(edge) => "edge {edge} is part of a cycle"
      :disconnected => "the edges don't connect all of the nodes"
      :path_too_long => "a path is longer than {Int.max_value()}"
    }
  }
}

// A call was given a number that isn't one of the tree's nodes.
pub data NoSuchNode { node: Int }

pub NoSuchNode is Shown {
  fn text(self) -> Text { "the tree has no node {@node}" }
}

// A mark and its distance from some node, or a place in the order of those.
pub data Nearest { node: Int, distance: Int }

// Whether a node at this distance is listed strictly after a place. With no place, every node is.
pub spec fn comes_after(place: Nearest?, node: Int, distance: Int) -> Bool {
  last = place else return true
  last.distance < distance or (last.distance == distance and last.node < node)
}

// The nodes are in ascending order, and keep the numbers that they have in the whole tree. Each
// edge stands for a path there. It goes from its lower number to its higher, and the edges are
// sorted.
pub data Skeleton { nodes: List<Int>, edges: List<Edge> }
