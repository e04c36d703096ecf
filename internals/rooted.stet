// Checks that some edges make a tree, and hangs that tree from node 0.
//
// The other modules know a node by its *position* in a depth-first walk from there. A parent comes
// before its children, and the positions at or below any one are consecutive.

import parallel
import ./faults
import ./keys { NodeBits }
import ./minima { Minima }
import ./pieces { Member }
import ./tour
import ./values { Edge, NoSuchNode, TreeError }

pub type Rooted {
  // These three are indexed by position. The root is its own parent, and a depth is the distance
  // from the root.
  pub readonly nodes: List<u32>,
  pub readonly parents: Minima,
  pub readonly depths: List<Int>,
  // This is indexed by node.
  pub readonly positions: List<u32>,
  // The lengths of the longest edge, and of the longest path from the root.
  pub readonly longest_edge: Int,
  pub readonly height: Int,
}

pub fn Rooted.node_bits(self) -> NodeBits { max(@nodes.size - 1, 0).bit_width() }

// No path is longer than this.
pub fn Rooted.span(self) -> Int { @height.checked_mul(2) else Int.max_value() }

pub fn Rooted.position(self, node: Int) -> Size fails NoSuchNode {
  @positions.get(node) else fail NoSuchNode { node }
}

// The lowest common ancestor of two positions. Every position after the earlier one, up to the
// later, hangs from there or from something below it.
pub inline fn Rooted.meeting(self, earlier: u32, later: u32) -> u32 {
  min(earlier, @parents.least(earlier + 1, later + 1))
}

// The distance between two positions.
pub inline fn Rooted.distance(self, a: u32, b: u32) -> Int {
  turn = @depths[@meeting(min(a, b), max(a, b))]
  (@depths[a] - turn) + (@depths[b] - turn)
}

// Returns the tree, and all of its positions as one piece.
pub fn hang(node_count: Int, edges: [Edge]) -> (Rooted, List<Member>) fails TreeError {
  faults.check_each(node_count, edges)
  steps = if node_count <= 1 and edges.is_empty() {
    List<u32>()
  } else {
    tour.find(node_count, edges) else fail faults.explain(node_count, edges)
  }

  Nesting { parents, whole, ways_in } = Nesting.new(node_count, steps)
  var nodes = ways_in, depths = List.filled(node_count, 0)
  read_edges(edges, edit nodes, edit depths)

  var positions = List.filled(node_count, u32(0)), longest_edge = 0, height = 0
  for at in 1..node_count {
    if nodes.get(at + 32) is some(later) { positions.prefetch(later) }
    positions[nodes[at]] = u32(at)
    longest_edge = max(longest_edge, depths[at])
    depths[at] = depths[at].checked_add(depths[parents[at]]) else fail :path_too_long
    height = max(height, depths[at])
  }

  if height > Int.max_value() / 2 and not paths_fit(parents, depths) { fail :path_too_long }
  (Rooted { nodes, parents: Minima.new(parents), depths, positions, longest_edge, height }, whole)
}

// For each position, its parent, its weight in the whole tree, and the step down to it.
data Nesting { parents: List<u32>, whole: List<Member>, ways_in: List<u32> }

fn Nesting.new(node_count: Size, take steps: List<u32>) -> Nesting {
  // Whether a step goes down can't be predicted, so each is recorded as if it did, and one that
  // goes up is overwritten. That takes one spare item.
  var parents = List.filled(node_count + 1, u32(0))
  var whole = List.filled_by(node_count, at => Member { at: u32(at), weight: 1 })
  var ways_in = List.filled(node_count + 1, u32.max_value())
  var at: u32 = 0, parent: u32 = 0, way_in = u32.max_value(), count: u32 = 1
  for step in steps {
    is_down = step != way_in ^ 1
    (grandparent, parents_way_in) = (parents[parent], ways_in[parent])
    whole[at].weight = count - at
    (parents[count], ways_in[count]) = (at, step)
    way_in = if is_down { step } else { parents_way_in }
    next = if is_down { count } else { parent }
    parent = if is_down { at } else { grandparent }
    at = next
    count += u32(is_down)
  }

  if node_count > 0 { whole[0].weight = count }
  parents.truncate(node_count)
  ways_in.truncate(node_count)
  Nesting { parents, whole, ways_in }
}

// Replaces each position's step with the node that it leads to, and notes the step's length.
fn read_edges(edges: [Edge], edit steps: [u32], edit lengths: [Int]) {
  size = 1 << 14
  parallel.each_index(steps.size.ceil_div(size), number => {
    edit part = steps.chunk_up_to(number, size)
    edit part_lengths = lengths.chunk_up_to(number, size)
    for i in 0..part.size {
      if part.get(i + 32) is some(later) { edges.prefetch(later / 2) }
      if number == 0 and i == 0 {
        part[0] = 0
        continue
      }

      edge = edges[part[i] / 2]
      (from, to) = (edge.from, edge.to)
      part[i] = u32(if part[i] % 2 == 0 { to } else { from })
      part_lengths[i] = edge.length
    }
  })
}

// Whether the length of every path fits in an Int.
fn paths_fit(parents: [u32], depths: [Int]) -> Bool {
  // The greatest depth at or below each position, through the children that have been seen so far.
  var deepest = copy depths
  for at in reverse 1..parents.size {
    parent = parents[at]
    top = depths[parent]
    if (deepest[at] - top).checked_add(deepest[parent] - top) is none { return false }
    deepest[parent] = max(deepest[parent], deepest[at])
  }

  true
}
