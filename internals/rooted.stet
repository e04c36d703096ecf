// Checks that some edges make a tree, and hangs that tree from node 0.
//
// The other modules know a node by its *position* in a depth-first walk from there. A parent comes
// before its children, and the positions at or below any one are consecutive.

part proofs/rooted

import parallel
import ./faults
import ./graphs {
  back, goes_down, goes_one_way, is_tree, origin, target, way_down, way_down_enters,
}
import ./keys { NodeBits }
import ./minima { Minima }
import ./outlines {
  Outline, are_inverses, descends, hangs_below, has_edge, is_depth_first, is_subtree, is_symmetric,
  leaves_by, meetings_in_order, meets_at_parent, turns_at_meeting,
}
import ./pieces { Member, is_whole }
import ./tour { is_tour, node_after }
import ./values { Edge, NoSuchNode, TreeError }

pub type Rooted {
  // These three are indexed by position. The root is its own parent, and a depth is the distance
  // from the root.
  pub readonly nodes: List<u32>,
  pub readonly parents: Minima,
  pub readonly depths: List<Int>,
  // This is indexed by node.
  pub readonly positions: List<u32>,
  // The lengths of the longest edge, and of the longest path from the root.
  pub readonly longest_edge: Int,
  pub readonly height: Int,
  pub readonly outline: ProofOnly<Outline>,
}
  claim @nodes == @outline.nodes and @depths == @outline.depths and @positions == @outline.positions
  claim @nodes.size < @parents.items.size
    and every at in 0..@nodes.size { @parents.items[at] == @outline.parent(at) }
  claim @height >= 0 and @outline.is_within(min(2 * @height, Int.max_value()))
  claim @outline.has_edges_within(@longest_edge)

pub fn Rooted.node_bits(self) -> NodeBits {
  claim @nodes.size <= 1 << result
  claim never panics

  max(@nodes.size - 1, 0).bit_width()
}

// No path is longer than this.
pub fn Rooted.span(self) -> Int {
  claim result >= 0 and @outline.is_within(result)

  @height.checked_mul(2) else Int.max_value()
}

pub fn Rooted.position(self, node: Int) -> Size fails NoSuchNode {
  @positions.get(node) else fail NoSuchNode { node }
}

// The lowest common ancestor of two positions. Every position after the earlier one, up to the
// later, hangs from there or from something below it.
pub inline fn Rooted.meeting(self, earlier: u32, later: u32) -> u32 {
  proved require earlier <= later < @nodes.size
  claim result == @outline.meeting(earlier, later)
  claim never panics

  proof outlines.meets_at_least_parent(@outline, earlier, later)
  min(earlier, @parents.least(earlier + 1, later + 1))
}

// The distance between two positions.
pub inline fn Rooted.distance(self, a: u32, b: u32) -> Int {
  proved require a < @nodes.size and b < @nodes.size
  claim result == @outline.distance(a, b)
  claim never panics

  proof turns_at_meeting(@outline, a, b)
  turn = @depths[@meeting(min(a, b), max(a, b))]
  (@depths[a] - turn) + (@depths[b] - turn)
}

// Whether the edges make a tree in which some path is too long for an Int.
pub spec fn is_too_long(node_count: Int, edges: [Edge]) -> Bool {
  any tree: Outline {
    tree.size() == node_count and tree.is_made_of(edges) and not tree.is_within(Int.max_value())
  }
}

// Returns the tree, and all of its positions as one piece.
pub fn hang(node_count: Int, edges: [Edge]) -> (Rooted, List<Member>) fails TreeError {
  claim (succeeds or fails :path_too_long) == is_tree(node_count, edges)
  claim if fails :path_too_long { is_too_long(node_count, edges) }
  claim if fails reason { graphs.is_fair(reason, node_count, edges) }
  claim if succeeds {
    tree = result.0.outline
    tree.size() == node_count and tree.is_made_of(edges) and is_whole(tree.parents, result.1)
  }

  claim never panics
  claim terminates

  faults.check_each(node_count, edges)
  steps = if node_count <= 1 and edges.is_empty() {
    List<u32>()
  } else {
    tour.find(node_count, edges) else fail faults.explain(node_count, edges)
  }

  Nesting { parents, whole, ways_in } = Nesting.new(node_count, proof_only(edges), steps)
  var nodes = ways_in, lengths = List.filled(node_count, 0)
  read_edges(edges, edit nodes, edit lengths)

  (Rooted.new(proof_only(edges), parents, nodes, lengths), whole)
}

fn Rooted.new(
  edges: ProofOnly<List<Edge>>,
  take parents: List<u32>,
  take nodes: List<u32>,
  take lengths: List<Int>,
) -> Rooted fails TreeError {
  proved require is_laid_out(edges, parents, nodes, lengths)
  claim if fails { fails :path_too_long and is_too_long(nodes.size, edges) }
  claim if succeeds {
    result.outline.parents == parents and result.outline.is_made_of(edges)
  }

  claim never panics

  proof has_an_outline(edges, parents, nodes, lengths)
  spec tree = Outline.new(parents, depths_from(parents, lengths), nodes, inverse_of(nodes))

  prove tree.is_made_of(edges)

  var depths = lengths, positions = List.filled(nodes.size, u32(0)), longest_edge = 0, height = 0
  for at in 1..nodes.size {
    invariant depths.size == positions.size == nodes.size and longest_edge >= 0 and height >= 0
    invariant every i, depth in depths {
      length = tree.depth(i) - tree.depth(tree.parent(i))
      if i < at {
        depth == tree.depth(i) and depth <= height and length <= longest_edge
      } else {
        depth == length
      }
    }

    invariant every node, position in tree.positions {
      position >= at or positions[node] == position
    }

    proof turns_at_meeting(tree, 0, at)
    prove tree.distance(0, at) == depths[at] + depths[parents[at]]
    if nodes.get(at + 32) is some(later) { positions.prefetch(later) }
    positions[nodes[at]] = u32(at)
    longest_edge = max(longest_edge, depths[at])
    depths[at] = depths[at].checked_add(depths[parents[at]]) else fail :path_too_long
    height = max(height, depths[at])
  }

  prove every a in 0..nodes.size {
    every b in 0..nodes.size { tree.distance(a, b) <= 2 * height }
  } by {
    turns_at_meeting(tree, a, b)
  }

  outline: ProofOnly<Outline> = proof_only(tree)
  if height > Int.max_value() / 2 and not paths_fit(outline, parents, depths) {
    fail :path_too_long
  }

  Rooted { nodes, parents: Minima.new(parents), depths, positions, longest_edge, height, outline }
}

// For each position, its parent, its weight in the whole tree, and the step down to it.
data Nesting { parents: List<u32>, whole: List<Member>, ways_in: List<u32> }

fn Nesting.new(node_count: Size, edges: ProofOnly<List<Edge>>, take steps: List<u32>) -> Nesting {
  proved require is_tree(node_count, edges) and is_tour(edges, steps)
  claim result.parents.size == result.ways_in.size == node_count
  claim node_count == 0 or result.parents[0] == 0
  claim are_placed(edges, result.parents, result.ways_in, node_count)
  claim is_whole(result.parents, result.whole)
  claim never panics

  // Whether a step goes down can't be predicted, so each is recorded as if it did, and one that
  // goes up is overwritten. That takes one spare item.
  var parents = List.filled(node_count + 1, u32(0))
  var whole = List.filled_by(node_count, at => Member { at: u32(at), weight: 1 })
  var ways_in = List.filled(node_count + 1, u32.max_value())
  var at: u32 = 0, parent: u32 = 0, way_in = u32.max_value(), count: u32 = 1
  spec var is_seen = range_list(0, node_count).map(_ => false)
  for i, step in steps {
    invariant parents[0] == 0 and ways_in[0] == u32.max_value()
    invariant at < count <= max(node_count, 1) and parent == parents[at] and way_in == ways_in[at]
    invariant node_at(edges, ways_in, at) == node_after(edges, steps, i)
    invariant are_placed(edges, parents, ways_in, count) and hangs_below(parents, at, count)

    // A weight is final once the tour has left that position for good.
    invariant every top in 0..min(Int(count), node_count) {
      (top <= at and hangs_below(parents, top, count))
        or is_subtree(parents, count, top, top + whole[top].weight)
    }

    // A position is added for each node whose way down has been taken.
    invariant count == 1 + is_seen.count(seen => seen) and is_seen.first() != true
    invariant every earlier in 1..count { is_seen.get(target(edges, ways_in[earlier])) == true }
    invariant every j, each in steps {
      if goes_down(edges, each) { is_seen.get(target(edges, each)) == (j < i) }
    }

    proof goes_down_or_back(node_count, edges, way_in, step)
    spec is_seen = if goes_down(edges, step) {
      is_seen.with_item_at(target(edges, step), true)
    } else {
      is_seen
    }

    is_down = step != way_in ^ 1
    (grandparent, parents_way_in) = (parents[parent], ways_in[parent])
    whole[at].weight = count - at
    (parents[count], ways_in[count]) = (at, step)
    way_in = if is_down { step } else { parents_way_in }
    next = if is_down { count } else { parent }
    parent = if is_down { at } else { grandparent }
    at = next
    count += u32(is_down)
  }

  prove every node in 1..node_count { is_seen[node] } by {
    way_down_enters(edges, node)
    prove tour.takes(steps, way_down(edges, node))
  }

  prove node_count == 0 or is_seen[1..].count(seen => seen) == node_count - 1
  if node_count > 0 { whole[0].weight = count }
  parents.truncate(node_count)
  ways_in.truncate(node_count)
  Nesting { parents, whole, ways_in }
}

// Replaces each position's step with the node that it leads to, and notes the step's length.
fn read_edges(edges: [Edge], edit steps: [u32], edit lengths: [Int]) {
  proved require steps.size == lengths.size
    and every at in 1..steps.size { steps[at] < 2 * edges.size }
  proved require graphs.are_valid(steps.size, edges)
  claim every at, step in old steps {
    steps[at] == if at == 0 { 0 } else { target(edges, step) }
  }

  claim every at, step in old steps {
    lengths[at] == if at == 0 { (old lengths)[0] } else { edges[step / 2].length }
  }

  claim never panics

  size = 1 << 14
  parallel.each_index(steps.size.ceil_div(size), number => {
    invariant every at, step in old steps {
      if at < number * size {
        (steps[at], lengths[at])
          == if at == 0 {
            (0, (old lengths)[0])
          } else {
            (target(edges, step), edges[step / 2].length)
          }
      } else {
        steps[at] == step and lengths[at] == (old lengths)[at]
      }
    }

    read_part(
      edges,
      number == 0,
      edit steps.chunk_up_to(number, size),
      edit lengths.chunk_up_to(number, size),
    )
  })
}

inline fn read_part(edges: [Edge], has_root: Bool, edit steps: [u32], edit lengths: [Int]) {
  proved require steps.size == lengths.size
  proved require every i, step in steps { (has_root and i == 0) or step < 2 * edges.size }
  proved require every edge in edges { 0 <= edge.from < 1 << 30 and 0 <= edge.to < 1 << 30 }
  claim every i, step in old steps {
    (steps[i], lengths[i])
      == if has_root and i == 0 {
        (0, (old lengths)[0])
      } else {
        (target(edges, step), edges[step / 2].length)
      }
  }

  claim never panics

  for i in 0..steps.size {
    if steps.get(i + 32) is some(later) { edges.prefetch(later / 2) }
    if has_root and i == 0 {
      steps[0] = 0
      continue
    }

    edge = edges[steps[i] / 2]
    (from, to) = (edge.from, edge.to)
    steps[i] = u32(if steps[i] % 2 == 0 { to } else { from })
    lengths[i] = edge.length
  }
}

// Whether the length of every path fits in an Int.
fn paths_fit(tree: ProofOnly<Outline>, parents: [u32], depths: [Int]) -> Bool {
  proved require parents == tree.parents and depths == tree.depths and depths.size > 0
  claim result == tree.is_within(Int.max_value())
  claim never panics

  // The greatest depth at or below each position, through the children that have been seen so far.
  var deepest = copy depths
  spec var ends = range_list(0, depths.size)
  for at in reverse 1..parents.size {
    // Each path is checked as the second of its two ends' branches joins the place where it turns.
    invariant are_deepest(tree, at - 1, ends, deepest) and fits_after(tree, at - 1)

    proof joins_its_parent(tree, at)
    parent = parents[at]
    top = depths[parent]
    if (deepest[at] - top).checked_add(deepest[parent] - top) is none { return false }
    proof still_fits(tree, at, ends, deepest)
    spec ends = if deepest[at] > deepest[parent] {
      ends.with_item_at(parent, ends[at])
    } else {
      ends
    }

    deepest[parent] = max(deepest[parent], deepest[at])
  }

  true
}
