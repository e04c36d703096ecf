// A rooted tree as the proofs see it, and the facts about its paths that they use.

import ./graphs
import ./values { Edge }

// Each parent comes before its child, and is above all that comes between them.
pub spec fn is_depth_first(parents: [u32]) -> Bool {
  opaque
  every at in 1..parents.size { parents[at] < at and hangs_below(parents, parents[at], at) }
}

// Whether the positions between `top` and `end` all hang from it or from each other.
pub spec fn hangs_below(parents: [u32], top: Int, end: Int) -> Bool {
  0 <= top < end <= parents.size and every at in top + 1..end { parents[at] >= top }
}

// Whether top..end are exactly the positions at or below `top`, among the first `count`.
pub spec fn is_subtree(parents: [u32], count: Int, top: Int, end: Int) -> Bool {
  hangs_below(parents, top, end)
    and end <= count <= parents.size
    and (end == count or parents[end] < top)
}

// The root has no depth, and no edge has a negative length.
pub spec fn descends(parents: [u32], depths: [Int]) -> Bool {
  opaque
  parents.size == depths.size and every at in 0..parents.size {
    parents[at] <= at and 0 <= depths[parents[at]] <= depths[at] and depths[0] == 0
  }
}

// Whether each list undoes the other.
pub spec fn are_inverses(there: [u32], back: [u32]) -> Bool {
  opaque
  there.size == back.size
    and (every i in 0..there.size { there[i] < back.size and back[there[i]] == i })
    and every i in 0..back.size { back[i] < there.size and there[back[i]] == i }
}

// These are the lists of a Rooted.
pub spec type Outline {
  pub readonly parents: List<u32>,
  pub readonly depths: List<Int>,
  pub readonly nodes: List<u32>,
  pub readonly positions: List<u32>,
}
  claim @parents.size == @depths.size == @nodes.size == @positions.size and @nodes.size <= 1 << 30
  claim is_depth_first(@parents) and descends(@parents, @depths)
  claim are_inverses(@nodes, @positions)

pub spec fn Outline.new(parents: [u32], depths: [Int], nodes: [u32], positions: [u32]) -> Outline {
  require parents.size == depths.size == nodes.size == positions.size, nodes.size <= 1 << 30
  require is_depth_first(parents), descends(parents, depths), are_inverses(nodes, positions)

  Outline { parents, depths, nodes, positions }
}

pub spec fn Outline.size(self) -> Int { @nodes.size }

pub spec fn Outline.has(self, node: Int) -> Bool { 0 <= node < @size() }

pub spec fn Outline.position(self, node: Int) -> u32 {
  opaque

  claim if @has(node) {
    result < @size() and @nodes[result] == node and result == @positions[node]
  }

  @positions.get(node) else 0
}

pub spec fn Outline.node(self, at: Int) -> u32 {
  opaque

  claim if @has(at) {
    result < @size() and @positions[result] == at and result == @nodes[at]
  }

  @nodes.get(at) else 0
}

// A position past the end hangs from the root by no length, so few facts need to rule those out.
pub spec fn Outline.parent(self, at: Int) -> Int {
  opaque

  claim 0 <= result < max(at, 1)
  claim if @has(at) { result == @parents[at] }

  @parents.get(at) else 0
}

pub spec fn Outline.depth(self, at: Int) -> Int {
  opaque

  claim result >= 0
  claim if @has(at) { result == @depths[at] }

  @depths.get(at) else 0
}

// The distance between two nodes, found by walking from one to the other an edge at a time.
pub spec fn Outline.walk(self, from: Int, to: Int) -> Int {
  @distance(@position(from), @position(to))
}

// The same for two positions. The later one can't be above the other, so the path leaves it by its
// parent.
pub spec fn Outline.distance(self, a: Int, b: Int) -> Int {
  opaque

  decreases a + b
  claim result >= 0 and (a != b or result == 0)

  (earlier, later) = (min(a, b), max(a, b))
  if not 0 <= earlier < later { return 0 }
  @depth(later) - @depth(@parent(later)) + @distance(earlier, @parent(later))
}

// Whether the edge from each position to its parent is one of these.
pub spec fn Outline.is_made_of(self, edges: [Edge]) -> Bool {
  every at in 1..@size() {
    (node, above) = (@node(at), @node(@parent(at)))
    has_edge(edges, node, above, @walk(node, above))
  }
}

// Whether an edge of this length joins two nodes.
pub spec fn has_edge(edges: [Edge], a: Int, b: Int, length: Int) -> Bool {
  any edge in edges {
    edge.length == length
      and ((edge.from == a and edge.to == b) or (edge.from == b and edge.to == a))
  }
}

// Whether no path is longer than this.
pub spec fn Outline.is_within(self, span: Int) -> Bool {
  opaque
  every a in 0..@size() {
    every b in 0..@size() { @distance(a, b) <= span }
  }
}

// Whether no edge is longer than this.
pub spec fn Outline.has_edges_within(self, length: Int) -> Bool {
  opaque
  length >= 0 and every at in 1..@size() { @depth(at) - @depth(@parent(at)) <= length }
}

// The highest position on the path between two.
pub spec fn Outline.meeting(self, a: Int, b: Int) -> Int {
  opaque

  decreases a + b
  claim if min(a, b) >= 0 { 0 <= result <= min(a, b) }
  claim a != b or result == a

  (earlier, later) = (min(a, b), max(a, b))
  if not 0 <= earlier < later { return earlier }
  @meeting(earlier, @parent(later))
}

// Whether `upper` is `lower` or one of its ancestors.
pub spec fn Outline.is_above(self, upper: Int, lower: Int) -> Bool {
  @meeting(upper, lower) == upper
}

// Whether it's no detour to go from a to b by way of `via`.
pub spec fn Outline.passes(self, a: Int, via: Int, b: Int) -> Bool {
  @distance(a, b) == @distance(a, via) + @distance(b, via)
}

// The first of the edges that joins a position to its parent.
spec fn Outline.edge_above(self, edges: [Edge], at: Int) -> Int {
  (node, above) = (@node(at), @node(@parent(at)))
  edges.find_where(edge => has_edge([edge], node, above, @walk(node, above))) else 0
}

// No two positions hang by the same edge, so there's no edge left over.
pub proof fn uses_every_edge(tree: Outline, edges: [Edge], index: Int) {
  require tree.is_made_of(edges), edges.size == tree.size() - 1, 0 <= index < edges.size
  claim tree.walk(edges[index].from, edges[index].to) == edges[index].length

  // An edge can only be above the later of its two ends.
  prove every at in 1..tree.size() {
    edges.get(tree.edge_above(edges, at)) is some(edge)
      and max(tree.position(edge.from), tree.position(edge.to)) == at
      and tree.walk(edge.from, edge.to) == edge.length
  } by {
    is_symmetric(tree, at, tree.parent(at))
  }

  graphs.has_each_index(range_list(1, tree.size()).map(at => tree.edge_above(edges, at)), index)
}

pub proof fn is_symmetric(tree: Outline, a: Int, b: Int) {
  claim tree.distance(a, b) == tree.distance(b, a) and tree.meeting(a, b) == tree.meeting(b, a)
}

pub proof fn turns_at_meeting(tree: Outline, a: Int, b: Int) {
  require 0 <= a, 0 <= b
  decreases a + b

  spec turn = tree.depth(tree.meeting(a, b))
  claim tree.distance(a, b) == tree.depth(a) + tree.depth(b) - 2 * turn
  claim turn <= tree.depth(a) and turn <= tree.depth(b)

  if a != b { turns_at_meeting(tree, min(a, b), tree.parent(max(a, b))) }
}

// A parent is above all that comes between it and its child.
pub proof fn meets_at_parent(tree: Outline, between: Int, child: Int) {
  require tree.parent(child) <= between < child
  decreases between
  claim tree.is_above(tree.parent(child), between)
  claim tree.meeting(between, child) == tree.parent(child)

  if between > tree.parent(child) { meets_at_parent(tree, tree.parent(between), child) }
}

// Of three positions in order, the outer two meet at the higher of the neighbors' meetings.
pub proof fn meetings_in_order(tree: Outline, a: Int, b: Int, c: Int) {
  require 0 <= a <= b <= c
  decreases c

  spec left = tree.meeting(a, b)
  spec right = tree.meeting(b, c)
  claim tree.meeting(a, c) == min(left, right)
  claim tree.depth(tree.meeting(a, c)) == min(tree.depth(left), tree.depth(right))

  parent = tree.parent(c)
  turns_at_meeting(tree, a, b)
  if b == c { return }
  if parent >= b {
    meetings_in_order(tree, a, b, parent)
  } else if parent >= a {
    meets_at_parent(tree, b, c)
    meetings_in_order(tree, a, parent, b)
  } else {
    meets_at_parent(tree, b, c)
    meetings_in_order(tree, parent, a, b)
  }
}

// Of any three positions' meetings, two are the same, and the third is no higher.
pub proof fn meetings_of_three(tree: Outline, a: Int, b: Int, c: Int) {
  require 0 <= a, 0 <= b, 0 <= c

  spec (ab, bc, ac) = (tree.meeting(a, b), tree.meeting(b, c), tree.meeting(a, c))
  claim (ab == bc and ab <= ac) or (ab == ac and ab <= bc) or (bc == ac and bc <= ab)
  claim tree.depth(ac) >= min(tree.depth(ab), tree.depth(bc))

  // It's the lemma above, once the three are put in order.
  (first, last) = (min(a, min(b, c)), max(a, max(b, c)))
  meetings_in_order(tree, first, a + b + c - first - last, last)
  is_symmetric(tree, a, b)
  is_symmetric(tree, b, c)
  is_symmetric(tree, a, c)
}

pub proof fn meeting_is_above(tree: Outline, a: Int, b: Int) {
  require 0 <= a, 0 <= b
  decreases a + b
  claim tree.is_above(tree.meeting(a, b), a) and tree.is_above(tree.meeting(a, b), b)

  if a != b { meeting_is_above(tree, min(a, b), tree.parent(max(a, b))) }
}

pub proof fn passes_on_the_way_up(tree: Outline, from: Int, via: Int, to: Int) {
  require 0 <= from, 0 <= via, 0 <= to, tree.is_above(via, from), tree.meeting(from, to) <= via
  claim tree.passes(from, via, to)

  meetings_of_three(tree, via, from, to)
  turns_at_meeting(tree, from, to)
  turns_at_meeting(tree, via, from)
  turns_at_meeting(tree, via, to)
}

// No detour is shorter than the path.
pub proof fn triangle(tree: Outline, a: Int, via: Int, b: Int) {
  require 0 <= a, 0 <= via, 0 <= b
  claim tree.distance(a, b) <= tree.distance(a, via) + tree.distance(b, via)

  // One leg of the detour turns at least as high as the path does.
  meetings_of_three(tree, a, via, b)
  is_symmetric(tree, via, b)
  turns_at_meeting(tree, a, b)
  turns_at_meeting(tree, a, via)
  turns_at_meeting(tree, via, b)
}

// The same for each side of a triangle, whichever way it's measured.
pub proof fn is_a_triangle(tree: Outline, a: Int, b: Int, c: Int) {
  require 0 <= a, 0 <= b, 0 <= c

  spec (ab, ac, bc) = (tree.distance(a, b), tree.distance(a, c), tree.distance(b, c))
  claim ab == tree.distance(b, a) and max(ac - bc, bc - ac) <= ab <= ac + bc
}

// The only way out from below a position is the edge to its parent.
pub proof fn leaves_by(tree: Outline, top: Int, inside: Int, outside: Int) {
  require 0 <= top, 0 <= inside, 0 <= outside
  require tree.is_above(top, inside), not tree.is_above(top, outside)
  claim tree.passes(inside, top, outside) and tree.passes(outside, top, inside)
  claim tree.passes(inside, tree.parent(top), outside)
  claim tree.meeting(inside, outside) == tree.meeting(top, outside) <= tree.parent(top)

  parent = tree.parent(top)
  rises_past(tree, top, outside)
  meets_at_parent(tree, parent, top)
  meetings_of_three(tree, top, inside, outside)
  meetings_in_order(tree, parent, top, inside)
  prove every a in [inside, outside] {
    every b in [inside, top, parent] {
      tree.distance(a, b) == tree.depth(a) + tree.depth(b) - 2 * tree.depth(tree.meeting(b, a))
    }
  } by {
    turns_at_meeting(tree, b, a)
  }
}

proof fn rises_past(tree: Outline, top: Int, outside: Int) {
  require 0 <= top, 0 <= outside, not tree.is_above(top, outside)
  decreases outside
  claim tree.meeting(top, outside) == tree.meeting(tree.parent(top), outside)

  if outside > top { rises_past(tree, top, tree.parent(outside)) }
}

// Two positions meet at the least parent of those after the first, up to the second.
pub proof fn meets_at_least_parent(tree: Outline, a: Int, b: Int) {
  require 0 <= a <= b
  decreases b
  claim every at in a + 1..b + 1 { tree.meeting(a, b) <= tree.parent(at) }
  claim a == b or any at in a + 1..b + 1 { tree.meeting(a, b) == tree.parent(at) }

  if a < b {
    meets_at_least_parent(tree, a, b - 1)
    meets_at_parent(tree, b - 1, b)
    meetings_in_order(tree, a, b - 1, b)
  }
}
