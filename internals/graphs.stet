// What the claims mean by a tree, in terms of a caller's own edges.
//
// A *step* is an edge in one direction. Step 2e crosses edge e from `from` to `to`, and step 2e + 1
// comes back.

import ./values { Edge, TreeError, max_size }

// The edges connect all of the nodes, and there's one fewer of them.
pub spec fn is_tree(node_count: Int, edges: [Edge]) -> Bool {
  are_valid(node_count, edges)
    and edges.size == max(node_count - 1, 0)
    and every node in 0..node_count { is_connected(edges, node) }
}

pub spec fn are_valid(node_count: Int, edges: [Edge]) -> Bool {
  0 <= node_count <= max_size and edges.size <= max_size and every edge in edges {
    0 <= edge.from < node_count and 0 <= edge.to < node_count and edge.length >= 0
  }
}

// Whether a refusal that blames the sizes, or an edge's own ends or length, is right to. Any other
// reason is only given if there's no such fault.
pub spec fn is_fair(reason: TreeError, node_count: Int, edges: [Edge]) -> Bool {
  match reason {
    :bad_size => not 0 <= node_count <= max_size or edges.size > max_size
    :unknown_node(index) => edges.get(index) is some(edge)
      and not (0 <= edge.from < node_count and 0 <= edge.to < node_count)
    :negative_length(index) => edges.get(index) is some(edge) and edge.length < 0
    else => are_valid(node_count, edges)
  }
}

pub spec fn is_connected(edges: [Edge], node: Int) -> Bool {
  any hops: Size { reaches(edges, node, hops) }
}

// Whether at most this many steps lead from node 0 to a node.
pub spec fn reaches(edges: [Edge], node: Int, hops: Int) -> Bool {
  decreases hops

  node == 0
    or (hops > 0 and any step in 0..2 * edges.size {
      target(edges, step) == node and reaches(edges, origin(edges, step), hops - 1)
    })
}

pub spec fn origin(edges: [Edge], step: Int) -> Int {
  edge = edges.get(step / 2) else return 0
  if step % 2 == 0 { edge.from } else { edge.to }
}

pub spec fn target(edges: [Edge], step: Int) -> Int { origin(edges, back(step)) }

pub spec fn back(step: Int) -> Int {
  if step % 2 == 0 { step + 1 } else { step - 1 }
}

// The rest is for proofs. In a tree, each step goes either down, away from node 0, or back up.

spec fn fewest_hops(edges: [Edge], node: Int, most: Int) -> Int {
  decreases most
  claim if most >= 0 { 0 <= result <= most }
  claim every hops in 0..most + 1 {
    if reaches(edges, node, hops) { result <= hops and reaches(edges, node, result) }
  }

  if most <= 0 { return 0 }
  fewer = fewest_hops(edges, node, most - 1)
  if reaches(edges, node, fewer) { fewer } else { most }
}

// How many steps a node is from node 0.
pub spec fn rank(edges: [Edge], node: Int) -> Int {
  opaque

  claim 0 <= result <= 1 << 56

  fewest_hops(edges, node, 1 << 56)
}

spec fn enters(edges: [Edge], step: Int, node: Int) -> Bool {
  0 <= step < 2 * edges.size
    and target(edges, step) == node
    and rank(edges, origin(edges, step)) < rank(edges, node)
}

proof fn has_a_way_down(edges: [Edge], node: Int) {
  require node != 0, is_connected(edges, node)
  claim any step in 0..2 * edges.size { enters(edges, step, node) }
}

// The last step of a shortest way to a node.
pub spec fn way_down(edges: [Edge], node: Int) -> Int {
  opaque
  range_list(0, 2 * edges.size).find_where(step => enters(edges, step, node)) else 0
}

pub proof fn way_down_enters(edges: [Edge], node: Int) {
  require node != 0, is_connected(edges, node)

  spec step = way_down(edges, node)
  claim 0 <= step < 2 * edges.size and target(edges, step) == node
  claim rank(edges, origin(edges, step)) < rank(edges, node)

  has_a_way_down(edges, node)
}

pub spec fn goes_down(edges: [Edge], step: Int) -> Bool {
  target(edges, step) != 0 and way_down(edges, target(edges, step)) == step
}

// There are only enough edges for each node's way down.
pub proof fn goes_one_way(node_count: Int, edges: [Edge], step: Int) {
  require is_tree(node_count, edges), 0 <= step < 2 * edges.size
  claim goes_down(edges, step) != goes_down(edges, back(step))
  claim if goes_down(edges, step) {
    rank(edges, origin(edges, step)) < rank(edges, target(edges, step))
  }

  prove every node in 1..node_count { enters(edges, way_down(edges, node), node) } by {
    way_down_enters(edges, node)
  }

  used = range_list(1, node_count).map(node => way_down(edges, node) / 2)
  has_each_index(used, step / 2)
}

pub proof fn has_each_index(items: [Int], index: Int) {
  require items.all_distinct(item => item), every item in items { 0 <= item < items.size }
  require 0 <= index < items.size
  claim items.has(index)

  if not items.has(index) {
    pigeonhole_in_range(items + [index], item => item, 0, items.size)
  }
}
