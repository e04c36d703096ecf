// What the package's claims mean by a walk, and by a skeleton that keeps distances.

import ./minima { Minima }
import ./pieces { Member }
import ./rooted { Rooted }
import ./values { Edge, Skeleton }

// Whether the parents are in depth-first order, and the rest of the tree agrees with them.
pub spec fn is_sound(tree: Rooted) -> Bool {
  size = tree.nodes.size
  parents = tree.parents.items
  tree.depths.size == size == tree.positions.size
    and size <= parents.size
    and identical(tree.parents, Minima.new(parents[..size]))
    and (size == 0 or (tree.nodes[0] == 0 and parents[0] == 0 and tree.depths[0] == 0))
    and (every at, node in tree.nodes { node < size and tree.positions[node] == at })
    and every at in 1..size {
      parents[at] < at
        and 0 <= tree.depths[at] - tree.depths[parents[at]] <= tree.longest_edge
        and tree.depths[at] <= tree.height
        and every between in parents[at] + 1..at { parents[between] >= parents[at] }
    }
}

// All of the positions, each with the number of nodes at or below it.
pub spec fn as_piece(tree: Rooted) -> List<Member> {
  require is_sound(tree)

  size = tree.nodes.size
  range_list(0, size).map(at => {
    below = tree.parents.items[at + 1..size].find_where(parent => parent < at) else size - at - 1
    Member { at: u32(at), weight: u32(1 + below) }
  })
}

pub spec fn has_node(tree: Rooted, node: Int) -> Bool { 0 <= node < tree.positions.size }

// The distance between two nodes, found by walking from one to the other an edge at a time.
pub spec fn walk(tree: Rooted, from: Int, to: Int) -> Int {
  if not (has_node(tree, from) and has_node(tree, to)) { return 0 }
  walk_between(tree, tree.positions[from], tree.positions[to])
}

// The later of two positions can't be above the other, so the path leaves it by its parent.
spec fn walk_between(tree: Rooted, a: Int, b: Int) -> Int {
  decreases a + b

  (earlier, later) = (min(a, b), max(a, b))
  if not 0 <= earlier < later < min(tree.depths.size, tree.parents.items.size) { return 0 }
  parent = tree.parents.items[later]
  if parent >= later { return 0 }
  tree.depths[later] - tree.depths[parent] + walk_between(tree, earlier, parent)
}

// Whether the edge from each position to its parent is one of these.
pub spec fn is_made_of(tree: Rooted, edges: [Edge]) -> Bool {
  tree.nodes.size <= tree.parents.items.size and every at in 1..tree.nodes.size {
    parent = tree.parents.items[at]
    parent < at and any edge in edges {
      (a, b) = (tree.nodes[at], tree.nodes[parent])
      ((edge.from == a and edge.to == b) or (edge.from == b and edge.to == a))
        and edge.length == walk(tree, a, b)
    }
  }
}

// A skeleton has one edge fewer than it has nodes, and connects them, so it's a tree. No edge is a
// shortcut, and between any two nodes there's a route that's exactly as long as the real path.
pub spec fn keeps_distances(skeleton: Skeleton, tree: Rooted) -> Bool {
  Skeleton { nodes, edges } = skeleton
  edges.size == max(nodes.size - 1, 0)
    and (every i, node in nodes { has_node(tree, node) and (i == 0 or nodes[i - 1] < node) })
    and (every edge in edges {
      nodes.has(edge.from) and nodes.has(edge.to) and edge.length == walk(tree, edge.from, edge.to)
    })
    and every from in nodes {
      every to in nodes {
        has_route(edges, from, from, to, walk(tree, from, to), edges.size)
      }
    }
}

// Whether some edges lead from one node to another, without turning back to `previous`, and have
// this length in all.
spec fn has_route(
  edges: [Edge],
  previous: Int,
  from: Int,
  to: Int,
  length: Int,
  hops: Int,
) -> Bool {
  decreases hops

  if from == to { return length == 0 }
  hops > 0 and any edge in edges {
    next = if edge.from == from { edge.to } else { edge.from }
    (edge.from == from or edge.to == from)
      and next != previous
      and has_route(edges, from, next, to, length - edge.length, hops - 1)
  }
}
