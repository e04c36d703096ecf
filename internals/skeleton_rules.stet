// What the package's claims mean by a skeleton that keeps distances, is minimal and is sorted.

import ./outlines { Outline }
import ./values { Edge, Skeleton }

// A skeleton has one edge fewer than it has nodes, and connects them, so it's a tree. No edge is a
// shortcut, and between any two nodes there's a trail that's exactly as long as the real path.
pub spec fn keeps_distances(skeleton: Skeleton, tree: Outline) -> Bool {
  Skeleton { nodes, edges } = skeleton
  edges.size == max(nodes.size - 1, 0)
    and (every i, node in nodes { tree.has(node) and (i == 0 or nodes[i - 1] < node) })
    and (every edge in edges {
      nodes.has(edge.from) and nodes.has(edge.to) and edge.length == tree.walk(edge.from, edge.to)
    })
    and every from in nodes {
      every to in nodes { are_linked(edges, from, to, tree.walk(from, to)) }
    }
}

pub spec fn are_linked(edges: [Edge], from: Int, to: Int, length: Int) -> Bool {
  any hops: Size { has_trail(edges, from, to, length, hops) }
}

// Whether a *trail* of at most this many edges leads from one node to another, and has this length.
pub spec fn has_trail(edges: [Edge], from: Int, to: Int, length: Int, hops: Int) -> Bool {
  decreases hops

  (from == to and length == 0)
    or (hops > 0 and any edge in edges {
      touches(edge, from)
        and has_trail(edges, across(edge, from), to, length - edge.length, hops - 1)
    })
}

spec fn touches(edge: Edge, node: Int) -> Bool { edge.from == node or edge.to == node }

spec fn across(edge: Edge, node: Int) -> Int {
  if edge.from == node { edge.to } else { edge.from }
}

// Whether no edge stands for a path that has another of the skeleton's nodes on it. Where lengths
// are 0, distances alone would allow that.
pub spec fn joins_neighbors(skeleton: Skeleton, tree: Outline) -> Bool {
  every edge in skeleton.edges {
    every node in skeleton.nodes {
      not is_between(tree, tree.position(node), tree.position(edge.from), tree.position(edge.to))
    }
  }
}

pub spec fn is_between(tree: Outline, at: Int, a: Int, b: Int) -> Bool {
  opaque
  at != a and at != b and is_on_path(tree, at, a, b)
}

// Each edge goes from its lower number to its higher, and they're in order of those.
pub spec fn are_sorted(edges: [Edge]) -> Bool {
  every i, edge in edges {
    edge.from < edge.to and (i == 0 or (edges[i - 1].from, edges[i - 1].to) < (edge.from, edge.to))
  }
}

// Whether a node is on all of the paths between some three chosen ones. So it's either chosen
// itself, or has chosen nodes in three directions.
pub spec fn is_fork(tree: Outline, chosen: [Int], node: Int) -> Bool {
  any a in chosen {
    any b in chosen {
      any c in chosen {
        is_median(tree, tree.position(node), tree.position(a), tree.position(b), tree.position(c))
      }
    }
  }
}

pub spec fn is_median(tree: Outline, at: Int, a: Int, b: Int, c: Int) -> Bool {
  opaque
  is_on_path(tree, at, a, b) and is_on_path(tree, at, a, c) and is_on_path(tree, at, b, c)
}

// A path goes up from each of its ends as far as their meeting.
spec fn is_on_path(tree: Outline, at: Int, a: Int, b: Int) -> Bool {
  (tree.is_above(at, a) or tree.is_above(at, b)) and tree.meeting(a, b) <= at
}

pub proof fn a_median_is_the_lowest_meeting(tree: Outline, at: Int, a: Int, b: Int, c: Int) {
  about is_median(tree, at, a, b, c)
  claim if is_median(tree, at, a, b, c) and min(min(at, a), min(b, c)) >= 0 {
    at == max(tree.meeting(a, b), max(tree.meeting(a, c), tree.meeting(b, c)))
  } by {
    outlines.meetings_of_three(tree, at, a, b)
    outlines.meetings_of_three(tree, at, a, c)
    outlines.meetings_of_three(tree, at, b, c)
  }
}

pub proof fn trails_join(
  edges: [Edge],
  from: Int,
  via: Int,
  to: Int,
  first: Int,
  second: Int,
  hops: Int,
  more: Int,
) {
  require has_trail(edges, from, via, first, hops),
    has_trail(edges, via, to, second, more),
    hops >= 0,
    more >= 0
  decreases hops
  claim has_trail(edges, from, to, first + second, hops + more)

  if from == via and first == 0 {
    more_hops_will_do(edges, via, to, second, more, hops + more)
  } else if first_edge(edges, from, via, first, hops) is some(edge) {
    trails_join(edges, across(edge, from), via, to, first - edge.length, second, hops - 1, more)
  }
}

proof fn more_hops_will_do(edges: [Edge], from: Int, to: Int, length: Int, hops: Int, more: Int) {
  require has_trail(edges, from, to, length, hops), hops <= more
  decreases hops
  claim has_trail(edges, from, to, length, more)

  if hops > 0 and first_edge(edges, from, to, length, hops) is some(edge) {
    more_hops_will_do(edges, across(edge, from), to, length - edge.length, hops - 1, more - 1)
  }
}

spec fn first_edge(edges: [Edge], from: Int, to: Int, length: Int, hops: Int) -> Edge? {
  edges.first_where(
    edge => touches(edge, from)
      and has_trail(edges, across(edge, from), to, length - edge.length, hops - 1)
  )
}
