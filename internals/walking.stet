// What the package's claims mean by a skeleton that keeps distances.

import ./outlines { Outline }
import ./values { Edge, Skeleton }

// A skeleton has one edge fewer than it has nodes, and connects them, so it's a tree. No edge is a
// shortcut, and between any two nodes there's a route that's exactly as long as the real path.
pub spec fn keeps_distances(skeleton: Skeleton, tree: Outline) -> Bool {
  Skeleton { nodes, edges } = skeleton
  edges.size == max(nodes.size - 1, 0)
    and (every i, node in nodes { tree.has(node) and (i == 0 or nodes[i - 1] < node) })
    and (every edge in edges {
      nodes.has(edge.from) and nodes.has(edge.to) and edge.length == tree.walk(edge.from, edge.to)
    })
    and every from in nodes {
      every to in nodes {
        has_route(edges, from, from, to, tree.walk(from, to), edges.size)
      }
    }
}

// Whether some edges lead from one node to another, without turning back to `previous`, and have
// this length in all.
spec fn has_route(
  edges: [Edge],
  previous: Int,
  from: Int,
  to: Int,
  length: Int,
  hops: Int,
) -> Bool {
  decreases hops

  if from == to { return length == 0 }
  hops > 0 and any edge in edges {
    next = if edge.from == from { edge.to } else { edge.from }
    (edge.from == from or edge.to == from)
      and next != previous
      and has_route(edges, from, next, to, length - edge.length, hops - 1)
  }
}
