// Extracts the smallest tree that connects some chosen nodes and keeps their distances.

part proofs/skeletons

import ./ancestors {
  above_is_transitive, between_is_below, is_depth_first, path_rises, rise, rise_is_above,
  rise_through,
}
import ./chains { Chains }
import ./rooted { Length, Link, Rooted, has_edge }
import /internals/values { Edge, Skeleton }
import ./walking { is_above, walk }

// An edge of a skeleton, from a position to an earlier one.
data Join { later: u32, earlier: u32, length: Length }

pub fn extract(tree: Rooted, chains: Chains, chosen: [u32]) -> Skeleton {
  proved require chains.fits(tree.links) and every at in chosen { at < tree.links.size }
  claim keeps_distances(result, tree) and result.nodes.size <= 2 * chosen.size
  claim every at in chosen { result.nodes.has(tree.nodes[at]) }

  var kept = with_forks(tree.links, chains, chosen)
  var joins = join_up(tree.links, chains, kept)
  if joins.size > 0 and not chosen.has(kept[0]) {
    straighten(proof_only(tree.links), edit kept, edit joins)
  }

  describe(tree, kept, joins)
}

// In depth-first order, every fork is where two neighbors meet.
fn with_forks(links: [Link], chains: Chains, chosen: [u32]) -> List<u32> {
  proved require chains.fits(links) and every at in chosen { at < links.size }
  claim is_ascending(result) and result.size <= 2 * chosen.size
  claim (every at in result { at < links.size }) and every at in chosen { is_among(result, at) }
  claim every i in 1..result.size { is_among(result, rise(links, result[i], result[i - 1])) }

  ends = sort_unique(chosen)
  var kept = copy ends
  for i in 1..ends.size {
    invariant every end in ends { is_among(kept, end) }
    invariant every done in 1..min(i, ends.size) {
      is_among(kept, rise(links, ends[done], ends[done - 1]))
    }

    invariant every at in kept { at < links.size and is_above_any(links, at, ends) }

    proof rise_is_above(links, ends[i], ends[i - 1])
    kept.push(chains.meeting(links, ends[i - 1], ends[i]))
  }

  sorted = sort_unique(kept)
  prove every i in 1..sorted.size { is_among(sorted, rise(links, sorted[i], sorted[i - 1])) } by {
    forks_meet_at_a_fork(links, ends, sorted, sorted[i - 1], sorted[i])
  }

  sorted
}

fn sort_unique(take positions: List<u32>) -> List<u32> {
  claim is_ascending(result) and result.size <= positions.size
  claim (every at in positions { is_among(result, at) })
    and every at in result { is_among(positions, at) }

  positions.sort_by_int(at => at)
  positions.dedup()
  positions
}

// Once the forks are in, each position hangs from where it meets the one before it.
fn join_up(links: [Link], chains: Chains, kept: [u32]) -> List<Join> {
  proved require chains.fits(links) and is_ascending(kept) and every at in kept { at < links.size }
  proved require every i in 1..kept.size { is_among(kept, rise(links, kept[i], kept[i - 1])) }
  claim is_joined_up(links, kept, result)

  var joins = List<Join>()
  for i in 1..kept.size {
    invariant joins.size == i - 1

    earlier = chains.meeting(links, kept[i - 1], kept[i])
    proof rise_is_above(links, kept[i], kept[i - 1])
    prove every target in 0..=Int(kept[i - 1]) {
      walk(links, target, kept[i]) == walk(links, earlier, kept[i]) + walk(links, target, earlier)
    } by {
      path_rises(links, kept[i], kept[i - 1], target)
    }

    joins.push(Join {
      later: kept[i],
      earlier,
      length: chains.depths[kept[i]] - chains.depths[earlier],
    })
  }

  joins
}

// If the top has just two joins, it's a mere bend that only looks like a fork from the root. Then
// this removes it, and joins its two neighbors directly.
fn straighten(links: ProofOnly<List<Link>>, edit kept: List<u32>, edit joins: List<Join>) {
  proved require is_joined_up(links, kept, joins) and joins.size > 0
  claim is_joined_up(links, kept, joins)
  claim kept == old kept or kept == (old kept)[1..]

  first = joins[0]
  last =
    joins.find_last_where(join => join.earlier == first.earlier) else panic("the first matches")
  if last == 0 or joins[1..last].any(join => join.earlier == first.earlier) { return }
  prove every j in 1..=last {
    walk(links, kept[j], kept[0]) == first.length + walk(links, kept[j], kept[1])
  } by {
    first_join_is_shared(links, kept, joins, last, j)
  }

  joins[last].earlier = first.later
  joins[last].length += first.length
  joins.remove(0)
  kept.remove(0)
}

fn describe(tree: Rooted, kept: [u32], joins: [Join]) -> Skeleton {
  proved require is_joined_up(tree.links, kept, joins)
  claim keeps_distances(result, tree) and result.nodes.size == kept.size
  claim every at in kept { result.nodes.has(tree.nodes[at]) }

  var edges = joins.map(join => {
    (a, b) = (tree.nodes[join.earlier], tree.nodes[join.later])
    Edge { from: min(a, b), to: max(a, b), length: join.length }
  })

  prove every join in joins {
    walk(tree.links, join.earlier, join.later)
      == join.length
      == walk(tree.links, join.later, join.earlier)
  }

  nodes = kept.map(at => Int(tree.nodes[at])).sorted()
  edges.sort_by(edge => (edge.from, edge.to))

  prove every i in 0..kept.size {
    every j in 0..kept.size {
      are_linked(
        edges,
        tree.nodes[kept[i]],
        tree.nodes[kept[j]],
        walk(tree.links, kept[i], kept[j]),
      )
    }
  } by {
    joins_make_a_route(tree, kept, joins, edges, i, j)
  }

  Skeleton { nodes, edges }
}

// The claims above are written in these terms.

// A skeleton has one edge fewer than it has nodes, and connects them, so it's a tree. No edge is a
// shortcut, and between any two nodes there's a route that's exactly as long as the real path.
pub spec fn keeps_distances(skeleton: Skeleton, tree: Rooted) -> Bool {
  Skeleton { nodes, edges } = skeleton
  edges.size == max(nodes.size - 1, 0)
    and (every i, node in nodes { tree.has(node) and (i == 0 or nodes[i - 1] < node) })
    and (every edge in edges {
      nodes.has(edge.from) and nodes.has(edge.to) and edge.length == tree.walk(edge.from, edge.to)
    })
    and every from in nodes {
      every to in nodes { are_linked(edges, from, to, tree.walk(from, to)) }
    }
}

spec fn are_linked(edges: [Edge], from: Int, to: Int, length: Int) -> Bool {
  any hops in 0..=2 * edges.size { has_route(edges, from, to, length, hops) }
}

// Whether this many edges lead from one node to another, and have this length in all.
spec fn has_route(edges: [Edge], from: Int, to: Int, length: Int, hops: Int) -> Bool {
  decreases hops

  if hops <= 0 { return hops == 0 and from == to and length == 0 }
  any edge in edges {
    touches(edge, from) and has_route(edges, across(edge, from), to, length - edge.length, hops - 1)
  }
}

spec fn touches(edge: Edge, node: Int) -> Bool { edge.from == node or edge.to == node }

spec fn across(edge: Edge, node: Int) -> Int {
  if edge.from == node { edge.to } else { edge.from }
}
