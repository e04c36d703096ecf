// Extracts the smallest tree that connects some chosen nodes and keeps their distances.

import ./chains { Chains }
import ./rooted { Edge, Length, Link, Rooted }

// The nodes are in ascending order, and keep the numbers that they have in the whole tree. Each
// edge stands for a path there. It goes from its lower number to its higher, and the edges are
// sorted.
pub data Skeleton { nodes: List<Int>, edges: List<Edge> }

// An edge of a skeleton, from a position to an earlier one.
data Join { later: u32, earlier: u32, length: Length }

pub fn extract(tree: Rooted, chains: Chains, chosen: [u32]) -> Skeleton {
  var kept = with_forks(tree.links, chains, chosen)
  var joins = join_up(tree.links, chains, kept)
  if joins.size > 0 and not chosen.has(kept[0]) { straighten(edit kept, edit joins) }
  describe(tree, kept, joins)
}

// In depth-first order, every fork is where two neighbors meet.
fn with_forks(links: [Link], chains: Chains, chosen: [u32]) -> List<u32> {
  ends = sort_unique(chosen)
  var kept = copy ends
  for i in 1..ends.size { kept.push(chains.meeting(links, ends[i - 1], ends[i])) }
  sort_unique(kept)
}

fn sort_unique(take positions: List<u32>) -> List<u32> {
  positions.sort_by_int(at => at)
  positions.dedup()
  positions
}

// Once the forks are in, each position hangs from where it meets the one before it.
fn join_up(links: [Link], chains: Chains, kept: [u32]) -> List<Join> {
  var joins = List<Join>()
  for i in 1..kept.size {
    earlier = chains.meeting(links, kept[i - 1], kept[i])
    joins.push(Join {
      later: kept[i],
      earlier,
      length: chains.depths[kept[i]] - chains.depths[earlier],
    })
  }

  joins
}

// If the top has just two joins, it's a mere bend that only looks like a fork from the root. Then
// this removes it, and joins its two neighbors directly.
fn straighten(edit kept: List<u32>, edit joins: List<Join>) {
  first = joins[0]
  last =
    joins.find_last_where(join => join.earlier == first.earlier) else panic("the first matches")
  if last == 0 or joins[1..last].any(join => join.earlier == first.earlier) { return }
  joins[last].earlier = first.later
  joins[last].length += first.length
  joins.remove(0)
  kept.remove(0)
}

fn describe(tree: Rooted, kept: [u32], joins: [Join]) -> Skeleton {
  var edges = joins.map(join => {
    (a, b) = (tree.nodes[join.earlier], tree.nodes[join.later])
    Edge { from: min(a, b), to: max(a, b), length: join.length }
  })

  edges.sort_by(edge => (edge.from, edge.to))
  Skeleton { nodes: kept.map(at => Int(tree.nodes[at])).sorted(), edges }
}
