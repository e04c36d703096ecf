// Extracts the smallest tree that connects some chosen nodes and keeps their distances.

import ./rooted { Edge, Length, Link, Rooted }

// The nodes are in ascending order, and keep the numbers that they have in the whole tree. Each
// edge stands for a path there. It goes from its lower number to its higher, and the edges are
// sorted.
pub data Skeleton { nodes: List<Int>, edges: List<Edge> }

// Divides the tree into chains. A child continues its parent's chain if it has more than half of
// the parent's nodes at or below it, so a climb to the root crosses only logarithmically many
// chains.
pub type Chains {
  // For each position, the top of its chain, and its distance from the root.
  heads: List<u32>,
  depths: List<Length>,
}

pub fn Chains.new(links: [Link]) -> Chains {
  var weights = List.filled(links.size, u32(1))
  for at in reverse 1..links.size { weights[links[at].parent] += weights[at] }

  var heads = List.filled(links.size, u32(0)), depths = List<Length>.filled(links.size, 0)
  for at in 1..links.size {
    link = links[at]
    heads[at] = if weights[at] > weights[link.parent] / 2 { heads[link.parent] } else { u32(at) }
    depths[at] = depths[link.parent] + link.length
  }

  Chains { heads, depths }
}

// The lowest common ancestor of two positions.
fn Chains.meeting(self, links: [Link], first: u32, second: u32) -> u32 {
  var a = first, b = second
  while @heads[a] != @heads[b] {
    if @heads[a] > @heads[b] { a = links[@heads[a]].parent } else { b = links[@heads[b]].parent }
  }

  min(a, b)
}

pub fn Chains.skeleton(self, tree: Rooted, chosen: [u32]) -> Skeleton {
  // In depth-first order, every fork is where two neighbors meet.
  var kept = copy chosen
  sort_unique(edit kept)
  for i in 1..kept.size { kept.push(@meeting(tree.links, kept[i - 1], kept[i])) }
  sort_unique(edit kept)

  // And once the forks are in, each position hangs from where it meets the one before it.
  var joins = List<(u32, u32)>()
  for i in 1..kept.size {
    joins.push((@meeting(tree.links, kept[i - 1], kept[i]), kept[i]))
  }

  var edges = joins.map(((upper, lower)) => {
    edge_between(tree.nodes[upper], tree.nodes[lower], @depths[lower] - @depths[upper])
  })

  // The top may be a mere bend in a path, which only looks like a fork from the root.
  if kept.first() is some(top) and not chosen.has(top) and straighten(edit edges, tree.nodes[top]) {
    kept.remove(0)
  }

  edges.sort_by(edge => (edge.from, edge.to))
  Skeleton { nodes: kept.map(at => Int(tree.nodes[at])).sorted(), edges }
}

// If exactly two edges meet at a node, replaces them with one that bypasses it.
fn straighten(edit edges: List<Edge>, node: Int) -> Bool {
  [left, right] = edges.filter(edge => touches(edge, node))[..] else return false
  edges.retain(edge => not touches(edge, node))
  edges.push(
    edge_between(other_end(left, node), other_end(right, node), left.length + right.length)
  )
  true
}

fn touches(edge: Edge, node: Int) -> Bool { edge.from == node or edge.to == node }

fn other_end(edge: Edge, node: Int) -> Int {
  if edge.from == node { edge.to } else { edge.from }
}

fn edge_between(a: Int, b: Int, length: Int) -> Edge {
  Edge { from: min(a, b), to: max(a, b), length }
}

fn sort_unique(edit positions: List<u32>) {
  positions.sort_by_int(at => at)
  positions.dedup()
}
