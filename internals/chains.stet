// Finds where two positions' ways to the root meet.
//
// The tree is divided into chains. A child continues its parent's chain if it has more than half of
// the parent's nodes at or below it, so a climb crosses only logarithmically many chains.

import ./rooted { Length, Link }

pub type Chains {
  // For each position, the top of its chain, and its distance from the root.
  heads: List<u32>,
  pub readonly depths: List<Length>,
}

pub fn Chains.new(links: [Link]) -> Chains {
  heirs = find_heirs(links)
  var heads = List.filled(links.size, u32(0)), depths = List<Length>.filled(links.size, 0)
  for at in 1..links.size {
    link = links[at]
    heads[at] = if heirs[link.parent] == at { heads[link.parent] } else { u32(at) }
    depths[at] = depths[link.parent] + link.length
  }

  Chains { heads, depths }
}

// For each position, the child that continues its chain, or else the root, which is nobody's child.
fn find_heirs(links: [Link]) -> List<u32> {
  var weights = List.filled(links.size, u32(1)), heirs = List.filled(links.size, u32(0))
  for at in reverse 1..links.size { weights[links[at].parent] += weights[at] }
  for at in 1..links.size {
    if weights[at] > weights[links[at].parent] / 2 { heirs[links[at].parent] = u32(at) }
  }

  heirs
}

// The lowest common ancestor of two positions.
pub fn Chains.meeting(self, links: [Link], earlier: u32, later: u32) -> u32 {
  var a = earlier, b = later
  while @heads[a] != @heads[b] {
    if @heads[a] > @heads[b] { a = links[@heads[a]].parent } else { b = links[@heads[b]].parent }
  }

  min(a, b)
}
