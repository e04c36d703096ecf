// Finds where two positions' ways to the root meet.
//
// The tree is divided into chains. A child continues its parent's chain if it has more than half of
// the parent's nodes at or below it, so a climb crosses only logarithmically many chains.

part proofs/chains

import ./ancestors {
  above_is_transitive, between_is_below, is_depth_first, rise, rise_is_above, rise_through,
}
import ./rooted { Length, Link }
import ./walking { is_above, walk }

pub type Chains {
  // For each position, the top of its chain, and its distance from the root.
  heads: List<u32>,
  pub readonly depths: List<Length>,
}

pub fn Chains.new(links: [Link]) -> Chains {
  proved require is_depth_first(links)
  claim result.fits(links)

  heirs = find_heirs(links)
  var heads = List.filled(links.size, u32(0)), depths = List<Length>.filled(links.size, 0)
  for at in 1..links.size {
    invariant every done in 0..min(at, links.size) {
      heads[done] <= done
        and depths[done] == walk(links, 0, done)
        and (heads[done] == done
          or (heirs[links[done].parent] == done and heads[done] == heads[links[done].parent]))
    }

    link = links[at]
    heads[at] = if heirs[link.parent] == at { heads[link.parent] } else { u32(at) }
    depths[at] = depths[link.parent] + link.length
  }

  Chains { heads, depths }
}

// For each position, the child that continues its chain, or else the root, which is nobody's child.
fn find_heirs(links: [Link]) -> List<u32> {
  var weights = List.filled(links.size, u32(1)), heirs = List.filled(links.size, u32(0))
  for at in reverse 1..links.size { weights[links[at].parent] += weights[at] }
  for at in 1..links.size {
    if weights[at] > weights[links[at].parent] / 2 { heirs[links[at].parent] = u32(at) }
  }

  heirs
}

// The lowest common ancestor of two positions.
pub fn Chains.meeting(self, links: [Link], earlier: u32, later: u32) -> u32 {
  spec goal = rise(links, later, earlier)
  proved require @fits(links) and earlier <= later < links.size
  claim result == goal

  proof rise_is_above(links, later, earlier)
  proof between_is_below(links, goal, earlier, later)
  var a = earlier, b = later
  while @heads[a] != @heads[b] {
    // Both climb toward the meeting point, and neither passes it.
    invariant is_above(links, goal, a) and is_above(links, a, earlier)
    invariant is_above(links, goal, b) and is_above(links, b, later)

    proof {
      leave_chain(self, links, goal, a)
      leave_chain(self, links, goal, b)
    }

    if @heads[a] > @heads[b] { a = links[@heads[a]].parent } else { b = links[@heads[b]].parent }
  }

  proof {
    chain_is_a_path(self, links, min(a, b), max(a, b))
    above_is_transitive(links, min(a, b), b, later)
    rise_through(links, later, min(a, b), earlier)
  }

  min(a, b)
}

// Whether these are chains of that tree. No two children continue one chain.
pub spec fn Chains.fits(self, links: [Link]) -> Bool {
  is_depth_first(links)
    and @heads.size == links.size == @depths.size
    and every at in 0..links.size {
      @heads[at] <= at
        and @depths[at] == walk(links, 0, at)
        and (@heads[at] == at or @heads[at] == @heads[links[at].parent])
        and every other in 0..at {
          @heads[at] == at or @heads[other] == other or links[other].parent != links[at].parent
        }
    }
}
