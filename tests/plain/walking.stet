// The full walk, which is what the claims mean by a distance, and some facts about it.

import ./rooted { Link }

// Each parent comes before its children.
pub spec fn is_hung(links: [Link]) -> Bool {
  every at in 1..links.size { links[at].parent < at }
}

// The length of the path between two positions. The later of the two can't be above the other, so
// the path leaves it by the edge to its parent.
pub spec fn walk(links: [Link], a: Int, b: Int) -> Int {
  decreases a + b
  claim result >= 0

  (earlier, later) = (min(a, b), max(a, b))
  if not (0 <= earlier < later < links.size and links[later].parent < later) { return 0 }
  links[later].length + walk(links, earlier, links[later].parent)
}

pub proof fn walk_is_symmetric(links: [Link], a: Int, b: Int) {
  claim walk(links, a, b) == walk(links, b, a)
}

// Whether `upper` is `lower` or one of its ancestors.
pub spec fn is_above(links: [Link], upper: Int, lower: Int) -> Bool {
  decreases lower
  claim if result { upper <= lower }

  if lower <= upper or not (0 < lower < links.size and links[lower].parent < lower) {
    return lower == upper
  }

  is_above(links, upper, links[lower].parent)
}

pub proof fn parent_is_above(links: [Link], upper: Int, lower: Int) {
  require is_hung(links), 0 < upper < links.size, is_above(links, upper, lower)
  decreases lower
  claim is_above(links, links[upper].parent, lower)

  if lower > upper { parent_is_above(links, upper, links[lower].parent) }
}

// A step up leads away from what's below, and toward everything else.
pub proof fn step_up(links: [Link], at: Int, target: Int) {
  require is_hung(links), 0 < at < links.size, 0 <= target < links.size
  decreases target

  spec link = links[at]
  claim walk(links, link.parent, target)
    == walk(links, at, target)
      + if is_above(links, at, target) { link.length } else { -link.length }

  if target > at { step_up(links, at, links[target].parent) }
}

// No detour is shorter than the path.
pub proof fn triangle(links: [Link], a: Int, via: Int, b: Int) {
  require is_hung(links), 0 <= a < links.size, 0 <= via < links.size, 0 <= b < links.size
  decreases a + via + b
  claim walk(links, a, b) <= walk(links, a, via) + walk(links, b, via)

  if a == via or b == via or a == b { return }
  if via > max(a, b) {
    triangle(links, a, links[via].parent, b)
  } else if a > b {
    triangle(links, links[a].parent, via, b)
  } else {
    triangle(links, a, via, links[b].parent)
  }
}
