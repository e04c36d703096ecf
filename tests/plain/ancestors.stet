// What the claims say about ancestors, in a tree whose positions are in depth-first order.

import ./rooted { Link }
import ./walking { is_above, is_hung, walk }

// Whatever comes between a parent and its child hangs from that parent, or from something later.
pub spec fn is_depth_first(links: [Link]) -> Bool {
  is_hung(links) and every at in 1..links.size {
    every between in links[at].parent + 1..at { links[between].parent >= links[at].parent }
  }
}

// The first position on the way up from `at` that's no later than `limit`. In depth-first order,
// that's where the two meet.
pub spec fn rise(links: [Link], at: Int, limit: Int) -> Int {
  decreases at
  claim result <= at and (at < 0 or result >= 0)

  if at <= limit or not (0 < at < links.size and links[at].parent < at) { return at }
  rise(links, links[at].parent, limit)
}

pub proof fn rise_is_above(links: [Link], at: Int, limit: Int) {
  require is_hung(links), 0 <= at < links.size, 0 <= limit
  decreases at
  claim rise(links, at, limit) <= limit and is_above(links, rise(links, at, limit), at)

  if at > limit { rise_is_above(links, links[at].parent, limit) }
}

// A rise goes through every ancestor that's late enough, and stops below all the others.
pub proof fn rise_through(links: [Link], at: Int, upper: Int, limit: Int) {
  require is_hung(links), 0 <= at < links.size, is_above(links, upper, at)
  decreases at
  claim if upper >= limit { rise(links, at, limit) == rise(links, upper, limit) }
  claim if upper <= limit { is_above(links, upper, rise(links, at, limit)) }

  if at > upper { rise_through(links, links[at].parent, upper, limit) }
}

pub proof fn above_is_transitive(links: [Link], upper: Int, middle: Int, lower: Int) {
  require is_above(links, upper, middle), is_above(links, middle, lower)
  decreases lower
  claim is_above(links, upper, lower)

  if lower > middle {
    above_is_transitive(links, upper, middle, links[lower].parent)
  }
}

// The positions at or below any one are consecutive.
pub proof fn between_is_below(links: [Link], upper: Int, between: Int, lower: Int) {
  require is_depth_first(links),
    0 <= upper <= between <= lower < links.size,
    is_above(links, upper, lower)
  decreases between + lower
  claim is_above(links, upper, between)

  if upper < between < lower {
    if between <= links[lower].parent {
      between_is_below(links, upper, between, links[lower].parent)
    } else {
      between_is_below(links, upper, links[between].parent, lower)
    }
  }
}

// The path to anything that's no later than the limit goes through the end of the rise.
pub proof fn path_rises(links: [Link], at: Int, limit: Int, target: Int) {
  require is_hung(links), 0 <= at < links.size, 0 <= target <= limit
  decreases at

  spec end = rise(links, at, limit)
  claim walk(links, target, at) == walk(links, end, at) + walk(links, target, end)

  if at > limit { path_rises(links, links[at].parent, limit, target) }
}
