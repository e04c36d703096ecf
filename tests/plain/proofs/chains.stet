// Why a chain is a path, and why climbing by chains never passes the meeting point.

part of chains

proof fn nothing_between(chains: Chains, links: [Link], a: Int, b: Int) {
  require chains.fits(links), 0 <= a < b < links.size, chains.heads[a] == chains.heads[b]
  decreases a + b
  claim a <= links[b].parent

  if a > links[b].parent {
    if links[a].parent > links[b].parent {
      nothing_between(chains, links, links[a].parent, b)
    } else if links[a].parent < links[b].parent {
      nothing_between(chains, links, links[b].parent, a)
    }
  }
}

proof fn chain_is_a_path(chains: Chains, links: [Link], a: Int, b: Int) {
  require chains.fits(links), 0 <= a <= b < links.size, chains.heads[a] == chains.heads[b]
  decreases b
  claim is_above(links, a, b)

  if a < b {
    nothing_between(chains, links, a, b)
    chain_is_a_path(chains, links, a, links[b].parent)
  }
}

// An ancestor is either in the same chain, or above the parent of that chain's head.
proof fn leave_chain(chains: Chains, links: [Link], upper: Int, at: Int) {
  require chains.fits(links), 0 <= upper, 0 <= at < links.size, is_above(links, upper, at)
  decreases at

  spec head = chains.heads[at]
  claim if upper >= head {
    chains.heads[upper] == head
  } else {
    is_above(links, upper, links[head].parent)
  }

  claim head == 0 or is_above(links, links[head].parent, at)

  if at > head {
    leave_chain(chains, links, min(upper, links[at].parent), links[at].parent)
  }
}
