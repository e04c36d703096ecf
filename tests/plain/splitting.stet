// Centroid decomposition, one round at a time.
//
// The tree starts as one *piece*. A round finds the *center* of every piece, and cuts the edges
// around it. That leaves the center by itself, and the rest in pieces of at most half the size.

part proofs/splitting

import ./rooted { Length, Link }
import ./walking { is_above, is_hung, parent_is_above, step_up, triangle, walk }

// A division of the tree into connected pieces, which are numbered from 0.
pub type Pieces {
  // The piece that each position is in.
  pub readonly labels: List<u32>,
  // The first position of each piece, from which the rest of it hangs.
  tops: List<u32>,
}
  claim every at, piece in @labels { piece < @tops.size and @tops[piece] <= at }
  claim every piece, top in @tops { top < @labels.size and @labels[top] == piece }

pub fn Pieces.whole(node_count: Size) -> Pieces {
  claim result.labels.size == node_count and every piece in result.labels { piece == 0 }

  Pieces { labels: List.filled(node_count, u32(0)), tops: if node_count == 0 { [] } else { [0] } }
}

pub fn Pieces.count(self) -> Size { @tops.size }

// Whether any piece still has more than one node.
pub fn Pieces.can_split(self) -> Bool {
  claim if result {
    any at in 0..@labels.size { @size_around(at) > 1 }
  }

  claim if not result {
    every a in 0..@labels.size {
      every b in 0..a { @labels[a] != @labels[b] }
    }
  }

  proof pigeonhole_in_range(@tops, top => top, 0, @labels.size)
  proof if @tops.size < @labels.size { some_piece_is_shared(self) }
  @tops.size < @labels.size
}

pub data Split {
  // How far each position is from the center of the piece that it was in.
  distances: List<Length>,
  // The smaller pieces that are left.
  branches: Pieces,
}

pub fn Pieces.split(self, links: [Link]) -> Split {
  proved require @fits(links)
  claim @is_split_by(links, result)
  claim every at in 0..links.size {
    result.branches.size_around(at) == 1 or 2 * result.branches.size_around(at) <= @size_around(at)
  }

  centers = @find_centers(links)
  branches = @cut_around(centers, links)
  prove every at in 0..links.size {
    branches.size_around(at) == 1 or 2 * branches.size_around(at) <= @size_around(at)
  } by {
    branch_is_half(self, links, centers, branches, at)
  }

  distances = @measure_from(centers, links)
  prove every a in 0..links.size {
    every b in 0..links.size { @separates(links, Split { distances, branches }, a, b) }
  } by {
    branch_is_inside(self, links, centers, branches, a)
    branch_is_inside(self, links, centers, branches, b)
    triangle(links, a, centers[@labels[a]], b)
    if @labels[a] == @labels[b] and branches.labels[a] != branches.labels[b] {
      center_separates(self, links, centers, branches, a, b)
    }
  }

  Split { distances, branches }
}

// Whether a position is in the same piece as its parent.
fn Pieces.is_joined(self, links: [Link], at: Size) -> Bool {
  at > 0 and @labels[links[at].parent] == @labels[at]
}

// For each position, how many nodes of its piece are at or below it.
fn Pieces.weigh(self, links: [Link]) -> List<u32> {
  proved require @fits(links)
  claim result.size == links.size and every at in 0..links.size { result[at] == @weight(links, at) }

  var weights = List.filled(links.size, u32(1))
  prove every upper in 0..links.size { @gathered(links, upper, links.size, links.size) == 1 } by {
    nothing_is_gathered_yet(self, links, upper, links.size)
  }

  for at in reverse 0..links.size {
    // Children come later than their parents, so a weight is complete by the time that it's passed
    // up.
    invariant every done in at..links.size { weights[done] == @weight(links, done) }
    invariant every upper in 0..at { weights[upper] == @gathered(links, upper, at, links.size) }

    if @is_joined(links, at) { weights[links[at].parent] += weights[at] }
    prove every upper in 0..at { weights[upper] == @gathered(links, upper, at, links.size) } by {
      gather_further(self, links, upper, at, links.size)
    }
  }

  weights
}

// A piece's center is the last position that has more than half of the piece at or below it.
fn Pieces.find_centers(self, links: [Link]) -> List<u32> {
  proved require @fits(links)
  claim @are_centers(links, result)

  weights = @weigh(links)
  prove every at in 0..links.size { weights[@top_of(at)] == @size_around(at) > 0 } by {
    top_weighs_its_piece(self, links, @top_of(at), links.size)
  }

  var centers = copy @tops
  for at, piece in @labels {
    invariant every center in centers { 2 * weights[center] > @size_around(center) }

    if weights[at] > weights[@tops[piece]] / 2 { centers[piece] = u32(at) }
  }

  centers
}

fn Pieces.measure_from(self, centers: [u32], links: [Link]) -> List<Length> {
  proved require @fits(links) and @are_inside(centers)
  claim result.size == links.size
  claim every at in 0..links.size { result[at] == walk(links, at, centers[@labels[at]]) }

  var distances = List<Length>.filled(links.size, 0), is_measured = List.filled(links.size, false)
  for center in centers { is_measured[center] = true }

  // First climb from each center to the top of its piece.
  for at in reverse 0..links.size {
    invariant every center in centers { is_measured[center] }

    invariant every each in 0..links.size {
      if is_measured[each] { is_above(links, each, centers[@labels[each]]) }
    }

    if is_measured[at] and @is_joined(links, at) {
      proof step_up(links, at, centers[@labels[at]])
      proof parent_is_above(links, at, centers[@labels[at]])
      distances[links[at].parent] = distances[at] + links[at].length
      is_measured[links[at].parent] = true
    }
  }

  // From anywhere else, the way to the center is through the parent.
  for at, link in links {
    invariant every each in 0..links.size {
      if is_measured[each] or each < at {
        distances[each] == walk(links, each, centers[@labels[each]])
      }
    }

    if not is_measured[at] {
      proof top_is_above(self, links, centers[@labels[at]])
      proof climb_is_measured(self, links, is_measured, centers[@labels[at]], at)
      distances[at] = distances[link.parent] + link.length
    }
  }

  distances
}

fn Pieces.cut_around(self, centers: [u32], links: [Link]) -> Pieces {
  proved require @fits(links) and @are_inside(centers)
  claim @is_cut(links, centers, result)

  var labels = List<u32>(), tops = List<u32>()
  for at, link in links {
    center = centers[@labels[at]]
    if @is_joined(links, at) and at != center and link.parent != center {
      labels.push(labels[link.parent])
    } else {
      labels.push(u32(tops.size))
      tops.push(u32(at))
    }
  }

  Pieces { labels, tops }
}

// The claims above are written in these terms.

// Whether these are connected pieces of that tree.
pub spec fn Pieces.fits(self, links: [Link]) -> Bool {
  is_hung(links)
    and @labels.size == links.size
    and every at in 0..links.size { @top_of(at) == at or @joins(links, at) }
}

spec fn Pieces.top_of(self, at: Int) -> Int {
  require 0 <= at < @labels.size

  @tops[@labels[at]]
}

spec fn Pieces.joins(self, links: [Link], at: Int) -> Bool {
  0 < at < min(links.size, @labels.size)
    and links[at].parent < at
    and @labels[links[at].parent] == @labels[at]
}

// How many of the first `end` positions are in a piece.
pub spec fn Pieces.members(self, piece: Int, end: Int) -> Int {
  decreases end
  claim 0 <= result <= max(end, 0)
  claim every at in 0..min(end, @labels.size) {
    if @labels[at] == piece { result > 0 }
  }

  if end <= 0 { return 0 }
  @members(piece, end - 1) + Int(end <= @labels.size and @labels[end - 1] == piece)
}

// The size of the piece that a position is in.
pub spec fn Pieces.size_around(self, at: Int) -> Int {
  require 0 <= at < @labels.size

  @members(@labels[at], @labels.size)
}

pub spec fn Pieces.is_split_by(self, links: [Link], split: Split) -> Bool {
  @fits(links)
    and split.branches.fits(links)
    and split.distances.size == links.size
    and every a in 0..links.size {
      every b in 0..links.size { @separates(links, split, a, b) }
    }
}

// Each branch is inside one piece. Within a piece, the way through the center is never too short,
// and between two of its branches, it's exact.
pub spec fn Pieces.separates(self, links: [Link], split: Split, a: Int, b: Int) -> Bool {
  require @labels.size == split.branches.labels.size == split.distances.size
  require 0 <= a < @labels.size, 0 <= b < @labels.size

  through_center = split.distances[a] + split.distances[b]
  if split.branches.labels[a] == split.branches.labels[b] {
    @labels[a] == @labels[b] and walk(links, a, b) <= through_center
  } else {
    @labels[a] != @labels[b] or walk(links, a, b) == through_center
  }
}
