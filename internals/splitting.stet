// Centroid decomposition, one round at a time.
//
// The tree starts as one *piece*. A round finds the *center* of every piece, and cuts the edges
// around it. That leaves the center by itself, and the rest in pieces of at most half the size.

import ./rooted { Length, Link }

// A division of the tree into connected pieces, which are numbered from 0.
pub type Pieces {
  // The piece that each position is in.
  pub readonly labels: List<u32>,
  // The first position of each piece, from which the rest of it hangs.
  tops: List<u32>,
}

pub fn Pieces.whole(node_count: Size) -> Pieces {
  Pieces { labels: List.filled(node_count, u32(0)), tops: if node_count == 0 { [] } else { [0] } }
}

pub fn Pieces.count(self) -> Size { @tops.size }

// Whether any piece still has more than one node.
pub fn Pieces.can_split(self) -> Bool { @tops.size < @labels.size }

pub data Split {
  // How far each position is from the center of the piece that it was in.
  distances: List<Length>,
  // The smaller pieces that are left.
  branches: Pieces,
}

pub fn Pieces.split(self, links: [Link]) -> Split {
  centers = @find_centers(links)
  Split { distances: @measure_from(centers, links), branches: @cut_around(centers, links) }
}

// Whether a position is in the same piece as its parent.
fn Pieces.is_joined(self, links: [Link], at: Size) -> Bool {
  at > 0 and @labels[links[at].parent] == @labels[at]
}

// For each position, how many nodes of its piece are at or below it.
fn Pieces.weigh(self, links: [Link]) -> List<u32> {
  var weights = List.filled(links.size, u32(1))
  for at in reverse 0..links.size {
    if @is_joined(links, at) { weights[links[at].parent] += weights[at] }
  }

  weights
}

// A piece's center is the last position that has more than half of the piece at or below it.
fn Pieces.find_centers(self, links: [Link]) -> List<u32> {
  weights = @weigh(links)
  var centers = copy @tops
  for at, piece in @labels {
    if weights[at] > weights[@tops[piece]] / 2 { centers[piece] = u32(at) }
  }

  centers
}

fn Pieces.measure_from(self, centers: [u32], links: [Link]) -> List<Length> {
  var distances = List<Length>.filled(links.size, 0), is_measured = List.filled(links.size, false)
  for center in centers { is_measured[center] = true }

  // First climb from each center to the top of its piece.
  for at in reverse 0..links.size {
    if is_measured[at] and @is_joined(links, at) {
      distances[links[at].parent] = distances[at] + links[at].length
      is_measured[links[at].parent] = true
    }
  }

  // From anywhere else, the way to the center is through the parent.
  for at, link in links {
    if not is_measured[at] { distances[at] = distances[link.parent] + link.length }
  }

  distances
}

fn Pieces.cut_around(self, centers: [u32], links: [Link]) -> Pieces {
  var labels = List<u32>(), tops = List<u32>()
  for at, link in links {
    center = centers[@labels[at]]
    if @is_joined(links, at) and at != center and link.parent != center {
      labels.push(labels[link.parent])
    } else {
      labels.push(u32(tops.size))
      tops.push(u32(at))
    }
  }

  Pieces { labels, tops }
}
