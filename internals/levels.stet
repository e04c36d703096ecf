// The index: what each round of splitting found out about each node.
//
// Two nodes stay in one piece until a round's center separates them. That center is on the path
// between them, so their distance is the sum of their distances to it.

import ./ranking { Ranking, Span }
import ./rooted { Length, Rooted }
import ./splitting { Pieces, Split }

pub type Level {
  // Ranks the positions of each piece by their distance from its center, and then by their nodes'
  // numbers. So "near the center" is a span of ranks.
  pub readonly pieces: Ranking,
  // Those distances, by rank.
  pub readonly distances: List<Length>,
  // Groups those ranks by the piece that each is in once the centers have been cut out.
  pub readonly branches: Ranking,
}

fn Level.new(tree: Rooted, before: Pieces, split: Split) -> Level {
  // The sort is stable, and starts in the order of the nodes' numbers.
  var nearest_first = copy tree.positions
  nearest_first.sort_by_int(at => split.distances[at])
  pieces = Ranking.new(nearest_first, before.labels, before.count())

  all_ranks = List.filled_by(pieces.order.size, rank => u32(rank))
  labels = pieces.order.map(at => split.branches.labels[at])
  Level {
    distances: pieces.order.map(at => split.distances[at]),
    branches: Ranking.new(all_ranks, labels, split.branches.count()),
    pieces,
  }
}

// How far a position is from the center of its piece.
pub fn Level.distance(self, at: Size) -> Length { @distances[@pieces.ranks[at]] }

fn Level.branch(self, at: Size) -> u32 { @branches.groups[@pieces.ranks[at]] }

// The ranks in the same piece as a position that are within reach of the center.
pub fn Level.piece_within(self, at: Size, reach: Int) -> Span {
  narrow(@pieces.span(at), @distances, distance => distance <= reach)
}

// The part of `near` that's in the same branch as a position, as a span of the branches' ranks.
pub fn Level.branch_within(self, at: Size, near: Span) -> Span {
  narrow(@branches.span(@pieces.ranks[at]), @branches.order, rank => rank < near.end)
}

// Narrows a span to the ranks whose keys are near, which have to come first. In a small piece
// that's usually all of them, and trying that first saves most of a query's cache misses.
fn narrow<T>(span: Span, keys: [T], is_near: fn(T) -> Bool) -> Span {
  if is_near(keys[span.end - 1]) { return span }
  Span { ..span, end: span.start + keys[span.start..span.end].partition_point(is_near) }
}

pub type Index { pub readonly tree: Rooted, pub readonly levels: List<Level> }

pub fn Index.new(take tree: Rooted) -> Index {
  var levels = List<Level>(), pieces = Pieces.whole(tree.links.size)
  while pieces.can_split() {
    invariant pieces.fits(tree.links)

    split = pieces.split(tree.links)
    levels.push(Level.new(tree, pieces, split))
    pieces = split.branches
  }

  Index { tree, levels }
}

// The distance between two positions.
pub fn Index.distance(self, a: Size, b: Size) -> Length {
  for level in @levels {
    if level.branch(a) != level.branch(b) { return level.distance(a) + level.distance(b) }
  }

  // Only a node and itself are never separated.
  0
}
