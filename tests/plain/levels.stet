// The index: what each round of splitting found out about each node.
//
// Two nodes stay in one piece until a round's center separates them. That center is on the path
// between them, so their distance is the sum of their distances to it.

import ./ranking { Ranking, Span }
import ./rooted { Length, Rooted }
import ./shuffles { has_every_index, is_shuffle }
import ./splitting { Pieces, Split }
import ./walking { walk }

pub type Level {
  // Ranks the positions of each piece by their distance from its center, and then by their nodes'
  // numbers. So "near the center" is a span of ranks.
  pub readonly pieces: Ranking,
  // Those distances, by rank.
  pub readonly distances: List<Length>,
  // Groups those ranks by the piece that each is in once the centers have been cut out.
  pub readonly branches: Ranking,
}
  claim @pieces.order.size == @distances.size == @branches.order.size
  // Distances ascend within a piece, and ranks within a branch, so both can be searched by halves.
  claim every j in 0..@distances.size {
    every i in 0..j {
      if @pieces.groups[@pieces.order[i]] == @pieces.groups[@pieces.order[j]] {
        @distances[i] <= @distances[j]
      }
    }
  }
  claim every j in 0..@distances.size {
    every i in 0..j {
      if @branches.groups[i] == @branches.groups[j] { @branches.ranks[i] < @branches.ranks[j] }
    }
  }

fn Level.new(tree: Rooted, before: Pieces, split: Split) -> Level {
  proved require before.is_split_by(tree.links, split)
  claim result.is_ranked(tree)
  claim every at in 0..tree.links.size {
    result.piece_of(at) == before.labels[at]
      and result.branch_of(at) == split.branches.labels[at]
      and result.distance_of(at) == split.distances[at]
  }

  // The sort is stable, and starts in the order of the nodes' numbers.
  var nearest_first = copy tree.positions
  nearest_first.sort_by_int(at => split.distances[at])
  prove is_shuffle(nearest_first)
  prove every j in 0..nearest_first.size {
    every i in 0..j {
      (a, b) = (nearest_first[i], nearest_first[j])
      split.distances[a] < split.distances[b]
        or (split.distances[a] == split.distances[b] and tree.nodes[a] < tree.nodes[b])
    }
  }

  proof has_every_index(nearest_first)
  pieces = Ranking.new(nearest_first, before.labels, before.count())

  prove every a in 0..tree.links.size {
    every b in 0..tree.links.size {
      if before.labels[a] == before.labels[b] and pieces.ranks[a] < pieces.ranks[b] {
        split.distances[a] < split.distances[b]
          or (split.distances[a] == split.distances[b] and tree.nodes[a] < tree.nodes[b])
      }
    }
  }

  all_ranks = List.filled_by(pieces.order.size, rank => u32(rank))
  labels = pieces.order.map(at => split.branches.labels[at])
  Level {
    distances: pieces.order.map(at => split.distances[at]),
    branches: Ranking.new(all_ranks, labels, split.branches.count()),
    pieces,
  }
}

// How far a position is from the center of its piece.
pub fn Level.distance(self, at: Size) -> Length { @distances[@pieces.ranks[at]] }

fn Level.branch(self, at: Size) -> u32 { @branches.groups[@pieces.ranks[at]] }

// The ranks in the same piece as a position that are within reach of the center.
pub fn Level.piece_within(self, at: Size, reach: Int) -> Span {
  proved require @has(at)
  claim result.start == @pieces.starts[@pieces.groups[at]]
    and result.start <= result.end <= @distances.size
  claim every other in 0..@distances.size {
    result.has(@pieces.ranks[other])
      == (@piece_of(other) == @piece_of(at) and @distance_of(other) <= reach)
  }

  narrow(@pieces.span(at), @distances, distance => distance <= reach)
}

// The part of `near` that's in the same branch as a position, as a span of the branches' ranks.
pub fn Level.branch_within(self, at: Size, near: Span) -> Span {
  proved require @has(at)
  claim result.start <= result.end <= @distances.size
  claim every rank in 0..@distances.size {
    result.has(@branches.ranks[rank])
      == (@branches.groups[rank] == @branch_of(at) and rank < near.end)
  }

  narrow(@branches.span(@pieces.ranks[at]), @branches.order, rank => rank < near.end)
}

// Narrows a span to the ranks whose keys are near, which have to come first. In a small piece
// that's usually all of them, and trying that first saves most of a query's cache misses.
fn narrow<T>(span: Span, keys: [T], is_near: fn(T) -> Bool) -> Span {
  proved require span.start < span.end <= keys.size
  proved require every j in span.start..span.end {
    every i in span.start..j { is_near(keys[i]) or not is_near(keys[j]) }
  }

  claim result.start == span.start <= result.end <= span.end
  claim every rank in span.start..span.end { (rank < result.end) == is_near(keys[rank]) }

  if is_near(keys[span.end - 1]) { return span }
  Span { ..span, end: span.start + keys[span.start..span.end].partition_point(is_near) }
}

pub type Index { pub readonly tree: Rooted, pub readonly levels: List<Level> }
  claim every level in @levels { level.is_ranked(@tree) and level.is_cut(@tree) }
  // Two positions start in one piece, the branches of each level are the pieces of the next, and
  // in the end each position is alone.
  claim every depth in 0..@levels.size {
    every a in 0..@tree.links.size {
      every b in 0..@tree.links.size {
        (@levels[depth].piece_of(a) == @levels[depth].piece_of(b))
          == are_together(@levels, depth, a, b)
      }
    }
  }
  claim every a in 0..@tree.links.size {
    every b in 0..@tree.links.size { are_together(@levels, @levels.size, a, b) == (a == b) }
  }
  claim @levels.size == 0 or 1 << @levels.size <= @tree.links.size

pub fn Index.new(take tree: Rooted) -> Index {
  claim result.tree == tree

  var levels = List<Level>(), pieces = Pieces.whole(tree.links.size)
  while pieces.can_split() {
    invariant every level in levels { level.is_ranked(tree) and level.is_cut(tree) }

    invariant every a in 0..tree.links.size {
      every b in 0..tree.links.size {
        are_together(levels, levels.size, a, b) == (pieces.labels[a] == pieces.labels[b])
      }
    }

    invariant levels.size == 0 or 1 << levels.size <= tree.links.size
    invariant every at in 0..tree.links.size {
      pieces.size_around(at) == 1 or pieces.size_around(at) <= tree.links.size >> levels.size
    }

    split = pieces.split(tree.links)
    levels.push(Level.new(tree, pieces, split))
    pieces = split.branches
  }

  Index { tree, levels }
}

// The distance between two positions.
pub fn Index.distance(self, a: Size, b: Size) -> Length {
  require a < @tree.links.size, b < @tree.links.size
  claim result == walk(@tree.links, a, b)

  for depth, level in @levels {
    invariant are_together(@levels, depth, a, b)

    if level.branch(a) != level.branch(b) { return level.distance(a) + level.distance(b) }
  }

  // Only a node and itself are never separated.
  0
}

// The claims above are written in these terms.

pub spec fn Level.has(self, at: Int) -> Bool { 0 <= at < @distances.size }

pub spec fn Level.piece_of(self, at: Int) -> Int {
  if @has(at) { @pieces.groups[at] } else { -1 }
}

pub spec fn Level.branch_of(self, at: Int) -> Int {
  if @has(at) { @branches.groups[@pieces.ranks[at]] } else { -1 }
}

pub spec fn Level.distance_of(self, at: Int) -> Int {
  if @has(at) { @distances[@pieces.ranks[at]] } else { 0 }
}

// Within a piece, the nearer of two positions has the lower rank, or else the earlier node does.
pub spec fn Level.is_ranked(self, tree: Rooted) -> Bool {
  @distances.size == tree.links.size and every a in 0..@distances.size {
    every b in 0..@distances.size {
      if @piece_of(a) == @piece_of(b) and @pieces.ranks[a] < @pieces.ranks[b] {
        @distance_of(a) < @distance_of(b)
          or (@distance_of(a) == @distance_of(b) and tree.nodes[a] < tree.nodes[b])
      }
    }
  }
}

// Each branch is inside one piece.
pub spec fn Level.is_nested(self) -> Bool {
  every a in 0..@distances.size {
    every b in 0..@distances.size {
      if @branch_of(a) == @branch_of(b) { @piece_of(a) == @piece_of(b) }
    }
  }
}

// Within a piece, the way through the center is never too short, and between branches it's exact.
pub spec fn Level.is_cut(self, tree: Rooted) -> Bool {
  every a in 0..tree.links.size {
    every b in 0..tree.links.size {
      through_center = @distance_of(a) + @distance_of(b)
      if @branch_of(a) == @branch_of(b) {
        @piece_of(a) == @piece_of(b) and walk(tree.links, a, b) <= through_center
      } else {
        @piece_of(a) != @piece_of(b) or walk(tree.links, a, b) == through_center
      }
    }
  }
}

// Whether two positions are still in one piece after this many levels.
pub spec fn are_together(levels: [Level], depth: Int, a: Int, b: Int) -> Bool {
  not 0 < depth <= levels.size or levels[depth - 1].branch_of(a) == levels[depth - 1].branch_of(b)
}
