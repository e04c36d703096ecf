// The index: what each round of splitting found out about each node.
//
// Two nodes stay in one piece until a round's center separates them. That center is on the path
// between them, so their distance is the sum of their distances to it.

import ./ranking { Ranking }
import ./rooted { Length, Rooted }
import ./splitting { Pieces, Split }

pub type Level {
  // How far each position is from the center of its piece.
  pub readonly distances: List<Length>,
  // The positions of each piece, nearest first, and earliest node first among equals.
  pub readonly pieces: Ranking,
  // The same for each piece that's left once the centers have been cut out, by the same distances.
  pub readonly branches: Ranking,
}

fn Level.new(tree: Rooted, pieces: Pieces, split: Split) -> Level {
  // The sort is stable, and starts in the order of the nodes' numbers.
  var nearest_first = copy tree.positions
  nearest_first.sort_by_int(at => split.distances[at])
  Level {
    distances: split.distances,
    pieces: Ranking.new(pieces.labels, pieces.count(), nearest_first),
    branches: Ranking.new(split.branches.labels, split.branches.count(), nearest_first),
  }
}

pub type Index { pub readonly tree: Rooted, pub readonly levels: List<Level> }

pub fn Index.new(take tree: Rooted) -> Index {
  var levels = List<Level>(), pieces = Pieces.whole(tree.links.size)
  while pieces.can_split() {
    split = pieces.split(tree.links)
    levels.push(Level.new(tree, pieces, split))
    pieces = split.branches
  }

  Index { tree, levels }
}

// The distance between two positions.
pub fn Index.distance(self, a: Size, b: Size) -> Length {
  for level in @levels {
    if level.branches.groups[a] != level.branches.groups[b] {
      return level.distances[a] + level.distances[b]
    }
  }

  // Only a node and itself are never separated.
  0
}
