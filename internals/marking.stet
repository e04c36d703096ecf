// Keeps the marks in the order of each level's ranking, and answers queries from those.

import ./counted_set { CountedSet }
import ./levels { Index, Level }

pub data Nearest { node: Int, distance: Int }

// The marks, as one level sees them.
type LevelMarks {
  // The marked ranks of the level's pieces.
  by_piece: CountedSet,
  // For each piece, the first marked rank in it, or else the rank at which it ends.
  firsts: List<u32>,
}

fn LevelMarks.new(level: Level) -> LevelMarks {
  LevelMarks { by_piece: CountedSet.new(level.distances.size), firsts: level.pieces.starts[1..] }
}

fn LevelMarks.toggle(edit self, level: Level, at: Size) {
  piece = Size(level.pieces.groups[at])
  rank = level.pieces.ranks[at]
  @by_piece.toggle(rank)
  if rank < @firsts[piece] {
    @firsts[piece] = rank
  } else if rank == @firsts[piece] {
    end = Size(level.pieces.starts[piece + 1])
    @firsts[piece] = u32(min(@by_piece.first_from(rank) else end, end))
  }
}

// The marked position that's nearest to the center of the piece that `at` is in.
fn LevelMarks.nearest_to_center(self, level: Level, at: Size) -> u32? {
  piece = Size(level.pieces.groups[at])
  rank = @firsts[piece]
  if rank < level.pieces.starts[piece + 1] { level.pieces.order[rank] } else { none }
}

pub type Marking { pub readonly is_marked: List<Bool>, levels: List<LevelMarks> }

pub fn Marking.new(index: Index) -> Marking {
  Marking {
    is_marked: List.filled(index.tree.nodes.size, false),
    levels: index.levels.map(level => LevelMarks.new(level)),
  }
}

pub fn Marking.toggle(edit self, index: Index, at: Size) {
  @is_marked[at] = not @is_marked[at]
  for depth, level in index.levels { @levels[depth].toggle(level, at) }
}

// Each level offers one mark, by way of its center. That way may be a detour, but then a later
// level offers something at least as good. A detour can be twice as long as the longest path, which
// is why its length is a u64.
pub fn Marking.nearest(self, index: Index, at: Size) -> Nearest? {
  nodes = index.tree.nodes
  var best: (u64, u32)? = if @is_marked[at] { (0, nodes[at]) } else { none }
  for depth, level in index.levels {
    mark = @levels[depth].nearest_to_center(level, at) else continue
    offer = (u64(level.distances[at]) + u64(level.distances[mark]), nodes[mark])
    if best is some(held) and held <= offer { continue }
    best = offer
  }

  (distance, node) = try best
  Nearest { node, distance: Int(distance) }
}
