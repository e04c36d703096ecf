// Keeps the marks in the order of each level's ranking, and answers queries from those.

import ./counted_set { CountedSet }
import ./levels { Index, Level }
import ./ranking { Span }
import ./rooted { Length }

pub data Nearest { node: Int, distance: Int }

// The marks, as one level sees them.
type LevelMarks {
  // The marked ranks of the level's pieces, and of its branches.
  by_piece: CountedSet,
  by_branch: CountedSet,
  // For each piece, the first marked rank in it, or else the rank at which it ends.
  firsts: List<u32>,
}

fn LevelMarks.new(level: Level) -> LevelMarks {
  empty = CountedSet.new(level.distances.size)
  LevelMarks { by_piece: empty, by_branch: empty, firsts: level.pieces.starts[1..] }
}

fn LevelMarks.toggle(edit self, level: Level, at: Size) {
  piece = level.pieces.groups[at]
  rank = level.pieces.ranks[at]
  @by_piece.toggle(rank)
  @by_branch.toggle(level.branches.ranks[rank])
  if rank < @firsts[piece] {
    @firsts[piece] = rank
  } else if rank == @firsts[piece] {
    end = level.pieces.span(at).end
    @firsts[piece] = u32(min(@by_piece.first_from(rank) else end, end))
  }
}

// The rank of the mark that's nearest to the center of the piece that `at` is in.
fn LevelMarks.nearest_to_center(self, level: Level, at: Size) -> u32? {
  rank = @firsts[level.pieces.groups[at]]
  if rank < level.pieces.span(at).end { rank } else { none }
}

// Counts the marks within a radius of `at` that this level's center separates from it.
fn LevelMarks.count_across(self, level: Level, at: Size, radius: Length) -> Int {
  reach = radius - level.distance(at)
  if reach < 0 { return 0 }
  near = level.piece_within(at, reach)
  count_in(@by_piece, near) - count_in(@by_branch, level.branch_within(at, near))
}

fn count_in(marked: CountedSet, span: Span) -> Int {
  marked.count_below(span.end) - marked.count_below(span.start)
}

pub type Marking { pub readonly is_marked: List<Bool>, levels: List<LevelMarks> }

pub fn Marking.new(index: Index) -> Marking {
  Marking {
    is_marked: List.filled(index.tree.nodes.size, false),
    levels: index.levels.map(level => LevelMarks.new(level)),
  }
}

pub fn Marking.toggle(edit self, index: Index, at: Size) {
  @is_marked[at] = not @is_marked[at]
  for depth, level in index.levels { @levels[depth].toggle(level, at) }
}

// Each level offers one mark, by way of its center. That way may be a detour, but then a later
// level offers something at least as good. A detour can be twice as long as the longest path, which
// is why its length is a u64.
pub fn Marking.nearest(self, index: Index, at: Size) -> Nearest? {
  nodes = index.tree.nodes
  var best: (u64, u32)? = if @is_marked[at] { (0, nodes[at]) } else { none }
  for depth, level in index.levels {
    rank = @levels[depth].nearest_to_center(level, at) else continue
    length = u64(level.distance(at)) + u64(level.distances[rank])
    offer = (length, nodes[level.pieces.order[rank]])
    if best is some(held) and held <= offer { continue }
    best = offer
  }

  (distance, node) = try best
  Nearest { node, distance: Int(distance) }
}

// Exactly one level separates any other node from this one, so each mark is counted once.
pub fn Marking.count_within(self, index: Index, at: Size, radius: Length) -> Int {
  var count = Int(@is_marked[at])
  for depth, level in index.levels { count += @levels[depth].count_across(level, at, radius) }
  count
}
