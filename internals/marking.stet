// Keeps the marks in the order of each level's ranking, and answers queries from those.

import ./counted_set { CountedSet }
import ./levels { Index, Level }
import ./ranking { Ranking }
import ./rooted { Length }

pub data Nearest { node: Int, distance: Int }

// The marks, as one level sees them.
type LevelMarks {
  // The marked ranks of the level's pieces, and of its branches.
  by_piece: CountedSet,
  by_branch: CountedSet,
  // For each piece, the first marked rank in it, or else the rank at which it ends.
  firsts: List<u32>,
}

fn LevelMarks.new(level: Level) -> LevelMarks {
  empty = CountedSet.new(level.distances.size)
  LevelMarks { by_piece: empty, by_branch: empty, firsts: level.pieces.starts[1..] }
}

fn LevelMarks.toggle(edit self, level: Level, at: Size) {
  piece = Size(level.pieces.groups[at])
  rank = level.pieces.ranks[at]
  @by_piece.toggle(rank)
  @by_branch.toggle(level.branches.ranks[at])
  if rank < @firsts[piece] {
    @firsts[piece] = rank
  } else if rank == @firsts[piece] {
    end = Size(level.pieces.starts[piece + 1])
    @firsts[piece] = u32(min(@by_piece.first_from(rank) else end, end))
  }
}

// The marked position that's nearest to the center of the piece that `at` is in.
fn LevelMarks.nearest_to_center(self, level: Level, at: Size) -> u32? {
  piece = Size(level.pieces.groups[at])
  rank = @firsts[piece]
  if rank < level.pieces.starts[piece + 1] { level.pieces.order[rank] } else { none }
}

// Counts the marks within a radius of `at` that this level's center separates from it.
fn LevelMarks.count_across(self, level: Level, at: Size, radius: Length) -> Int {
  reach = radius - level.distances[at]
  if reach < 0 { return 0 }
  count_in_group(@by_piece, level.pieces, level.distances, at, reach)
    - count_in_group(@by_branch, level.branches, level.distances, at, reach)
}

// Counts the marks that are in the same group as `at`, and within reach of the center.
fn count_in_group(
  marked: CountedSet,
  ranking: Ranking,
  distances: [Length],
  at: Size,
  reach: Int,
) -> Int {
  group = Size(ranking.groups[at])
  start = Size(ranking.starts[group])
  members = ranking.order[start..ranking.starts[group + 1]]
  end = start + members.partition_point(member => distances[member] <= reach)
  marked.count_below(end) - marked.count_below(start)
}

pub type Marking { pub readonly is_marked: List<Bool>, levels: List<LevelMarks> }

pub fn Marking.new(index: Index) -> Marking {
  Marking {
    is_marked: List.filled(index.tree.nodes.size, false),
    levels: index.levels.map(level => LevelMarks.new(level)),
  }
}

pub fn Marking.toggle(edit self, index: Index, at: Size) {
  @is_marked[at] = not @is_marked[at]
  for depth, level in index.levels { @levels[depth].toggle(level, at) }
}

// Each level offers one mark, by way of its center. That way may be a detour, but then a later
// level offers something at least as good. A detour can be twice as long as the longest path, which
// is why its length is a u64.
pub fn Marking.nearest(self, index: Index, at: Size) -> Nearest? {
  nodes = index.tree.nodes
  var best: (u64, u32)? = if @is_marked[at] { (0, nodes[at]) } else { none }
  for depth, level in index.levels {
    mark = @levels[depth].nearest_to_center(level, at) else continue
    offer = (u64(level.distances[at]) + u64(level.distances[mark]), nodes[mark])
    if best is some(held) and held <= offer { continue }
    best = offer
  }

  (distance, node) = try best
  Nearest { node, distance: Int(distance) }
}

// Exactly one level separates any other node from this one, so each mark is counted once.
pub fn Marking.count_within(self, index: Index, at: Size, radius: Length) -> Int {
  var count = Int(@is_marked[at])
  for depth, level in index.levels { count += @levels[depth].count_across(level, at, radius) }
  count
}
