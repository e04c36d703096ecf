// Keeps the marks in the order of each level's ranking, and answers queries from those.

part proofs/marking

import ./counted_set { CountedSet }
import ./levels { Index, Level, are_together }
import ./ranking { Ranking, Span }
import ./rooted { Length }
import ./shuffles { count_through }
import /internals/values { Nearest }
import ./walking { walk }

// The marks, as one level sees them.
type LevelMarks {
  // The marked ranks of the level's pieces, and of its branches.
  by_piece: CountedSet,
  by_branch: CountedSet,
  // For each piece, the first marked rank in it, or else the rank at which it ends.
  firsts: List<u32>,
}

fn LevelMarks.new(level: Level) -> LevelMarks {
  claim result.is_sound(level) and every at in 0..level.distances.size { not result.has(level, at) }

  empty = CountedSet.new(level.distances.size)
  LevelMarks { by_piece: empty, by_branch: empty, firsts: level.pieces.starts[1..] }
}

fn LevelMarks.toggle(edit self, level: Level, at: Size) {
  proved require @is_sound(level) and level.has(at)
  claim @is_sound(level)
  claim every other in 0..level.distances.size {
    @has(level, other) == ((old self).has(level, other) != (other == at))
  }

  piece = level.pieces.groups[at]
  rank = level.pieces.ranks[at]
  @by_piece.toggle(rank)
  @by_branch.toggle(level.branches.ranks[rank])
  if rank < @firsts[piece] {
    @firsts[piece] = rank
  } else if rank == @firsts[piece] {
    end = level.pieces.span(at).end
    @firsts[piece] = u32(min(@by_piece.first_from(rank) else end, end))
  }
}

// The rank of the mark that's nearest to the center of the piece that `at` is in.
fn LevelMarks.nearest_to_center(self, level: Level, at: Size) -> u32? {
  proved require @is_sound(level) and level.has(at)
  claim if result is some(first) {
    first < level.distances.size
      and @has(level, level.pieces.order[first])
      and level.piece_of(level.pieces.order[first]) == level.piece_of(at)
  }

  claim every other in 0..level.distances.size {
    if @has(level, other) and level.piece_of(other) == level.piece_of(at) {
      result is some(first) and first <= level.pieces.ranks[other]
    }
  }

  rank = @firsts[level.pieces.groups[at]]
  if rank < level.pieces.span(at).end { rank } else { none }
}

// Counts the marks within a radius of `at` that this level's center separates from it.
fn LevelMarks.count_across(self, level: Level, at: Size, radius: Length) -> Int {
  proved require @is_sound(level) and level.has(at) and level.is_nested()
  claim result
    == range_list(0, level.distances.size).count(other => @is_across(level, at, radius, other))

  reach = radius - level.distance(at)
  if reach < 0 { return 0 }
  near = level.piece_within(at, reach)
  inside = level.branch_within(at, near)
  proof across_is_counted(self, level, at, radius, near, inside)
  count_in(@by_piece, near) - count_in(@by_branch, inside)
}

fn count_in(marked: CountedSet, span: Span) -> Int {
  marked.count_below(span.end) - marked.count_below(span.start)
}

pub type Marking { pub readonly is_marked: List<Bool>, levels: List<LevelMarks> }

pub fn Marking.new(index: Index) -> Marking {
  claim result.fits(index) and not result.is_marked.has(true)

  Marking {
    is_marked: List.filled(index.tree.nodes.size, false),
    levels: index.levels.map(level => LevelMarks.new(level)),
  }
}

pub fn Marking.toggle(edit self, index: Index, at: Size) {
  proved require @fits(index) and at < @is_marked.size
  claim @fits(index)
  claim @is_marked == (old @is_marked).with_item_at(at, not (old @is_marked)[at])

  @is_marked[at] = not @is_marked[at]
  for depth, level in index.levels { @levels[depth].toggle(level, at) }
}

// Each level offers one mark, by way of its center. That way may be a detour, but then a later
// level offers something at least as good. A detour can be twice as long as the longest path, which
// is why its length is a u64.
pub fn Marking.nearest(self, index: Index, at: Size) -> Nearest? {
  proved require @fits(index) and at < @is_marked.size

  // It consults one split point on each level, and Index claims that there are few levels.
  claim LevelMarks.nearest_to_center.calls.size <= index.levels.size
  claim if result is some(found) {
    0 <= found.node < @is_marked.size
      and @is_marked[index.tree.positions[found.node]]
      and found.distance == walk(index.tree.links, at, index.tree.positions[found.node])
  }

  claim every other in 0..@is_marked.size {
    if @is_marked[other] {
      result is some(found) and is_no_worse(index, at, found.distance, found.node, other)
    }
  }

  nodes = index.tree.nodes
  var best: (u64, u32)? = if @is_marked[at] { (0, nodes[at]) } else { none }
  for depth, level in index.levels {
    invariant if best is some((length, node)) {
      node < nodes.size
        and @is_marked[index.tree.positions[node]]
        and length >= walk(index.tree.links, at, index.tree.positions[node])
    }

    invariant every other in 0..@is_marked.size {
      if @is_marked[other] and (other == at or not are_together(index.levels, depth, at, other)) {
        best is some((length, node)) and is_no_worse(index, at, length, node, other)
      }
    }

    rank = @levels[depth].nearest_to_center(level, at) else continue
    length = u64(level.distance(at)) + u64(level.distances[rank])
    offer = (length, nodes[level.pieces.order[rank]])
    prove level.distance_of(level.pieces.order[rank]) == level.distances[rank]
    prove length >= walk(index.tree.links, at, level.pieces.order[rank])
    prove every other in 0..@is_marked.size {
      if @is_marked[other]
          and are_together(index.levels, depth, at, other)
          and not are_together(index.levels, depth + 1, at, other) {
        is_no_worse(index, at, length, offer.1, other)
      }
    }

    if best is some(held) and held <= offer { continue }
    best = offer
  }

  (distance, node) = try best
  Nearest { node, distance: Int(distance) }
}

// Exactly one level separates any other node from this one, so each mark is counted once.
pub fn Marking.count_within(self, index: Index, at: Size, radius: Length) -> Int {
  spec positions = range_list(0, @is_marked.size)
  proved require @fits(index) and at < @is_marked.size
  claim result == positions.count(other => @is_within(index, at, radius, other))

  var count = Int(@is_marked[at])
  proof count_differs_at(
    positions,
    at,
    other => is_counted(self, index, at, radius, 0, other),
    _ => false,
  )
  for depth, level in index.levels {
    invariant count == positions.count(other => is_counted(self, index, at, radius, depth, other))

    spec marks = @levels[depth]
    proof count_difference(
      positions,
      other => is_counted(self, index, at, radius, depth + 1, other),
      other => is_counted(self, index, at, radius, depth, other),
      other => marks.is_across(level, at, radius, other),
    )
    count += @levels[depth].count_across(level, at, radius)
  }

  proof count_same(
    positions,
    other => is_counted(self, index, at, radius, index.levels.size, other),
    other => @is_within(index, at, radius, other),
  )
  count
}

// The claims above are written in these terms.

spec fn LevelMarks.has(self, level: Level, at: Int) -> Bool {
  level.has(at) and @by_piece.holds(level.pieces.ranks[at])
}

// The two sets have the same marks, and each piece's first is right.
spec fn LevelMarks.is_sound(self, level: Level) -> Bool {
  size = level.distances.size
  starts = level.pieces.starts
  size < @by_piece.capacity()
    and size < @by_branch.capacity()
    and @firsts.size == starts.size - 1
    and (every rank in 0..size {
      @by_branch.holds(level.branches.ranks[rank]) == @by_piece.holds(rank)
    })
    and every piece, first in @firsts {
      starts[piece] <= first <= starts[piece + 1]
        and (first == starts[piece + 1] or @by_piece.holds(first))
        and every rank in Int(starts[piece])..Int(first) { not @by_piece.holds(rank) }
    }
}

spec fn LevelMarks.tracks(self, level: Level, is_marked: [Bool]) -> Bool {
  @is_sound(level) and every at in 0..is_marked.size { @has(level, at) == is_marked[at] }
}

// Whether `other` is a mark within the radius, that this level separates from `at`.
spec fn LevelMarks.is_across(self, level: Level, at: Int, radius: Int, other: Int) -> Bool {
  @has(level, other)
    and level.piece_of(other) == level.piece_of(at)
    and level.branch_of(other) != level.branch_of(at)
    and level.distance_of(at) + level.distance_of(other) <= radius
}

// Whether every level of this index sees the same marks.
pub spec fn Marking.fits(self, index: Index) -> Bool {
  @is_marked.size == index.tree.links.size
    and @levels.size == index.levels.size
    and every depth in 0..@levels.size { @levels[depth].tracks(index.levels[depth], @is_marked) }
}

pub spec fn Marking.is_within(self, index: Index, at: Int, radius: Int, other: Int) -> Bool {
  0 <= other < @is_marked.size and @is_marked[other] and walk(index.tree.links, at, other) <= radius
}

// Whether a node at this distance from `at` is nearer than `other`, or as near and no later.
pub spec fn is_no_worse(index: Index, at: Int, distance: Int, node: Int, other: Int) -> Bool {
  require 0 <= other < index.tree.nodes.size

  rival = walk(index.tree.links, at, other)
  distance < rival or (distance == rival and node <= index.tree.nodes[other])
}
