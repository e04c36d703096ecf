// Why counting spans of ranks counts the right positions.

part of marking

proof fn span_is_counted(marked: CountedSet, ranking: Ranking, start: Int, end: Int) {
  require 0 <= start <= end <= ranking.order.size
  decreases end

  spec items = range_list(0, ranking.order.size)
  claim marked.held_below(end) - marked.held_below(start)
    == items.count(item => is_held_in(marked, ranking, start, end, item))

  if end > start {
    span_is_counted(marked, ranking, start, end - 1)
    count_differs_at(
      items,
      ranking.order[end - 1],
      item => is_held_in(marked, ranking, start, end, item),
      item => is_held_in(marked, ranking, start, end - 1, item),
    )
  }
}

spec fn is_held_in(marked: CountedSet, ranking: Ranking, start: Int, end: Int, item: Int) -> Bool {
  0 <= item < ranking.ranks.size
    and start <= ranking.ranks[item] < end
    and marked.holds(ranking.ranks[item])
}

proof fn count_difference(
  items: [Int],
  all: fn(Int) -> Bool,
  some_of: fn(Int) -> Bool,
  rest: fn(Int) -> Bool,
) {
  require every item in items { Int(all(item)) == Int(some_of(item)) + Int(rest(item)) }
  claim items.count(all) == items.count(some_of) + items.count(rest)
}

spec fn rank_of(level: Level, at: Int) -> Int {
  if 0 <= at < level.pieces.ranks.size { level.pieces.ranks[at] } else { -1 }
}

proof fn across_is_counted(
  marks: LevelMarks,
  level: Level,
  at: Int,
  radius: Int,
  near: Span,
  inside: Span,
) {
  require marks.is_sound(level), level.has(at)
  require near.start <= near.end <= level.distances.size,
    inside.start <= inside.end <= level.distances.size
  require every other in 0..level.distances.size {
    rank = level.pieces.ranks[other]
    is_near = level.piece_of(other) == level.piece_of(at)
      and level.distance_of(at) + level.distance_of(other) <= radius
    near.has(rank) == is_near
      and inside.has(level.branches.ranks[rank])
        == (is_near and level.branch_of(other) == level.branch_of(at))
  }

  spec positions = range_list(0, level.distances.size)
  claim marks.by_piece.held_below(near.end)
      - marks.by_piece.held_below(near.start)
      - (marks.by_branch.held_below(inside.end) - marks.by_branch.held_below(inside.start))
    == positions.count(other => marks.is_across(level, at, radius, other))

  span_is_counted(marks.by_piece, level.pieces, near.start, near.end)
  span_is_counted(marks.by_branch, level.branches, inside.start, inside.end)
  count_through(
    level.pieces.ranks,
    rank => is_held_in(marks.by_branch, level.branches, inside.start, inside.end, rank),
  )
  count_difference(
    positions,
    other => is_held_in(marks.by_piece, level.pieces, near.start, near.end, other),
    other => is_held_in(
      marks.by_branch,
      level.branches,
      inside.start,
      inside.end,
      rank_of(level, other),
    ),
    other => marks.is_across(level, at, radius, other),
  )
}

// Whether `other` is within the radius, and is either `at` itself or separated from it by now.
spec fn is_counted(
  marking: Marking,
  index: Index,
  at: Int,
  radius: Int,
  depth: Int,
  other: Int,
) -> Bool {
  marking.is_within(index, at, radius, other)
    and (other == at or not are_together(index.levels, depth, at, other))
}
