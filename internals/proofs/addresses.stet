// Why two addresses give the distance between their nodes.

part of addresses

// The part of a path that's above a level.
spec fn path_above(path: u32, level: Int) -> u32 {
  opaque
  if 0 <= level < cell_depth { path & ((u32(1) << path_shifts[level]) - 1) } else { path }
}

// The branch that a path is in at a level, or 0 if it's alone there.
spec fn branch_at(path: u32, level: Int) -> u32 {
  opaque
  if 0 <= level < cell_depth { path_above(path, level + 1) >> path_shifts[level] } else { 0 }
}

// The most members that a branch has at a level.
spec fn most_at(level: Int) -> Int {
  if 0 <= level < cell_depth { max_branch_size >> level } else { 0 }
}

proof fn a_number_fits(path: u32, level: Int, number: u32) {
  require 0 <= level < cell_depth - 1, path_above(path, level) == path, number <= most_at(level)

  spec inner = path | number <<% path_shifts[level]
  claim number << path_shifts[level] == number <<% path_shifts[level]
  claim path_above(inner, level + 1) == inner
    and path_above(inner, level) == path
    and branch_at(inner, level) == number
}

proof fn a_path_starts_alike(path: u32, level: Int) {
  require 0 <= level < cell_depth

  spec start = path_above(path, level + 1)
  claim path_above(path, level) == path_above(start, level)
    and branch_at(path, level) == branch_at(start, level)
  claim branch_at(path_above(path, level), level) == 0
}

proof fn paths_part(a: u32, b: u32, level: Int) {
  require 0 <= level < cell_depth,
    path_above(a, level) == path_above(b, level),
    branch_at(a, level) != branch_at(b, level)
  claim parting_level(a, b) == level
}

// Whether `members` are the same as `placed`, but with indexes into the survey for their positions.
spec fn Survey.lists(self, members: [Member], placed: [Member]) -> Bool {
  members.size == placed.size and every i in 0..members.size {
    members[i].at < @positions.size
      and @positions[members[i].at] == placed[i].at
      and members[i].weight == placed[i].weight
  }
}

spec fn with_positions(positions: [u32], members: [Member]) -> [Member] {
  opaque

  claim result.size == members.size and every i in 0..members.size {
    result[i].at == (positions.get(members[i].at) else 0) and result[i].weight == members[i].weight
  }

  members.map(member => Member { ..member, at: positions.get(member.at) else 0 })
}

spec fn Survey.is_ready(self) -> Bool {
  @positions.size == @points.size == @depths.size
    and fits<L>(@tree)
    and @positions.all_distinct(at => at)
    and every i, at in @positions {
      @tree.has(at)
        and @points[i].node == @tree.node(at)
        and @depths[i].0 == @tree.depth(at)
        and @depths[i].1 == @tree.depth(@tree.parent(at))
    }
}

// Whether the path from one position to a later one turns at the later one's parent.
spec fn is_followed_by(tree: Outline, earlier: Int, later: Int) -> Bool {
  tree.parent(later) <= earlier < later
}

spec fn is_chain(tree: Outline, members: [Member]) -> Bool {
  every i in 1..members.size { is_followed_by(tree, members[i - 1].at, members[i].at) }
}

spec fn surrounds(tree: Outline, before: [Member], center: Int, after: [Member]) -> Bool {
  is_chain(tree, before)
    and is_chain(tree, after)
    and (before.is_empty() or is_followed_by(tree, before[before.size - 1].at, center))
    and (after.is_empty() or is_followed_by(tree, center, after[0].at))
}

proof fn a_piece_is_a_chain(tree: Outline, piece: [Member]) {
  require is_piece(tree, piece)
  claim is_chain(tree, piece)
}

// Whether these members' distances from a center fit in an L.
spec fn are_near<L: Length>(tree: Outline, members: [Member], center: Int) -> Bool {
  if L.longest_edge() is some(longest) {
    every member in members {
      tree.distance(member.at, center) <= max_branch_size * longest
    }
  }
}

// Whether the only change is that these members have their distances from a level's center.
spec fn Survey.has_recorded(
  self,
  points: [Point<L>],
  before: [Member],
  after: [Member],
  center: Int,
  level: Int,
) -> Bool {
  points.size == @points.size == @positions.size and every i, at in @positions {
    @points[i].node == points[i].node
      and if holds(before, at) or holds(after, at) {
        @points[i].address.at_level(level) == @tree.distance(at, center) and every k in 0..level {
          @points[i].address.at_level(k) == points[i].address.at_level(k)
        }
      } else {
        identical(@points[i], points[i])
      }
  }
}

// Whether only these members' addresses have changed, and none of their distances down to a level.
spec fn keeps<L: Length>(
  before: [Point<L>],
  after: [Point<L>],
  positions: [u32],
  members: [Member],
  level: Int,
) -> Bool {
  before.size == after.size == positions.size and every i, at in positions {
    after[i].node == before[i].node
      and (holds(members, at) or identical(after[i], before[i]))
      and every k in 0..min(level + 1, cell_depth) {
        after[i].address.at_level(k) == before[i].address.at_level(k)
      }
  }
}

spec fn are_measured<L: Length>(
  tree: Outline,
  positions: [u32],
  points: [Point<L>],
  members: [Member],
  center: Int,
  level: Int,
) -> Bool {
  points.size == positions.size and every i, at in positions {
    if holds(members, at) {
      points[i].address.at_level(level) == tree.distance(at, center)
    }
  }
}

// Whether these members' paths all start the same way, and their addresses give their distances.
spec fn are_finished<L: Length>(
  tree: Outline,
  positions: [u32],
  points: [Point<L>],
  members: [Member],
  level: Int,
  path: u32,
) -> Bool {
  points.size == positions.size and every i, a in positions {
    if holds(members, a) {
      path_above(points[i].address.path, level) == path and every j, b in positions {
        if holds(members, b) and i != j {
          points[i].address.gap(points[j].address) == tree.distance(a, b)
        }
      }
    }
  }
}

// Whether each of the members that are done is either alone in the row, or in a numbered branch.
spec fn are_numbered<L: Length>(
  tree: Outline,
  positions: [u32],
  points: [Point<L>],
  row: [Member],
  done: [Member],
  center: Int,
  level: Int,
  path: u32,
  count: Int,
) -> Bool {
  points.size == positions.size and every i, at in positions {
    address = points[i].address
    if holds(done, at) {
      if address.path == path {
        address.at_level(cell_depth - 1) == address.at_level(level)
          and is_alone_in(tree, row, center, at)
      } else {
        1 <= branch_at(address.path, level) <= count
      }
    }
  }
}

proof fn one_member_is_alone(tree: Outline, center: u32, row: [Member], most: Int, start: Int) {
  require is_boundary(tree, center, row, most, start),
    is_boundary(tree, center, row, most, start + 1)
  claim is_alone_in(tree, row, center, row[start].at)
}

// A branch that's finished, under a number of its own, can be told from those before it.
proof fn a_branch_is_finished<L: Length>(
  tree: Outline,
  positions: [u32],
  before: [Point<L>],
  after: [Point<L>],
  row: [Member],
  done: [Member],
  branch: [Member],
  center: u32,
  level: Int,
  path: u32,
  count: Int,
  inner: u32,
) {
  require 0 <= level < cell_depth,
    path_above(path, level) == path,
    count >= 0,
    are_parted(tree, center, done, branch)
  require positions.all_distinct(at => at), keeps(before, after, positions, branch, level)
  require are_measured(tree, positions, before, done + branch, center, level)
  require are_finished(tree, positions, before, done, level, path)
  require are_numbered(tree, positions, before, row, done, center, level, path, count)
  require if branch.size == 1 {
    are_numbered(tree, positions, after, row, branch, center, level, path, 0)
  } else {
    path_above(inner, level) == path
      and branch_at(inner, level) == count + 1
      and are_finished(tree, positions, after, branch, level + 1, inner)
  }

  claim are_finished(tree, positions, after, done + branch, level, path)
  claim are_numbered(
    tree,
    positions,
    after,
    row,
    done + branch,
    center,
    level,
    path,
    count + Int(branch.size != 1),
  )

  a_path_starts_alike(path, level)
  prove every at in positions {
    holds(done + branch, at) == (holds(done, at) or holds(branch, at))
      and not (holds(done, at) and holds(branch, at))
  }

  prove every i, at in positions {
    own = after[i].address.path
    if holds(branch, at) {
      path_above(own, level) == path
        and branch_at(own, level) == if branch.size == 1 { 0 } else { count + 1 }
    }
  } by {
    a_path_starts_alike(after[i].address.path, level)
  }

  prove every i, a in positions {
    every j, b in positions {
      if holds(done, a) and holds(branch, b) {
        after[i].address.gap(after[j].address)
          == tree.distance(a, b)
          == tree.distance(b, a)
          == after[j].address.gap(after[i].address)
      }
    }
  } by {
    (x, y) = (after[i].address.path, after[j].address.path)
    prove tree.passes(a, center, b)
    if x == y {
      prove x == path and parting_level(x, y) == cell_depth - 1
    } else {
      paths_part(x, y, level)
    }
  }
}
