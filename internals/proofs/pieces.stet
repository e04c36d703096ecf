// Why a cut leaves a row of branches, and some facts about rows.

part of pieces

pub proof fn the_whole_is_a_piece(tree: Outline, whole: [Member]) {
  require is_whole(tree.parents, whole), whole.size > 0
  claim is_piece(tree, whole)

  prove every top, member in whole {
    every at in 0..whole.size { tree.is_above(top, at) == (top <= at < top + member.weight) }
  } by {
    subtree_is_below(tree, top, top + member.weight, at)
  }
}

proof fn subtree_is_below(tree: Outline, top: Int, end: Int, at: Int) {
  require is_subtree(tree.parents, tree.size(), top, end), tree.has(at)
  decreases at
  claim tree.is_above(top, at) == (top <= at < end)

  if at >= end {} else if at > top { subtree_is_below(tree, top, end, tree.parent(at)) }
}

pub proof fn a_branch_is_a_row(tree: Outline, center: u32, branch: [Member], most: Int) {
  require is_branch(tree, center, branch), branch.size <= max(most, 1)
  claim is_row(tree, center, branch, most)
}

pub proof fn rows_join(tree: Outline, center: u32, a: [Member], b: [Member], most: Int) {
  require is_row(tree, center, a, most),
    is_row(tree, center, b, most),
    are_parted(tree, center, a, b)
  decreases a.size
  claim is_row(tree, center, a + b, most)

  if a.is_empty() { return }
  size = a[0].weight
  rows_join(tree, center, a[size..], b, most)
}

pub proof fn a_row_fits_more(tree: Outline, center: u32, row: [Member], most: Int, more: Int) {
  require is_row(tree, center, row, most), most <= more
  decreases row.size
  claim is_row(tree, center, row, more)

  if row.size > 0 {
    a_row_fits_more(tree, center, row[row[0].weight..], most, more)
  }
}

// A loop over a row is at the start of a branch.
pub spec fn is_boundary(tree: Outline, center: u32, row: [Member], most: Int, start: Int) -> Bool {
  0 <= start <= row.size
    and is_row(tree, center, row[start..], most)
    and are_parted(tree, center, row[..start], row[start..])
}

pub proof fn next_branch(tree: Outline, center: u32, row: [Member], most: Int, start: Int) {
  require is_boundary(tree, center, row, most, start), start < row.size

  spec end = start + row[start].weight
  claim start < end <= min(row.size, start + max(most, 1))
    and is_branch(tree, center, row[start..end])
    and are_parted(tree, center, row[..start], row[start..end])
    and is_boundary(tree, center, row, most, end)
}

pub proof fn a_row_has_no_repeats(tree: Outline, center: u32, row: [Member], most: Int) {
  require is_row(tree, center, row, most)
  decreases row.size
  claim row.all_distinct(member => member.at) and every member in row { tree.has(member.at) }

  if row.is_empty() { return }
  a_row_has_no_repeats(tree, center, row[row[0].weight..], most)
}

pub proof fn parting_is_mutual(tree: Outline, center: u32, a: [Member], b: [Member]) {
  require are_parted(tree, center, a, b)
  claim are_parted(tree, center, b, a)
}

spec fn parent_index(tree: Outline, piece: [Member], i: Int) -> Int {
  opaque

  require is_piece(tree, piece), 0 < i < piece.size
  claim 0 <= result < i and piece[result].at == tree.parent(piece[i].at)

  piece.find_where(member => member.at == tree.parent(piece[i].at)) else 0
}

proof fn weights_nest(tree: Outline, piece: [Member], i: Int, j: Int) {
  require is_piece(tree, piece), 0 <= i <= j < piece.size, j < i + piece[i].weight
  claim j + piece[j].weight <= i + piece[i].weight

  last = j + piece[j].weight - 1
  meetings_in_order(tree, piece[i].at, piece[j].at, piece[last].at)
}

// Whatever is above a member is above its parent too.
proof fn parent_is_inside(tree: Outline, piece: [Member], top: Int, i: Int) {
  require is_piece(tree, piece), 0 <= top < i < piece.size, i < top + piece[top].weight

  spec parent = parent_index(tree, piece, i)
  claim top <= parent and i < parent + piece[parent].weight
}

proof fn a_child_is_a_branch(tree: Outline, piece: [Member], center: u32, top: Int, end: Int) {
  require is_piece(tree, piece), 0 < top < end <= piece.size, end == top + piece[top].weight
  require tree.parent(piece[top].at) == center
  claim is_branch(tree, center, piece[top..end])
  claim are_parted(tree, center, piece[top..end], piece[end..])

  (branch, child) = (piece[top..end], piece[top].at)

  prove every i, member in branch { i + member.weight <= branch.size } by {
    weights_nest(tree, piece, top, top + i)
  }

  prove every member in branch { tree.passes(member.at, child, center) } by {
    leaves_by(tree, child, member.at, center)
  }

  prove every member in branch {
    every other in piece[end..] { tree.passes(member.at, center, other.at) }
  } by {
    leaves_by(tree, child, member.at, other.at)
  }
}

proof fn children_make_a_row(tree: Outline, piece: [Member], center: Int, start: Int, end: Int) {
  require is_piece(tree, piece), is_center(piece, center), end == center + piece[center].weight
  require center < start <= end <= piece.size,
    every i in center + 1..start { i + piece[i].weight <= start }
  decreases end - start
  claim is_row(tree, piece[center].at, piece[start..end], piece.size / 2)

  if start == end { return }
  (row, next) = (piece[start..end], start + piece[start].weight)
  weights_nest(tree, piece, center, start)
  parent_is_inside(tree, piece, center, start)
  a_child_is_a_branch(tree, piece, piece[center].at, start, next)

  children_make_a_row(tree, piece, center, next, end)
}

// Where a member was before the cut.
spec fn source(size: Int, center: Int, below: Int, i: Int) -> Int {
  if i < center { i } else if i < size - below { i + below } else { i - (size - below) + center }
}

pub spec fn is_cut(piece: [Member], center: Int, cut: [Member]) -> Bool {
  is_center(piece, center)
    and center + piece[center].weight <= piece.size
    and cut.size <= piece.size
    and every i, member in cut {
      below = piece[center].weight
      was = piece[source(piece.size, center, below, i)]
      lost = if i < center and was.weight > piece.size / 2 { below } else { 0 }
      member.at == was.at
        and member.at == was.at
        and member.weight == if i == piece.size - below { 1 } else { was.weight - lost }
    }
}

pub proof fn only_ancestors_are_heavy(tree: Outline, piece: [Member], center: Int) {
  require is_piece(tree, piece), is_center(piece, center)
  claim every i in 0..center {
    end = i + piece[i].weight
    if piece[i].weight > piece.size / 2 {
      center + piece[center].weight <= end
    } else {
      end <= center
    }
  } by {
    if center < i + piece[i].weight { weights_nest(tree, piece, i, center) }
  }
}

proof fn the_rest_is_a_piece(tree: Outline, piece: [Member], center: Int, rest: [Member]) {
  require is_piece(tree, piece), is_cut(piece, center, rest), center > 0
  require rest.size == piece.size - piece[center].weight
  claim is_piece(tree, rest)

  below = piece[center].weight
  only_ancestors_are_heavy(tree, piece, center)
  prove every i in 1..rest.size { holds(rest, tree.parent(rest[i].at)) } by {
    was = source(piece.size, center, below, i)
    parent = parent_index(tree, piece, was)
    prove rest[if parent < center { parent } else { parent - below }].at == piece[parent].at
  }
}

proof fn the_rest_is_a_branch(tree: Outline, piece: [Member], center: Int, rest: [Member]) {
  require is_piece(tree, piece), is_cut(piece, center, rest), center > 0
  require rest.size == piece.size - piece[center].weight
  claim is_branch(tree, piece[center].at, rest)

  at = piece[center].at
  the_rest_is_a_piece(tree, piece, center, rest)
  prove rest[parent_index(tree, piece, center)].at == tree.parent(at)
  prove every member in rest { tree.passes(member.at, tree.parent(at), at) } by {
    leaves_by(tree, at, at, member.at)
  }
}

pub proof fn a_cut_makes_a_row(tree: Outline, piece: [Member], center: Int, cut: [Member]) {
  require is_piece(tree, piece), is_cut(piece, center, cut), cut.size == piece.size
  claim is_row(tree, piece[center].at, cut, piece.size / 2)

  (at, below, half) = (piece[center].at, piece[center].weight, piece.size / 2)
  split = piece.size - below
  (rest, alone, children) = (cut[..split], [cut[split]], cut[split + 1..])
  prove identical(children, piece[center + 1..center + below])
  children_make_a_row(tree, piece, center, center + 1, center + below)
  parting_is_mutual(tree, at, children, alone)
  if center == 0 { return }

  the_rest_is_a_branch(tree, piece, center, rest)
  prove every member in rest { not tree.is_above(at, member.at) }
  prove every a in rest {
    every b in cut[split..] { tree.passes(a.at, at, b.at) }
  } by {
    leaves_by(tree, at, b.at, a.at)
  }
}

pub proof fn a_cut_loses_nothing(piece: [Member], center: Int, cut: [Member]) {
  require is_cut(piece, center, cut), cut.size == piece.size
  claim every at: u32 { holds(cut, at) == holds(piece, at) }

  below = piece[center].weight
  prove every i, member in piece { holds(cut, member.at) } by {
    moved = if i < center {
      i
    } else if i < center + below {
      i - center + piece.size - below
    } else {
      i - below
    }

    prove cut[moved].at == member.at
  }
}

proof fn members_are_near(tree: Outline, piece: [Member], longest: Int, i: Int, j: Int) {
  require is_piece(tree, piece),
    tree.has_edges_within(longest),
    0 <= i < piece.size,
    0 <= j < piece.size
  decreases i + j
  claim tree.distance(piece[i].at, piece[j].at) <= max(i, j) * longest

  if i == j { return }
  parent = parent_index(tree, piece, max(i, j))
  members_are_near(tree, piece, longest, min(i, j), parent)
}

pub proof fn a_piece_is_near(tree: Outline, piece: [Member], longest: Int, j: Int) {
  require is_piece(tree, piece),
    tree.has_edges_within(longest),
    0 <= j < piece.size <= max_branch_size
  claim every i, member in piece {
    tree.distance(member.at, piece[j].at) <= (max_branch_size - 1) * longest
  } by {
    members_are_near(tree, piece, longest, i, j)
  }
}

// No member of a small branch is more than max_branch_size edges from its center.
pub proof fn a_branch_is_near(tree: Outline, center: u32, branch: [Member], longest: Int) {
  require is_branch(tree, center, branch),
    tree.has_edges_within(longest),
    tree.has(center),
    branch.size <= max_branch_size
  claim every member in branch {
    tree.distance(member.at, center) <= max_branch_size * longest
  }

  if holds(branch, center) { return }
  next = neighbor(tree, center, branch[0].at)
  j = branch.find_where(member => member.at == next) else 0
  a_piece_is_near(tree, branch, longest, j)
}
