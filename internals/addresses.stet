// The lower levels of the centroid decomposition, which are inside a cell.
//
// Each node of a cell has an *address*, and two addresses are enough to give the distance between
// their nodes. So a query reads one small record for its node, and nothing else that's large.

part proofs/addresses

import ./cell_sizes { cell_depth, max_branch_size }
import ./halving { halved, log2, logs_keep_order }
import ./outlines { Outline, meetings_in_order, meets_at_parent, turns_at_meeting }
import ./pieces { Member, are_parted, holds, is_boundary, is_branch, is_piece, is_row }
import ./plans { CellPlan }
import ./rooted { Rooted }

// Where each level's branch number starts in a path. Only branches of two or more nodes are
// numbered, from 1, so the first level has at most max_branch_size of them, and takes cell_depth
// bits. Each level after it takes one bit fewer, and they all have to fit in a u32.
const path_shifts: [u8; cell_depth] = [0, 7, 13, 18, 22, 25, 27]

type Level = u8 where it < cell_depth

// The level that each bit of a path belongs to. Equal paths have no bit to differ at, and get 32.
const path_levels: [Level; 33] = find_path_levels()

fn find_path_levels() -> [Level; 33] {
  var levels: [Level; 33] = [0; 33]
  for level, shift in path_shifts { levels[shift..].fill(u8(level)) }
  levels
}

// A type that distances within a cell are stored as.
pub trait Length: Plain {
  of_int(length: Int) -> Self
    claim result.value() == length

  to_int(self) -> Int
    claim result == @value()

  spec value(self) -> Int
  spec zero() -> Self

  // The longest edge that a tree may have, if there's a limit.
  spec longest_edge() -> Int?
}

pub u32 is Length {
  fn of_int(length: Int) -> u32 { u32(length) }
  fn to_int(self) -> Int { self }
  spec fn value(self) -> Int { self }
  spec fn zero() -> u32 { 0 }
  spec fn longest_edge() -> Int? { u32.max_value() / max_branch_size }
}

pub Int is Length {
  fn of_int(length: Int) -> Int { length }
  fn to_int(self) -> Int { self }
  spec fn value(self) -> Int { self }
  spec fn zero() -> Int { 0 }
  spec fn longest_edge() -> Int? { none }
}

pub spec fn fits<L: Length>(tree: Outline) -> Bool {
  tree.is_within(Int.max_value())
    and if L.longest_edge() is some(longest) { tree.has_edges_within(longest) }
}

// Whether u32 is wide enough. A node is at most max_branch_size edges from each of its cell's
// centers.
pub fn fit_u32(tree: Rooted) -> Bool {
  claim fits<Int>(tree.outline) and if result { fits<u32>(tree.outline) }

  tree.longest_edge <= u32.max_value() / max_branch_size
}

// The branch that a node is in at each level, and its distance to that level's center. Once a node
// is alone, its distance to the center that left it so is repeated in the last place.
pub data Address<L: Length> { path: u32, distances: [L; cell_depth] }

pub data Point<L: Length> { node: u32, address: Address<L> }

pub fn Point.blank() -> Point<L> {
  Point { node: 0, address: Address { path: 0, distances: [L.of_int(0); cell_depth] } }
}

pub inline fn Address.distance_to_center(self) -> Int { @distances[0].to_int() }

// Whether the cell's center leaves this node in a branch by itself.
pub inline fn Address.is_alone(self) -> Bool { @path == 0 }

// The distance to a node of the same cell, by way of the center that separates the two.
pub inline fn Point.distance(self, other: Point<L>) -> Int {
  proved require 0 <= @gap(other) <= Int.max_value()
  claim result == @gap(other)
  claim never panics

  if @node == other.node { return 0 }
  level = path_levels[(@address.path ^ other.address.path).trailing_zeros()]
  @address.distances[level].to_int() + other.address.distances[level].to_int()
}

pub spec fn Point.gap(self, other: Point<L>) -> Int {
  if @node == other.node { 0 } else { @address.gap(other.address) }
}

spec fn Address.gap(self, other: Address<L>) -> Int {
  level = parting_level(@path, other.path)
  @at_level(level) + other.at_level(level)
}

pub spec fn Address.nowhere() -> Address<L> {
  Address { path: 0, distances: [L.zero(); cell_depth] }
}

pub spec fn Address.at_level(self, level: Int) -> Int {
  if 0 <= level < cell_depth { @distances[level].value() } else { 0 }
}

spec fn parting_level(a: u32, b: u32) -> Int {
  opaque
  path_levels[(a ^ b).trailing_zeros()]
}

// Whether the addresses of two nodes in a cell with this center tell the truth.
pub spec fn agree<L: Length>(tree: Outline, center: Int, a: Point<L>, b: Point<L>) -> Bool {
  (from, to) = (tree.position(a.node), tree.position(b.node))
  a.gap(b) == tree.distance(from, to)
    and a.address.at_level(0) == tree.distance(from, center)
    and (a.address.path != 0 or a.node == b.node or tree.passes(from, center, to))
}

spec fn is_alone_in(tree: Outline, row: [Member], center: Int, at: Int) -> Bool {
  opaque
  every other in row { other.at == at or tree.passes(at, center, other.at) }
}

// A cell's nodes, and the number of levels that it took to separate them.
pub type Survey<L: Length> {
  pub readonly positions: List<u32>,
  pub readonly points: List<Point<L>>,
  pub readonly level_count: Size,
  // For each of those nodes, its depth in the tree and its parent's.
  depths: List<(Int, Int)>,
  tree: ProofOnly<Outline>,
}

// Whether this has a true address for each of a cell's members.
pub spec fn Survey.covers(self, tree: Outline, cell: CellPlan) -> Bool {
  @positions.size == @points.size == cell.members.size
    and (every i, member in cell.members {
      @positions[i] == member.at and @points[i].node == tree.node(member.at)
    })
    and every a in @points {
      every b in @points { agree(tree, cell.center, a, b) }
    }
}

pub inline fn Survey.new(tree: Rooted, all_members: [Member], cell: CellPlan) -> Survey<L> {
  proved require cell.is_sound(tree.outline) and plans.stores(all_members, cell.runs, cell.members)
  proved require fits<L>(tree.outline)
  claim result.covers(tree.outline, cell)
  claim Int(tree.nodes.size > 1) <= result.level_count <= log2(tree.nodes.size) - cell.level
  claim never panics except ["deep recursion"]
  claim terminates

  spec room = halved(tree.nodes.size, cell.level + 1)
  spec most = min(room, max_branch_size)
  proof logs_keep_order(most, room)
  proof pieces.a_row_has_no_repeats(tree.outline, cell.center, cell.members, most)
  var members = cell.gather(all_members)
  positions = members.map(member => member.at)
  var survey = Survey {
    points: positions.map(at => Point { ..Point<L>.blank(), node: tree.nodes[at] }),
    depths: positions.map(at => depths_of(tree, at)),
    // The cell's center is a level, unless it has nothing to separate.
    level_count: Int(tree.nodes.size > 1),
    positions,
    tree: tree.outline,
  }

  // From here on, a member's `at` is an index into those lists.
  for i in 0..members.size { members[i].at = u32(i) }
  spec row = cell.members
  prove every i, at in survey.positions { row[i].at == at and holds(row, at) }
  survey.measure_row(tree, members, cell.members, cell.center, proof_only(most))
  survey.split_branches(edit members, cell.members, proof_only(cell.center), proof_only(most), 0, 0)
  prove every i, a in survey.points {
    every j, b in survey.points { agree(tree.outline, cell.center, a, b) }
  } by {
    prove tree.outline.position(a.node) == survey.positions[i] == row[i].at
    prove tree.outline.position(b.node) == survey.positions[j] == row[j].at
  }

  survey
}

fn depths_of(tree: Rooted, at: u32) -> (Int, Int) {
  (tree.depths[at], tree.depths[tree.parents.items[at]])
}

// Records how far each member is from the cell's center.
inline fn Survey.measure_row(
  edit self,
  tree: Rooted,
  members: [Member],
  row: ProofOnly<List<Member>>,
  center: u32,
  most: ProofOnly<Int>,
) {
  proved require @is_ready()
    and @lists(members, row)
    and identical(@tree, tree.outline)
    and @tree.has(center)
  proved require is_row(@tree, center, row, most) and most <= max_branch_size
  proved require every point in @points { point.address.at_level(0) == 0 }
  claim @is_ready() and are_measured(@tree, @positions, @points, row, center, 0)
  claim never panics
  claim terminates

  var start: Size = 0
  while start < members.size {
    invariant @is_ready() and is_boundary(@tree, center, row, most, start)
    invariant are_measured(@tree, @positions, @points, row[..start], center, 0)
    invariant every i, at in @positions { at != center or @points[i].address.at_level(0) == 0 }
    decreases members.size - start

    proof pieces.next_branch(@tree, center, row, most, start)
    branch = members[start..start + members[start].weight]
    spec piece = row[start..start + branch.size]
    prove identical(row[..start + branch.size], row[..start] + piece) and @lists(branch, piece)
    start += branch.size
    if @positions[branch[0].at] == center { continue }
    split = branch.partition_point(member => @positions[member.at] < center)
    proof a_piece_is_a_chain(@tree, piece)
    proof if L.longest_edge() is some(longest) {
      pieces.a_branch_is_near(@tree, center, piece, longest)
    }

    prove every i, member in piece { (member.at < center) == (i < split) }
    @measure(
      branch[..split],
      depths_of(tree, center),
      branch[split..],
      0,
      proof_only(Around { before: piece[..split], center, after: piece[split..] }),
    )
  }
}

// For the proofs, a center and the members on each side of it, with their positions.
spec data Around { before: List<Member>, center: u32, after: List<Member> }

// Records how far the members before and after a center are from it. Going out from the center,
// the path to each turns at the highest parent so far.
inline fn Survey.measure(
  edit self,
  before: [Member],
  depths: (Int, Int),
  after: [Member],
  level: Size,
  placed: ProofOnly<Around>,
) {
  spec earlier = placed.before
  spec center = placed.center
  spec later = placed.after
  proved require @is_ready()
    and @lists(before, earlier)
    and @lists(after, later)
    and level < cell_depth
  proved require surrounds(@tree, earlier, center, later) and @tree.has(center)
  proved require depths.0 == @tree.depth(center) and depths.1 == @tree.depth(@tree.parent(center))
  proved require are_near<L>(@tree, earlier, center) and are_near<L>(@tree, later, center)
  claim @has_recorded(old @points, earlier, later, center, level)
  claim never panics

  (center_depth, above_center) = depths
  var turn = above_center
  spec var nearest = center
  proof turns_at_meeting(@tree, @tree.parent(center), center)
  for i, member in reverse before {
    invariant @has_recorded(old @points, earlier[i..], [], center, level)
    invariant nearest == (if i < before.size { earlier[i].at } else { center })
      and nearest <= center
    invariant turn
      == min(@tree.depth(@tree.meeting(nearest, center)), @tree.depth(@tree.parent(nearest)))

    spec at = earlier[i].at
    proof meets_at_parent(@tree, at, nearest)
    proof meetings_in_order(@tree, at, nearest, center)
    proof turns_at_meeting(@tree, at, center)
    prove identical(earlier[i..], [earlier[i]] + earlier[i + 1..])
    spec nearest = at
    (own, above) = @depths[member.at]
    @points[member.at].address.distances[level] = L.of_int((own - turn) + (center_depth - turn))
    turn = min(turn, above)
  }

  turn = center_depth
  spec nearest = center
  for i, member in after {
    invariant @has_recorded(old @points, earlier, later[..i], center, level)
    invariant nearest == (if i > 0 { later[i - 1].at } else { center }) and nearest >= center
    invariant turn == @tree.depth(@tree.meeting(center, nearest))

    spec at = later[i].at
    proof meets_at_parent(@tree, nearest, at)
    proof meetings_in_order(@tree, center, nearest, at)
    proof turns_at_meeting(@tree, center, at)
    proof outlines.is_symmetric(@tree, center, at)
    prove identical(later[..i + 1], later[..i] + [later[i]])
    spec nearest = at
    (own, above) = @depths[member.at]
    turn = min(turn, above)
    @points[member.at].address.distances[level] = L.of_int((own - turn) + (center_depth - turn))
  }
}

// Finishes the addresses in the branches that one level's center has left.
simd fn Survey.split_branches(
  edit self,
  edit branches: [Member],
  row: ProofOnly<List<Member>>,
  center: ProofOnly<u32>,
  most: ProofOnly<Int>,
  level: Size,
  path: u32,
) {
  proved require @is_ready() and @lists(branches, row) and is_row(@tree, center, row, most)
  proved require level < cell_depth
    and most <= most_at(level)
    and row.size <= 2 * most_at(level) + 1
  proved require path_above(path, level) == path
    and are_measured(@tree, @positions, @points, row, center, level)
  decreases (cell_depth - level, 1)
  claim keeps(old @points, @points, @positions, row, level)
  claim are_finished(@tree, @positions, @points, row, level, path)
  claim are_numbered(@tree, @positions, @points, row, row, center, level, path, max_branch_size)
  claim @level_count == old @level_count
    or (most > 1 and old @level_count < @level_count <= level + 1 + log2(most))
  claim never panics except ["deep recursion"]
  claim terminates

  var start: Size = 0, number: u32 = 0
  while start < branches.size {
    invariant is_boundary(@tree, center, row, most, start)
      and every i in start..row.size { branches[i] == (old branches)[i] }
    invariant 2 * number <= start and keeps(old @points, @points, @positions, row, level)

    // The branches so far are finished, and each has a number of its own unless it's one member.
    invariant are_finished(@tree, @positions, @points, row[..start], level, path)
      and are_numbered(@tree, @positions, @points, row, row[..start], center, level, path, number)
    decreases branches.size - start

    proof pieces.next_branch(@tree, center, row, most, start)
    end = start + branches[start].weight
    spec (done, piece, points, count) = (row[..start], row[start..end], @points, number)
    prove @lists(branches[start..end], piece) and identical(row[..end], done + piece)

    edit branch = branches[start..end]
    var inner_path = path
    if branch.size == 1 {
      proof one_member_is_alone(@tree, center, row, most, start)
      @finish(branch[0], path, @points[branch[0].at].address.distances[level])
    } else {
      number += 1
      proof a_number_fits(path, level, number)
      proof logs_keep_order(branch.size, most)
      inner_path = path | number << path_shifts[level]
      @split_branch(edit branch, proof_only(piece), level, inner_path)
    }

    proof a_branch_is_finished(
      @tree, @positions, points, @points, row, done, piece, center, level, path, count, inner_path,
    )
    start = end
  }
}

// Finishes the addresses in one of those branches, which has several members.
// allow(deep-input): Each call is a level further down, and there are only seven.
inline fn Survey.split_branch(
  edit self,
  edit branch: [Member],
  piece: ProofOnly<List<Member>>,
  level: Size,
  path: u32,
) {
  proved require @is_ready() and @lists(branch, piece) and is_piece(@tree, piece)
  proved require level < cell_depth - 1
    and 1 < piece.size <= most_at(level)
    and path_above(path, level + 1) == path
  decreases (cell_depth - level, 0)
  claim keeps(old @points, @points, @positions, piece, level)
  claim are_finished(@tree, @positions, @points, piece, level + 1, path)
  claim old @level_count <= @level_count <= max(old @level_count, level + 1 + log2(piece.size))
  claim never panics except ["deep recursion"]

  @level_count = max(@level_count, level + 2)
  proof a_piece_is_a_chain(@tree, piece)
  if branch.size == 2 {
    prove @tree.parent(piece[1].at) == piece[0].at and parting_level(path, path) == cell_depth - 1
    (own, above) = @depths[branch[1].at]
    @finish(branch[0], path, L.of_int(0))
    @finish(branch[1], path, L.of_int(own - above))
    return
  }

  center = pieces.find_center(branch)
  middle = branch[center].at
  spec around = Around {
    before: piece[..center],
    center: piece[center].at,
    after: piece[center + 1..],
  }

  proof if L.longest_edge() is some(longest) {
    pieces.a_piece_is_near(@tree, piece, longest, center)
  }

  @points[middle].address.distances[level + 1] = L.of_int(0)
  @measure(branch[..center], @depths[middle], branch[center + 1..], level + 1, proof_only(around))
  prove every at in @positions {
    (holds(around.before, at) or holds(around.after, at))
      == (holds(piece, at) and at != around.center)
  }

  row = @cut(edit branch, piece, center)
  @split_branches(
    edit branch,
    row,
    proof_only(around.center),
    proof_only(piece.size / 2),
    level + 1,
    path,
  )
}

// Cuts a branch around its center. For the proofs, it returns the row that's left, with positions.
inline fn Survey.cut(
  self,
  edit branch: [Member],
  piece: ProofOnly<List<Member>>,
  center: Size,
) -> ProofOnly<List<Member>> {
  proved require @lists(branch, piece) and is_piece(@tree, piece)
  proved require pieces.is_center(branch, center) and piece.size <= max_branch_size
  claim @lists(branch, result) and is_row(@tree, piece[center].at, result, piece.size / 2)
  claim every at: u32 { holds(result, at) == holds(piece, at) }
  claim never panics

  proof pieces.only_ancestors_are_heavy(@tree, piece, center)
  pieces.cut_around(edit branch, center)
  spec row = with_positions(@positions, branch)
  proof pieces.a_cut_makes_a_row(@tree, piece, center, row)
  proof pieces.a_cut_loses_nothing(piece, center, row)
  proof_only(row)
}

inline fn Survey.finish(edit self, member: Member, path: u32, distance: L) {
  edit address = @points[member.at].address
  address.path = path
  address.distances[cell_depth - 1] = distance
}
