// The lower levels of the centroid decomposition, which are inside a cell.
//
// Each node of a cell has an *address*, and two addresses are enough to give the distance between
// their nodes. So a query reads one small record for its node, and nothing else that's large.

import ./outlines { Outline }
import ./pieces { Member }
import ./rooted { Rooted }
import ./plans { CellPlan }

// The cell's own center, and six more levels for a branch of up to 127 nodes.
const depth = 7

// Where each level's branch number starts in a path. Only branches of two or more nodes are
// numbered, from 1, so the first level has at most 127 of them, the next 63, and so on.
const path_shifts: [u8; depth] = [0, 7, 13, 18, 22, 25, 27]

type Level = u8 where it < depth

// The level that each bit of a path belongs to. Equal paths have no bit to differ at, and get 32.
const path_levels: [Level; 33] = find_path_levels()

fn find_path_levels() -> [Level; 33] {
  var levels: [Level; 33] = [0; 33]
  for level, shift in path_shifts { levels[shift..].fill(u8(level)) }
  levels
}

// A type that distances within a cell are stored as.
pub trait Length: Plain {
  of_int(length: Int) -> Self
  to_int(self) -> Int
}

pub u32 is Length {
  fn of_int(length: Int) -> u32 { u32(length) }
  fn to_int(self) -> Int { self }
}

pub Int is Length {
  fn of_int(length: Int) -> Int { length }
  fn to_int(self) -> Int { self }
}

// Whether u32 is wide enough. A node is at most 127 edges from each of its cell's centers.
pub fn fit_u32(tree: Rooted) -> Bool { tree.longest_edge <= u32.max_value() / 127 }

// The branch that a node is in at each level, and its distance to that level's center. Once a node
// is alone, its distance to the center that left it so is repeated in the last place.
pub data Address<L: Length> { path: u32, distances: [L; depth] }

pub data Point<L: Length> { node: u32, address: Address<L> }

pub fn Point.blank() -> Point<L> {
  Point { node: 0, address: Address { path: 0, distances: [L.of_int(0); depth] } }
}

pub inline fn Address.distance_to_center(self) -> Int { @distances[0].to_int() }

// Whether the cell's center leaves this node in a branch by itself.
pub inline fn Address.is_alone(self) -> Bool { @path == 0 }

// The distance to a node of the same cell, by way of the center that separates the two.
pub inline fn Point.distance(self, node: u32, address: Address<L>) -> Int {
  if @node == node { return 0 }
  level = path_levels[(@address.path ^ address.path).trailing_zeros()]
  @address.distances[level].to_int() + address.distances[level].to_int()
}

// A cell's nodes, and the number of levels that it took to separate them.
pub type Survey<L: Length> {
  pub readonly positions: List<u32>,
  pub readonly points: List<Point<L>>,
  pub readonly level_count: Size,
  // For each of those nodes, its depth in the tree and its parent's.
  depths: List<(Int, Int)>,
  tree: ProofOnly<Outline>,
}

pub fn Survey.new(tree: Rooted, all_members: [Member], cell: CellPlan) -> Survey<L> {
  var members = cell.runs.flat_map(run => copy all_members[run.start..run.end])
  positions = members.map(member => member.at)
  var survey = Survey {
    points: positions.map(at => Point { ..Point<L>.blank(), node: tree.nodes[at] }),
    depths: positions.map(at => depths_of(tree, at)),
    // The cell's center is a level, unless it has nothing to separate.
    level_count: Int(tree.nodes.size > 1),
    positions,
    tree: tree.outline,
  }

  // From here on, a member's `at` is an index into those lists.
  for i in 0..members.size { members[i].at = u32(i) }
  var start: Size = 0
  while start < members.size {
    branch = members[start..start + members[start].weight]
    start += branch.size
    if survey.positions[branch[0].at] == cell.center { continue }
    split = branch.partition_point(member => survey.positions[member.at] < cell.center)
    survey.measure(branch[..split], depths_of(tree, cell.center), branch[split..], 0)
  }

  survey.split_branches(edit members, 0, 0)
  survey
}

fn depths_of(tree: Rooted, at: u32) -> (Int, Int) {
  (tree.depths[at], tree.depths[tree.parents.items[at]])
}

// Records how far the members before and after a center are from it. Going out from the center,
// the path to each turns at the highest parent so far.
inline fn Survey.measure(
  edit self,
  before: [Member],
  center: (Int, Int),
  after: [Member],
  level: Size,
) {
  (center_depth, above_center) = center
  var turn = above_center
  for member in reverse before {
    (own, above) = @depths[member.at]
    @points[member.at].address.distances[level] = L.of_int((own - turn) + (center_depth - turn))
    turn = min(turn, above)
  }

  turn = center_depth
  for member in after {
    (own, above) = @depths[member.at]
    turn = min(turn, above)
    @points[member.at].address.distances[level] = L.of_int((own - turn) + (center_depth - turn))
  }
}

// Finishes the addresses in the branches that one level's center has left.
// allow(may-not-terminate): Each call is a level further down.
fn Survey.split_branches(edit self, edit branches: [Member], level: Size, path: u32) {
  var start: Size = 0, number: u32 = 0
  while start < branches.size {
    edit branch = branches[start..start + branches[start].weight]
    start += branch.size
    if branch.size == 1 {
      @finish(branch[0], path, @points[branch[0].at].address.distances[level])
      continue
    }

    number += 1
    inner_path = path | number << path_shifts[level]
    @level_count = max(@level_count, level + 2)
    if branch.size == 2 {
      (own, above) = @depths[branch[1].at]
      @finish(branch[0], inner_path, L.of_int(0))
      @finish(branch[1], inner_path, L.of_int(own - above))
      continue
    }

    center = pieces.find_center(branch)
    @measure(branch[..center], @depths[branch[center].at], branch[center + 1..], level + 1)
    pieces.cut_around(@tree, edit branch, center)
    @split_branches(edit branch, level + 1, inner_path)
  }
}

inline fn Survey.finish(edit self, member: Member, path: u32, distance: L) {
  edit address = @points[member.at].address
  address.path = path
  address.distances[depth - 1] = distance
}
