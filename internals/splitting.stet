// The upper levels of the centroid decomposition, which end in *cells* of up to 255 nodes.
//
// A center's large branches are split again, and its small ones are packed into cells. The first of
// those also holds the center, and is called its *hub*. The other cells and the large branches are
// divided into two *sides* of about equal weight, and each side again, until each is alone. So two
// nodes in different cells are on opposite sides just once, at a center on the path between them,
// and a node is on logarithmically many sides, however many branches a center has.
//
// A hub is on both of its center's first two sides. That keeps it from needing a third.

import ./outlines { Outline }
import ./pieces { Member }
import ./rooted { Rooted }

// The most nodes that a small branch may have. A cell has room for two of those and a center.
pub type BranchLimit = Int where 1 <= it <= 127

// A side that a piece is on. Sides 2k and 2k + 1 are opposite each other. The way to their center
// leaves the piece at the position `gate`.
pub data Route { side: u32, center: u32, gate: u32 }

// Some small branches in a row, as a range of the members.
pub data Run { start: u32, end: u32 }

pub data CellPlan {
  center: u32,
  // How many centers are above this one.
  level: Size,
  runs: List<Run>,
  // These go from the first center down. A gate that isn't in the cell is beyond its center.
  routes: List<Route>,
  // Whether the last two routes are opposite sides.
  is_on_both_sides: Bool,
}

pub type Plan {
  pub readonly members: List<Member>,
  pub readonly cells: List<CellPlan>,
  pub readonly side_count: Size,
}

pub fn Plan.new(tree: Rooted, take members: List<Member>, limit: BranchLimit) -> Plan {
  whole = Run { start: 0, end: u32(members.size) }
  var plan = Plan { members, cells: [], side_count: 0 }
  if whole.end > 0 { plan.split(tree, limit, whole, 0, []) }

  plan
}

// A large branch, or the small ones of a cell.
data Part { runs: List<Run>, weight: Size, is_large: Bool }

// allow(may-not-terminate): Each split halves a piece, and each pair of sides divides some parts.
fn Plan.split(
  edit self,
  tree: Rooted,
  limit: BranchLimit,
  piece: Run,
  level: Size,
  routes: [Route],
) {
  center = cut_at_center(tree.outline, edit @members[piece.start..piece.end])
  var parts = @sort_out(piece, center, limit)
  hub = parts.swap_remove(0)
  parts.sort_by(part => -part.weight)

  var hub_routes = copy routes
  if not parts.is_empty() {
    for side in @side_count..@side_count + 2 {
      hub_routes.push(Route { side: u32(side), center, gate: center })
    }
  }

  is_on_both_sides = not parts.is_empty()
  @cells.push(CellPlan { center, level, runs: hub.runs, routes: hub_routes, is_on_both_sides })
  if is_on_both_sides { @take_sides(tree, limit, center, level, parts, routes) }
}

simd fn cut_at_center(tree: ProofOnly<Outline>, edit piece: [Member]) -> u32 {
  index = pieces.find_center(piece)
  center = piece[index].at
  pieces.cut_around(tree, edit piece, index)
  center
}

// Groups the branches of a piece that has been cut. The hub comes first.
fn Plan.sort_out(self, piece: Run, center: u32, limit: BranchLimit) -> List<Part> {
  var parts: List<Part> = [Part { runs: [], weight: 1, is_large: false }], open: Size = 0
  var start = piece.start
  while start < piece.end {
    Member { at, weight, .. } = @members[start]
    branch = Run { start, end: start + weight }
    start = branch.end
    if weight > limit {
      parts.push(Part { runs: [branch], weight, is_large: true })
    } else if at == center {
      extend_runs(edit parts[0].runs, branch)
    } else {
      if parts[open].weight + weight > 2 * limit + 1 {
        open = parts.size
        parts.push(Part { runs: [], weight: 0, is_large: false })
      }

      parts[open].weight += weight
      extend_runs(edit parts[open].runs, branch)
    }
  }

  parts
}

fn extend_runs(edit runs: List<Run>, branch: Run) {
  if edit runs.last() is some(last) and last.end == branch.start {
    last.end = branch.end
  } else {
    runs.push(branch)
  }
}

// Divides some parts, which are sorted from the heaviest down, between two new sides.
fn Plan.take_sides(
  edit self,
  tree: Rooted,
  limit: BranchLimit,
  center: u32,
  level: Size,
  parts: [Part],
  routes: [Route],
) {
  first_side = @side_count
  @side_count += 2
  middle = find_middle(parts)
  for i, group in [parts[..middle], parts[middle..]] {
    var longer = copy routes
    longer.push(Route { side: u32(first_side + i), center, gate: center })
    match group {
      [] => {}
      [part] if part.is_large => {
        @move_gates(tree, center, part.runs[0], edit longer)
        @split(tree, limit, part.runs[0], level + 1, longer)
      }
      [part] => @cells.push(CellPlan {
        center,
        level,
        runs: part.runs,
        routes: longer,
        is_on_both_sides: false,
      })
      else => @take_sides(tree, limit, center, level, group, longer)
    }
  }
}

// How many of the first parts come nearest to half of the weight. It's at least one.
fn find_middle(parts: [Part]) -> Size {
  total = parts.sum(part => part.weight)
  var middle: Size = 1, before: Int = parts[0].weight
  while middle < parts.size and 2 * before + parts[middle].weight < total {
    before += parts[middle].weight
    middle += 1
  }

  middle
}

// A route that doesn't leave from inside a branch leaves from the center's neighbor there.
fn Plan.move_gates(self, tree: Rooted, center: u32, branch: Run, edit routes: [Route]) {
  members = @members[branch.start..branch.end]
  neighbor = if members[0].at > center { members[0].at } else { tree.parents.items[center] }
  for edit route in routes {
    found = members.get(members.partition_point(member => member.at < route.gate))
    if found?.at != route.gate { route.gate = neighbor }
  }
}
