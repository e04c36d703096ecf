// What the splitting decides about each cell, and what's true of those plans.

import ./cell_sizes { max_branch_size, max_cell_size }
import ./halving { halved, log2, log_thirds }
import ./outlines { Outline }
import ./pieces { Member, all_pass, are_parted, holds, is_row }

// A side that a piece is on. Sides 2k and 2k + 1 are opposite each other. The way to their center
// leaves the piece at the position `gate`.
pub data Route { side: u32, center: u32, gate: u32 }

// Some small branches in a row, as a range of the members.
pub data Run { start: u32, end: u32 }

// A center above a piece, and its neighbor in that piece's direction.
pub data UpperCenter { center: u32, gate: u32 }

pub data CellPlan {
  center: u32,
  // How many centers are above this one.
  level: Size,
  runs: List<Run>,
  // These go from the first center down. A gate that isn't in the cell is beyond its center.
  routes: List<Route>,
  // A hub's last two routes are opposite sides, as hubs.stet explains.
  is_hub: Bool,
  members: ProofOnly<List<Member>>,
  above: ProofOnly<List<UpperCenter>>,
}

// Copies a cell's members out of the plan's.
pub inline fn CellPlan.gather(self, all: [Member]) -> List<Member> {
  proved require stores(all, @runs, @members)
  claim identical(result, @members)

  proof runs_give_the_members(all, @runs, @members)
  @runs.flat_map(run => copy all[run.start..run.end])
}

// Whether these cells share a tree out, and any two of them are on opposite sides just once.
pub spec fn divides(tree: Outline, cells: [CellPlan], side_count: Int) -> Bool {
  member_count(cells) == tree.size()
    and side_count % 2 == 0
    and side_count <= 1 << 31
    and (every at in 0..tree.size() { cells_hold(cells, at) })
    and every i, cell in cells {
      cell.is_sound(tree)
        and (every route in cell.routes { route.side < side_count })
        and every j in 0..i { are_apart(tree, cells[j], cell) }
    }
}

pub spec fn member_count(cells: [CellPlan]) -> Int { cells.sum(cell => cell.members.size) }

pub spec fn cells_hold(cells: [CellPlan], position: Int) -> Bool {
  any cell in cells { holds(cell.members, position) }
}

pub spec fn CellPlan.is_sound(self, tree: Outline) -> Bool {
  opaque
  tree.has(@center)
    and @above.size == @level < max(log2(tree.size()), 1)
    and 1 <= @members.size <= max_cell_size
    and is_row(tree, @center, @members, min(halved(tree.size(), @level + 1), max_branch_size))
    and @routes.size <= log_thirds(tree.size()) + @level + 2
    and @has_sides_in_order()
    and every route in @routes {
      tree.has(route.center)
        and is_from(@above, @center, route)
        and leads_out(tree, @center, @members, route)
    }
}

// Whether a route's center and gate are those of levels above, or else are this center.
pub spec fn is_from(above: [UpperCenter], center: u32?, route: Route) -> Bool {
  (center == route.center or any upper in above { upper.center == route.center })
    and (center == route.gate or any upper in above { upper.gate == route.gate })
}

pub spec fn leads_out(tree: Outline, center: u32, members: [Member], route: Route) -> Bool {
  all_pass(
    tree,
    members,
    if holds(members, route.gate) { route.gate } else { center },
    route.center,
  )
}

// Whether the routes at i and i + 1 are a hub's opposite sides.
pub spec fn CellPlan.is_hub_at(self, i: Int) -> Bool { @is_hub and 0 <= i == @routes.size - 2 }

pub spec fn CellPlan.has_sides_in_order(self) -> Bool {
  @routes.size >= 2 * Int(@is_hub) and every j, later in @routes {
    every i in 0..j {
      route = @routes[i]
      if @is_hub_at(i) {
        route.side % 2 == 0
          and later.side == route.side + 1
          and route.center == later.center == @center
      } else {
        route.side / 2 < later.side / 2
      }
    }
  }
}

// Whether two cells' routes fork at a center that's on every path between them.
pub spec fn are_apart(tree: Outline, a: CellPlan, b: CellPlan) -> Bool {
  opaque
  any i, route in a.routes {
    fork_at(a, b, i, route.center) and are_parted(tree, route.center, a.members, b.members)
  }
}

// Whether two cells share their first i sides, are then on opposite ones, and share no later pair.
pub spec fn fork_at(a: CellPlan, b: CellPlan, i: Int, center: u32) -> Bool {
  0 <= i < min(a.routes.size - Int(a.is_hub), b.routes.size - Int(b.is_hub))
    and (every k in 0..i { a.routes[k].side == b.routes[k].side })
    and a.routes[i].side / 2 == b.routes[i].side / 2
    and a.routes[i].center == b.routes[i].center == center
    and (a.is_hub_at(i) or b.is_hub_at(i) or a.routes[i].side != b.routes[i].side)
    and not (a.is_hub_at(i) and b.is_hub_at(i))
    and every x in i..a.routes.size {
      every y in i..b.routes.size {
        a.routes[x].side / 2 != b.routes[y].side / 2 or a.routes[x].side / 2 == a.routes[i].side / 2
      }
    }
}

pub spec fn opposite(side: Int) -> Int {
  if side % 2 == 0 { side + 1 } else { side - 1 }
}

spec fn are_apart_at(tree: Outline, a: CellPlan, b: CellPlan, i: Int) -> Bool {
  a.routes.get(i) is some(route)
    and fork_at(a, b, i, route.center)
    and are_parted(tree, route.center, a.members, b.members)
}

pub spec fn fork_of(tree: Outline, a: CellPlan, b: CellPlan) -> Int {
  opaque
  range_list(0, a.routes.size).find_where(i => are_apart_at(tree, a, b, i)) else 0
}

pub proof fn apart_cells_fork(tree: Outline, a: CellPlan, b: CellPlan) {
  require are_apart(tree, a, b) or are_apart(tree, b, a)
  claim are_apart_at(tree, a, b, fork_of(tree, a, b))
}

pub proof fn only_the_fork_is_opposite(a: CellPlan, b: CellPlan, i: Int, center: u32) {
  require fork_at(a, b, i, center), a.has_sides_in_order(), b.has_sides_in_order()

  spec own = i + Int(a.is_hub_at(i) and a.routes[i].side == b.routes[i].side)
  claim own < a.routes.size and a.routes[own].center == center and any route in b.routes {
    route.side == opposite(a.routes[own].side) and route.center == center
  }

  claim every x, near in a.routes {
    every y, far in b.routes { x == own or far.side != opposite(near.side) }
  } by {
    cases x < i, y < i
  }
}

// Whether these runs of `all` have just these members.
pub spec fn stores(all: [Member], runs: [Run], members: [Member]) -> Bool {
  opaque

  decreases runs.size

  run = runs.last() else return members.is_empty()
  rest = members.size - (run.end - run.start)
  run.start <= run.end <= all.size
    and rest >= 0
    and identical(members[rest..], all[run.start..run.end])
    and stores(all, runs[..runs.size - 1], members[..rest])
}

pub proof fn members_are_in_the_tree(tree: Outline, cell: CellPlan) {
  require cell.is_sound(tree)
  claim every member in cell.members { tree.has(member.at) }

  pieces.a_row_has_no_repeats(
    tree,
    cell.center,
    cell.members,
    min(halved(tree.size(), cell.level + 1), max_branch_size),
  )
}

pub proof fn one_run(all: [Member], runs: [Run], members: [Member]) {
  require runs.size == 1

  spec run = runs[0]
  claim stores(all, runs, members)
    == (run.start <= run.end <= all.size and identical(members, all[run.start..run.end]))
}

proof fn runs_give_the_members(all: [Member], runs: [Run], members: [Member]) {
  require stores(all, runs, members)
  decreases runs.size
  claim (every run in runs { run.start <= run.end <= all.size })
    and identical(members, runs.flat_map(run => all[run.start..run.end]))

  if runs.last() is some(run) {
    rest = members.size - (run.end - run.start)
    runs_give_the_members(all, runs[..runs.size - 1], members[..rest])
  }
}
