// What's true partway through the splitting, and why each step keeps it so.

part of splitting

spec fn parts_hold(parts: [Part], position: Int) -> Bool {
  any part in parts { holds(part.members, position) }
}

spec fn weight_of(parts: [Part]) -> Int { parts.sum(part => part.weight) }

// Whether a piece is ready to be split, with these routes leading out of it.
spec fn is_ready(tree: Outline, piece: [Member], above: [UpperCenter], routes: [Route]) -> Bool {
  is_piece(tree, piece)
    and 1 <= piece.size <= halved(tree.size(), above.size)
    and (above.is_empty() or piece.size > 1)
    and routes.size + log_thirds(piece.size) <= log_thirds(tree.size()) + above.size
    and every route in routes {
      is_from(above, none, route)
        and tree.has(route.center)
        and holds(piece, route.gate)
        and all_pass(tree, piece, route.gate, route.center)
    }
}

// Whether some of a center's branches are ready to be a cell, or to be split if they're large.
spec fn is_part(tree: Outline, center: u32, level: Int, part: Part) -> Bool {
  most = halved(tree.size(), level + 1)
  if part.is_large {
    part.runs.size == 1 and 1 < part.members.size <= most and is_branch(tree, center, part.members)
  } else {
    part.members.size <= max_cell_size
      and is_row(tree, center, part.members, min(most, max_branch_size))
  }
}

spec fn are_all_parted(tree: Outline, center: u32, parts: [Part]) -> Bool {
  every i, a in parts {
    every j, b in parts { i == j or are_parted(tree, center, a.members, b.members) }
  }
}

spec fn all_lead_out(tree: Outline, center: u32, members: [Member], routes: [Route]) -> Bool {
  opaque
  every route in routes { leads_out(tree, center, members, route) }
}

// Whether a center's parts are ready to be given sides after these.
spec fn Plan.can_place(self, tree: Outline, cut: Cut, parts: [Part], routes: [Route]) -> Bool {
  cut.level == cut.above.size
    and cut.level < max(log2(tree.size()), 1)
    and tree.has(cut.center)
    and @members.size == tree.size()
    and are_all_parted(tree, cut.center, parts)
    and are_ascending(routes, @side_count)
    and (every route in routes {
      is_from(cut.above, cut.center, route) and tree.has(route.center)
    })
    and every part in parts {
      part.weight == part.members.size > 0
        and is_part(tree, cut.center, cut.level, part)
        and stores(@members, part.runs, part.members)
        and all_lead_out(tree, cut.center, part.members, routes)
    }
}

spec fn are_ascending(routes: [Route], side_count: Int) -> Bool {
  side_count % 2 == 0 and every i, route in routes {
    route.side < side_count and every j in 0..i { routes[j].side / 2 < route.side / 2 }
  }
}

// Whether a cell's routes start with these, and go on with sides from low..high.
spec fn continues(cell: CellPlan, routes: [Route], low: Int, high: Int) -> Bool {
  opaque
  routes.size + 2 * Int(cell.is_hub) <= cell.routes.size and every i, route in cell.routes {
    if i < routes.size {
      route.side == routes[i].side and route.center == routes[i].center
    } else {
      low <= route.side < high
    }
  }
}

// Whether a cell's route at this index is one of a center's pair of sides, and it isn't on both.
spec fn turns(cell: CellPlan, index: Int, center: u32, side: Int) -> Bool {
  0 <= index < cell.routes.size - 2 * Int(cell.is_hub)
    and cell.routes[index].side / 2 == side / 2
    and cell.routes[index].center == center
}

spec fn only_moves(before: [Member], after: [Member], parts: [Part]) -> Bool {
  opaque
  before.size == after.size and every slot, member in before {
    identical(after[slot], member) or parts_hold(parts, member.at)
  }
}

spec fn is_among(members: [Member], parts: [Part]) -> Bool {
  opaque
  every member in members { parts_hold(parts, member.at) }
}

// Whether some parts have been made into cells since `before`, and nothing else has changed.
spec fn Plan.has_placed(self, tree: Outline, before: Plan, parts: [Part]) -> Bool {
  first = before.cells.size
  first <= @cells.size
    and before.members.size == @members.size
    and member_count(@cells) == member_count(before.cells) + weight_of(parts)
    and only_moves(before.members, @members, parts)
    and (every i in 0..first { identical(@cells[i], before.cells[i]) })
    and (every at in 0..tree.size() { not parts_hold(parts, at) or cells_hold(@cells, at) })
    and every i in first..@cells.size {
      @cells[i].is_sound(tree)
        and stores(@members, @cells[i].runs, @cells[i].members)
        and is_among(@cells[i].members, parts)
        and every j in first..i { are_apart(tree, @cells[j], @cells[i]) }
    }
}

proof fn stays_stored(
  before: [Member],
  after: [Member],
  parts: [Part],
  runs: [Run],
  members: [Member],
) {
  require only_moves(before, after, parts), stores(before, runs, members)
  require every member in members { not parts_hold(parts, member.at) }
  decreases runs.size
  claim stores(after, runs, members)

  if runs.last() is some(run) {
    rest = members.size - (run.end - run.start)
    stays_stored(before, after, parts, runs[..runs.size - 1], members[..rest])
  }
}

spec fn are_opposed(tree: Outline, center: u32, a: [Part], b: [Part]) -> Bool {
  opaque
  every x: u32 {
    every y: u32 {
      if parts_hold(a, x) and parts_hold(b, y) { x != y and tree.passes(x, center, y) }
    }
  }
}

proof fn parts_divide(tree: Outline, center: u32, parts: [Part], middle: Int) {
  require are_all_parted(tree, center, parts), 0 <= middle <= parts.size
  claim are_opposed(tree, center, parts[..middle], parts[middle..])
  claim every at: u32 {
    parts_hold(parts, at) == (parts_hold(parts[..middle], at) or parts_hold(parts[middle..], at))
  }
}

// Placing the first parts leaves the others where they were.
proof fn the_rest_is_stored(
  tree: Outline,
  center: u32,
  before: [Member],
  after: [Member],
  parts: [Part],
  middle: Int,
) {
  require are_all_parted(tree, center, parts),
    0 <= middle <= parts.size,
    only_moves(before, after, parts[..middle])
  require every part in parts { stores(before, part.runs, part.members) }
  claim every part in parts[middle..] { stores(after, part.runs, part.members) } by {
    stays_stored(before, after, parts[..middle], part.runs, part.members)
  }
}

// Placing the first parts, and then the others, places them all.
proof fn placings_join(
  tree: Outline,
  center: u32,
  start: Plan,
  halfway: Plan,
  end: Plan,
  parts: [Part],
  middle: Int,
  routes: [Route],
) {
  require are_all_parted(tree, center, parts), 0 <= middle <= parts.size
  require halfway.has_placed(tree, start, parts[..middle]),
    end.has_placed(tree, halfway, parts[middle..])
  require every i in start.cells.size..halfway.cells.size {
    every j in halfway.cells.size..end.cells.size {
      fork_at(halfway.cells[i], end.cells[j], routes.size, center)
    }
  }

  claim end.has_placed(tree, start, parts)

  (first, second) = (parts[..middle], parts[middle..])
  parts_divide(tree, center, parts, middle)
  prove every i in start.cells.size..halfway.cells.size {
    stores(end.members, halfway.cells[i].runs, halfway.cells[i].members)
  } by {
    stays_stored(
      halfway.members,
      end.members,
      second,
      halfway.cells[i].runs,
      halfway.cells[i].members,
    )
  }

  prove every i in start.cells.size..halfway.cells.size {
    every j in halfway.cells.size..end.cells.size {
      are_apart(tree, halfway.cells[i], end.cells[j])
    }
  }
}

spec fn Plan.has_routed(self, before: Plan, routes: [Route]) -> Bool {
  before.side_count <= @side_count
    and @side_count % 2 == 0
    and every i in before.cells.size..@cells.size {
      continues(@cells[i], routes, before.side_count, @side_count)
    }
}

proof fn a_hub_forks(hub: CellPlan, other: CellPlan, routes: [Route], side: Int, high: Int) {
  require side % 2 == 0, hub.is_hub_at(routes.size), hub.routes[routes.size].center == hub.center
  require continues(hub, routes, side, side + 2), continues(other, routes, side, high)
  require turns(other, routes.size, hub.center, side)
  claim fork_at(hub, other, routes.size, hub.center)
}

// A route out of a piece leaves each of its parts by the same gate, or else by the center.
proof fn still_leads_out(
  tree: Outline,
  center: u32,
  piece: [Member],
  parts: [Part],
  i: Int,
  route: Route,
) {
  require are_all_parted(tree, center, parts), 0 <= i < parts.size
  require holds(piece, center),
    holds(piece, route.gate),
    all_pass(tree, piece, route.gate, route.center)
  require every at: u32 { parts_hold(parts, at) == holds(piece, at) }
  claim leads_out(tree, center, parts[i].members, route)

  prove parts_hold(parts, route.gate)
    and every member in parts[i].members { parts_hold(parts, member.at) }
  prove holds(parts[i].members, route.gate) or all_pass(tree, parts[i].members, center, route.gate)
}

// Whether the parts have just these branches.
spec fn are_sorted_out(
  tree: Outline,
  center: u32,
  level: Int,
  all: [Member],
  parts: [Part],
  done: [Member],
) -> Bool {
  are_all_parted(tree, center, parts)
    and parts.sum(part => part.members.size) == done.size
    and (every at: u32 { parts_hold(parts, at) == holds(done, at) })
    and every part in parts {
      is_part(tree, center, level, part) and stores(all, part.runs, part.members)
    }
}

proof fn a_part_is_opened(
  tree: Outline,
  center: u32,
  level: Int,
  all: [Member],
  parts: [Part],
  done: [Member],
  part: Part,
) {
  require are_sorted_out(tree, center, level, all, parts, done)
  require part.members.is_empty(), part.runs.is_empty(), not part.is_large
  claim are_sorted_out(tree, center, level, all, parts + [part], done)
}

proof fn a_branch_is_added(
  tree: Outline,
  center: u32,
  level: Int,
  all: [Member],
  parts: [Part],
  done: [Member],
  branch: [Member],
  i: Int,
  part: Part,
) {
  require are_sorted_out(tree, center, level, all, parts, done),
    are_parted(tree, center, done, branch)
  require 0 <= i < parts.size, identical(part.members, parts[i].members + branch)
  require is_part(tree, center, level, part), stores(all, part.runs, part.members)
  claim are_sorted_out(tree, center, level, all, parts.with_item_at(i, part), done + branch)

  prove every j, other in parts {
    if j != i {
      are_parted(tree, center, other.members, part.members)
        and are_parted(tree, center, part.members, other.members)
    }
  } by {
    a_part_is_parted(tree, center, parts, done, branch, j)
    prove are_parted(tree, center, other.members, parts[i].members)
    pieces.parting_is_mutual(tree, center, other.members, part.members)
  }
}

proof fn a_part_is_parted(
  tree: Outline,
  center: u32,
  parts: [Part],
  done: [Member],
  branch: [Member],
  i: Int,
) {
  require every at: u32 { parts_hold(parts, at) == holds(done, at) }
  require are_parted(tree, center, done, branch), 0 <= i < parts.size
  claim are_parted(tree, center, parts[i].members, branch)

  prove every member in parts[i].members { parts_hold(parts, member.at) and holds(done, member.at) }
}

spec fn are_heaviest_first(parts: [Part]) -> Bool {
  every i, part in parts {
    part.weight > 0 and every j in 0..i { parts[j].weight >= part.weight }
  }
}

// Neither side has more than two thirds of the weight, unless it's a single part.
spec fn is_middle(parts: [Part], middle: Int) -> Bool {
  1 <= middle <= max(parts.size - 1, 1)
    and middle <= parts.size
    and (middle == 1 or 3 * weight_of(parts[..middle]) <= 2 * weight_of(parts))
    and 3 * weight_of(parts[middle..]) <= 2 * weight_of(parts)
}

proof fn halves_are_lighter(parts: [Part], middle: Int) {
  require are_heaviest_first(parts), is_middle(parts, middle)

  spec (all, first, second) =
    (weight_of(parts), weight_of(parts[..middle]), weight_of(parts[middle..]))
  claim all == first + second and first >= middle and second >= parts.size - middle
  claim log_thirds(first) + Int(middle > 1) <= log_thirds(all)
  claim log_thirds(second) + Int(parts.size > 1) <= log_thirds(all)

  logs_keep_order(first, if middle > 1 { 2 * all / 3 } else { all })
  logs_keep_order(second, 2 * all / 3)
}

proof fn sides_join(
  start: Plan,
  halfway: Plan,
  end: Plan,
  routes: [Route],
  left: Route,
  right: Route,
) {
  require left.side % 2 == 0, right.side == left.side + 1, left.center == right.center
  require start.side_count == left.side + 2,
    start.cells.size <= halfway.cells.size <= end.cells.size
  require halfway.has_routed(start, routes + [left]), end.has_routed(halfway, routes + [right])
  require every i, cell in halfway.cells { identical(end.cells[i], cell) }
  claim every i in start.cells.size..halfway.cells.size {
    every j in halfway.cells.size..end.cells.size {
      fork_at(halfway.cells[i], end.cells[j], routes.size, left.center)
    }
  }

  claim every i in start.cells.size..end.cells.size {
    continues(end.cells[i], routes, left.side, end.side_count)
      and turns(end.cells[i], routes.size, left.center, left.side)
  }
}

spec fn has_same_sides(a: [Route], b: [Route]) -> Bool {
  a.size == b.size
    and every i, route in a { route.side == b[i].side and route.center == b[i].center }
}

proof fn a_gate_moves(tree: Outline, cut: Cut, branch: [Member], neighbor: u32, route: Route) {
  require holds(branch, neighbor),
    all_pass(tree, branch, neighbor, cut.center),
    not holds(branch, cut.center)
  require leads_out(tree, cut.center, branch, route), is_from(cut.above, cut.center, route)

  spec gate = if holds(branch, route.gate) { route.gate } else { neighbor }
  spec above = cut.above + [UpperCenter { center: cut.center, gate: neighbor }]
  claim all_pass(tree, branch, gate, route.center) and is_from(above, none, Route { ..route, gate })
}

proof fn order_does_not_matter(tree: Outline, center: u32, parts: [Part], sorted: [Part]) {
  require parts.size == sorted.size > 0,
    identical(parts[0], sorted[0]),
    is_permutation(sorted[1..], parts[1..])
  require are_all_parted(tree, center, parts)
  claim are_all_parted(tree, center, sorted)
  claim weight_of(sorted) == weight_of(parts)
  claim every part in sorted {
    any other in parts { identical(part, other) }
  }

  claim every at: u32 { parts_hold(sorted, at) == parts_hold(parts, at) }

  prove identical(parts, [parts[0]] + parts[1..]) and identical(sorted, [parts[0]] + sorted[1..])
}

// Cutting a piece up, and placing its parts, places the piece.
proof fn a_piece_is_placed(
  tree: Outline,
  before: Plan,
  start: Plan,
  end: Plan,
  piece: Part,
  parts: [Part],
) {
  require identical(before.cells, start.cells), only_moves(before.members, start.members, [piece])
  require end.has_placed(tree, start, parts), weight_of(parts) == piece.weight
  require every at: u32 { parts_hold(parts, at) == holds(piece.members, at) }
  claim end.has_placed(tree, before, [piece])
}
