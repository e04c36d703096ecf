// The upper levels of the centroid decomposition, which end in *cells* of up to max_cell_size
// nodes.
//
// A center's large branches are split again, and its small ones are packed into cells. The first of
// those also holds the center. The other cells and the large branches are divided into two *sides*
// of about equal weight, and each side again, until each is alone. The center's cell then goes on
// both of the first two sides, which makes it a hub (see hubs.stet).
//
// So two nodes in different cells are on opposite sides just once, at a center on the path between
// them, and a node is on logarithmically many sides, however many branches a center has.

part proofs/splitting

import ./cell_sizes { BranchLimit, max_branch_size, max_cell_size }
import ./halving { halved, log2, log_thirds, logs_keep_order }
import ./outlines { Outline }
import ./pieces { Member, all_pass, are_parted, holds, is_boundary, is_branch, is_piece, is_row }
import ./plans {
  CellPlan, UpperCenter, Route, Run, are_apart, cells_hold, fork_at, is_from, leads_out,
  member_count, stores,
}
import ./rooted { Rooted }

pub type Plan {
  pub readonly members: List<Member>,
  pub readonly cells: List<CellPlan>,
  pub readonly side_count: Size,
}

pub fn Plan.new(tree: Rooted, take members: List<Member>, limit: BranchLimit) -> Plan {
  proved require pieces.is_whole(tree.outline.parents, members)
  claim plans.divides(tree.outline, result.cells, result.side_count)
  claim every cell in result.cells { stores(result.members, cell.runs, cell.members) }
  claim never panics except ["deep recursion"]
  claim terminates

  whole = Part {
    runs: [Run { start: 0, end: u32(members.size) }],
    weight: members.size,
    is_large: true,
    members: proof_only(members),
  }

  var plan = Plan { members, cells: [], side_count: 0 }
  if whole.weight == 0 { return plan }
  proof pieces.the_whole_is_a_piece(tree.outline, whole.members)
  plan.split(tree, limit, whole, 0, proof_only([]), [])
  prove every at in 0..whole.weight { whole.members[at].at == at and parts_hold([whole], at) }
  plan
}

// A large branch, or the small ones of a cell.
data Part { runs: List<Run>, weight: Size, is_large: Bool, members: ProofOnly<List<Member>> }

fn Part.empty(weight: Size) -> Part {
  Part { runs: [], weight, is_large: false, members: proof_only([]) }
}

// A center whose parts are being placed, and how many centers are above it.
data Cut { center: u32, level: Size, limit: BranchLimit, above: ProofOnly<List<UpperCenter>> }

// Makes cells of a piece, which these routes lead out of.
// allow(deep-input): A cell is on at most 92 sides, and each takes at most three calls.
fn Plan.split(
  edit self,
  tree: Rooted,
  limit: BranchLimit,
  piece: Part,
  level: Size,
  above: ProofOnly<List<UpperCenter>>,
  routes: [Route],
) {
  proved require level == above.size and is_ready(tree.outline, piece.members, above, routes)
  proved require piece.runs.size == 1 and stores(@members, piece.runs, piece.members)
  proved require piece.weight == piece.members.size and @members.size == tree.nodes.size
  proved require are_ascending(routes, @side_count) and @side_count + 2 * piece.weight <= 1 << 31
  decreases (piece.weight, 0)
  claim @has_placed(tree.outline, old self, [piece])
  claim @has_routed(old self, routes) and @side_count <= old @side_count + 2 * (piece.weight - 1)
  claim never panics except ["deep recursion"]
  claim terminates

  (center, parts) = @cut_up(tree, limit, piece, level, above, routes)
  cut = Cut { center, level, limit, above }
  spec start = self
  proof logs_keep_order(weight_of(parts[1..]), piece.weight)
  @add_cell(tree.outline, cut, parts[0], routes, parts.size > 1)
  spec halfway = self
  if parts.size > 1 {
    @take_sides(tree, cut, parts[1..], routes)
    prove every i in halfway.cells.size..@cells.size {
      fork_at(halfway.cells[start.cells.size], @cells[i], routes.size, center)
    } by {
      a_hub_forks(halfway.cells[start.cells.size], @cells[i], routes, start.side_count, @side_count)
    }

    proof placings_join(tree.outline, center, start, halfway, self, parts, 1, routes)
    prove continues(halfway.cells[start.cells.size], routes, start.side_count, @side_count)
  }

  proof a_piece_is_placed(tree.outline, old self, start, self, piece, parts)
}

// Returns a piece's center and its parts. The center's cell comes first, and the rest from the
// heaviest down.
fn Plan.cut_up(
  edit self,
  tree: Rooted,
  limit: BranchLimit,
  piece: Part,
  level: Size,
  above: ProofOnly<List<UpperCenter>>,
  routes: [Route],
) -> (u32, List<Part>) {
  proved require level == above.size and is_ready(tree.outline, piece.members, above, routes)
  proved require piece.runs.size == 1 and stores(@members, piece.runs, piece.members)
  proved require @members.size == tree.nodes.size and are_ascending(routes, @side_count)
  claim @can_place(tree.outline, Cut { center: result.0, level, limit, above }, result.1, routes)
  claim result.1.size > 0 and not result.1[0].is_large and weight_of(result.1) == piece.members.size
  claim every at: u32 { parts_hold(result.1, at) == holds(piece.members, at) }
  claim are_heaviest_first(result.1[1..]) and only_moves(old @members, @members, [piece])
  claim never panics

  run = piece.runs[0]
  proof plans.one_run(@members, piece.runs, piece.members)
  proof logs_keep_order(piece.members.size, halved(tree.nodes.size, level))
  center = cut_at_center(tree.outline, edit @members[run.start..run.end])

  proof pieces.a_row_fits_more(
    tree.outline,
    center,
    @members[run.start..run.end],
    piece.members.size / 2,
    halved(tree.nodes.size, level + 1),
  )
  var parts = @sort_out(tree.outline, run, center, proof_only(level), limit)
  spec unsorted = parts
  sort_by_weight(edit parts[1..])
  proof order_does_not_matter(tree.outline, center, unsorted, parts)
  prove every i, part in parts {
    every route in routes { leads_out(tree.outline, center, part.members, route) }
  } by {
    still_leads_out(tree.outline, center, piece.members, parts, i, route)
  }

  (center, parts)
}

fn sort_by_weight(edit parts: [Part]) {
  proved require every part in parts { part.weight > 0 }
  claim is_permutation(parts, old parts) and are_heaviest_first(parts)

  parts.sort_by(part => -part.weight)
}

simd fn cut_at_center(tree: ProofOnly<Outline>, edit piece: [Member]) -> u32 {
  proved require is_piece(tree, piece) and piece.size <= 1 << 30
  claim is_row(tree, result, piece, piece.size / 2)
  claim tree.has(result) and holds(old piece, result)
  claim every at: u32 { holds(piece, at) == holds(old piece, at) }
  claim never panics

  index = pieces.find_center(piece)
  center = piece[index].at
  proof pieces.only_ancestors_are_heavy(tree, piece, index)
  pieces.cut_around(edit piece, index)
  proof pieces.a_cut_makes_a_row(tree, old piece, index, piece)
  proof pieces.a_cut_loses_nothing(old piece, index, piece)
  center
}

// Groups the branches of a piece that has been cut. The center's cell comes first.
fn Plan.sort_out(
  self,
  tree: ProofOnly<Outline>,
  piece: Run,
  center: u32,
  level: ProofOnly<Int>,
  limit: BranchLimit,
) -> List<Part> {
  spec row = @members[piece.start..piece.end]
  spec most = halved(tree.size(), level + 1)
  proved require piece.start <= piece.end <= @members.size <= 1 << 30
  proved require is_row(tree, center, row, most) and holds(row, center)
  claim are_sorted_out(tree, center, level, @members, result, row)
  claim result.size > 0 and not result[0].is_large and weight_of(result) == row.size
  claim every part in result { part.weight == part.members.size > 0 }
  claim never panics
  claim terminates

  // The first part's weight counts the center from the start.
  var parts: List<Part> = [Part.empty(1)], open: Size = 0
  var start = piece.start
  while start < piece.end {
    spec done = row[..start - piece.start]

    // Each pass starts at a branch, and so moves on by at least one member.
    invariant piece.start <= start <= piece.end
      and is_boundary(tree, center, row, most, start - piece.start)

    // The parts have just the branches that come before `start`.
    invariant are_sorted_out(tree, center, level, @members, parts, done)
    invariant open < parts.size and not parts[open].is_large and not parts[0].is_large
    invariant every i, part in parts {
      part.weight == part.members.size + Int(i == 0 and not holds(done, center))
        and part.weight > 0
        and (part.is_large or part.weight <= max_cell_size)
    }

    decreases piece.end - start

    proof pieces.next_branch(tree, center, row, most, start - piece.start)
    Member { at, weight } = @members[start]
    run = Run { start, end: start + weight }
    spec before = row[..start - piece.start]
    spec branch = @members[run.start..run.end]
    prove identical(row[..run.end - piece.start], before + branch)
    prove holds(branch, center) == (at == center) and not (at == center and holds(before, center))
    prove holds(before + branch, center) == (at == center or holds(before, center))
    start = run.end

    var chosen = if at == center { 0 } else { open }
    if weight > limit or (at != center and parts[open].weight + weight > 2 * limit + 1) {
      chosen = parts.size
      if weight <= limit { open = chosen }
      empty = Part.empty(0)
      proof a_part_is_opened(tree, center, level, @members, parts, before, empty)
      parts.push(empty)
    }

    spec were = parts
    prove are_sorted_out(tree, center, level, @members, were, before)
    edit part = parts[chosen]
    proof if weight <= limit {
      a_part_is_parted(tree, center, were, before, branch, chosen)
      pieces.a_branch_is_a_row(tree, center, branch, min(most, max_branch_size))
      pieces.rows_join(tree, center, part.members, branch, min(most, max_branch_size))
    }

    part.is_large = weight > limit
    if at != center { part.weight += weight }
    part.add_run(proof_only(@members), run)
    prove weight <= limit or identical(part.members, branch)
    proof a_branch_is_added(tree, center, level, @members, were, before, branch, chosen, part)
  }

  parts
}

inline fn Part.add_run(edit self, all: ProofOnly<List<Member>>, run: Run) {
  proved require stores(all, @runs, @members) and run.start <= run.end <= all.size
  claim stores(all, @runs, @members) and identical(@members, old @members + all[run.start..run.end])
  claim (old @runs).size > 0 or @runs.size == 1

  @members = proof_only(@members + all[run.start..run.end])
  if edit @runs.last() is some(last) and last.end == run.start {
    last.end = run.end
  } else {
    @runs.push(run)
  }
}

// Makes a cell of some small branches. A hub is also put on both of the next two sides.
inline fn Plan.add_cell(
  edit self,
  tree: ProofOnly<Outline>,
  cut: Cut,
  part: Part,
  take routes: List<Route>,
  is_hub: Bool,
) {
  proved require @can_place(tree, cut, [part], routes)
    and not part.is_large
    and @side_count <= 1 << 31
  proved require routes.size + Int(is_hub) <= log_thirds(tree.size()) + cut.level + 1
  claim @has_placed(tree, old self, [part]) and @cells.size == old @cells.size + 1
  claim @cells.last() is some(cell)
    and continues(cell, routes, @side_count, @side_count + 2 * Int(is_hub))
    and cell.center == cut.center
    and (not is_hub
      or (cell.is_hub_at(routes.size) and cell.routes[routes.size].center == cut.center))
  claim never panics

  Cut { center, level, above, .. } = cut
  var cell = CellPlan {
    center,
    level,
    runs: part.runs,
    routes,
    is_hub,
    members: part.members,
    above,
  }

  if is_hub {
    cell.routes.extend([cut.route(u32(@side_count)), cut.route(u32(@side_count + 1))])
  }

  @cells.push(cell)
}

fn Cut.route(self, side: u32) -> Route { Route { side, center: @center, gate: @center } }

// Divides some parts, which are sorted from the heaviest down, between two new sides.
fn Plan.take_sides(edit self, tree: Rooted, cut: Cut, parts: [Part], routes: [Route]) {
  proved require @can_place(tree.outline, cut, parts, routes)
    and parts.size > 0
    and are_heaviest_first(parts)
  proved require routes.size + log_thirds(weight_of(parts))
    <= log_thirds(tree.nodes.size) + cut.level
  proved require @side_count + 2 * (weight_of(parts) + Int(parts.size == 1)) <= 1 << 31
  decreases (weight_of(parts), 2)
  claim @has_placed(tree.outline, old self, parts)
  claim @has_routed(old self, routes)
  claim every i in old @cells.size..@cells.size {
    turns(@cells[i], routes.size, cut.center, old @side_count)
  }

  claim 2 <= @side_count - old @side_count <= 2 * (weight_of(parts) - Int(parts.size > 1))
  claim never panics except ["deep recursion"]

  middle = find_middle(parts)
  proof halves_are_lighter(parts, middle)
  (left, right) = (cut.route(u32(@side_count)), cut.route(u32(@side_count + 1)))
  @side_count += 2
  spec start = self
  @fill_side(tree, cut, parts[..middle], routes, left)
  spec halfway = self
  proof the_rest_is_stored(tree.outline, cut.center, start.members, @members, parts, middle)
  @fill_side(tree, cut, parts[middle..], routes, right)
  proof sides_join(start, halfway, self, routes, left, right)
  proof placings_join(tree.outline, cut.center, start, halfway, self, parts, middle, routes)
}

// Puts some parts on one more side.
fn Plan.fill_side(edit self, tree: Rooted, cut: Cut, parts: [Part], routes: [Route], route: Route) {
  proved require @can_place(tree.outline, cut, parts, routes) and are_heaviest_first(parts)
  proved require route.center == route.gate == cut.center
    and are_ascending(routes + [route], @side_count)
  proved require routes.size + Int(parts.size > 1) + log_thirds(weight_of(parts))
    <= log_thirds(tree.nodes.size) + cut.level
  proved require @side_count + 2 * weight_of(parts) <= 1 << 31
  decreases (weight_of(parts), if parts.size > 1 { 3 } else { 1 })
  claim @has_placed(tree.outline, old self, parts)
  claim @has_routed(old self, routes + [route])
  claim @side_count - old @side_count <= 2 * max(weight_of(parts) - 1, 0)
  claim never panics except ["deep recursion"]

  if parts.is_empty() { return }
  var longer = copy routes
  longer.push(route)
  prove every part in parts { all_lead_out(tree.outline, cut.center, part.members, longer) }
  [part] = parts else return @take_sides(tree, cut, parts, longer)
  if not part.is_large { return @add_cell(tree.outline, cut, part, longer, false) }

  gate = @move_gates(tree, cut, part, edit longer)
  proof halving.log2_is_a_logarithm(tree.nodes.size, cut.level)
  @split(
    tree,
    cut.limit,
    part,
    cut.level + 1,
    proof_only(cut.above + [UpperCenter { center: cut.center, gate }]),
    longer,
  )
}

// How many of the first parts come nearest to half of the weight. It's at least one.
fn find_middle(parts: [Part]) -> Size {
  proved require parts.size > 0 and are_heaviest_first(parts) and weight_of(parts) <= 1 << 30
  claim is_middle(parts, result)
  claim never panics

  total = parts.sum(part => part.weight)
  var middle: Size = 1, before: Int = parts[0].weight
  while middle < parts.size and 2 * before + parts[middle].weight < total {
    invariant 1 <= middle <= parts.size and before == weight_of(parts[..middle]) >= parts[0].weight
    invariant middle == 1 or 3 * before <= 2 * total

    before += parts[middle].weight
    middle += 1
  }

  middle
}

// A route that doesn't leave from inside a branch leaves from the center's neighbor there, which
// this returns.
fn Plan.move_gates(self, tree: Rooted, cut: Cut, branch: Part, edit routes: [Route]) -> u32 {
  proved require @can_place(tree.outline, cut, [branch], routes) and branch.is_large
  claim has_same_sides(routes, old routes)
  claim every route in routes {
    is_from(cut.above + [UpperCenter { center: cut.center, gate: result }], none, route)
      and tree.outline.has(route.center)
      and holds(branch.members, route.gate)
      and all_pass(tree.outline, branch.members, route.gate, route.center)
  }

  claim never panics

  proof plans.one_run(@members, branch.runs, branch.members)
  members = @members[branch.runs[0].start..branch.runs[0].end]
  neighbor = if members[0].at > cut.center { members[0].at } else { tree.parents.items[cut.center] }
  for i in 0..routes.size {
    invariant every j, was in old routes {
      routes[j]
        == if j < i and not holds(members, was.gate) {
          Route { ..was, gate: neighbor }
        } else {
          was
        }
    }

    if not has_position(tree.outline, members, routes[i].gate) { routes[i].gate = neighbor }
  }

  prove every i, route in routes {
    is_from(cut.above + [UpperCenter { center: cut.center, gate: neighbor }], none, route)
      and all_pass(tree.outline, members, route.gate, route.center)
  } by {
    a_gate_moves(tree.outline, cut, members, neighbor, (old routes)[i])
  }

  neighbor
}

inline fn has_position(tree: ProofOnly<Outline>, piece: [Member], at: u32) -> Bool {
  proved require is_piece(tree, piece)
  claim result == holds(piece, at)

  piece.get(piece.partition_point(member => member.at < at))?.at == at
}
