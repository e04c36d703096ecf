// The index, which has each node's distance to the center of each of its levels.
//
// Inside a cell, those are in the node's address. For the upper levels, the whole cell shares one
// row of *stops*, since the way to any of those centers leaves the cell by one of a few *gates*.

part hubs, proofs/index

import parallel
import ./addresses { Address, Length, Point, Survey, agree }
import ./cell_sizes { BranchLimit, max_cell_size }
import ./halving { log2 }
import ./outlines { Outline }
import ./pieces { Member, holds }
import ./rooted { Rooted }
import ./plans { CellPlan, Route, opposite }
import ./splitting { Plan }
import ./values { NoSuchNode }

// Gate 0 is the cell's center. Each of the others is a point next to the center of an upper level.
const max_gates = 32

type Gate = u8 where it < max_gates

// A side that a cell is on.
pub data Stop {
  // The distance from the gate to the side's center.
  beyond: Int,
  side: u32,
  // The least `beyond` of this stop and those above it, or else as much of it as fits.
  clearance: u32,
  gate: Gate,
  center: ProofOnly<u32>,
}

// A cell's ranges of the index's stops and gates.
pub data Cell {
  first_stop: Size,
  first_gate: u32,
  stop_count: u8,
  gate_count: Gate,
  // A hub's last two stops echo its own marks, as hubs.stet explains.
  is_hub: Bool,
}

// A node's distance to each of its cell's gates, and the least of those.
pub type Reach { to_gates: [Int; max_gates], pub readonly least: Int }

pub inline fn Reach.distance(self, stop: Stop) -> Int { @to_gates[stop.gate] + stop.beyond }

pub spec fn Reach.to_gate(self, stop: Stop) -> Int { @to_gates[stop.gate] }

pub data Label<L: Length> { cell: u32, address: Address<L> }

pub inline fn Label.point(self, node: Int) -> Point<L> {
  Point { node: u32(node), address: @address }
}

pub type Index<L: Length> {
  // This is indexed by node.
  labels: List<Label<L>>,
  pub readonly cells: List<Cell>,
  stops: List<Stop>,
  gates: List<Point<L>>,
  pub readonly side_count: Size,
  pub readonly level_count: Size,
  pub readonly tree: ProofOnly<Outline>,
  // What each cell was made from.
  plans: ProofOnly<List<CellPlan>>,
  rows: ProofOnly<List<Row<L>>>,
}

// This many cells' points stay in the cache until they've been put in their places.
const batch_size = 64

pub fn Index.new(tree: Rooted, take whole: List<Member>, limit: BranchLimit) -> Index<L> {
  proved require pieces.is_whole(tree.outline.parents, whole) and addresses.fits<L>(tree.outline)
  claim result.is_of(tree.outline)
  claim never panics except ["deep recursion"]
  claim terminates

  plan = Plan.new(tree, whole, limit)
  blank = Label { cell: 0, address: Point<L>.blank().address }
  var index = Index {
    labels: List.filled(tree.nodes.size, blank),
    cells: [],
    stops: [],
    gates: [],
    side_count: plan.side_count,
    level_count: 0,
    tree: tree.outline,
    plans: proof_only(plan.cells),
    rows: proof_only([]),
  }

  // Only one core can write the labels, so the others survey the next batch meanwhile.
  var rows = List<Row<L>>()
  for number in 0..plan.cells.size.ceil_div(batch_size) {
    invariant index.cells.size + rows.size == min(number * batch_size, plan.cells.size)

    batch = plan.cells.chunk_up_to(number, batch_size)
    (_, next) = parallel.both_complete(
      () => index.add_all(rows),
      () => survey_all<L>(tree, plan.members, batch),
    )
    rows = next
  }

  index.add_all(rows)
  proof all_are_labeled(index)
  index
}

// All that the index keeps about one cell.
data Row<L: Length> {
  points: List<Point<L>>,
  stops: List<Stop>,
  gates: List<Point<L>>,
  is_hub: Bool,
  level_count: Size,
}

fn survey_all<L: Length>(tree: Rooted, members: [Member], cells: [CellPlan]) -> List<Row<L>> {
  proved require addresses.fits<L>(tree.outline)
  proved require every cell in cells {
    cell.is_sound(tree.outline) and plans.stores(members, cell.runs, cell.members)
  }

  claim result.size == cells.size and every i, row in result { row.follows(tree.outline, cells[i]) }
  claim never panics except ["deep recursion"]
  claim terminates

  parallel.filled_by(cells.size, i => Row<L>.new(tree, members, cells[i]))
}

fn Index.add_all(edit self, rows: [Row<L>]) {
  proved require @has_rows(@cells.size) and are_next(@tree, @plans, @cells.size, rows)
  claim @has_rows(old @cells.size + rows.size)
  claim never panics

  for i, row in rows {
    invariant @has_rows(old @cells.size + i)

    @add(row)
  }
}

inline fn Index.label_all(edit self, cell: u32, points: [Point<L>]) {
  proved require every point in points { point.node < @labels.size }
  claim @labels.size == old @labels.size and every node, label in @labels {
    identical(label, (old @labels)[node]) or @is_labeled_from(cell, points, node)
  }

  claim every point in points { @is_labeled_from(cell, points, point.node) }
  claim never panics

  for i, point in points {
    if points.get(i + 16) is some(later) { @labels.prefetch(later.node) }
    @labels[point.node] = Label { cell, address: point.address }
  }
}

fn Index.add(edit self, row: Row<L>) {
  proved require @has_rows(@cells.size)
    and @cells.size < @plans.size
    and row.follows(@tree, @plans[@cells.size])
  claim @has_rows(old @cells.size + 1)
  claim never panics

  proof a_cell_fits(@tree, @plans, @side_count, @cells.size)
  @label_all(u32(@cells.size), row.points)
  @rows = proof_only(@rows + [row])

  @cells.push(Cell {
    first_stop: @stops.size,
    first_gate: u32(@gates.size),
    stop_count: u8(row.stops.size),
    gate_count: u8(row.gates.size),
    is_hub: row.is_hub,
  })

  @stops.extend(row.stops)
  @gates.extend(row.gates)
  @level_count = max(@level_count, row.level_count)
}

simd fn Row.new(tree: Rooted, members: [Member], plan: CellPlan) -> Row<L> {
  proved require plan.is_sound(tree.outline) and plans.stores(members, plan.runs, plan.members)
  proved require addresses.fits<L>(tree.outline)
  claim result.follows(tree.outline, plan)
  claim never panics except ["deep recursion"]
  claim terminates

  survey = Survey<L>.new(tree, members, plan)
  var gates = List<Point<L>>(), stops = List<Stop>(), clearance = u32.max_value()
  stops.reserve_exact(plan.routes.size)
  for done, route in plan.routes {
    invariant stops.size == done and are_gates(tree.outline, plan, survey.points, gates)

    invariant every i, stop in stops { is_clear(stops, i) and clearance <= stop.beyond }

    (gate, from) = find_gate(tree.outline, plan, survey, route, edit gates)
    beyond = tree.distance(from, route.center)
    proof outlines.is_symmetric(tree.outline, from, route.center)
    clearance = u32(min(Int(clearance), beyond))

    stops.push(Stop { beyond, side: route.side, clearance, gate, center: proof_only(route.center) })
  }

  proof gates_are_few(tree.outline, plan, survey.points, gates)
  proof plans.members_are_in_the_tree(tree.outline, plan)
  proof halving.log2_is_a_logarithm(tree.nodes.size, log2(tree.nodes.size))
  level_count = plan.level + survey.level_count
  Row { points: survey.points, stops, gates, is_hub: plan.is_hub, level_count }
}

// The number and the position of the gate by which a route leaves a cell. A new one is added.
inline fn find_gate<L: Length>(
  tree: ProofOnly<Outline>,
  plan: CellPlan,
  survey: Survey<L>,
  route: Route,
  edit gates: List<Point<L>>,
) -> (Gate, u32) {
  proved require plan.is_sound(tree) and plan.routes.has(route) and survey.covers(tree, plan)
  proved require are_gates(tree, plan, survey.points, gates)
  claim are_gates(tree, plan, survey.points, gates) and result.0 <= gates.size
  claim old gates.size <= gates.size and every i, gate in old gates { identical(gates[i], gate) }
  claim tree.has(result.1) and tree.has(route.center)
  claim every point in survey.points {
    at = tree.position(point.node)
    to_gate(gates, result.0, point) == tree.distance(at, result.1)
      and tree.passes(at, result.1, route.center)
  }

  claim never panics

  proof plans.members_are_in_the_tree(tree, plan)

  prove plans.leads_out(tree, plan.center, plan.members, route)
    and plans.is_from(plan.above, plan.center, route)
  if route.gate == plan.center { return (0, plan.center) }
  found = survey.positions.find(route.gate) else return (0, plan.center)
  point = survey.points[found]
  number = gates.find_where(each => each.node == point.node) else gates.size
  if number == gates.size { gates.push(point) }
  proof gates_are_few(tree, plan, survey.points, gates)
  prove every other in survey.points {
    gates[number].gap(other) == tree.distance(tree.position(other.node), route.gate)
  } by {
    outlines.is_symmetric(tree, tree.position(other.node), route.gate)
  }

  (u8(number + 1), route.gate)
}

pub inline fn Index.label(self, node: Int) -> read Label<L> fails NoSuchNode {
  @labels.get(node) else fail NoSuchNode { node }
}

// Starts loading a cell's gates and its lowest stops.
pub inline fn Index.prefetch(self, number: u32) {
  proved require number < @cells.size
  claim never panics

  cell = @cells[number]
  @gates.prefetch(cell.first_gate)
  @stops.prefetch(cell.first_stop + cell.stop_count - 1)
  @stops.prefetch(cell.first_stop + cell.stop_count - 4)
}

// These go from the first center down.
pub inline fn Index.stops_of(self, cell: Cell) -> [Stop] {
  @stops[cell.first_stop..][..cell.stop_count]
}

pub inline fn Index.reach(self, cell: Cell, from: Point<L>) -> Reach {
  spec node = from.node
  proved require @is_sound() and @tree.has(node) and cell == @cell_at(node)
  proved require identical(from, @point(node))
  claim every stop in @stops_at(node) {
    0 <= result.least <= result.to_gate(stop) == @to_center(node, stop) - stop.beyond
  }

  claim never panics

  proof describes(self, node)
  var reach = Reach { to_gates: [0; max_gates], least: from.address.distance_to_center() }
  reach.to_gates[0] = reach.least
  for i, gate in @gates[cell.first_gate..][..cell.gate_count] {
    invariant every k in 0..i + 1 {
      0 <= reach.least <= reach.to_gates[k] == to_gate(@gates_at(node), k, @point(node))
    }

    reach.to_gates[i + 1] = gate.distance(from)
    reach.least = min(reach.least, reach.to_gates[i + 1])
  }

  reach
}

pub simd fn Index.distance(self, from: Int, to: Int) -> Int fails NoSuchNode {
  proved require @is_sound()
  claim succeeds == (@tree.has(from) and @tree.has(to))
  claim if succeeds { result == @tree.walk(from, to) }
  claim never panics

  (start, end) = (@label(from), @label(to))
  prove @tree.walk(from, to) <= Int.max_value()
  if start.cell == end.cell {
    proof neighbors_agree(self, u32(from), u32(to))
    return start.point(from).distance(end.point(to))
  }

  // The two rows agree until they fork. A hub is on both sides of its last pair, so if they get as
  // far as that, they fork there.
  (a, b) = (@cells[start.cell], @cells[end.cell])
  proof stops_fork(self, u32(from), u32(to))
  last = min(a.pair_count(), b.pair_count()) - 1
  (a_stops, b_stops) = (@stops_of(a), @stops_of(b))
  spec fork = @fork(u32(from), u32(to))
  var i = 0
  while i < last and a_stops[i].side == b_stops[i].side {
    invariant 0 <= i <= fork

    i += 1
  }

  prove i == fork
  @distance_to(a, start.point(from), a_stops[i]) + @distance_to(b, end.point(to), b_stops[i])
}

// The distance from a node to one stop's center.
inline fn Index.distance_to(self, cell: Cell, from: Point<L>, stop: Stop) -> Int {
  spec node = from.node
  proved require @is_sound() and @tree.has(node) and cell == @cell_at(node)
  proved require identical(from, @point(node))
    and any each in @stops_at(node) { identical(each, stop) }
  claim result == @to_center(node, stop)
  claim never panics

  proof describes(self, node)
  if stop.gate == 0 { return from.address.distance_to_center() + stop.beyond }
  @gates[cell.first_gate + stop.gate - 1].distance(from) + stop.beyond
}

// The claims above, and the lemmas in proofs/, are written in these terms.

pub spec fn Index.is_of(self, tree: Outline) -> Bool {
  @is_sound() and identical(@tree, tree) and @level_count <= log2(tree.size())
}

pub spec fn Index.is_sound(self) -> Bool {
  opaque
  @has_rows(@plans.size) and every node in 0..@tree.size() { @is_labeled(u32(node)) }
}

pub spec fn Index.node_count(self) -> Int { @labels.size }

pub spec fn Index.cell_of(self, node: u32) -> u32 { @labels.get(node)?.cell else 0 }

pub spec fn Index.point(self, node: u32) -> Point<L> {
  Point { node, address: @labels.get(node)?.address else Address<L>.nowhere() }
}

pub spec fn Index.cell_at(self, node: u32) -> Cell {
  @cells.get(@cell_of(node))
    else Cell { first_stop: 0, first_gate: 0, stop_count: 0, gate_count: 0, is_hub: false }
}

pub spec fn Index.has_cell(self, node: u32) -> Bool {
  cell = @cell_at(node)
  node < @labels.size
    and @cell_of(node) < @cells.size
    and cell.first_stop + cell.stop_count <= @stops.size
    and cell.first_gate + cell.gate_count <= @gates.size <= 1 << 30
    and cell.stop_count >= 2 * Int(cell.is_hub)
}

pub spec fn Index.stops_at(self, node: u32) -> [Stop] {
  cell = @cell_at(node)
  end = cell.first_stop + cell.stop_count
  if end <= @stops.size { @stops[cell.first_stop..end] } else { [] }
}

spec fn Index.gates_at(self, node: u32) -> [Point<L>] {
  cell = @cell_at(node)
  end = cell.first_gate + cell.gate_count
  if end <= @gates.size { @gates[cell.first_gate..end] } else { [] }
}

spec fn to_gate<L: Length>(gates: [Point<L>], gate: Int, point: Point<L>) -> Int {
  if 0 < gate <= gates.size { gates[gate - 1].gap(point) } else { point.address.at_level(0) }
}

// The position of the center of a node's cell.
pub spec fn Index.center_of(self, node: u32) -> u32 { @center(@cell_of(node)) }

pub spec fn Index.center(self, cell: Int) -> u32 { @plans.get(cell)?.center else 0 }

// The positions of the centers of the pieces that a node is in, from the first down to its cell's.
pub spec fn Index.split_points(self, node: u32) -> [u32] {
  plan = @plans.get(@cell_of(node)) else return []
  plan.above.map(upper => upper.center) + [plan.center]
}

pub spec fn Index.to_center(self, node: u32, stop: Stop) -> Int {
  @tree.distance(@tree.position(node), stop.center)
}

pub spec fn Index.is_on(self, node: u32, side: Int) -> Bool {
  any stop in @stops_at(node) { stop.side == side }
}

// Whether a node is on the opposite side of a stop's center.
pub spec fn Index.faces(self, stop: Stop, node: u32) -> Bool {
  any other in @stops_at(node) {
    other.side == opposite(stop.side) and other.center == stop.center
  }
}
