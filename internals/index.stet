// The index, which has each node's distance to the center of each of its levels.
//
// Inside a cell, those are in the node's address. For the upper levels, the whole cell shares one
// row of *stops*, since the way to any of those centers leaves the cell by one of a few *gates*.

import parallel
import ./addresses { Address, Length, Point, Survey }
import ./pieces { Member }
import ./rooted { Rooted }
import ./plans { CellPlan }
import ./splitting { BranchLimit, Plan }
import ./values { NoSuchNode }

// Gate 0 is the cell's center. Each of the others is a point next to the center of an upper level.
const max_gates = 32

type Gate = u8 where it < max_gates

// A side that a cell is on.
pub data Stop {
  // The distance from the gate to the side's center.
  beyond: Int,
  side: u32,
  // The least `beyond` of this stop and those above it, or else as much of it as fits.
  clearance: u32,
  gate: Gate,
}

// A cell's ranges of the index's stops and gates.
pub data Cell {
  first_stop: Size,
  first_gate: u32,
  stop_count: u8,
  gate_count: Gate,
  // Whether the last two stops are opposite sides, as a hub's are.
  is_on_both_sides: Bool,
}

// A node's distance to each of its cell's gates, and the least of those.
pub type Reach { to_gates: [Int; max_gates], pub readonly least: Int }

pub inline fn Reach.distance(self, stop: Stop) -> Int { @to_gates[stop.gate] + stop.beyond }

pub data Label<L: Length> { cell: u32, address: Address<L> }

pub type Index<L: Length> {
  // This is indexed by node.
  labels: List<Label<L>>,
  pub readonly cells: List<Cell>,
  stops: List<Stop>,
  gates: List<Point<L>>,
  pub readonly side_count: Size,
  pub readonly level_count: Size,
}

// This many cells' points stay in the cache until they've been put in their places.
const batch_size = 64

pub fn Index.new(tree: Rooted, take whole: List<Member>, limit: BranchLimit) -> Index<L> {
  plan = Plan.new(tree, whole, limit)
  blank = Label { cell: 0, address: Point<L>.blank().address }
  var index = Index {
    labels: List.filled(tree.nodes.size, blank),
    cells: [],
    stops: [],
    gates: [],
    side_count: plan.side_count,
    level_count: 0,
  }

  // Only one core can write the labels, so the others survey the next batch meanwhile.
  var rows = List<Row<L>>()
  for batch in plan.cells.chunks(batch_size) {
    (_, next) = parallel.both_complete(
      () => index.add_all(rows),
      () => parallel.map(batch, cell => Row<L>.new(tree, plan.members, cell)),
    )
    rows = next
  }

  index.add_all(rows)
  index
}

// All that the index keeps about one cell.
data Row<L: Length> {
  points: List<Point<L>>,
  stops: List<Stop>,
  gates: List<Point<L>>,
  is_on_both_sides: Bool,
  level_count: Size,
}

fn Index.add_all(edit self, rows: [Row<L>]) {
  for row in rows { @add(row) }
}

fn Index.add(edit self, row: Row<L>) {
  cell = u32(@cells.size)
  for i, point in row.points {
    if row.points.get(i + 16) is some(later) { @labels.prefetch(later.node) }
    @labels[point.node] = Label { cell, address: point.address }
  }

  @cells.push(Cell {
    first_stop: @stops.size,
    first_gate: u32(@gates.size),
    stop_count: u8(row.stops.size),
    gate_count: u8(row.gates.size),
    is_on_both_sides: row.is_on_both_sides,
  })

  @stops.extend(row.stops)
  @gates.extend(row.gates)
  @level_count = max(@level_count, row.level_count)
}

simd fn Row.new(tree: Rooted, members: [Member], plan: CellPlan) -> Row<L> {
  survey = Survey<L>.new(tree, members, plan)
  var gates = List<Point<L>>(), clearance = u32.max_value()
  stops = plan.routes.map(route => {
    var gate: Size = 0, from = plan.center
    if route.gate != plan.center and survey.positions.find(route.gate) is some(found) {
      point = survey.points[found]
      number = gates.find_where(each => each.node == point.node) else gates.size
      if number == gates.size { gates.push(point) }
      (gate, from) = (number + 1, route.gate)
    }

    beyond = tree.distance(from, route.center)
    clearance = u32(min(Int(clearance), beyond))
    Stop { beyond, side: route.side, clearance, gate: u8(gate) }
  })

  level_count = plan.level + survey.level_count
  Row { points: survey.points, stops, gates, is_on_both_sides: plan.is_on_both_sides, level_count }
}

pub inline fn Index.label(self, node: Int) -> read Label<L> fails NoSuchNode {
  @labels.get(node) else fail NoSuchNode { node }
}

// Starts loading a cell's gates and its lowest stops.
pub inline fn Index.prefetch(self, number: u32) {
  cell = @cells[number]
  @gates.prefetch(cell.first_gate)
  @stops.prefetch(cell.first_stop + cell.stop_count - 1)
  @stops.prefetch(cell.first_stop + cell.stop_count - 4)
}

// These go from the first center down.
pub inline fn Index.stops_of(self, cell: Cell) -> [Stop] {
  @stops[cell.first_stop..][..cell.stop_count]
}

pub inline fn Index.reach(self, cell: Cell, node: u32, address: Address<L>) -> Reach {
  var reach = Reach { to_gates: [0; max_gates], least: address.distance_to_center() }
  reach.to_gates[0] = reach.least
  for i, gate in @gates[cell.first_gate..][..cell.gate_count] {
    reach.to_gates[i + 1] = gate.distance(node, address)
    reach.least = min(reach.least, reach.to_gates[i + 1])
  }

  reach
}

pub spec fn Index.places(self, cell: Int, point: Point<L>) -> Bool {
  @labels.get(point.node) is some(label)
    and label.cell == cell
    and identical(label.address, point.address)
}

pub simd fn Index.distance(self, from: Int, to: Int) -> Int fails NoSuchNode {
  (start, end) = (@label(from), @label(to))
  if start.cell == end.cell {
    return Point { node: u32(from), address: start.address }.distance(u32(to), end.address)
  }

  // The two rows agree until they reach opposite sides, or the center of a hub.
  (a, b) = (@cells[start.cell], @cells[end.cell])
  last = min(a.stop_count - u8(a.is_on_both_sides), b.stop_count - u8(b.is_on_both_sides)) - 1
  (a_stops, b_stops) = (@stops_of(a), @stops_of(b))
  var i = 0
  while i < last and a_stops[i].side == b_stops[i].side { i += 1 }
  @distance_to(a, u32(from), start.address, a_stops[i])
    + @distance_to(b, u32(to), end.address, b_stops[i])
}

// The distance from a node to one stop's center.
inline fn Index.distance_to(self, cell: Cell, node: u32, address: Address<L>, stop: Stop) -> Int {
  if stop.gate == 0 { return address.distance_to_center() + stop.beyond }
  @gates[cell.first_gate + stop.gate - 1].distance(node, address) + stop.beyond
}
