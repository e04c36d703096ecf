// The index, which has each node's distance to the center of each of its levels.
//
// Inside a cell, those are in the node's address. For the upper levels, the whole cell shares one
// row of *stops*, since the way to any of those centers leaves the cell by one of a few *gates*.

import parallel
import ./addresses { Address, Length, Point, Survey }
import ./rooted { Rooted }
import ./splitting { BranchLimit, CellPlan, Plan }
import ./values { NoSuchNode }

// A side that a cell is on, and the distance from one of its gates to that side's center.
pub data Stop { beyond: Int, side: u32, gate: u8 }

// Gate 0 is the cell's center. Each of the others is a point next to the center of an upper level.
const max_gates = 32

pub type Cell<L: Length> {
  // These go from the first center down.
  pub readonly stops: List<Stop>,
  gates: List<Point<L>>,
  // Whether the last two stops are opposite sides, as a hub's are.
  pub readonly is_on_both_sides: Bool,
}

// A point's distance to each of its cell's gates.
pub type Reach { to_gates: [Int; max_gates] }

pub inline fn Cell.reach(self, point: Point<L>) -> Reach {
  var to_gates = [0; max_gates]
  to_gates[0] = point.distance_to_center()
  for i, gate in @gates { to_gates[i + 1] = point.distance(gate) }
  Reach { to_gates }
}

pub inline fn Reach.distance(self, stop: Stop) -> Int { @to_gates[stop.gate] + stop.beyond }

data Label<L: Length> { cell: u32, address: Address<L> }

pub type Index<L: Length> {
  // This is indexed by node.
  labels: List<Label<L>>,
  pub readonly cells: List<Cell<L>>,
  pub readonly side_count: Size,
  pub readonly level_count: Size,
}

pub fn Index.new(tree: Rooted, take weights: List<u32>, limit: BranchLimit) -> Index<L> {
  plan = Plan.new(tree, weights, limit)
  blank = Label { cell: 0, address: Point<L>.blank().address }
  var labels = List.filled(tree.nodes.size, blank), cells = List<Cell<L>>(), level_count: Size = 0

  // A batch is small enough to stay in the cache until its points have been put in their places.
  for batch in plan.cells.chunks(128) {
    surveyed = parallel.map(batch, cell => {
      survey = Survey<L>.new(tree, plan.members, cell)
      (Cell<L>.new(tree, cell, survey), survey.points, cell.level + survey.level_count)
    })

    for (cell, points, levels) in take surveyed {
      for point in points {
        labels[point.node] = Label { cell: u32(cells.size), address: point.address }
      }

      cells.push(cell)
      level_count = max(level_count, levels)
    }
  }

  Index { labels, cells, side_count: plan.side_count, level_count }
}

simd fn Cell.new(tree: Rooted, plan: CellPlan, survey: Survey<L>) -> Cell<L> {
  var gates = List<Point<L>>(), positions = List<u32>()
  stops = plan.routes.map(route => {
    var gate: Size = 0, from = plan.center
    if route.gate != plan.center and survey.positions.find(route.gate) is some(found) {
      if not positions.has(route.gate) {
        positions.push(route.gate)
        gates.push(survey.points[found])
      }

      (gate, from) = (1 + (positions.find(route.gate) else panic("it was just added")), route.gate)
    }

    Stop { beyond: tree.distance(from, route.center), side: route.side, gate: u8(gate) }
  })

  Cell { stops, gates, is_on_both_sides: plan.is_on_both_sides }
}

// The number of a node's cell, and its point there.
pub inline fn Index.locate(self, node: Int) -> (u32, Point<L>) fails NoSuchNode {
  label = @labels.get(node) else fail NoSuchNode { node }
  (label.cell, Point { node: u32(node), address: label.address })
}

pub spec fn Index.places(self, cell: Int, point: Point<L>) -> Bool {
  @labels.get(point.node) is some(label)
    and label.cell == cell
    and identical(label.address, point.address)
}

pub simd fn Index.distance(self, from: Int, to: Int) -> Int fails NoSuchNode {
  ((from_cell, from_point), (to_cell, to_point)) = (@locate(from), @locate(to))
  if from_cell == to_cell { return from_point.distance(to_point) }

  // The two rows agree until they reach opposite sides, or the center of a hub.
  (a, b) = (@cells[from_cell], @cells[to_cell])
  last = min(a.stops.size - Int(a.is_on_both_sides), b.stops.size - Int(b.is_on_both_sides)) - 1
  var i = 0
  while i < last and a.stops[i].side == b.stops[i].side { i += 1 }
  a.reach(from_point).distance(a.stops[i]) + b.reach(to_point).distance(b.stops[i])
}
