// Why the rows that the index keeps give every distance.

part of index

// Whether a row has these points, and these stops for its plan's routes.
spec fn Row.follows(self, tree: Outline, plan: CellPlan) -> Bool {
  opaque
  @is_hub == plan.is_hub
    and @points.size == plan.members.size
    and @stops.size == plan.routes.size
    and @gates.size <= min(@points.size, max_gates - 1)
    and (every gate in @gates { is_among(@points, gate) })
    and plan.level + Int(tree.size() > 1) <= @level_count <= log2(tree.size())
    and (every i, member in plan.members {
      tree.has(member.at) and @points[i].node == tree.node(member.at)
    })
    and (every a in @points {
      every b in @points { agree(tree, plan.center, a, b) }
    })
    and every i, stop in @stops {
      is_stop(tree, @points, @gates, plan.routes[i], stop) and is_clear(@stops, i)
    }
}

spec fn is_clear(stops: [Stop], i: Int) -> Bool {
  0 <= i < stops.size and every j in 0..i + 1 { stops[i].clearance <= stops[j].beyond }
}

spec fn is_stop<L: Length>(
  tree: Outline,
  points: [Point<L>],
  gates: [Point<L>],
  route: Route,
  stop: Stop,
) -> Bool {
  stop.side == route.side
    and stop.center == route.center
    and stop.gate <= gates.size
    and stop.beyond >= 0
    and every point in points {
      0
        <= to_gate(gates, stop.gate, point)
        == tree.distance(tree.position(point.node), route.center) - stop.beyond
    }
}

// Whether the gates are different points of the cell, each of which is some level's gate.
spec fn are_gates<L: Length>(
  tree: Outline,
  plan: CellPlan,
  points: [Point<L>],
  gates: [Point<L>],
) -> Bool {
  gates.all_distinct(gate => gate.node) and every gate in gates {
    is_among(points, gate) and any upper in plan.above { tree.node(upper.gate) == gate.node }
  }
}

spec fn is_among<L: Length>(points: [Point<L>], point: Point<L>) -> Bool {
  any each in points { identical(each, point) }
}

proof fn gates_are_few<L: Length>(
  tree: Outline,
  plan: CellPlan,
  points: [Point<L>],
  gates: [Point<L>],
) {
  require plan.is_sound(tree), are_gates(tree, plan, points, gates)
  claim gates.size <= min(points.size, max_gates - 1)

  halving.log2_is_a_logarithm(tree.size(), plan.level)
  pigeonhole(gates, gate => gate.node, plan.above.map(upper => tree.node(upper.gate)))
  pigeonhole(gates, gate => gate.node, points.map(point => point.node))
}

// Whether a cell's ranges of the stops and the gates hold this row's.
spec fn stores<L: Length>(stops: [Stop], gates: [Point<L>], cell: Cell, row: Row<L>) -> Bool {
  cell.first_stop + cell.stop_count <= stops.size
    and cell.first_gate + cell.gate_count <= gates.size
    and identical(stops[cell.first_stop..cell.first_stop + cell.stop_count], row.stops)
    and identical(gates[cell.first_gate..cell.first_gate + cell.gate_count], row.gates)
    and cell.is_hub == row.is_hub
}

spec fn Index.is_labeled_from(self, cell: u32, points: [Point<L>], node: Int) -> Bool {
  @labels.get(node) is some(label) and label.cell == cell and any point in points {
    point.node == node and identical(point.address, label.address)
  }
}

spec fn Index.is_labeled(self, node: u32) -> Bool {
  node < @labels.size
    and @cell_of(node) < @rows.size
    and is_among(@rows[@cell_of(node)].points, @point(node))
}

// Whether the first few plans have had their rows added.
spec fn Index.has_rows(self, count: Int) -> Bool {
  plans.divides(@tree, @plans, @side_count)
    and @tree.is_within(Int.max_value())
    and @labels.size == @tree.size()
    and @cells.size == @rows.size == count
    and count <= @plans.size
    and @gates.size <= plans.member_count(@plans[..count])
    and @level_count <= log2(@tree.size())
    and (every i, row in @rows {
      row.follows(@tree, @plans[i])
        and stores(@stops, @gates, @cells[i], row)
        and row.level_count <= @level_count
    })
    and every row in @rows {
      every point in row.points { @is_labeled(point.node) }
    }
}

spec fn are_next<L: Length>(tree: Outline, cells: [CellPlan], first: Int, rows: [Row<L>]) -> Bool {
  0 <= first <= first + rows.size <= cells.size
    and every i, row in rows { row.follows(tree, cells[first + i]) }
}

proof fn a_cell_fits(tree: Outline, cells: [CellPlan], side_count: Int, i: Int) {
  require plans.divides(tree, cells, side_count), 0 <= i < cells.size
  claim i < plans.member_count(cells[..i + 1]) <= tree.size()
  claim cells[i].routes.size <= 2 * log2(tree.size()) + cells[i].level + 2 <= u8.max_value()

  halving.log2_is_a_logarithm(tree.size(), log2(tree.size()))
  halving.thirds_take_twice_as_long(tree.size())
}

proof fn all_are_labeled<L: Length>(index: Index<L>) {
  require index.has_rows(index.plans.size)
  claim index.is_sound()

  prove every node in 0..index.tree.size() { index.is_labeled(u32(node)) } by {
    at = index.tree.position(node)
    i = index.plans.find_where(plan => holds(plan.members, at)) else 0
    prove index.rows[i].follows(index.tree, index.plans[i])
  }
}

pub proof fn has_sizes<L: Length>(index: Index<L>) {
  require index.is_sound()
  claim index.node_count() == index.tree.size() and index.tree.is_within(Int.max_value())
  claim index.side_count % 2 == 0 and index.side_count <= 1 << 31
}

proof fn has_a_row<L: Length>(index: Index<L>, node: u32) {
  require index.is_sound(), index.tree.has(node)

  spec number = index.cell_of(node)
  claim number < index.rows.size
    and index.rows.size == index.plans.size == index.cells.size
    and node < index.labels.size
  claim if number < min(index.rows.size, min(index.plans.size, index.cells.size)) {
    (row, plan) = (index.rows[number], index.plans[number])
    row.follows(index.tree, plan)
      and plan.is_sound(index.tree)
      and stores(index.stops, index.gates, index.cells[number], row)
      and is_among(row.points, index.point(node))
      and holds(plan.members, index.tree.position(node))
      and row.level_count <= index.level_count
      and every route in plan.routes { route.side < index.side_count }
  }
}

// A node's stops are its plan's routes.
proof fn has_routes<L: Length>(index: Index<L>, node: u32) {
  require index.is_sound(), index.tree.has(node)
  claim index.plans.get(index.cell_of(node)) is some(plan)
    and plan.has_sides_in_order()
    and holds(plan.members, index.tree.position(node))
    and plan.is_hub == index.cell_at(node).is_hub
    and plan.routes.size == index.stops_at(node).size
    and every i in 0..plan.routes.size {
      index.stops_at(node)[i].side == plan.routes[i].side
        and index.stops_at(node)[i].center == plan.routes[i].center
    }

  has_a_row(index, node)
}

pub proof fn describes<L: Length>(index: Index<L>, node: u32) {
  require index.is_sound(), index.tree.has(node)

  spec (stops, gates, point) = (index.stops_at(node), index.gates_at(node), index.point(node))
  claim index.has_cell(node)
  claim every i, stop in stops {
    stop.side < index.side_count
      and stop.gate <= gates.size
      and index.tree.has(stop.center)
      and index.to_center(node, stop) <= Int.max_value()
      and to_gate(gates, stop.gate, point) + stop.beyond == index.to_center(node, stop)
      and every j in 0..i + 1 { stop.clearance <= stops[j].beyond }
  }

  claim every gate in 0..gates.size + 1 { 0 <= to_gate(gates, gate, point) <= Int.max_value() }
  claim stops.all_distinct(stop => stop.side)

  has_a_row(index, node)
  has_routes(index, node)
  row = index.rows[index.cell_of(node)]
  prove every other in row.points {
    agree(index.tree, index.center_of(node), other, point) and index.tree.has(other.node)
  }
}

pub proof fn neighbors_agree<L: Length>(index: Index<L>, a: u32, b: u32) {
  require index.is_sound(),
    index.tree.has(a),
    index.tree.has(b),
    index.cell_of(a) == index.cell_of(b)
  claim agree(index.tree, index.center_of(a), index.point(a), index.point(b))
    and index.tree.has(index.center_of(a))
}

// A cell is only opposite itself at a hub's echoing stops.
pub proof fn faces_itself<L: Length>(index: Index<L>, node: u32, i: Int) {
  spec stops = index.stops_at(node)

  require index.is_sound(), index.tree.has(node), 0 <= i < stops.size

  claim if index.is_echo_stop(node, i) {
    stops[i].center == index.center_of(node) and index.faces(stops[i], node)
  } else {
    not index.is_on(node, opposite(stops[i].side))
  }

  has_routes(index, node)
}

// Which of a node's stops faces a node in another cell.
pub spec fn Index.crossing(self, a: u32, b: u32) -> Int {
  opaque
  fork = @fork(a, b)
  near = @plans.get(@cell_of(a)) else return 0
  fork + Int(near.is_hub_at(fork) and @stops_at(a).get(fork)?.side == @stops_at(b).get(fork)?.side)
}

// Where their rows fork.
spec fn Index.fork(self, a: u32, b: u32) -> Int {
  opaque
  near = @plans.get(@cell_of(a)) else return 0
  far = @plans.get(@cell_of(b)) else return 0
  plans.fork_of(@tree, near, far)
}

proof fn rows_fork<L: Length>(index: Index<L>, a: u32, b: u32) {
  require index.is_sound(),
    index.tree.has(a),
    index.tree.has(b),
    index.cell_of(a) != index.cell_of(b)
  claim index.plans.get(index.cell_of(a)) is some(near)
    and index.plans.get(index.cell_of(b)) is some(far)
    and near.routes.get(index.fork(a, b)) is some(route)
    and plans.fork_at(near, far, index.fork(a, b), route.center)
    and index.tree.passes(index.tree.position(a), route.center, index.tree.position(b))

  has_a_row(index, a)
  has_a_row(index, b)
  (near, far) = (index.plans[index.cell_of(a)], index.plans[index.cell_of(b)])
  plans.apart_cells_fork(index.tree, near, far)
}

proof fn stops_fork<L: Length>(index: Index<L>, a: u32, b: u32) {
  require index.is_sound(),
    index.tree.has(a),
    index.tree.has(b),
    index.cell_of(a) != index.cell_of(b)

  spec (near, far, fork) = (index.stops_at(a), index.stops_at(b), index.fork(a, b))
  spec last =
    min(near.size - Int(index.cell_at(a).is_hub), far.size - Int(index.cell_at(b).is_hub)) - 1
  claim 0 <= fork <= last
    and (every i in 0..fork { near[i].side == far[i].side })
    and (fork == last or near[fork].side != far[fork].side)
    and index.tree.walk(a, b) == index.to_center(a, near[fork]) + index.to_center(b, far[fork])

  has_routes(index, a)
  has_routes(index, b)
  rows_fork(index, a, b)
}

// Of a node's stops, just one faces a node in another cell, and it's on the path between them.
pub proof fn crosses_once<L: Length>(index: Index<L>, a: u32, b: u32) {
  require index.is_sound(),
    index.tree.has(a),
    index.tree.has(b),
    index.cell_of(a) != index.cell_of(b)

  spec (stops, crossing) = (index.stops_at(a), index.crossing(a, b))
  claim stops.get(crossing) is some(stop)
    and index.faces(stop, b)
    and index.tree.walk(a, b) == index.to_center(a, stop) + index.to_center(b, stop)
  claim every i, stop in stops { i == crossing or not index.is_on(b, opposite(stop.side)) }

  has_routes(index, a)
  has_routes(index, b)
  rows_fork(index, a, b)
  (near, far) = (index.plans[index.cell_of(a)], index.plans[index.cell_of(b)])
  fork = index.fork(a, b)
  plans.only_the_fork_is_opposite(near, far, fork, near.routes[fork].center)
}

// A node has few stops, and their centers are among its split points.
pub proof fn has_few_stops<L: Length>(index: Index<L>, node: u32) {
  require index.is_sound(), index.tree.has(node)
  claim index.split_points(node).size <= max(index.level_count, 1)
  claim every stop in index.stops_at(node) { index.split_points(node).has(stop.center) }
  claim index.stops_at(node).size <= 3 * log2(index.tree.size()) + 2

  has_a_row(index, node)
  a_cell_fits(index.tree, index.plans, index.side_count, index.cell_of(node))
  plan = index.plans[index.cell_of(node)]
  prove every route in plan.routes { plans.is_from(plan.above, plan.center, route) }
}

// No more different nodes are in the same cell as one than a cell has room for.
pub proof fn cells_are_small<L: Length>(index: Index<L>, node: u32, points: [Point<L>]) {
  require index.is_sound(), index.tree.has(node), points.all_distinct(point => point.node)
  require every point in points {
    index.tree.has(point.node) and index.cell_of(point.node) == index.cell_of(node)
  }

  claim points.size <= max_cell_size

  row = index.rows[index.cell_of(node)]
  pigeonhole(points, point => point.node, row.points.map(point => point.node))
}
