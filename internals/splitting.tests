import /tests/shapes { Shape }
import /tests/trees { Sample }

fn plan_for(shape: Shape, node_count: Size, limit: BranchLimit, seed: Int) -> Plan {
  (tree, whole) = rooted.hang(node_count, Sample.new(shape, :one, node_count, seed).edges)
  Plan.new(tree, whole, limit)
}

test "each node is in one cell, and no cell is too large" (shape: Shape, seed: Int) {
  (node_count, limit) = (1 + seed.floor_mod(600), each(1, 3, max_branch_size))
  plan = plan_for(shape, node_count, limit, seed)
  var seen = List<u32>()
  for cell in plan.cells {
    positions = cell.runs.flat_map(run => plan.members[run.start..run.end].map(member => member.at))
    expect 1 <= positions.size <= 2 * limit + 1
    seen.append(positions)
  }

  expect seen.sorted() == List.filled_by(node_count, at => u32(at))
}

test "two cells are on opposite sides just once" (shape: Shape, seed: Int) {
  plan = plan_for(shape, 1 + seed.floor_mod(80), each(1, 3), seed)
  for i, cell in plan.cells {
    for j, other in plan.cells {
      crossings = cell.routes.count(a => other.routes.any(b => a.side == b.side ^ 1))
      expect crossings == if i != j { 1 } else if cell.is_hub { 2 } else { 0 }
    }
  }
}

test "a cell has one center for each level, and few sides whatever the shape" {
  node_count = 4096
  for cell in plan_for(each(Shape.all), node_count, each(1, max_branch_size), 5).cells {
    expect Set.of(cell.routes.map(route => route.center) + [cell.center]).size == cell.level + 1
    expect 2 << cell.level <= node_count and cell.routes.size <= 2 * 12
  }
}
