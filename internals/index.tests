import random
import /tests/plain/plain
import /tests/shapes { Shape }
import /tests/trees { Lengths, Sample, edge }
import ./cell_sizes { max_branch_size }

fn check_index<L: Length>(sample: Sample, limit: BranchLimit, seed: Int) {
  (tree, whole) = rooted.hang(sample.node_count, sample.edges)
  index = Index<L>.new(tree, whole, limit)
  model = plain.Tree.new(sample.node_count, sample.edges)
  expect index.level_count == model.level_count()

  var rng = random.new(seed)
  for from in 0..sample.node_count {
    for to in [from, rng.below(sample.node_count), tree.nodes[max(tree.position(from) - 1, 0)]] {
      expect index.distance(from, to) == model.distance(from, to)
    }
  }
}

test "levels and distances don't depend on the size of a cell" (
  shape: Shape,
  lengths: Lengths,
  seed: Int,
) {
  sample = Sample.new(shape, lengths, 1 + seed.floor_mod(600), seed)
  limit = each(1, 6, max_branch_size)
  if lengths is :huge {
    check_index<Int>(sample, limit, seed)
  } else {
    check_index<u32>(sample, limit, seed)
  }
}

test "a full cell has room for each of its levels and branches" {
  node_count = max_cell_size + each(-1, 0, 1)
  check_index<u32>(Sample.new(each(Shape.all), :varied, node_count, 1), max_branch_size, 1)

  // Legs of two nodes make as many numbered branches as there can be.
  legs = List.filled_by(max_cell_size - 1, i => edge(if i % 2 == 0 { 0 } else { i }, i + 1, i))
  check_index<u32>(Sample { node_count: max_cell_size, edges: legs }, max_branch_size, 1)
}

test "the longest edges that a u32 is trusted with fit in one" {
  longest = Int(u32.max_value() / max_branch_size)
  sample = Sample {
    node_count: max_cell_size,
    edges: List.filled_by(max_cell_size - 1, i => edge(i, i + 1, longest)),
  }

  expect addresses.fit_u32(rooted.hang(max_cell_size, sample.edges).0)
  expect not addresses.fit_u32(rooted.hang(2, [edge(0, 1, longest + 1)]).0)
  check_index<u32>(sample, max_branch_size, 1)
}
