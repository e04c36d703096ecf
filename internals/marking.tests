import random
import /tests/plain/plain
import /tests/shapes { Shape }
import /tests/trees { Lengths, Sample }
import ./cell_sizes { BranchLimit, max_branch_size }

// Marks most of the nodes, and then unmarks most of them.
fn compare<L: Length, K: Packed>(sample: Sample, limit: BranchLimit, seed: Int) {
  (tree, whole) = rooted.hang(sample.node_count, sample.edges)
  var marks = Marking<L, K>.new(tree, Frozen.of(Index<L>.new(tree, whole, limit)))
  var model = plain.Marks.new(plain.Tree.new(sample.node_count, sample.edges))
  var rng = random.new(seed)
  for step in 0..3 * sample.node_count {
    (node, from) = (rng.below(sample.node_count), rng.below(sample.node_count))
    if rng.chance(if step < sample.node_count { 0.9 } else { 0.1 }) {
      expect marks.mark(node) == model.mark(node)
    } else {
      expect marks.unmark(node) == model.unmark(node)
    }

    nearest = model.nearest(from)
    expect marks.nearest(from) == nearest
    span = model.tree.distance(from, node)
    for radius in [span - 1, span, nearest?.distance else 0] {
      expect marks.count_within(from, radius) == model.count_within(from, radius)
    }

    // The plain list tries every node, so it's asked less often.
    if step % 10 == 0 {
      for after in [none, Nearest { node, distance: span }] {
        expect marks.list_within(from, Int.max_value(), step, after)
          == model.list_within(from, Int.max_value(), step, after)
      }
    }
  }
}

fn compare_at_its_width(
  shape: Shape,
  lengths: Lengths,
  node_count: Size,
  limit: BranchLimit,
  seed: Int,
) {
  sample = Sample.new(shape, lengths, node_count, seed)
  if lengths is :huge {
    compare<Int, i128>(sample, limit, seed)
  } else {
    compare<u32, Int>(sample, limit, seed)
  }
}

test "answers don't depend on the size of a cell" (shape: Shape, lengths: Lengths, seed: Int) {
  compare_at_its_width(shape, lengths, 1 + seed.floor_mod(150), each(1, 20, max_branch_size), seed)
}

test "answers are right in full cells that are crowded with marks" {
  compare_at_its_width(each(Shape.all), each(Lengths.all), 600, max_branch_size, 1)
}
