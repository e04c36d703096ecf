// Compares every answer with the plain version's, on trees that are too large for a full walk.

import centroid { Edge, Marks, Nearest, Tree, TreeError }
import random
import ./plain/plain
import ./shapes { Shape }
import ./trees { Lengths, Sample, edge }

// Marks about as many nodes as it has steps, and then unmarks most of those.
fn compare(sample: Sample, step_count: Size, seed: Int) {
  (tree, model) = (sample.tree(), plain.Tree.new(sample.node_count, sample.edges))
  expect tree.level_count() == model.level_count()

  var marks = Marks.new(tree), model_marks = plain.Marks.new(model), rng = random.new(seed)
  for step in 0..2 * step_count {
    (node, from) = (rng.below(sample.node_count), rng.below(sample.node_count))
    if step < step_count or rng.chance(0.1) {
      expect marks.mark(node) == model_marks.mark(node)
    } else {
      target = model_marks.nearest(node)?.node else node
      expect marks.unmark(target) == model_marks.unmark(target)
    }

    span = model.distance(from, node)
    nearest = model_marks.nearest(from)
    expect tree.distance(from, node) == span and marks.nearest(from) == nearest
    for radius in [span - 1, span, nearest?.distance else 0] {
      expect marks.count_within(from, radius) == model_marks.count_within(from, radius)
    }

    // The plain list tries every node, so it's asked less often.
    if step % 20 == 0 {
      (radius, most, place) =
        (model.distance(from, 0), rng.below(40), Nearest { node, distance: span })
      for after in [none, place] {
        expect marks.list_within(from, radius, most, after)
          == model_marks.list_within(from, radius, most, after)

        // These are long enough to take several batches.
        expect marks.list_within(from, radius, 7 * most, after, keep_ties: true)
          == model_marks.list_within(from, radius, 7 * most, after, keep_ties: true)
      }
    }
  }

  for size in [2, 3, 30, step_count] {
    chosen = List.filled_by(size, _ => rng.below(sample.node_count))
    expect tree.skeleton(chosen) == model.skeleton(chosen)
  }
}

test "answers match the plain version's" (shape: Shape, lengths: Lengths, seed: Int) {
  compare(Sample.new(shape, lengths, 1 + seed.floor_mod(700), seed), 100, seed)
}

test "answers match the plain version's on a larger tree of each shape" {
  set_time_limit(120s)
  compare(Sample.new(each(Shape.all), each(Lengths.small, :varied, :huge), 3000, 3), 1500, 4)
}

fn refusal(build: fn() -> Size fails TreeError) -> TreeError? {
  _ = build() catch e { return e }
  none
}

test "a damaged tree is refused for the plain version's reason" (shape: Shape, seed: Int) {
  var rng = random.new(seed)
  node_count = rng.between(2, 300)
  var edges: List<Edge> = Sample.new(shape, :huge, node_count, seed).edges
  for _ in 0..rng.between(1, 3) {
    at = rng.below(edges.size)
    match rng.below(6) {
      0 => edges.push(edge(rng.below(node_count), rng.below(node_count), 1))
      1 => edges[at].length = if rng.chance(0.2) { -1 } else { rng.below(Int.max_value()) }
      2 => edges[at].from = rng.between(-1, node_count + 9)
      else => edges[at].to = rng.below(node_count)
    }
  }

  expect refusal(() => Tree.new(node_count, edges).node_count())
    == refusal(() => plain.Tree.new(node_count, edges).node_count())
}
