import centroid { Marks, Nearest, NoSuchNode, Tree }
import parallel
import random
import ./shapes { Shape }
import ./trees { Lengths, Sample, edge }
import ./walks { check_queries, in_order, walk }

// 0 -5- 1 -7- 2, with 3 hanging from 1 by 2.
fn fork() -> Tree { Tree.new(4, [edge(0, 1, 5), edge(1, 2, 7), edge(3, 1, 2)]) }

test "the nearest mark follows the marks as they change" {
  var marks = Marks.new(fork())
  expect marks.nearest(0) is none
  marks.mark(2)
  marks.mark(3)
  expect marks.nearest(0) == Nearest { node: 3, distance: 7 }
  expect marks.nearest(2) == Nearest { node: 2, distance: 0 }
  marks.unmark(3)
  expect marks.nearest(0) == Nearest { node: 2, distance: 12 }
  marks.unmark(2)
  expect marks.nearest(0) is none
}

test "a tie goes to the lowest number, whichever was marked first" {
  var marks = Marks.new(Tree.new(3, [edge(2, 1, 4), edge(1, 0, 4)]))
  for node in each([0, 2], [2, 0]) { marks.mark(node) }
  expect marks.nearest(1) == Nearest { node: 0, distance: 4 }
}

test "a marked node loses a tie to an earlier one at no distance" {
  var marks = Marks.new(Tree.new(2, [edge(0, 1, 0)]))
  marks.mark(1)
  marks.mark(0)
  expect marks.nearest(1) == Nearest { node: 0, distance: 0 }
}

test "a count includes the node's own mark, and those at exactly the radius" {
  var marks = Marks.new(fork())
  expect marks.count_within(0, 99) == 0
  for node in [0, 2, 3] { marks.mark(node) }
  counts = [Int.min_value(), -1, 0, 6, 7, 11, 12, Int.max_value()].map(
    radius => marks.count_within(0, radius)
  )
  expect counts == [0, 0, 1, 1, 2, 2, 3, 3]
}

test "marking twice is marking once" {
  var marks = Marks.new(fork())
  expect marks.mark(1) and not marks.mark(1)
  expect marks.count_within(0, 99) == 1
  expect marks.unmark(1) and not marks.unmark(1)
  expect not marks.has(1) and marks.nearest(1) is none
}

test "a number that isn't a node is refused, and changes nothing" {
  node = each(-1, 4, Int.min_value(), Int.max_value())
  var marks = Marks.new(fork())
  marks.mark(2)
  expect marks.mark(node) fails NoSuchNode { node }
  expect marks.unmark(node) fails NoSuchNode { node }
  expect marks.has(node) fails NoSuchNode { node }
  expect marks.nearest(node) fails NoSuchNode { node }
  expect marks.count_within(node, each(-1, 5)) fails NoSuchNode { node }
  expect marks.nearest(0) == Nearest { node: 2, distance: 12 }
}

test "two sets of marks on one tree don't affect each other" {
  tree = fork()
  var crews = Marks.new(tree), faults = Marks.new(tree)
  crews.mark(0)
  faults.mark(2)
  expect crews.nearest(1)?.node == 0 and faults.nearest(1)?.node == 2
}

test "a detour that's longer than any Int isn't mistaken for the answer" {
  most = Int.max_value()
  edges = [edge(0, 1, 0), edge(0, 2, 0), edge(0, 3, most), edge(3, 4, 0)]
  var marks = Marks.new(Tree.new(5, edges))
  marks.mark(4)
  expect marks.nearest(3) == Nearest { node: 4, distance: 0 }
  expect marks.nearest(1) == Nearest { node: 4, distance: most }
  expect marks.count_within(3, most) == 1 and marks.count_within(1, most - 1) == 0
}

// Asks from a node, with the distances of a few marks as the radii.
fn check_from(sample: Sample, marks: Marks, marked: Set<Int>, from: Int) {
  expect marks.has(from) == marked.has(from)
  (distances, nodes) = (walk(sample.edges, from), marked.keys())
  limits = nodes.first_items(6).map(node => distances[node])
  check_queries(marks, from, in_order(distances, nodes), limits)
}

// Marks and unmarks at random, mostly marking at first and mostly unmarking later.
fn check_changes(sample: Sample, step_count: Size, seed: Int) {
  var marks = Marks.new(sample.tree()), marked = Set<Int>(), rng = random.new(seed)
  for step in 0..step_count {
    node = rng.below(sample.node_count)
    if rng.below(step_count) >= step {
      expect marks.mark(node) == marked.add(node)
    } else {
      // Taking away a nearest mark makes the index look for the next one.
      target = if rng.chance(0.7) { marks.nearest(node)?.node else node } else { node }
      expect marks.unmark(target) == marked.swap_remove(target)
    }

    check_from(sample, marks, marked, rng.below(sample.node_count))
  }
}

test "answers match a full walk as the marks change" (shape: Shape, lengths: Lengths, seed: Int) {
  check_changes(Sample.new(shape, lengths, 1 + seed.floor_mod(40), seed), 60, seed)
}

test "answers match a full walk on larger trees of each shape" {
  check_changes(Sample.new(each(Shape.all), each(Lengths.all), 300, 1), 80, 2)
}

test "answers match a full walk for every set of marks on small trees" {
  lengths = each(Lengths.zero, Lengths.small)
  for shape in Shape.all {
    for node_count in 1..=6 {
      sample = Sample.new(shape, lengths, node_count, node_count)
      var marks = Marks.new(sample.tree()), marked = Set<Int>()

      // A Gray code reaches every set by changing one mark at a time.
      for step in 1..1 << node_count {
        node = step.trailing_zeros()
        if marked.add(node) {
          marks.mark(node)
        } else {
          _ = marked.swap_remove(node)
          marks.unmark(node)
        }

        for from in 0..node_count { check_from(sample, marks, marked, from) }
      }
    }
  }
}

test "several cores can share a tree, each with its own copy of some marks" {
  sample = Sample.new(:bushy, each(Lengths.small, :huge), 600, 1)
  distances = walk(sample.edges, 0)
  var original = Marks.new(sample.tree())
  for node in 0..600 by 2 { original.mark(node) }

  // Copy k swaps the marks of the nodes that are k more than a multiple of 8.
  counts = parallel.filled_by(8, k => {
    var own = copy original
    for node in k..600 by 8 {
      if not own.mark(node) { own.unmark(node) }
    }

    own.count_within(0, distances[1])
  })

  near = distances.keys().filter(node => distances[node] <= distances[1])
  for k, count in counts {
    expect count == near.count(node => (node % 2 == 0) != (node % 8 == k))
  }

  expect original.count_within(0, distances[1]) == near.count(node => node % 2 == 0)
}
