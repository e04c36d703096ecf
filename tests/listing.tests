import centroid { Marks, Nearest, NoSuchNode, Tree }
import parallel
import random
import ./shapes { Shape }
import ./trees { Lengths, Sample, edge }
import ./walks { in_order, walk }

const largest = Int.max_value()

fn at(node: Int, distance: Int) -> Nearest { Nearest { node, distance } }

// 5 -12- 0 -5- 1 -7- 2, with 3 hanging from 1 by 2, and 4 and 6 from 3 by 5 and 0. Only 1 is
// unmarked.
fn crews() -> Marks {
  edges = [
    edge(0, 1, 5),
    edge(1, 2, 7),
    edge(1, 3, 2),
    edge(3, 4, 5),
    edge(0, 5, 12),
    edge(3, 6, 0),
  ]
  var marks = Marks.new(Tree.new(7, edges))
  for node in [0, 2, 3, 4, 5, 6] { marks.mark(node) }
  marks
}

const all_from_0: List<Nearest> = [at(0, 0), at(3, 7), at(6, 7), at(2, 12), at(4, 12), at(5, 12)]

test "a list has the marks in range, nearest first, up to the most wanted" {
  marks = crews()
  expect marks.list_within(0, 12, 10) == all_from_0
  expect marks.list_within(0, largest, largest) == all_from_0
  expect marks.list_within(0, 11, 10) == all_from_0[..3]
  expect marks.list_within(0, 12, 4) == all_from_0[..4]
}

test "a tie goes by lowest number, even against the node that's asked about" {
  expect crews().list_within(6, 5, 10) == [at(3, 0), at(6, 0), at(4, 5)]
  expect crews().list_within(6, 0, 1) == [at(3, 0)]
}

test "the last entry of a page fetches the next, with the marks as they are then" {
  var marks = crews()
  expect marks.list_within(0, 12, 2) == [at(0, 0), at(3, 7)]
  expect marks.list_within(0, 12, 2, after: at(3, 7)) == [at(6, 7), at(2, 12)]
  expect marks.list_within(0, 12, 2, after: at(2, 12)) == [at(4, 12), at(5, 12)]
  expect marks.list_within(0, 12, 2, after: at(5, 12)).is_empty()
  marks.unmark(3)
  marks.unmark(6)
  marks.mark(1)
  expect marks.list_within(0, 12, 2, after: at(3, 7)) == [at(2, 12), at(4, 12)]
}

test "a place is any two whole numbers" {
  marks = crews()
  expect marks.list_within(0, 12, 9, after: at(largest, 7)) == all_from_0[3..]
  expect marks.list_within(0, 12, 9, after: at(-1, 7)) == all_from_0[1..]
  expect marks.list_within(0, 12, 9, after: at(0, -1)) == all_from_0
  expect marks.list_within(0, 12, 9, after: at(0, 13)).is_empty()

  node = each(Int.min_value(), -1, 7, 8, largest)
  expect marks.list_within(0, largest, 9, after: at(node, Int.min_value())) == all_from_0
  expect marks.list_within(0, largest, 9, after: at(node, 8)) == all_from_0[3..]
  expect marks.list_within(0, largest, 9, after: at(node, largest)).is_empty()
}

test "a list is empty if the radius is negative, nothing is wanted or nothing is marked" {
  marks = crews()
  expect marks.list_within(0, each(-1, Int.min_value()), 10).is_empty()
  expect marks.list_within(0, 12, each(0, -3, Int.min_value())).is_empty()
  expect Marks.new(marks.tree).list_within(0, 12, 10).is_empty()
}

test "a list from a number that isn't a node fails, even if it would be empty" {
  expect crews().list_within(7, -1, 0) fails NoSuchNode { node: 7 }
  expect crews().list_within(-1, 12, 10) fails NoSuchNode { node: -1 }
  expect Marks.new(Tree.new(0, [])).list_within(0, 12, 10) fails NoSuchNode { node: 0 }
}

test "a list reaches along the longest path that's accepted" {
  var marks = Marks.new(Tree.new(3, [edge(0, 1, largest - 1), edge(1, 2, 1)]))
  for node in 0..3 { marks.mark(node) }
  expect marks.list_within(0, largest, 5) == [at(0, 0), at(1, largest - 1), at(2, largest)]
  expect marks.list_within(0, largest, 5, after: at(1, largest - 1)) == [at(2, largest)]
  expect marks.list_within(0, largest, 5, after: at(each(2, largest), largest)).is_empty()
}

// Marks about this share of the nodes, and also returns those.
fn mark_some(sample: Sample, share: F64, edit rng: random.Rng) -> (Marks, List<Int>) {
  marked = List.filled_by(sample.node_count, node => node).filter(_ => rng.chance(share))
  var marks = Marks.new(sample.tree())
  for node in marked { marks.mark(node) }
  for node in 0..sample.node_count { expect marks.has(node) == marked.has(node) }
  (marks, marked)
}

// Joins pages of random sizes, until one is empty.
fn join_pages(
  marks: Marks,
  from: Int,
  radius: Int,
  keep_ties: Bool,
  edit rng: random.Rng,
) -> List<Nearest> {
  var joined = List<Nearest>()
  loop {
    page = marks.list_within(from, radius, rng.between(1, 12), joined.last(), keep_ties)
    if page.is_empty() { return joined }
    joined.extend(page)
    expect joined.size <= marks.tree.node_count()
  }
}

test "pages of any sizes join up into the whole list" (shape: Shape, lengths: Lengths, seed: Int) {
  var rng = random.new(seed)
  sample = Sample.new(shape, lengths, rng.between(1, 200), seed)
  (marks, marked) = mark_some(sample, rng.float(), edit rng)
  from = rng.below(sample.node_count)
  expected = in_order(walk(sample.edges, from), marked)
  for radius in [marks.tree.distance(from, 0), largest] {
    whole = marks.list_within(from, radius, largest)
    expect whole == expected.filter(entry => entry.distance <= radius)
    for keep_ties in [false, true] {
      expect join_pages(marks, from, radius, keep_ties, edit rng) == whole
    }

    expect whole.size == marks.count_within(from, radius)
    expect whole.is_empty() or whole[0] == marks.nearest(from)
  }
}

test "a page goes on from any place" (shape: Shape, lengths: Lengths, place: Nearest, most: Int) {
  var rng = random.new(most)
  sample = Sample.new(shape, lengths, rng.between(1, 60), most)
  (marks, marked) = mark_some(sample, 0.7, edit rng)
  whole = in_order(walk(sample.edges, 0), marked)

  // A generated distance is seldom a mark's, so each of those is tried too.
  for distance in [place.distance] + whole.map(entry => entry.distance) {
    rest = whole.filter(entry => (entry.distance, entry.node) > (distance, place.node))
    page = marks.list_within(0, largest, most, after: at(place.node, distance))
    expect page == rest.first_items(max(most, 0))
  }
}

test "several cores can list from one set of marks at once" {
  var rng = random.new(1)
  sample = Sample.new(:bushy, each(Lengths.small, :huge), 600, 1)
  (marks, marked) = mark_some(sample, 0.8, edit rng)
  lists = parallel.filled_by(8, from => {
    var own = random.new(from)
    [false, true].map(keep_ties => join_pages(marks, from, largest, keep_ties, edit own))
  })

  for from, both in lists {
    for list in both { expect list == in_order(walk(sample.edges, from), marked) }
  }
}

test "a tie that doesn't fit is held over, if that's asked for" {
  marks = crews()
  expect marks.list_within(0, 12, each(4, 5), keep_ties: true) == all_from_0[..3]
  expect marks.list_within(0, 12, 4, keep_ties: false) == all_from_0[..4]
}

test "a tie that fits stays on the page, even exactly" {
  marks = crews()
  expect marks.list_within(0, 12, 3, keep_ties: true) == all_from_0[..3]
  expect marks.list_within(0, 12, 6, keep_ties: true) == all_from_0
  expect marks.list_within(0, largest, largest, keep_ties: true) == all_from_0
}

test "only the marks after the place count toward a tie" {
  marks = crews()
  expect marks.list_within(0, 12, 4, at(6, 7), keep_ties: true) == all_from_0[3..]
  expect marks.list_within(0, 12, 4, at(3, 7), keep_ties: true) == all_from_0[2..]
  expect marks.list_within(0, 12, 3, at(3, 7), keep_ties: true) == [at(6, 7)]
}

test "a tie is of the marks as they are then" {
  var marks = crews()
  marks.unmark(5)
  expect marks.list_within(0, 12, 5, keep_ties: true) == all_from_0[..5]
  marks.mark(1)
  expect marks.list_within(0, 12, 3, keep_ties: true) == [at(0, 0), at(1, 5)]
}

test "keeping ties together leaves empty lists and failures as they are" {
  marks = crews()
  expect marks.list_within(0, -1, 4, keep_ties: true).is_empty()
  expect marks.list_within(0, 12, each(0, -1, -3, Int.min_value()), keep_ties: true).is_empty()
  expect Marks.new(marks.tree).list_within(0, 12, 4, keep_ties: true).is_empty()
  expect marks.list_within(7, -1, each(0, 4), keep_ties: true) fails NoSuchNode { node: 7 }
}

test "a tie that's too large for a page of its own is split, so that paging goes on" {
  marks = crews()
  expect marks.list_within(0, 12, 2, keep_ties: true) == [at(0, 0)]
  expect marks.list_within(0, 12, 2, at(0, 0), keep_ties: true) == [at(3, 7), at(6, 7)]
  expect marks.list_within(0, 12, 2, at(6, 7), keep_ties: true) == [at(2, 12), at(4, 12)]
  expect marks.list_within(0, 12, 2, at(4, 12), keep_ties: true) == [at(5, 12)]
  expect marks.list_within(6, 5, 1, keep_ties: true) == [at(3, 0)]
}

test "a page that keeps ties goes on from any place" {
  marks = crews()
  expect marks.list_within(0, 12, 4, at(-1, 7), keep_ties: true) == [at(3, 7), at(6, 7)]
  expect marks.list_within(0, 12, 3, at(largest, 7), keep_ties: true) == all_from_0[3..]
  expect marks.list_within(0, 12, 2, at(3, 12), keep_ties: true) == [at(4, 12), at(5, 12)]
}

test "a tie that was split comes whole if as many as the count are wanted" {
  marks = crews()
  expect marks.list_within(0, 12, 2, at(6, 7), keep_ties: true) == [at(2, 12), at(4, 12)]
  count = marks.count_within(0, 12)
  expect count == 6
  expect marks.list_within(0, 12, count, at(6, 7), keep_ties: true) == all_from_0[3..]
}

test "a mark that moves to before the place is only found by starting again" {
  var marks = crews()
  expect marks.list_within(0, 12, 4, keep_ties: true) == [at(0, 0), at(3, 7), at(6, 7)]
  marks.unmark(5)
  marks.mark(1)
  expect marks.list_within(0, 12, 4, at(6, 7), keep_ties: true) == [at(2, 12), at(4, 12)]
  expect marks.list_within(0, 12, 4, keep_ties: true) == [at(0, 0), at(1, 5), at(3, 7), at(6, 7)]
}

test "a tie at the end of the longest path that's accepted is kept together" {
  var marks = Marks.new(Tree.new(3, [edge(0, 1, largest), edge(1, 2, 0)]))
  for node in 0..3 { marks.mark(node) }
  expect marks.list_within(0, largest, 2, keep_ties: true) == [at(0, 0)]
  expect marks.list_within(0, largest, 2, at(0, 0), keep_ties: true)
    == [at(1, largest), at(2, largest)]
  expect marks.list_within(0, largest, 2, at(2, largest), keep_ties: true).is_empty()
}

test "a large tie is held over, kept or split, by whether it fits" {
  // The center is marked, and so are 150 leaves that tie, and one that's farther.
  unit = each(1, largest / 4)
  edges = List.filled_by(151, i => edge(0, i + 1, if i < 150 { unit } else { 2 * unit }))
  var marks = Marks.new(Tree.new(152, edges))
  for node in 0..152 { marks.mark(node) }
  whole = [at(0, 0)] + edges.map(leaf => at(leaf.to, leaf.length))
  for most in 1..160 {
    first = marks.list_within(0, largest, most, keep_ties: true)
    expect first == whole.first_items(if most <= 150 { 1 } else { most })
    second = marks.list_within(0, largest, most, at(0, 0), keep_ties: true)
    expect second == whole[1..].first_items(most)
  }
}

test "a page of any size differs only by a tie that's held over" (
  shape: Shape,
  lengths: Lengths,
  seed: Int,
) {
  var rng = random.new(seed)
  sample = Sample.new(shape, lengths, rng.between(1, 200), seed)
  (marks, marked) = mark_some(sample, 0.9, edit rng)
  from = rng.below(sample.node_count)
  whole = in_order(walk(sample.edges, from), marked)
  done = rng.below(whole.size / 4 + 1)
  rest = whole[done..]
  for most in 1..rest.size + 2 {
    var expected = copy rest.first_items(most)
    if rest.get(most) is some(next) and next.distance != rest[0].distance {
      expected.retain(entry => entry.distance != next.distance)
    }

    expect marks.list_within(from, largest, most, whole[..done].last(), keep_ties: true) == expected
  }
}
