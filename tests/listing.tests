import centroid { Marks, Nearest, NoSuchNode, Tree }
import ./trees { edge }

const largest = Int.max_value()

fn at(node: Int, distance: Int) -> Nearest { Nearest { node, distance } }

// 5 -12- 0 -5- 1 -7- 2, with 3 hanging from 1 by 2, and 4 and 6 from 3 by 5 and 0. Only 1 is
// unmarked.
fn crews() -> Marks {
  edges = [
    edge(0, 1, 5),
    edge(1, 2, 7),
    edge(1, 3, 2),
    edge(3, 4, 5),
    edge(0, 5, 12),
    edge(3, 6, 0),
  ]
  var marks = Marks.new(Tree.new(7, edges))
  for node in [0, 2, 3, 4, 5, 6] { marks.mark(node) }
  marks
}

const all_from_0: List<Nearest> = [at(0, 0), at(3, 7), at(6, 7), at(2, 12), at(4, 12), at(5, 12)]

test "a list has the marks in range, nearest first, up to the most wanted" {
  marks = crews()
  expect marks.list_within(0, 12, 10) == all_from_0
  expect marks.list_within(0, largest, largest) == all_from_0
  expect marks.list_within(0, 11, 10) == all_from_0[..3]
  expect marks.list_within(0, 12, 4) == all_from_0[..4]
}

test "a tie goes by lowest number, even against the node that's asked about" {
  expect crews().list_within(6, 5, 10) == [at(3, 0), at(6, 0), at(4, 5)]
  expect crews().list_within(6, 0, 1) == [at(3, 0)]
}

test "the last entry of a page fetches the next, with the marks as they are then" {
  var marks = crews()
  expect marks.list_within(0, 12, 2) == [at(0, 0), at(3, 7)]
  expect marks.list_within(0, 12, 2, after: at(3, 7)) == [at(6, 7), at(2, 12)]
  expect marks.list_within(0, 12, 2, after: at(2, 12)) == [at(4, 12), at(5, 12)]
  expect marks.list_within(0, 12, 2, after: at(5, 12)).is_empty()
  marks.unmark(3)
  marks.unmark(6)
  marks.mark(1)
  expect marks.list_within(0, 12, 2, after: at(3, 7)) == [at(2, 12), at(4, 12)]
}

test "a place is any two whole numbers" {
  marks = crews()
  expect marks.list_within(0, 12, 9, after: at(largest, 7)) == all_from_0[3..]
  expect marks.list_within(0, 12, 9, after: at(-1, 7)) == all_from_0[1..]
  expect marks.list_within(0, 12, 9, after: at(0, -1)) == all_from_0
  expect marks.list_within(0, 12, 9, after: at(0, 13)).is_empty()

  node = each(Int.min_value(), -1, 7, 8, largest)
  expect marks.list_within(0, largest, 9, after: at(node, Int.min_value())) == all_from_0
  expect marks.list_within(0, largest, 9, after: at(node, 8)) == all_from_0[3..]
  expect marks.list_within(0, largest, 9, after: at(node, largest)).is_empty()
}

test "a list is empty if the radius is negative, nothing is wanted or nothing is marked" {
  marks = crews()
  expect marks.list_within(0, each(-1, Int.min_value()), 10).is_empty()
  expect marks.list_within(0, 12, each(0, -3, Int.min_value())).is_empty()
  expect Marks.new(marks.tree).list_within(0, 12, 10).is_empty()
}

test "a list from a number that isn't a node fails, even if it would be empty" {
  expect crews().list_within(7, -1, 0) fails NoSuchNode { node: 7 }
  expect crews().list_within(-1, 12, 10) fails NoSuchNode { node: -1 }
  expect Marks.new(Tree.new(0, [])).list_within(0, 12, 10) fails NoSuchNode { node: 0 }
}

test "a list reaches along the longest path that's accepted" {
  var marks = Marks.new(Tree.new(3, [edge(0, 1, largest - 1), edge(1, 2, 1)]))
  for node in 0..3 { marks.mark(node) }
  expect marks.list_within(0, largest, 5) == [at(0, 0), at(1, largest - 1), at(2, largest)]
  expect marks.list_within(0, largest, 5, after: at(1, largest - 1)) == [at(2, largest)]
  expect marks.list_within(0, largest, 5, after: at(each(2, largest), largest)).is_empty()
}
