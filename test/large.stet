// Checks every call on large trees of several shapes. A full walk is slow, so only a few answers
// are compared with one, and many more with each other.

import centroid { Edge, Marks, Tree }
import random { Rng }
import /tests/shapes { Shape }
import /tests/walks { check_queries, in_order, walk }

const node_count = 1_000_000
const call_count = 100_000

fn check_against_walks(edges: [Edge], marks: Marks, starts: [Int]) {
  marked = List.filled_by(node_count, node => node).filter(node => marks.has(node))
  skeleton = marks.tree.skeleton(starts + marked)
  for start in starts {
    distances = walk(edges, start)
    check_queries(marks, start, in_order(distances, marked), [distances[0]])

    // Each edge has to lead straight toward the start, or straight away from it.
    if skeleton.edges.any(
      edge => (distances[edge.from] - distances[edge.to]).abs() != edge.length
    ) {
      panic("a skeleton is wrong")
    }
  }
}

fn check_against_each_other(marks: Marks, asked: [Int], edit rng: Rng) {
  for from in asked {
    page = marks.list_within(from, Int.max_value(), 10)
    if marks.nearest(from) != page[0] { panic("a list doesn't begin with the nearest mark") }
    if marks.tree.distance(from, page[9].node) != page[9].distance { panic("a distance is wrong") }

    // The radius is the length of a random path, so that a count covers much of the tree.
    radius = marks.tree.distance(from, rng.below(node_count))
    if min(marks.count_within(from, radius), 10) != page.count(entry => entry.distance <= radius) {
      panic("a count doesn't agree with a list")
    }
  }

  for chosen in asked.chunks(100) {
    nodes = marks.tree.skeleton(chosen).nodes
    if not chosen.all(node => nodes.has(node)) { panic("a skeleton leaves out a chosen node") }
  }
}

fn check_tree(shape: Shape, longest: Int) {
  var rng = random.new(1)
  edges = shape.shuffled_edges(node_count, edit rng, source => source.below(longest))
  marked = List.filled_by(call_count, _ => rng.below(node_count))
  asked = List.filled_by(call_count, _ => rng.below(node_count))

  var marks = Marks.new(Tree.new(node_count, edges))
  for node in marked { marks.mark(node) }
  check_against_each_other(marks, asked, edit rng)
  for node in marked[..call_count / 2] { marks.unmark(node) }
  check_against_walks(edges, marks, asked[..3])
}

fn main() {
  for shape in [Shape.line, :star, :binary, :bushy] { check_tree(shape, 1000) }

  // The first of these only just fits in narrow keys, and the second doesn't.
  for longest in [2_000_000, 30_000_000] { check_tree(:line, longest) }
}
