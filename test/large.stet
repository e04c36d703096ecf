// Times each call on large trees of several shapes, and checks some answers against a full walk.
// The argument is the number of nodes, which is a million if it's left out.

import centroid { Edge, Marks, Tree }
import random
import /tests/shapes { Shape }
import /tests/walks { check_queries, in_order, walk }

const call_count = 100_000

fn check_answers(edges: [Edge], marks: Marks, starts: [Int]) {
  marked = List.filled_by(edges.size + 1, node => node).filter(node => marks.has(node))
  skeleton = marks.tree.skeleton(starts + marked)
  for start in starts {
    distances = walk(edges, start)
    check_queries(marks, start, in_order(distances, marked), [distances[0]])

    // Each edge has to lead straight toward the start, or straight away from it.
    if skeleton.edges.any(
      edge => (distances[edge.from] - distances[edge.to]).abs() != edge.length
    ) {
      panic("a skeleton is wrong")
    }
  }
}

// Prints the mean time of a call. The answers are added up so that the work can't be skipped.
fn time(name: Str, nodes: [Int], call: fn(Int) -> Int fails centroid.NoSuchNode) {
  start = Clock.monotonic()
  total = nodes.sum(node => call(node))
  micros = (Clock.monotonic() - start).float_seconds() * 1e6 / F64(nodes.size)
  Console.print("  {name.pad_end(13)} {micros.to_fixed(2).pad_start(8)} us  (sum {total})")
}

fn run(shape: Shape, node_count: Size, longest: Int) {
  var rng = random.new(1)
  edges = shape.shuffled_edges(node_count, edit rng, source => source.below(longest))
  start = Clock.monotonic()
  tree = Tree.new(node_count, edges)
  elapsed = Clock.monotonic() - start
  Console.print("{shape}: {tree.level_count()} levels, built in {elapsed.ms()} ms")

  var marks = Marks.new(tree)
  marked = List.filled_by(call_count, _ => rng.below(node_count))
  asked = List.filled_by(call_count, _ => rng.below(node_count))
  time("mark", marked, node => Int(marks.mark(node)))
  time("nearest", asked, node => marks.nearest(node)?.distance else 0)
  time("distance", asked, node => tree.distance(node, rng.below(node_count)))

  // Each radius is the length of a random path, so that a count covers much of the tree.
  radii = asked.map(node => tree.distance(node, rng.below(node_count)))
  time(
    "count_within",
    List.filled_by(call_count, i => i),
    i => marks.count_within(asked[i], radii[i]),
  )
  time("list(10)", asked, node => marks.list_within(node, Int.max_value(), 10).size)
  time("skeleton(100)", List.filled_by(call_count / 100, i => i), i => {
    tree.skeleton(asked.chunk(i, 100)).nodes.size
  })

  time("unmark", marked[..call_count / 2], node => Int(marks.unmark(node)))
  check_answers(edges, marks, asked[..3])
}

fn main() -> u8 {
  requested = if Env.args().first() is some(arg) { arg.to_int() } else { 1_000_000 }
  if requested is some(node_count) and 1 <= node_count <= 1 << 30 {
    for shape in [Shape.line, :star, :binary, :bushy] { run(shape, node_count, 1000) }

    // On a million nodes, the first of these only just fits in narrow keys, and the second doesn't.
    for longest in [2_000_000, 30_000_000] { run(:line, node_count, longest) }
    return 0
  }

  Log.line("the argument has to be a number of nodes")
  2
}
