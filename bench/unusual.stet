// Times each call on inputs that are unlike load.stet's: tiny trees, dense marks, a star, lengths
// that need wide numbers, and ties everywhere. The times are in nanoseconds for each call.

import centroid { Marks, Nearest, NoSuchNode, Tree, TreeError }
import random
import /tests/shapes { Shape }

table Input   | shape: Shape | node_count: Size | longest: Int      | percent_marked: Int {
  four_nodes  | :bushy       | 4                | 10_000            | 50
  tiny        | :bushy       | 30               | 10_000            | 30
  small_dense | :line        | 1000             | 10_000            | 100
  medium      | :bushy       | 50_000           | 10_000            | 10
  large_dense | :line        | 1_000_000        | 10_000            | 100
  star        | :star        | 1_000_000        | 10_000            | 1
  dense_star  | :star        | 1_000_000        | 10_000            | 50
  wide        | :line        | 1_000_000        | 1_000_000_000_000 | 1
  all_ties    | :bushy       | 1_000_000        | 0                 | 1
}

const call_count = 100_000

// The answers are added up so that the work can't be skipped.
fn time(
  edit line: Text,
  name: Str,
  count: Size,
  call: fn(Int) -> Int fails NoSuchNode | TreeError,
) {
  start = Clock.monotonic()
  var sum: u64 = 0
  for i in 0..count { sum +%= u64(call(i)) }
  nanos = (Clock.monotonic() - start).micros() * 1000 / count
  line.add("  {name} {nanos.with_commas().pad_start(6)} ({sum.hex(16).last_bytes(2)})")
}

fn page_sum(marks: Marks, from: Int, after: Nearest?) -> Int fails NoSuchNode {
  marks.list_within(from, Int.max_value(), 10, after).sum(entry => entry.node)
}

fn run(input: Input) {
  var rng = random.new(1), line = input.name.pad_end(11)
  node_count = input.node_count
  edges = input.shape.edges(node_count, edit rng, source => source.between(0, input.longest))
  tree = Tree.new(node_count, edges)
  var marks = Marks.new(tree)
  for node in 0..node_count {
    if rng.below(100) < input.percent_marked { marks.mark(node) }
  }

  nodes = List.filled_by(call_count + 3, _ => rng.below(node_count))
  radii = List.filled_by(call_count, i => tree.distance(nodes[i], nodes[i + 1]))
  time(edit line, "nearest", call_count, i => marks.nearest(nodes[i])?.node else 0)
  time(edit line, "count", call_count, i => marks.count_within(nodes[i], radii[i]))
  time(edit line, "first page", call_count, i => page_sum(marks, nodes[i], none))
  time(edit line, "later page", call_count, i => {
    page_sum(marks, nodes[i], Nearest { node: nodes[i + 1], distance: radii[i] })
  })

  time(edit line, "keeping ties", call_count, i => {
    marks.list_within(nodes[i], Int.max_value(), 10, keep_ties: true).sum(entry => entry.node)
  })

  time(edit line, "distance", call_count, i => tree.distance(nodes[i + 3], nodes[i]))
  time(edit line, "skeleton", call_count, i => tree.skeleton(nodes[i..i + 3]).nodes.size)
  time(edit line, "two changes", call_count, i => {
    node = nodes[i]
    if marks.unmark(node) {
      Int(marks.mark(node))
    } else {
      Int(marks.mark(node) and marks.unmark(node))
    }
  })

  time(edit line, "index", max(call_count / node_count, 1), _ => {
    Marks.new(Tree.new(node_count, edges)).tree.level_count()
  })

  Console.print(line)
}

fn main() {
  for input in Input.all { run(input) }
}
