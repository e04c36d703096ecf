// Times a mixed load on four large trees, as an ordinary caller would make it.
//
// Each tree is indexed, has one node in a hundred marked, and then takes one call for each node and
// one skeleton for each thousand. The argument is the number of nodes, which is a million if it's
// left out. The answers' checksums go to standard output, and the times to standard error.

import centroid { Marks, Tree }
import random
import /tests/shapes { Shape }

type Call = nearest(u32) | count(u32, Int) | mark(u32) | unmark(u32) | distance(u32, u32)

// Makes up calls that keep about as many nodes marked as there were at first.
type Caller {
  rng: random.Rng,
  node_count: Size,
  marked: List<u32>,
  is_marked: List<Bool>,
  mark_count: Size,
  // The sorted lengths of some random paths, from which the radii are drawn.
  spans: List<Int>,
}

fn Caller.new(tree: Tree) -> Caller {
  var rng = random.new(2)
  node_count = tree.node_count()
  spans = List.filled_by(10_000, _ => tree.distance(rng.below(node_count), rng.below(node_count)))
  Caller {
    rng,
    node_count,
    marked: [],
    is_marked: List.filled(node_count, false),
    mark_count: node_count / 100 + 1,
    spans: spans.sorted(),
  }
}

fn Caller.node(edit self) -> u32 { u32(@rng.below(@node_count)) }

fn Caller.mark(edit self) -> Call {
  node = @node()
  if not @is_marked[node] { @marked.push(node) }
  @is_marked[node] = true
  :mark(node)
}

fn Caller.change(edit self) -> Call {
  if @rng.below(2 * @mark_count) >= @marked.size { return @mark() }
  node = @marked.swap_remove(@rng.below(@marked.size))
  @is_marked[node] = false
  :unmark(node)
}

// A local count covers up to 0.2% of the tree, and a wide one from 25% to 90%.
fn Caller.next(edit self) -> Call {
  match @rng.below(40) {
    0..=15 => :nearest(@node())
    16..=20 => :count(@node(), @spans[@rng.below(20)])
    21..=25 => :count(@node(), @spans[@rng.between(2500, 9000)])
    26..=35 => @change()
    else => :distance(@node(), @node())
  }
}

fn mix(sum: u64, answer: Int) -> u64 { sum *% 1_000_003 +% u64(answer) }

fn make_calls(edit marks: Marks, calls: [Call], edit sum: u64) {
  for call in calls {
    answer = match call {
      :nearest(from) => marks.nearest(from).map(found => found.node + found.distance) else 0
      :count(from, radius) => marks.count_within(from, radius)
      :mark(node) => Int(marks.mark(node))
      :unmark(node) => Int(marks.unmark(node))
      :distance(from, to) => marks.tree.distance(from, to)
    }

    sum = mix(sum, answer)
  }
}

fn timed<R, E>(edit elapsed: Duration, work: fn() -> R fails E) -> R fails E {
  start = Clock.monotonic()
  answer = work()
  elapsed += Clock.monotonic() - start
  answer
}

fn index(shape: Shape, node_count: Size, edit elapsed: Duration) -> Tree {
  var rng = random.new(1)
  edges = shape.shuffled_edges(node_count, edit rng, source => source.below(10_001))
  timed(edit elapsed, () => Tree.new(node_count, edges))
}

fn run(shape: Shape, node_count: Size) -> Duration {
  var indexing = 0s, calling = 0s, extracting = 0s, sum: u64 = 0
  tree = index(shape, node_count, edit indexing)
  var caller = Caller.new(tree), marks = timed(edit indexing, () => Marks.new(tree))
  first = List.filled_by(caller.mark_count, _ => caller.mark())
  timed(edit calling, () => make_calls(edit marks, first, edit sum))

  // The calls are made up in batches, so that they don't count toward the time or the memory.
  for done in 0..node_count by 2000 {
    calls = List.filled_by(min(node_count - done, 2000), _ => caller.next())
    timed(edit calling, () => make_calls(edit marks, calls, edit sum))
  }

  for _ in 0..node_count.ceil_div(1000) {
    chosen = List.filled_by(caller.rng.between(10, 1000), _ => Int(caller.node()))
    skeleton = timed(edit extracting, () => tree.skeleton(chosen))
    for node in skeleton.nodes { sum = mix(sum, node) }
    for edge in skeleton.edges { sum = mix(mix(mix(sum, edge.from), edge.to), edge.length) }
  }

  Console.print("{shape}: {tree.level_count()} levels, checksum {sum.hex(16)}")
  Log.line("{shape}: index {indexing}, calls {calling}, skeletons {extracting}")
  indexing + calling + extracting
}

fn main() -> u8 {
  requested = if Env.args().first() is some(arg) { arg.to_int() } else { 1_000_000 }
  if requested is some(node_count) and 1 <= node_count <= 1 << 30 {
    var total = 0s
    for shape in [Shape.line, :feeder, :binary, :bushy] { total += run(shape, node_count) }
    Log.line("in all {total}")
    return 0
  }

  Log.line("the argument has to be a number of nodes")
  2
}
