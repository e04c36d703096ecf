# centroid
Distance queries on a fixed tree whose edges have lengths, such as a feeder line or a family tree. You mark and unmark nodes, and ask for the nearest mark or the number of marks within a radius. The tree is indexed by centroid decomposition, so a long or lopsided one is as quick to ask as a balanced one. It can also extract the small skeleton tree that connects any chosen nodes.

Add it to your program with `stet add DIR trees/centroid`, where DIR is this folder.

```stet
import trees/centroid { Edge, Marks, Nearest, Tree }

test "a fork" {
  // The nodes are numbered from 0.
  tree = Tree.new(4, [
    Edge { from: 0, to: 1, length: 5 },
    Edge { from: 1, to: 2, length: 7 },
    Edge { from: 1, to: 3, length: 2 },
  ])

  var marks = Marks.new(tree)
  marks.mark(2)
  marks.mark(3)
  expect marks.nearest(0) == Nearest { node: 3, distance: 7 }
  expect marks.count_within(0, 12) == 2

  marks.unmark(3)
  expect marks.nearest(0) == Nearest { node: 2, distance: 12 }

  // Node 1 is only passed through, so it's left out.
  expect tree.skeleton([2, 3]).edges == [Edge { from: 2, to: 3, length: 9 }]
}
```

demo/main.stet is a whole program. Build it with `stet build demo/main.stet -o tmp/demo`, and run `tmp/demo`.

## Calls
| Call | What it does | Cost for n nodes | At a million |
|-|-|-|-|
| `Tree.new(node_count, edges)` | Indexes a tree. | n log n | 40 ms |
| `tree.distance(from, to)` | The length of the path between two nodes. | log n | 0.1 µs |
| `tree.skeleton(chosen)` | The chosen nodes, the nodes where the paths between them fork, and an edge for each path that joins two of those. Nodes keep their numbers, and both lists are sorted. | k log k, for k chosen | 20 µs for 500 |
| `tree.node_count()`, `tree.level_count()` | The number of nodes, and the most split points that a query consults. | 1 | |
| `Marks.new(tree)` | An empty set of marks. Several sets can share one tree, which isn't copied. | n | |
| `marks.mark(node)`, `marks.unmark(node)` | Return whether that changed anything. | log² n | 0.3 µs |
| `marks.has(node)` | Whether a node is marked. | 1 | |
| `marks.nearest(from)` | The nearest mark and its distance, or none if nothing is marked. A tie goes to the lowest number. | log n | 0.2 µs |
| `marks.count_within(from, radius)` | How many marks are at most `radius` away, including the node's own. A negative radius has none. | log² n | 0.3 µs |

The times are for the slowest of the four shapes in bench/load.stet, with one node in a hundred marked. Much of a call's time is a wait for memory, so it can vary by half with what else the machine is doing. `Tree.new` had four cores, and takes about 65 ms on one. The other calls use one core. That program peaks at about 105 MB, of which 24 MB is its own list of edges. A tree keeps about 55 bytes for each node.

bench/unusual.stet times other inputs. With most of a million nodes marked, a query or a change takes up to 2 µs. An edge that's longer than about 33 million, or a path that's longer than about 10^12 in a tree of that size, makes the index use wider numbers. It then takes about 32 more bytes for each node, and a change takes about twice as long. To run either benchmark, build it as you would the demo.

Lengths are whole numbers, 0 or more. `Tree.new` fails with a `TreeError` if the edges don't make one tree, a length is negative, a path is too long for an Int, or there are more than 2^30 nodes. The other calls fail with `NoSuchNode` if they're given a number that isn't a node.

## What's proved
The package was rewritten for speed, and little is proved of the new code yet. For calls that return:
- `skeleton` and `has` fail exactly when they're given a number that isn't a node.
- `has` reports the mark that's recorded for the node. That `mark` and `unmark` record the right one is only tested.

The earlier, slower code is kept in tests/plain/ as the *plain version*. Programs that import the package don't run it. Everything in the first list below is still proved of that version, and the tests compare the two.

## What's only tested
A "walk" goes from one node to another an edge at a time, along edges that you gave. These are `tested` claims in centroid.stet, apart from the count of split points, which is a test in internals/splitting.tests. Your own proofs can't rely on them.
- `distance` is the length of the walk.
- `nearest` returns a marked node and its distance by the walk. No mark is nearer, and none that's as near has a lower number. It returns none only if nothing is marked.
- `count_within` is exactly the number of marked nodes that the walk puts within the radius.
- New `Marks` are empty. `mark` and `unmark` change that one node's mark and no other, and say whether it changed.
- A tree of n nodes has at most log2(n) levels, whatever its shape, and `nearest` consults at most one split point for each level.
- A skeleton is a tree that has every chosen node, and at most twice as many nodes as were chosen. The distance between any two of its nodes is exactly what it is in the whole tree.
- `distance`, `nearest`, `count_within`, `mark` and `unmark` fail exactly when they're given a number that isn't a node.

These are only tested of both versions.
- That `Tree.new` accepts every tree and refuses everything else, for the right reason. It's tried on every graph of up to four nodes and four edges.
- That a skeleton has no node that it could do without, and that its edges are sorted.
- That no call panics, and that all of them end. Indexes and sums that aren't proved safe are checked at run time, and the tests use paths as long as the largest Int.

The tests also compare every call with a separate full walk, on trees of seven shapes, and test/large.stet checks some answers on trees of a million nodes. The costs in the table are by design and by measurement.

## How it works
The tree is split at its centroids all the way down. A query on a large tree mostly waits for memory, so the index is laid out for it to read one record of 36 bytes for its node, and otherwise only small tables.

The code is in internals/.
- **Rooting.** rooted.stet hangs the tree from node 0, by a tour that tour.stet follows in many places at once. faults.stet says why edges were refused.
- **The upper levels.** splitting.stet cuts the tree at its centroids, with pieces.stet, until it's in *cells* of up to 255 nodes. A center's branches are grouped into pairs of opposite *sides*. index.stet gives each cell one row of distances to the centers above it.
- **The lower levels.** addresses.stet goes on splitting inside a cell, and gives each node its distances to those centers.
- **Marks.** marking.stet keeps each side's marks sorted by distance, in the B-trees of key_sets.stet, and each cell's in cell_marks.stet. A query asks its own cell, and the side opposite each of its own. keys.stet packs a distance and a node into one number.
- **Skeletons.** skeletons.stet finds the forks with the range minima of minima.stet.

values.stet has the types that callers see, and walking.stet is only for the claims.
