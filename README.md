# centroid
Distance queries on a fixed tree whose edges have lengths, such as a feeder line or a family tree. You mark and unmark nodes, and ask for the nearest mark or the number of marks within a radius. The tree is indexed by centroid decomposition, so a long or lopsided one is as quick to ask as a balanced one. It can also extract the small skeleton tree that connects any chosen nodes.

Add it to your program with `stet add DIR trees/centroid`, where DIR is this folder.

```stet
import trees/centroid { Edge, Marks, Nearest, Tree }

test "a fork" {
  // The nodes are numbered from 0.
  tree = Tree.new(4, [
    Edge { from: 0, to: 1, length: 5 },
    Edge { from: 1, to: 2, length: 7 },
    Edge { from: 1, to: 3, length: 2 },
  ])

  var marks = Marks.new(tree)
  marks.mark(2)
  marks.mark(3)
  expect marks.nearest(0) == Nearest { node: 3, distance: 7 }
  expect marks.count_within(0, 12) == 2

  marks.unmark(3)
  expect marks.nearest(0) == Nearest { node: 2, distance: 12 }

  // Node 1 is only passed through, so it's left out.
  expect tree.skeleton([2, 3]).edges == [Edge { from: 2, to: 3, length: 9 }]
}
```

demo/main.stet is a whole program. Build it with `stet build demo/main.stet -o tmp/demo`, and run `tmp/demo`.

## Calls
| Call | What it does | Cost for n nodes | At a million |
|-|-|-|-|
| `Tree.new(node_count, edges)` | Indexes a tree. | n log n | 2.5 s |
| `tree.distance(from, to)` | The length of the path between two nodes. | log n | 0.3 µs |
| `tree.skeleton(chosen)` | The chosen nodes, the nodes where the paths between them fork, and an edge for each path that joins two of those. Nodes keep their numbers, and both lists are sorted. | k log n, for k chosen | 130 µs for 100 |
| `tree.node_count()`, `tree.level_count()` | The number of nodes, and of split points that a query consults. | 1 | |
| `Marks.new(tree)` | An empty set of marks. Several sets can share one tree, which isn't copied. | n log n | |
| `marks.mark(node)`, `marks.unmark(node)` | Return whether that changed anything. | log² n | 5 µs |
| `marks.has(node)` | Whether a node is marked. | 1 | |
| `marks.nearest(from)` | The nearest mark and its distance, or none if nothing is marked. A tie goes to the lowest number. | log n | 2 µs |
| `marks.count_within(from, radius)` | How many marks are at most `radius` away, including the node's own. A negative radius has none. | log² n | 25 µs |

The times are for the slowest of the four shapes in test/large.stet, on one core. That program peaks at about 850 MB, on a line of a million nodes, since the index takes about 32 bytes for each node on each level.

Lengths are whole numbers, 0 or more. `Tree.new` fails with a `TreeError` if the edges don't make one tree, a length is negative, a path is too long for an Int, or there are more than 2^30 nodes. The other calls fail with `NoSuchNode` if they're given a number that isn't a node.

## What's proved
These hold for every tree that `Tree.new` accepts, after any sequence of marks and unmarks. A "walk" goes from one node to another an edge at a time, along edges that you gave. The claims are in centroid.stet, apart from the count of split points, which is in internals/marking.stet.
- `distance` is the length of the walk.
- `nearest` returns a marked node and its distance by the walk. No mark is nearer, and none that's as near has a lower number. It returns none only if nothing is marked.
- `count_within` is exactly the number of marked nodes that the walk puts within the radius.
- New `Marks` are empty. `mark` and `unmark` change that one node's mark and no other, and say whether it changed.
- A tree of n nodes has at most log2(n) levels, whatever its shape, and `nearest` consults at most one split point for each level.
- A skeleton is a tree that has every chosen node, and at most twice as many nodes as were chosen. The distance between any two of its nodes is exactly what it is in the whole tree.
- Each of these calls fails exactly when it's given a number that isn't a node.

## What's only tested
- That `Tree.new` accepts every tree and refuses everything else, for the right reason. It's tried on every graph of up to four nodes and four edges.
- That a skeleton has no node that it could do without, and that its edges are sorted.
- That no call panics, and that all of them end. The proofs are about calls that return. Indexes and sums that aren't proved safe are checked at run time, and the tests use paths as long as the largest Int.
- The costs in the table, which are by design and by measurement.

The tests also compare every call with a separate full walk, on trees of seven shapes, and test/large.stet checks some answers on trees of a million nodes.

## How it works
The code is in internals/. rooted.stet checks the edges, splitting.stet cuts each piece at its centroid, levels.stet ranks the nodes by their distance from each centroid, and marking.stet keeps the marks in those orders. skeletons.stet and chains.stet extract skeletons. walking.stet, ancestors.stet, shuffles.stet and internals/proofs/ are only for the proofs.
