# centroid
This package answers questions about distance on a fixed tree whose edges have lengths, such as a feeder line or a family tree. You mark and unmark nodes, and ask for the nearest mark, or count or list the marks within a radius. It can also extract the small *skeleton* tree that connects any chosen nodes. The tree is indexed once, by centroid decomposition, so no question has to walk it, however long or lopsided it is.

## An example
Make a program and add the package to it. Here DIR is the full path of this folder.

```sh
stet new crews tool empty
cd crews
stet add DIR trees/centroid
```

Then replace its src/main.stet with this:

```stet
import trees/centroid { Edge, Marks, Tree }

fn main() {
  // The nodes are numbered from 0.
  tree = Tree.new(4, [
    Edge { from: 0, to: 1, length: 5 },
    Edge { from: 1, to: 2, length: 7 },
    Edge { from: 1, to: 3, length: 2 },
  ])

  var marks = Marks.new(tree)
  marks.mark(2)
  marks.mark(3)
  if marks.nearest(0) is some(found) { Console.print("The nearest mark to 0 is {found.node}.") }

  Console.print("There are {marks.count_within(0, 12)} marks within 12:")
  for entry in marks.list_within(0, 12, most: 10) {
    Console.print("  node {entry.node}, at {entry.distance}")
  }

  // Node 1 is only passed through, so it's left out.
  for edge in tree.skeleton([2, 3]).edges {
    Console.print("Their skeleton joins {edge.from} to {edge.to}, with length {edge.length}.")
  }
}
```

`stet run` prints:

```text
The nearest mark to 0 is 3.
There are 2 marks within 12:
  node 3, at 7
  node 2, at 12
Their skeleton joins 2 to 3, with length 9.
```

For a longer example, which sends repair crews to a fault, run `stet run demo/main.stet` in this folder.

## Lengths and failures
Lengths are whole numbers, 0 or more. `Tree.new` fails with a `TreeError` if the edges don't make one tree, a length is negative, a path is too long for an Int, or there are more than 2^30 nodes. The other calls fail with `NoSuchNode` if they're given a number that isn't a node, and for no other reason.

## Calls
| Call | What it does |
|-|-|
| `Tree.new(node_count, edges)` | Indexes a tree. |
| `tree.distance(from, to)` | Returns the length of the path between two nodes. |
| `tree.skeleton(chosen)` | Returns the chosen nodes, the nodes where the paths between them fork, and an edge for each path that joins two of those. Nodes keep their numbers, and both lists are sorted. |
| `tree.node_count()` | Returns the number of nodes. |
| `tree.level_count()` | Returns how many levels the index has (see "Limits on work"). |
| `Marks.new(tree)` | Makes an empty set of marks. Several sets can share one tree, which isn't copied. |
| `marks.mark(node)`, `marks.unmark(node)` | Mark or unmark a node, and return whether that changed anything. |
| `marks.has(node)` | Says whether a node is marked. |
| `marks.nearest(from)` | Returns the nearest mark and its distance, or none if nothing is marked. A tie goes to the lowest number. |
| `marks.count_within(from, radius)` | Counts the marks that are at most `radius` away, including the node's own. A negative radius has none. |
| `marks.list_within(from, radius, most)` | Lists those marks and their distances, nearest first and then by lowest number, up to the `most` wanted. Wanting 0 or fewer gives an empty list. |

`Int.max_value()` takes in every mark as the radius, and gives all of them as `most`. Queries only read, so several cores can ask one set of marks at once.

## Paging through a list
Pass each page's last entry as `after`, until a page is empty:

```stet
next = marks.list_within(0, 12, most: 10, after: page.last())
```

That *place* is a `Nearest { node, distance }`, as each entry is. It's only a position in the order, so any two whole numbers will do. A page has the marks that come strictly after it, as they are when you ask.

**If you need every mark, start again when the marks change.** A mark that moves to before the place between two pages may be on neither.

### Keeping ties together
A *tie* is two or more marks at the same distance, of those that are in range and after the place. A page may end part way through one, unless you pass `keep_ties: true`. Then a tie that doesn't fit in what's left of the page is held over to begin the next, and one that fits, even exactly, stays. If the marks are at distances 0, 7, 7, 12, 12 and 12, a page of at most 4 or 5 has the first three. So a short page needn't be the last.

**A tie that begins a page and is larger than `most` is still split, and the page doesn't say so.** It fills that page, lowest numbers first, and the rest go on to the next. Otherwise paging could never get past it. Only a full page that's all at one distance can have been split. If you get such a page and need the tie whole, ask again from the same place for more: `count_within` at that distance is always enough.

## Speed
These times are for a native build, on a tree of a million nodes with one in a hundred marked.

| Call | Cost for n nodes | Time |
|-|-|-|
| `Tree.new` | n log n | 40 ms |
| `distance` | log n | 0.1 µs |
| `skeleton` | k log k, for k chosen | 20 µs for 500 |
| `Marks.new` | n | |
| `node_count`, `level_count`, `has` | 1 | |
| `mark`, `unmark` | log² n | 0.3 µs |
| `nearest` | log n | 0.2 µs |
| `count_within` | log² n | 0.3 µs |
| `list_within` | log² n + k log n, for k returned | 1 µs for 10 |
| `list_within`, with `keep_ties` | log² n log k + k log n | 1 µs for 10 |

A list's time doesn't grow with `most`, or with the marks that are in range, tied, held over or before the place. But a list or a nearest-mark query may try up to 255 marks near the node, and a list may pass over those more than once.

The times are for the slowest of the four shapes in bench/load.stet. Much of a call's time is a wait for memory, so it can vary by half with what else the machine is doing. `Tree.new` had four cores, and takes about 65 ms on one. The other calls use one core. That program peaks at about 105 MB, of which 24 MB is its own list of edges. A tree keeps about 55 bytes for each node.

Three things cost more, and bench/unusual.stet times the first two:
- **Many marks.** With most of a million nodes marked, a query or a change takes up to 2 µs, or 5 µs on a slower machine, and up to about 20 µs on the slowest shapes that have been tried. A page of ten then takes 3 to 8 µs on that slower machine, and up to about 30 µs on the slowest shapes. Each mark takes about 250 bytes in a line of that size.
- **Long edges.** An edge that's longer than about 33 million, or a path that's longer than about 10^12 in a tree of that size, makes the index use wider numbers. It then takes about 32 more bytes for each node, and a mark takes about twice the memory and twice as long to change.
- **JavaScript.** In that build, a million nodes take 5 to 7 s to index, and a page of ten takes 70 to 190 µs.

To run a benchmark, build it first, as in `stet build bench/load.stet -o tmp/load`, and then run `tmp/load`.

## What's proved
These rules are proved of the code that you run, for every tree that it accepts. The public claims are in centroid.stet. Your own proofs can rely on what they say about the answers, as tests/relying.stet does to prove the rules that compare several calls. A "walk" goes from one node to another an edge at a time, along edges that you gave.

**Trees**
- `Tree.new` accepts every tree of up to 2^30 nodes that has no negative length, and no path that's too long for an Int. It refuses everything else. If it blames a size, an edge's end, a negative length or a long path, that's really at fault.
- The tree that it returns is made of your edges, and the distance between the ends of each is its length.
- `distance` is the length of the walk.
- A skeleton is a tree, and the distance between any two of its nodes is exactly what it is in the whole tree.
- A skeleton's nodes are just the chosen ones and those where the paths between them fork, and at most twice as many as were chosen. No edge passes over another of its nodes, even where lengths are 0. Its nodes and its edges are sorted.

**Marks**
- New `Marks` are empty. `mark` and `unmark` change that one node's mark and no other, and say whether it changed. `has` reports it. No query changes a mark, since it can only read them.
- `nearest` returns a marked node and its distance by the walk. No mark is nearer, and none that's as near has a lower number. It returns none only if nothing is marked.
- `count_within` is exactly the number of marked nodes that the walk puts within the radius.

**Lists**
- A page has the first of the marks that are within the radius and after the place, nearest first and then by lowest number. Each is there once, at its distance by the walk, and there are never more than are wanted.
- Without `keep_ties`, a page has as many as are wanted, unless those marks run out.
- With `keep_ties`, it's the same page, except that a tie which doesn't fit is held over from its end. A tie is only split if it's too large for a page of its own, and it then fills the page.
- A whole list begins with the nearest mark if that's in range, and is as long as the count.
- While the marks don't change, pages of any sizes from 1 up join into the whole list, and none is empty before its end. That holds with `keep_ties` and without.

**Failures**
- The calls that take nodes fail exactly when they're given a number that isn't one, and the failure names such a number.
- Every call ends, and none panics, except as "Where the proofs stop" says.

### Limits on work
These are proved too, and count the index's own steps:
- The index splits the tree at its balance point, and then each piece at its own. Those nodes are the *split points*, and each round of splitting is a *level*.
- It groups nearby nodes into *cells* of up to 255. A query tries the marks of its node's cell directly.
- It finds the other marks in sorted sets, which are kept at the split points. A *lookup* reads the first mark of one set. A *search* finds a set's next mark after some place, by going down a B-tree to at most two leaves.

For a tree of n nodes, the limits are these. Only the steps that they name are counted, so how long a call takes is only measured.
- A tree has at most log2(n) levels, whatever its shape.
- `nearest` tries the marks of just one cell. Outside it, it consults at most one split point for each level. That takes a lookup, or several if the point has many branches, but there are at most 3 log2(n) + 2 in all.
- Without `keep_ties`, a page of k entries tries the marks of one cell, and takes at most k + 3 log2(n) + 512 searches.
- With `keep_ties`, it takes at most b tries of a cell, 2b counts like `count_within`'s, and 2k + 33 + b × (3 log2(n) + 512) searches, however many marks are wanted or held over. Here b is log2(k) + 1, or 1 for an empty page.

### Where the proofs stop
- **The stack.** `Tree.new`, `mark` and `unmark` recurse, and the prover can't rule out running out of stack. By design, `Tree.new` goes under 300 calls deep, and the others about 30.
- **Memory.** No proof covers running out of it. `mark` and `unmark` also panic if one set of marks needs more than 2^32 B-tree nodes, which would take at least 512 GiB.
- **Run-time guards.** `stet add` still counts about 230 guards, 3 calls of `panic` and 7 loops that may not end, since it doesn't read the claims. The guards stay in the code, and are proved never to fail, apart from the cases above.
- **Your own `never panics`.** In a program that has added the package, Stet can't prove that of code which calls `Tree.new`, `nearest`, `mark` or `unmark`, though it's proved here. It can for `distance`, `skeleton`, `Marks.new`, `has`, `count_within` and `list_within`.

## What's only tested
No proof covers these:
- `:cycle` names an edge on a cycle, and `:disconnected` is only said of nodes that aren't connected. That's tried on every graph of up to four nodes and four edges, and on larger damaged trees.
- `level_count` is exactly the depth of the centroid decomposition. Only its limits are proved.
- The costs under "Speed" are by design and by measurement.

The tests also compare every call with a separate full walk, on trees of eight shapes, and with the earlier, slower code, which is kept in tests/plain/ with its own proofs, and lists by trying every node. centroid.tests tries whole trees on both sides of the switch to wide numbers, and test/large.stet checks some answers on trees of a million nodes. test/paging.stet goes through a million marks in pages of ten, with `keep_ties` and without, and holds over a tie of nearly a million. slow/importing.sh proves tests/relying.stet in a new program that has added the package. It takes over a minute, so the gate leaves it out: run it after you change a claim or a proof.

## How it works
The tree is split at its centroids all the way down, and the code calls those split points *centers*. A query on a large tree mostly waits for memory, so the index is laid out for it to read one record of 36 bytes for its node, and otherwise only small tables.

The code is in internals/.
- **Rooting.** rooted.stet hangs the tree from node 0, by a tour that tour.stet follows in many places at once. faults.stet says why edges were refused.
- **The upper levels.** splitting.stet cuts the tree at its centroids, with pieces.stet, until it's in *cells* of up to 255 nodes. A center's branches are grouped into pairs of opposite *sides*. index.stet gives each cell a *stop* for each side that it's on, with the distance to that side's center. cell_sizes.stet says how large a cell may be.
- **Hubs.** A center's own cell is a *hub*, which is on both of two opposite sides, and so is offered *echoes* of its own marks. hubs.stet explains that, and what each query does about it.
- **The lower levels.** addresses.stet goes on splitting inside a cell, and gives each node its distances to those centers.
- **Marks.** marking.stet keeps each side's marks sorted by distance, in the B-trees of key_sets.stet, pools.stet and balancing.stet, and each cell's in cell_marks.stet. A query asks its own cell, and the side opposite each of its own. keys.stet packs a distance and a node into one number.
- **Lists.** listing.stet merges the marks of the node's cell with those of each opposite side. It starts each side by a search for the place. ties.stet keeps ties together, by listing in batches that double, and counting a tie before it lists more of it.
- **Skeletons.** skeletons.stet finds the forks with the range minima of minima.stet.

values.stet has the types that callers see, and plans.stet has what the splitting decides about a cell. To read a file without its proofs, run `stet doc FILE --code`.

The rest is only for the claims. graphs.stet says what a tree is, outlines.stet what a walk is, and skeleton_rules.stet what a skeleton is. b_trees.stet and halving.stet describe a B-tree and the logarithms, and proofs/ has each module's lemmas.

In tests/, shapes.stet builds the trees for the tests and the benchmarks, and walks.stet has the full walk. limits.stet proves that the constants in the claims come to the numbers under "Limits on work".
