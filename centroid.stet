// Distance queries on a fixed tree whose edges have lengths.

pub module

import ./internals/addresses
import ./internals/cell_marks { CellMarks }
import ./internals/cell_sizes
import ./internals/graphs
import ./internals/halving { log2 }
import ./internals/index { Index }
import ./internals/key_sets { KeySets }
import ./internals/keys
import ./internals/marking { Marking, first_batch, search_overhead }
import ./internals/outlines
import ./internals/pieces { Member }
import ./internals/pools
import ./internals/rooted { Rooted }
import ./internals/skeleton_rules
import ./internals/skeletons
import ./internals/values { comes_after }

pub type Edge = values.Edge
pub type Nearest = values.Nearest
pub type NoSuchNode = values.NoSuchNode
pub type Skeleton = values.Skeleton
pub type TreeError = values.TreeError

// Most trees' lengths fit in narrow numbers, which are faster and take half of the memory.
type AnyIndex = narrow(Frozen<Index<u32>>) | wide(Frozen<Index<Int>>)
type AnyMarking = narrow(Marking<u32, Int>) | wide(Marking<Int, i128>)

fn AnyIndex.new(tree: Rooted, take whole: List<Member>) -> AnyIndex {
  proved require pieces.is_whole(tree.outline.parents, whole)
  claim result.fits(tree)

  limit = cell_sizes.branch_limit(tree.nodes.size)
  if addresses.fit_u32(tree) and keys.fit_int(tree.span(), tree.node_bits()) {
    :narrow(Frozen.of(Index.new(tree, whole, limit)))
  } else {
    :wide(Frozen.of(Index.new(tree, whole, limit)))
  }
}

// A tree that never changes. Its copies share their memory, so they cost nothing.
pub type Tree { rooted: Frozen<Rooted>, index: AnyIndex }
  claim @index.fits(@rooted)

// Indexes the tree that the edges make, whose nodes are numbered from 0 to node_count - 1.
pub fn Tree.new(node_count: Int, edges: [Edge]) -> Tree fails TreeError {
  // Exactly the trees are accepted, apart from those with a path that's too long.
  claim (succeeds or fails :path_too_long) == graphs.is_tree(node_count, edges)
  claim if fails :path_too_long { rooted.is_too_long(node_count, edges) }
  claim if fails reason { graphs.is_fair(reason, node_count, edges) }
  claim if succeeds {
    result.node_count() == node_count and result.rooted.outline.is_made_of(edges)
  }

  claim if succeeds {
    every edge in edges { result.walk(edge.from, edge.to) == edge.length }
  }

  claim never panics except ["deep recursion"]
  claim terminates

  (tree, whole) = rooted.hang(node_count, edges)
  prove every i, edge in edges { tree.outline.walk(edge.from, edge.to) == edge.length } by {
    outlines.uses_every_edge(tree.outline, edges, i)
  }

  Tree { index: AnyIndex.new(tree, whole), rooted: Frozen.of(tree) }
}

pub fn Tree.node_count(self) -> Size {
  claim never panics
  claim terminates

  @rooted.positions.size
}

// The most split points that a query consults. It's at most log2 of the number of nodes.
pub fn Tree.level_count(self) -> Size {
  claim result == 0 or 1 << result <= @node_count() by {
    if result > 0 { halving.log2_is_a_logarithm(@node_count(), result) }
  }

  // A tree of one node has no levels, though that node is its center.
  claim every node in 0..@node_count() { @split_points(node).size <= max(result, 1) } by {
    if @index is :narrow(narrow) { index.has_few_stops(narrow, u32(node)) }
    if @index is :wide(wide) { index.has_few_stops(wide, u32(node)) }
  }

  claim never panics
  claim terminates

  match @index {
    :narrow(narrow) => narrow.level_count
    :wide(wide) => wide.level_count
  }
}

// The length of the path between two nodes.
pub fn Tree.distance(self, from: Int, to: Int) -> Int fails NoSuchNode {
  claim succeeds == (@has(from) and @has(to))
  claim succeeds or (fails NoSuchNode { node } and [from, to].has(node) and not @has(node))
  claim if succeeds { result == @walk(from, to) }
  claim never panics
  claim terminates

  match @index {
    :narrow(narrow) => narrow.distance(from, to)
    :wide(wide) => wide.distance(from, to)
  }
}

// The smallest tree that connects the chosen nodes and keeps their distances. It has those nodes,
// and the ones where the paths between them fork. Their order and any repeats don't matter.
pub fn Tree.skeleton(self, chosen: [Int]) -> Skeleton fails NoSuchNode {
  claim succeeds == every node in chosen { @has(node) }
  claim succeeds or (fails NoSuchNode { node } and chosen.has(node) and not @has(node))
  claim if succeeds {
    every node in chosen { result.nodes.has(node) }
  }

  claim if succeeds {
    skeleton_rules.keeps_distances(result, @rooted.outline) and result.nodes.size <= 2 * chosen.size
  }

  // It has every fork, and no node that it could do without.
  claim if succeeds {
    every node in 0..@node_count() {
      result.nodes.has(node) == skeleton_rules.is_fork(@rooted.outline, chosen, node)
    }
  }

  claim if succeeds { skeleton_rules.joins_neighbors(result, @rooted.outline) }
  claim if succeeds { skeleton_rules.are_sorted(result.edges) }
  claim never panics
  claim terminates

  skeletons.extract(@rooted, chosen)
}

// A changing set of marked nodes. One tree can have any number of these.
pub type Marks { pub readonly tree: Tree, marking: AnyMarking }
  claim match @marking {
    :narrow(narrow) => identical(@tree.index, :narrow(narrow.index)) and narrow.is_sound()
    :wide(wide) => identical(@tree.index, :wide(wide.index)) and wide.is_sound()
  }

// Starts with no node marked.
pub fn Marks.new(take tree: Tree) -> Marks {
  claim identical(result.tree, tree)
    and every node in 0..tree.node_count() { not result.is_marked(node) }
  claim never panics
  claim terminates

  empty: AnyMarking = match tree.index {
    :narrow(narrow) => :narrow(Marking.new(tree.rooted, narrow))
    :wide(wide) => :wide(Marking.new(tree.rooted, wide))
  }

  Marks { marking: empty, tree }
}

pub fn Marks.has(self, node: Int) -> Bool fails NoSuchNode {
  claim succeeds == @tree.has(node)
  claim succeeds or fails NoSuchNode { node }
  claim if succeeds { result == @is_marked(node) }
  claim never panics
  claim terminates

  if not 0 <= node < @tree.node_count() { fail NoSuchNode { node } }
  match @marking {
    :narrow(narrow) => narrow.has(u32(node))
    :wide(wide) => wide.has(u32(node))
  }
}

// Returns false, and changes nothing, if the node was already marked.
pub fn Marks.mark(edit self, node: Int) -> ignorable Bool fails NoSuchNode {
  claim succeeds == @tree.has(node)
  claim succeeds or fails NoSuchNode { node }
  claim if succeeds {
    @is_marked(node) and result == not (old self).is_marked(node)
  }

  claim @differs_only_at(node, old self)
  claim never panics except ["deep recursion", pools.out_of_numbers]
  claim terminates

  match edit @marking {
    :narrow(narrow) => narrow.mark(node)
    :wide(wide) => wide.mark(node)
  }
}

// Returns false, and changes nothing, if the node wasn't marked.
pub fn Marks.unmark(edit self, node: Int) -> ignorable Bool fails NoSuchNode {
  claim succeeds == @tree.has(node)
  claim succeeds or fails NoSuchNode { node }
  claim if succeeds {
    not @is_marked(node) and result == (old self).is_marked(node)
  }

  claim @differs_only_at(node, old self)
  claim never panics except ["deep recursion", pools.out_of_numbers]
  claim terminates

  match edit @marking {
    :narrow(narrow) => narrow.unmark(node)
    :wide(wide) => wide.unmark(node)
  }
}

// The mark that's nearest to a node, which may be the node itself, or none if nothing is marked.
// A tie goes to the node with the lowest number.
pub fn Marks.nearest(self, from: Int) -> Nearest? fails NoSuchNode {
  claim succeeds == @tree.has(from)
  claim succeeds or fails NoSuchNode { node: from }
  claim if succeeds and result is some(found) {
    @is_marked(found.node) and found.distance == @tree.walk(from, found.node)
  }

  claim if succeeds {
    every other in 0..@tree.node_count() {
      if @is_marked(other) {
        rival = @tree.walk(from, other)
        result is some(found)
          and (found.distance < rival or (found.distance == rival and found.node <= other))
      }
    }
  }

  // It only consults the node's split points, which level_count limits. One that has many branches
  // is consulted for several groups of them, so the total has a limit too.
  claim before Marking.consult(_, stop) { @tree.split_points(from).has(stop.center) }
  claim Marking.consult.calls.size <= 3 * log2(@tree.node_count()) + 2
  claim never uses KeySets.head except [Marking.consult]
  claim never uses KeySets.count_through
  claim never uses KeySets.first_from

  // It also searches one cell, which CellMarks.nearest limits to max_cell_size marks.
  claim CellMarks.nearest.calls.size <= 1
  claim never panics
  claim terminates

  match @marking {
    :narrow(narrow) => narrow.nearest(from)
    :wide(wide) => wide.nearest(from)
  }
}

// How many marks are no farther than radius from a node, including its own.
pub fn Marks.count_within(self, from: Int, radius: Int) -> Int fails NoSuchNode {
  spec nodes = range_list(0, @tree.node_count())
  claim succeeds == @tree.has(from)
  claim succeeds or fails NoSuchNode { node: from }
  claim if succeeds {
    result == nodes.count(node => @is_marked(node) and @tree.walk(from, node) <= radius)
  }

  claim never panics
  claim terminates

  match @marking {
    :narrow(narrow) => narrow.count_within(from, radius)
    :wide(wide) => wide.count_within(from, radius)
  }
}

// The marks that count_within counts, nearest first and then by lowest number, up to the most that
// are wanted. To get the next page, pass this one's last entry as `after`. That's only a position
// in the order, so it needn't be a mark, or even a node.
//
// With `keep_ties`, a page ends early rather than part way through marks that are equally near,
// and they begin the next one. Only a tie that's too large for a page of its own is split.
pub fn Marks.list_within(
  self,
  from: Int,
  radius: Int,
  most: Int,
  after: Nearest? = none,
  keep_ties: Bool = false,
) -> List<Nearest> fails NoSuchNode {
  claim succeeds == @tree.has(from)
  claim succeeds or fails NoSuchNode { node: from }
  claim if succeeds and not keep_ties { @is_page(from, radius, most, after, result) }
  claim if succeeds and keep_ties { @is_page_keeping_ties(from, radius, most, after, result) }

  // Each entry takes at most one search of a side. search_overhead says what the others are for.
  claim if succeeds and not keep_ties {
    KeySets.first_from.calls.size <= result.size + search_overhead(@tree.node_count())
  }

  claim keep_ties or CellMarks.keys_between.calls.size <= 1

  // Keeping ties takes a few such lists, and two counts for each. No limit depends on the most
  // wanted, or on the size of a tie that's held over.
  claim if succeeds and keep_ties {
    lists = log2(result.size) + 1
    KeySets.first_from.calls.size
        <= 2 * result.size + first_batch + 1 + lists * search_overhead(@tree.node_count())
      and CellMarks.keys_between.calls.size <= lists
      and Marking.count_within.calls.size <= 2 * lists
  }

  claim never panics
  claim terminates

  match @marking {
    :narrow(narrow) if keep_ties => narrow.list_keeping_ties(from, radius, most, after)
    :wide(wide) if keep_ties => wide.list_keeping_ties(from, radius, most, after)
    :narrow(narrow) => narrow.list_within(from, radius, most, after)
    :wide(wide) => wide.list_within(from, radius, most, after)
  }
}

// The claims above are written in these terms, which are never compiled.

spec fn AnyIndex.fits(self, tree: Rooted) -> Bool {
  match self {
    :narrow(narrow) =>
      narrow.is_of(tree.outline) and keys.has_room<Int>(tree.span(), tree.node_bits())
    :wide(wide) => wide.is_of(tree.outline)
  }
}

pub spec fn Tree.has(self, node: Int) -> Bool { 0 <= node < @node_count() }

// The distance between two nodes, found by walking from one to the other an edge at a time.
pub spec fn Tree.walk(self, from: Int, to: Int) -> Int { @rooted.outline.walk(from, to) }

// The centers of the pieces that a node is in, down to its cell's.
spec fn Tree.split_points(self, node: Int) -> [u32] {
  match @index {
    :narrow(narrow) => narrow.split_points(u32.wrap(node))
    :wide(wide) => wide.split_points(u32.wrap(node))
  }
}

pub spec fn Marks.is_marked(self, node: Int) -> Bool {
  match @marking {
    :narrow(narrow) => narrow.is_marked(node)
    :wide(wide) => wide.is_marked(node)
  }
}

// Whether a node is a mark that's in range, and comes after the place.
pub spec fn Marks.is_wanted(self, from: Int, radius: Int, after: Nearest?, node: Int) -> Bool {
  distance = @tree.walk(from, node)
  @is_marked(node) and distance <= radius and comes_after(after, node, distance)
}

// Whether these are the first of the wanted marks, in order. One is only left out if the page is
// full without it.
pub spec fn Marks.is_page(
  self,
  from: Int,
  radius: Int,
  most: Int,
  after: Nearest?,
  page: [Nearest],
) -> Bool {
  page.size <= max(most, 0)
    and (every i, entry in page {
      @is_wanted(from, radius, after, entry.node)
        and entry.distance == @tree.walk(from, entry.node)
        and every j in 0..i { comes_after(page[j], entry.node, entry.distance) }
    })
    and every node in 0..@tree.node_count() {
      not @is_wanted(from, radius, after, node)
        or (any entry in page { entry.node == node })
        or (page.size >= most
          and every entry in page { comes_after(entry, node, @tree.walk(from, node)) })
    }
}

// How many of the wanted marks are no farther than a distance.
pub spec fn Marks.wanted_through(
  self,
  from: Int,
  radius: Int,
  after: Nearest?,
  distance: Int,
) -> Int {
  range_list(0, @tree.node_count())
    .count(node => @is_wanted(from, radius, after, node) and @tree.walk(from, node) <= distance)
}

// Whether these are the first of the wanted marks, in order. One is only left out if the page is
// full of its own tie, or if the page has only nearer marks, and no room for all that are as near.
pub spec fn Marks.is_page_keeping_ties(
  self,
  from: Int,
  radius: Int,
  most: Int,
  after: Nearest?,
  page: [Nearest],
) -> Bool {
  page.size <= max(most, 0)
    and @is_page(from, radius, page.size, after, page)
    and every node in 0..@tree.node_count() {
      distance = @tree.walk(from, node)
      not @is_wanted(from, radius, after, node)
        or (any entry in page { entry.node == node })
        or (page.size >= most and every entry in page { entry.distance == distance })
        or (page.size > 0
          and (every entry in page { entry.distance < distance })
          and @wanted_through(from, radius, after, distance) > most)
    }
}

pub spec fn Marks.differs_only_at(self, node: Int, before: Marks) -> Bool {
  identical(@tree, before.tree) and every other in 0..@tree.node_count() {
    other == node or @is_marked(other) == before.is_marked(other)
  }
}
