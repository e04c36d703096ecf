// The plain version of the package. It has the same calls, and its answers are a full walk's or
// are proved to match one, so the tests compare the real one with it.

import ./chains { Chains }
import ./levels { Index }
import ./marking { Marking }
import ./rooted { Rooted }
import ./shuffles { count_through }
import ./skeletons { keeps_distances }
import /internals/values { Edge, Nearest, NoSuchNode, Skeleton, TreeError }

// A tree that never changes. Its copies share their memory, so they cost nothing.
pub type Tree { index: Frozen<Index>, chains: Frozen<Chains> }
  claim @chains.fits(@index.tree.links)

// Indexes the tree that the edges make, whose nodes are numbered from 0 to node_count - 1.
pub fn Tree.new(node_count: Int, edges: [Edge]) -> Tree fails TreeError {
  claim if succeeds {
    result.node_count() == node_count and result.index.tree.is_made_of(edges)
  }

  tree = Rooted.new(node_count, edges)
  Tree { chains: Frozen.of(Chains.new(tree.links)), index: Frozen.of(Index.new(tree)) }
}

pub fn Tree.node_count(self) -> Size { @index.tree.nodes.size }

// How many split points a query consults. It's at most log2 of the number of nodes.
pub fn Tree.level_count(self) -> Size {
  claim result == @index.levels.size
  claim result == 0 or 1 << result <= @node_count()

  @index.levels.size
}

// The length of the path between two nodes.
pub fn Tree.distance(self, from: Int, to: Int) -> Int fails NoSuchNode {
  claim succeeds == (@has(from) and @has(to))
  claim if succeeds { result == @walk(from, to) }

  @index.distance(@position(from), @position(to))
}

// The smallest tree that connects the chosen nodes and keeps their distances. It has those nodes,
// and the ones where the paths between them fork. Their order and any repeats don't matter.
pub fn Tree.skeleton(self, chosen: [Int]) -> Skeleton fails NoSuchNode {
  claim succeeds == every node in chosen { @has(node) }
  claim if succeeds {
    every node in chosen { result.nodes.has(node) }
  }

  claim if succeeds {
    keeps_distances(result, @index.tree) and result.nodes.size <= 2 * chosen.size
  }

  skeletons.extract(@index.tree, @chains, chosen.map(node => u32(@position(node))))
}

fn Tree.position(self, node: Int) -> Size fails NoSuchNode {
  @index.tree.positions.get(node) else fail NoSuchNode { node }
}

// A changing set of marked nodes. One tree can have any number of these.
pub type Marks { pub readonly tree: Tree, marking: Marking }
  claim @marking.fits(@tree.index)

// Starts with no node marked.
pub fn Marks.new(take tree: Tree) -> Marks {
  claim result.tree == tree and every node in 0..tree.node_count() { not result.is_marked(node) }

  Marks { marking: Marking.new(tree.index), tree }
}

pub fn Marks.has(self, node: Int) -> Bool fails NoSuchNode {
  claim succeeds == @tree.has(node)
  claim if succeeds { result == @is_marked(node) }

  @marking.is_marked[@tree.position(node)]
}

// Returns false, and changes nothing, if the node was already marked.
pub fn Marks.mark(edit self, node: Int) -> ignorable Bool fails NoSuchNode {
  claim succeeds == @tree.has(node)
  claim if succeeds {
    @is_marked(node) and result == not (old self).is_marked(node)
  }

  claim @differs_only_at(node, old self)

  @set(node, true)
}

// Returns false, and changes nothing, if the node wasn't marked.
pub fn Marks.unmark(edit self, node: Int) -> ignorable Bool fails NoSuchNode {
  claim succeeds == @tree.has(node)
  claim if succeeds {
    not @is_marked(node) and result == (old self).is_marked(node)
  }

  claim @differs_only_at(node, old self)

  @set(node, false)
}

fn Marks.set(edit self, node: Int, is_marked: Bool) -> Bool fails NoSuchNode {
  at = @tree.position(node)
  if @marking.is_marked[at] == is_marked { return false }
  @marking.toggle(@tree.index, at)
  true
}

// The mark that's nearest to a node, which may be the node itself, or none if nothing is marked.
// A tie goes to the node with the lowest number.
pub fn Marks.nearest(self, from: Int) -> Nearest? fails NoSuchNode {
  claim succeeds == @tree.has(from)
  claim if succeeds and result is some(found) {
    @is_marked(found.node) and found.distance == @tree.walk(from, found.node)
  }

  claim if succeeds {
    every other in 0..@tree.node_count() {
      if @is_marked(other) {
        rival = @tree.walk(from, other)
        result is some(found)
          and (found.distance < rival or (found.distance == rival and found.node <= other))
      }
    }
  }

  @marking.nearest(@tree.index, @tree.position(from))
}

// How many marks are no farther than radius from a node, including its own.
pub fn Marks.count_within(self, from: Int, radius: Int) -> Int fails NoSuchNode {
  spec nodes = range_list(0, @tree.node_count())
  claim succeeds == @tree.has(from)
  claim if succeeds {
    result == nodes.count(node => @is_marked(node) and @tree.walk(from, node) <= radius)
  }

  at = @tree.position(from)
  proof count_through(
    @tree.index.tree.positions,
    other => @marking.is_within(@tree.index, at, radius, other),
  )
  if radius < 0 { 0 } else { @marking.count_within(@tree.index, at, radius) }
}

// The marks within a radius that come after a place, by distance and then by number, up to the most
// that are wanted. It simply tries every node. With `keep_ties`, it stops before a tie that doesn't
// fit, unless that's the first.
pub fn Marks.list_within(
  self,
  from: Int,
  radius: Int,
  most: Int,
  after: Nearest? = none,
  keep_ties: Bool = false,
) -> List<Nearest> fails NoSuchNode {
  _ = @tree.position(from)
  var entries = List<Nearest>()
  for node in 0..@tree.node_count() {
    if not @has(node) { continue }
    distance = @tree.distance(from, node)
    if after is some(place) and (distance, node) <= (place.distance, place.node) { continue }
    if distance <= radius { entries.push(Nearest { node, distance }) }
  }

  entries.sort_by(entry => (entry.distance, entry.node))
  var page = List<Nearest>()
  for tie in entries.chunks_by(entry => entry.distance) {
    if keep_ties and not page.is_empty() and page.size + tie.size > most { break }
    page.extend(tie)
  }

  page.truncate(max(most, 0))
  page
}

// The claims above are written in these terms, which are never compiled.

pub spec fn Tree.has(self, node: Int) -> Bool { @index.tree.has(node) }

// The distance between two nodes, found by walking from one to the other an edge at a time.
pub spec fn Tree.walk(self, from: Int, to: Int) -> Int { @index.tree.walk(from, to) }

pub spec fn Marks.is_marked(self, node: Int) -> Bool {
  @tree.has(node) and @marking.is_marked[@tree.index.tree.positions[node]]
}

pub spec fn Marks.differs_only_at(self, node: Int, before: Marks) -> Bool {
  identical(@tree, before.tree) and every other in 0..@tree.node_count() {
    other == node or @is_marked(other) == before.is_marked(other)
  }
}
