// Things that would hurt a user, ruled out as an importer would, from the public claims alone.
// slow/importing.sh proves them again in a program that has added the package, so each public call
// should be made here.

import centroid { Edge, Marks, NoSuchNode, Tree, TreeError }

// A new tree has all of the nodes that were asked for, and none of them starts out marked.
pub fn nothing_starts_marked(node_count: Int, edges: [Edge], node: Int) -> Bool
    fails NoSuchNode | TreeError {
  claim if succeeds { result and 0 <= node < node_count }

  not Marks.new(Tree.new(node_count, edges)).has(node)
}

// No edge is dropped, or given another length.
pub fn no_edge_is_lost(node_count: Int, edges: [Edge], at: Size) -> Bool
    fails NoSuchNode | TreeError {
  require at < edges.size
  claim if succeeds { result }

  Tree.new(node_count, edges).distance(edges[at].from, edges[at].to) == edges[at].length
}

// No tree is so large or so lopsided that it has more than 30 levels.
pub fn levels_are_few(tree: Tree) -> Bool {
  claim result

  tree.level_count() <= 30
}

// A skeleton never leaves out a node that was chosen.
pub fn no_choice_is_dropped(tree: Tree, chosen: [Int]) -> Bool fails NoSuchNode {
  claim if succeeds { result }

  nodes = tree.skeleton(chosen).nodes
  chosen.all(node => nodes.has(node))
}

// A mark that has just been made is found from anywhere, unless another is at least as near.
pub fn no_mark_is_overlooked(take marks: Marks, node: Int, from: Int) -> Bool fails NoSuchNode {
  claim succeeds == (marks.tree.has(node) and marks.tree.has(from))
  claim if succeeds { result }

  var changed = marks
  changed.mark(node)
  changed.nearest(from) is some(found) and found.distance <= changed.tree.distance(from, node)
}

// Nobody is sent to a mark that has been taken away.
pub fn no_mark_lingers(take marks: Marks, node: Int, from: Int) -> Bool fails NoSuchNode {
  claim if succeeds { result }

  var changed = marks
  changed.unmark(node)
  changed.nearest(from)?.node != node
}

// A count never says that a range is clear when the nearest mark is inside it, or the reverse.
pub fn the_queries_agree(marks: Marks, from: Int, radius: Int) -> Bool fails NoSuchNode {
  claim if succeeds { result }

  nearest = marks.nearest(from)
  spec nodes = range_list(0, marks.tree.node_count())
  prove if nearest is some(found) { nodes.get(found.node) == found.node }
  is_in_range = nearest is some(found) and found.distance <= radius
  is_in_range == (marks.count_within(from, radius) > 0)
}
