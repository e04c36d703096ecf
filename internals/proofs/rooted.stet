// Why a tour numbers a tree's nodes in depth-first order.

part of rooted

spec fn node_at(edges: [Edge], ways_in: [u32], at: Int) -> Int {
  if 0 < at < ways_in.size { target(edges, ways_in[at]) } else { 0 }
}

// Whether the first positions are different nodes, each of which is a step down from its parent.
spec fn are_placed(edges: [Edge], parents: [u32], ways_in: [u32], count: Int) -> Bool {
  count <= min(parents.size, ways_in.size) and every at in 1..count {
    parents[at] < at
      and hangs_below(parents, parents[at], at)
      and ways_in[at] < 2 * edges.size
      and goes_down(edges, ways_in[at])
      and origin(edges, ways_in[at]) == node_at(edges, ways_in, parents[at])
      and every earlier in 1..at { ways_in[earlier] != ways_in[at] }
  }
}

// A step goes down unless it's the way back from where the tour is.
proof fn goes_down_or_back(node_count: Int, edges: [Edge], way_in: u32, step: u32) {
  require is_tree(node_count, edges), step < 2 * edges.size
  require way_in
    == if origin(edges, step) == 0 { u32.max_value() } else { way_down(edges, origin(edges, step)) }
  claim goes_down(edges, step) == (step != way_in ^ 1)
  claim goes_down(edges, step) or (origin(edges, step) != 0 and back(step) == way_in)

  goes_one_way(node_count, edges, step)
}

// Whether the nodes are all different, and each is joined to its parent by an edge of its length.
spec fn is_laid_out(edges: [Edge], parents: [u32], nodes: [u32], lengths: [Int]) -> Bool {
  parents.size == nodes.size == lengths.size
    and nodes.size <= 1 << 30
    and is_depth_first(parents)
    and nodes.all_distinct(node => node)
    and (nodes.is_empty() or parents[0] == 0 and nodes[0] == 0 and lengths[0] == 0)
    and every at in 1..nodes.size {
      parents[at] < at
        and nodes[at] < nodes.size
        and lengths[at] >= 0
        and has_edge(edges, nodes[at], nodes[parents[at]], lengths[at])
    }
}

spec fn depth_at(parents: [u32], lengths: [Int], at: Int) -> Int {
  decreases at
  claim result >= 0

  if not (0 < at < min(parents.size, lengths.size) and parents[at] < at) { return 0 }
  max(lengths[at], 0) + depth_at(parents, lengths, parents[at])
}

spec fn depths_from(parents: [u32], lengths: [Int]) -> [Int] {
  opaque

  claim result.size == parents.size
  claim every at, depth in result { depth == depth_at(parents, lengths, at) }

  range_list(0, parents.size).map(at => depth_at(parents, lengths, at))
}

spec fn inverse_of(nodes: [u32]) -> [u32] {
  opaque

  require nodes.size <= 1 << 30
  claim result.size == nodes.size
  claim every node, at in result { at == (nodes.find_where(each => each == node) else 0) }

  range_list(0, nodes.size).map(node => u32(nodes.find_where(each => each == node) else 0))
}

proof fn has_an_outline(edges: [Edge], parents: [u32], nodes: [u32], lengths: [Int]) {
  require is_laid_out(edges, parents, nodes, lengths)
  claim descends(parents, depths_from(parents, lengths)) and are_inverses(nodes, inverse_of(nodes))

  pigeonhole_in_range(nodes, node => node, 0, nodes.size)
}

// For each position up to `last`, which is deepest of it and the later ones that branch off there.
spec fn are_deepest(tree: Outline, last: Int, ends: [Int], deepest: [Int]) -> Bool {
  ends.size == deepest.size == tree.size()
    and 0 <= last < tree.size()
    and (every at in 0..last + 1 {
      deepest[at] == tree.depth(ends[at])
        and deepest[at] >= tree.depth(at)
        and (ends[at] == at
          or (last <= ends[at] < tree.size() and tree.meeting(last, ends[at]) == at))
    })
    and every later in last..tree.size() { tree.depth(later) <= deepest[tree.meeting(last, later)] }
}

// Whether the paths fit that join positions which branch off at the same place above `last`.
spec fn fits_after(tree: Outline, last: Int) -> Bool {
  every a in last..tree.size() {
    every b in last..tree.size() {
      tree.meeting(last, a) != tree.meeting(last, b) or tree.distance(a, b) <= Int.max_value()
    }
  }
}

proof fn joins_its_parent(tree: Outline, at: Int) {
  require 0 < at

  spec parent = tree.parent(at)
  claim every later in at..tree.size() {
    tree.meeting(at - 1, later)
      == if tree.is_above(at, later) { parent } else { tree.meeting(at, later) }
  } by {
    meets_at_parent(tree, at - 1, at)
    meetings_in_order(tree, at - 1, at, later)
  }

  claim every a in at..tree.size() {
    every b in 0..tree.size() {
      if tree.is_above(at, a) and tree.meeting(at, b) == parent {
        tree.distance(a, b)
          == tree.distance(b, a)
          == tree.depth(a) + tree.depth(b) - 2 * tree.depth(parent)
      }
    }
  } by {
    leaves_by(tree, at, a, b)
    turns_at_meeting(tree, a, b)
  }

  claim tree.meeting(at, parent) == parent
}

proof fn still_fits(tree: Outline, at: Int, ends: [Int], deepest: [Int]) {
  spec parent = tree.parent(at)

  require 0 < at, are_deepest(tree, at, ends, deepest), fits_after(tree, at)
  require deepest[at] + deepest[parent] - 2 * tree.depth(parent) <= Int.max_value()

  claim fits_after(tree, at - 1)

  joins_its_parent(tree, at)
  prove every a in at - 1..tree.size() {
    every b in at - 1..tree.size() {
      if tree.meeting(at - 1, a) == tree.meeting(at - 1, b) {
        tree.distance(a, b) <= Int.max_value()
      }
    }
  } by {
    turns_at_meeting(tree, a, b)
  }
}
