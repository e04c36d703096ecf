// Extracts the smallest tree that connects some chosen nodes and keeps their distances.
//
// Each stage is a loop of its own, so that its reads of the large tree don't wait for each other.

part proofs/skeletons

import sorted/numbers
import ./outlines {
  Outline, is_symmetric, leaves_by, meeting_is_above, meetings_in_order, meetings_of_three,
}
import ./rooted { Rooted }
import ./skeleton_rules { has_trail, is_between, is_median }
import ./values { Edge, NoSuchNode, Skeleton }

// A node of the skeleton, with its edge toward the root. `parent` is an index among these, and the
// top is its own parent.
data Kept { at: u32, node: u32, parent: u32, length: Int = 0 }

pub fn extract(tree: Rooted, chosen: [Int]) -> Skeleton fails NoSuchNode {
  claim succeeds == every node in chosen { tree.outline.has(node) }
  claim if succeeds {
    every node in chosen { result.nodes.has(node) }
  }

  claim if succeeds {
    every node in 0..tree.nodes.size {
      result.nodes.has(node) == skeleton_rules.is_fork(tree.outline, chosen, node)
    }
  }

  claim if succeeds { skeleton_rules.keeps_distances(result, tree.outline) }
  claim if succeeds { skeleton_rules.joins_neighbors(result, tree.outline) }
  claim if succeeds {
    skeleton_rules.are_sorted(result.edges) and result.nodes.size <= 2 * chosen.size
  }

  claim never panics
  claim terminates

  if chosen.is_empty() { return Skeleton { nodes: [], edges: [] } }
  ends = find_ends(tree, chosen)
  var (kept, top) = join_up(tree, ends, find_meetings(tree, ends))
  measure(tree, proof_only(ends), edit kept, proof_only(top))
  prove every i, each in kept {
    if i != top or i < ends.size { is_needed(tree.outline, ends, each.at) }
  } by {
    all_but_the_top_are_needed(tree.outline, ends, kept, top, i)
  }

  proof nothing_is_missing(tree.outline, ends, kept, top)
  if top >= ends.size {
    top = straighten(tree.outline, proof_only(ends), edit kept, top)
  }

  prove are_enough(tree.outline, ends, kept)
  prove every node in 0..tree.nodes.size {
    (any each in kept { each.node == node }) == skeleton_rules.is_fork(tree.outline, chosen, node)
  } by {
    the_forks_are_needed(tree.outline, chosen, ends, node)
  }

  describe(tree.outline, kept, proof_only(top))
}

// Two numbers in one, which sorts by the first.
fn pair(first: u32, second: u32) -> u64 {
  claim high_half(result) == first and low_half(result) == second

  u64(first) << 32 | u64(second)
}

fn first_of(both: u64) -> u32 {
  claim result == high_half(both)

  u32(both >> 32)
}

fn second_of(both: u64) -> u32 {
  claim result == low_half(both)

  u32(both & 0xffff_ffff)
}

// Each chosen node's position and number, in depth-first order, without repeats.
inline fn find_ends(tree: Rooted, chosen: [Int]) -> List<u64> fails NoSuchNode {
  proved require chosen.size > 0
  claim succeeds == every node in chosen { tree.outline.has(node) }
  claim if succeeds {
    are_ends(tree.outline, result) and result.size <= chosen.size
  }

  claim if succeeds {
    every end in result { chosen.has(low_half(end)) }
  }

  claim if succeeds {
    every node in chosen {
      any end in result { low_half(end) == node }
    }
  }

  claim never panics

  for node in chosen { tree.positions.prefetch(node) }
  var ends = chosen.map(node => pair(u32(tree.position(node)), u32(node)))

  sort_unique(edit ends)

  proof pigeonhole_in_range(ends, end => high_half(end), 0, tree.nodes.size)
  ends
}

inline fn sort_unique(edit items: List<u64>) {
  claim is_ascending(items) and items.size <= old items.size
  claim (every item in old items { items.has(item) })
    and every item in items { (old items).has(item) }

  numbers.sort_u64s(edit items)
  items.dedup()
}

inline fn sort_distinct(edit items: [u64]) {
  proved require items.all_distinct(item => item)
  claim is_ascending(items)
  claim (every item in old items { items.has(item) })
    and every item in items { (old items).has(item) }

  numbers.sort_u64s(edit items)
}

// In depth-first order, every fork is where two neighbors meet.
simd fn find_meetings(tree: Rooted, ends: [u64]) -> List<u32> {
  proved require are_ends(tree.outline, ends)
  claim are_meetings(tree.outline, ends, result)
  claim never panics

  lookahead = 24
  for end in ends.first_items(lookahead) { tree.parents.prefetch(first_of(end) + 1) }
  List.filled_by(ends.size - 1, i => {
    if ends.get(i + lookahead) is some(later) { tree.parents.prefetch(first_of(later) + 1) }
    meeting_of(tree, ends[i], ends[i + 1])
  })
}

inline fn meeting_of(tree: Rooted, earlier: u64, later: u64) -> u32 {
  proved require high_half(earlier) < high_half(later) < tree.nodes.size
  claim result == tree.outline.meeting(high_half(earlier), high_half(later))
  claim never panics

  meeting = tree.meeting(first_of(earlier), first_of(later))
  tree.nodes.prefetch(meeting)
  meeting
}

// Returns the ends and then the forks, each with its parent, and the index of the top one.
fn join_up(tree: Rooted, ends: [u64], meetings: [u32]) -> (List<Kept>, u32) {
  proved require are_ends(tree.outline, ends) and are_meetings(tree.outline, ends, meetings)
  claim is_whole(tree.outline, ends, result.0, result.1) and result.0.size <= 2 * ends.size
  claim never panics
  claim terminates

  var kept = List<Kept>()
  kept.reserve(2 * ends.size)
  for i, end in ends {
    invariant kept.size == i and every j, each in kept {
      each.at == high_half(ends[j]) and each.node == low_half(ends[j]) and each.parent == j
    }

    kept.push(Kept { at: first_of(end), node: second_of(end), parent: u32(i) })
  }

  // The parents always make a tree of the ends so far, and each new end hangs from the way up from
  // the one before it.
  var top: u32 = 0
  for i, meeting in meetings {
    // Each end adds at most one fork.
    invariant is_joined_to(tree.outline, ends, kept, top, i)

    tree.depths.prefetch(meeting)
    tree.depths.prefetch(kept[i].at)
    top = join_next(tree, proof_only(ends), edit kept, top, i, meeting)
  }

  prove every each in kept { each.at <= kept[ends.size - 1].at }
  (kept, top)
}

// Hangs the end after this one from where the two meet, and returns the new top.
inline fn join_next(
  tree: Rooted,
  ends: ProofOnly<List<u64>>,
  edit kept: List<Kept>,
  top: u32,
  i: Size,
  meeting: u32,
) -> u32 {
  proved require are_ends(tree.outline, ends)
    and i + 1 < ends.size
    and is_joined_to(tree.outline, ends, kept, top, i)
  proved require meeting == tree.outline.meeting(high_half(ends[i]), high_half(ends[i + 1]))
  claim is_joined_to(tree.outline, ends, kept, result, i + 1)
  claim never panics
  claim terminates

  spec last = kept[i].at
  below = climb(tree.outline, kept, top, u32(i), meeting)
  if kept[below].at == meeting {
    proof hangs_from_a_node(tree.outline, kept, top, last, i + 1, below)
    kept[i + 1].parent = below
    return top
  }

  prove is_meeting(tree.outline, ends, meeting)
  fork = u32(kept.size)
  parent = if below == top { fork } else { kept[below].parent }
  kept.push(Kept { at: meeting, node: tree.nodes[meeting], parent })
  kept[below].parent = fork
  kept[i + 1].parent = fork
  proof hangs_from_a_fork(tree.outline, old kept, top, last, i + 1, below, kept)
  if below == top { fork } else { top }
}

// The highest one on the way up from `start` that isn't above a position.
inline fn climb(tree: ProofOnly<Outline>, kept: [Kept], top: u32, start: u32, limit: u32) -> u32 {
  proved require start < kept.size
    and is_hung(tree, kept, top, kept[start].at)
    and limit <= kept[start].at
  claim result < kept.size
    and limit <= kept[result].at
    and tree.is_above(kept[result].at, kept[start].at)
  claim result == top or (kept.get(kept[result].parent) is some(above) and above.at < limit)
  claim never panics
  claim terminates

  var below = start
  while below != top and kept[kept[below].parent].at >= limit {
    decreases kept[below].at

    proof meetings_in_order(tree, kept[kept[below].parent].at, kept[below].at, kept[start].at)
    below = kept[below].parent
  }

  below
}

fn measure(tree: Rooted, ends: ProofOnly<List<u64>>, edit kept: [Kept], top: ProofOnly<u32>) {
  proved require is_whole(tree.outline, ends, kept, top)
  claim is_whole(tree.outline, ends, kept, top) and is_joined_up(tree.outline, kept, top)
  claim never panics

  depths = kept.map(each => tree.depths[each.at])
  prove every i, each in kept { depths[i] == tree.outline.depth(each.at) }
  for i in 0..kept.size {
    invariant every j, was in old kept {
      kept[j].at == was.at
        and kept[j].node == was.node
        and kept[j].parent == was.parent
        and (j >= i or kept[j].length == tree.outline.distance(was.at, (old kept)[was.parent].at))
    }

    proof outlines.turns_at_meeting(tree.outline, kept[kept[i].parent].at, kept[i].at)
    proof is_symmetric(tree.outline, kept[kept[i].parent].at, kept[i].at)
    kept[i].length = depths[i] - depths[kept[i].parent]
  }

  proof paths_go_by_parents(tree.outline, ends, kept, top)
}

// If a top that wasn't chosen has just two children, it's a mere bend that only looks like a fork
// from the root. Then this removes it, and joins its two neighbors directly. It returns the new
// top.
fn straighten(
  tree: ProofOnly<Outline>,
  ends: ProofOnly<List<u64>>,
  edit kept: List<Kept>,
  top: u32,
) -> u32 {
  proved require is_whole(tree, ends, kept, top)
    and is_joined_up(tree, kept, top)
    and top >= ends.size
  proved require every i, each in kept { i == top or is_needed(tree, ends, each.at) }
  proved require tree.is_within(Int.max_value()) and kept.size <= 1 << 31
  claim is_joined_up(tree, kept, result)
    and are_enough(tree, ends, kept)
    and kept.size <= old kept.size
  claim never panics

  children = children_of(kept, top)
  [a, b] = children else {
    proof a_busy_top_is_needed(tree, ends, kept, top, children)
    return top
  }

  (left, right) = if kept[a].at < kept[b].at { (u32(a), u32(b)) } else { (u32(b), u32(a)) }
  proof nothing_is_missing(tree, ends, kept, top)
  proof a_bend_is_not_needed(tree, ends, kept, top, left, right)
  proof a_bend_is_passed(tree, ends, kept, top, left, right)
  proof only_the_bend_is_between(tree, ends, kept, top, left, right)
  prove kept[right].length + kept[left].length
    == tree.distance(kept[right].at, kept[left].at)
    <= Int.max_value()
  kept[right].parent = left
  kept[right].length += kept[left].length
  kept[left].parent = left
  prove is_joined_without(tree, kept, left, top)
  new_top = leave_out(tree, edit kept, left, top)
  prove every i, was in old kept {
    i == top or kept[if i == kept.size { top } else { i }].at == was.at
  }

  new_top
}

inline fn children_of(kept: [Kept], top: u32) -> List<Int> {
  claim are_children(kept, top, result)

  var children = List<Int>()
  for i, each in kept {
    if each.parent == top and i != top { children.push(i) }
  }

  children
}

// Moves the last one into the place of one that nothing hangs from, and returns where the top is.
inline fn leave_out(tree: ProofOnly<Outline>, edit kept: List<Kept>, top: u32, gone: u32) -> u32 {
  proved require is_joined_without(tree, kept, top, gone) and gone < kept.size <= 1 << 31
  claim kept.size == old kept.size - 1 and every i, each in kept {
    each.at == (old kept)[if i == gone { kept.size } else { i }].at
  }

  claim is_joined_up(tree, kept, result)
  claim never panics

  moved = u32(kept.size - 1)
  kept.swap_remove(gone)
  for edit each in kept {
    if each.parent == moved { each.parent = gone }
  }

  prove every i, each in kept {
    was = (old kept)[if i == gone { moved } else { i }]
    each == Kept { ..was, parent: if was.parent == moved { gone } else { was.parent } }
      and each.parent < moved
      and kept[each.parent].at == (old kept)[was.parent].at
  }

  if top == moved { gone } else { top }
}

fn describe(tree: ProofOnly<Outline>, kept: [Kept], top: ProofOnly<u32>) -> Skeleton {
  proved require is_joined_up(tree, kept, top) and kept.size <= 1 << 31
  claim skeleton_rules.keeps_distances(result, tree)
    and skeleton_rules.joins_neighbors(result, tree)
    and skeleton_rules.are_sorted(result.edges)
    and lists_nodes(kept, result.nodes)
  claim never panics

  (order, ranks) = rank_nodes(kept)
  skeleton = Skeleton {
    nodes: order.map(entry => Int(first_of(entry))),
    edges: list_edges(tree, kept, top, order, ranks),
  }

  prove every i, each in kept { skeleton.nodes[ranks[i]] == each.node }
  proof edges_keep_distances(tree, kept, top, skeleton)
  proof edges_join_neighbors(tree, kept, top, skeleton)
  skeleton
}

// Returns each node and its index, from the lowest node up, and where each index is among those.
inline fn rank_nodes(kept: [Kept]) -> (List<u64>, List<u32>) {
  proved require kept.all_distinct(each => each.node) and kept.size <= 1 << 31
  claim are_ranked(kept, result.0, result.1)
  claim never panics

  var order = List.filled_by(kept.size, i => pair(kept[i].node, u32(i)))
  spec unsorted = order
  sort_distinct(edit order)
  prove every entry in order {
    low_half(entry) < kept.size and entry == unsorted[low_half(entry)]
  }

  var ranks = List.filled(kept.size, u32(0))
  for rank, entry in order {
    invariant ranks.size == kept.size
      and every done in 0..rank { ranks[low_half(order[done])] == done }

    ranks[second_of(entry)] = u32(rank)
  }

  (order, ranks)
}

inline fn list_edges(
  tree: ProofOnly<Outline>,
  kept: [Kept],
  top: ProofOnly<u32>,
  order: [u64],
  ranks: [u32],
) -> List<Edge> {
  proved require is_joined_up(tree, kept, top) and are_ranked(kept, order, ranks)
  claim are_edges(kept, top, result) and skeleton_rules.are_sorted(result)
  claim never panics

  joins = list_joins(tree, kept, top, proof_only(order), ranks)
  edges = joins.map(join => edge_of(tree, kept, top, order, ranks, join))
  prove every k, join in joins { is_edge_for(kept, order, ranks, join, edges[k]) }
  edges
}

// The ranks at the two ends of each edge, in order.
inline fn list_joins(
  tree: ProofOnly<Outline>,
  kept: [Kept],
  top: ProofOnly<u32>,
  order: ProofOnly<List<u64>>,
  ranks: [u32],
) -> List<u64> {
  proved require is_joined_up(tree, kept, top) and are_ranked(kept, order, ranks)
  claim result.size == kept.size - 1 and is_ascending(result)
  claim every join in result {
    any i in 0..kept.size { is_join(kept, ranks, i, join) }
  }

  claim every i in 0..kept.size {
    i == top or any join in result { is_join(kept, ranks, i, join) }
  }

  claim never panics

  // The top has no edge, so it's sorted last and left out.
  var joins = List.filled_by(kept.size, i => {
    (own, above) = (ranks[i], ranks[kept[i].parent])
    if own == above { u64.max_value() } else { pair(min(own, above), max(own, above)) }
  })

  spec unsorted = joins

  sort_distinct(edit joins)
  prove joins.has(unsorted[top]) and joins[kept.size - 1] == u64.max_value()
  joins.truncate(kept.size - 1)

  joins
}

inline fn edge_of(
  tree: ProofOnly<Outline>,
  kept: [Kept],
  top: ProofOnly<u32>,
  order: [u64],
  ranks: [u32],
  join: u64,
) -> Edge {
  proved require is_joined_up(tree, kept, top) and are_ranked(kept, order, ranks)
  proved require any i in 0..kept.size { is_join(kept, ranks, i, join) }
  claim is_edge_for(kept, order, ranks, join, result)
  claim never panics

  (from, to) = (order[first_of(join)], order[second_of(join)])
  child = if kept[second_of(from)].parent == second_of(to) { from } else { to }
  Edge { from: first_of(from), to: first_of(to), length: kept[second_of(child)].length }
}
