// Why the forks are enough, why each is needed, and why the edges keep every distance.

part of skeletons

spec fn high_half(both: u64) -> u32 { u32(both / (1 << 32)) }

spec fn low_half(both: u64) -> u32 { u32(both % (1 << 32)) }

spec fn is_ascending(numbers: [u64]) -> Bool {
  every j, later in numbers {
    every i in 0..j { numbers[i] < later }
  }
}

// Whether each of these is a position and its node, and they're in order.
spec fn are_ends(tree: Outline, ends: [u64]) -> Bool {
  0 < ends.size <= tree.size() and every j, end in ends {
    tree.has(high_half(end))
      and low_half(end) == tree.node(high_half(end))
      and every i in 0..j { high_half(ends[i]) < high_half(end) }
  }
}

spec fn is_end(ends: [u64], at: Int) -> Bool {
  any end in ends { high_half(end) == at }
}

// Whether two ends that aren't at a position meet there.
spec fn is_meeting(tree: Outline, ends: [u64], at: Int) -> Bool {
  opaque
  any a in ends {
    any b in ends {
      tree.meeting(high_half(a), high_half(b)) == at and at < min(high_half(a), high_half(b))
    }
  }
}

spec fn is_needed(tree: Outline, ends: [u64], at: Int) -> Bool {
  opaque
  any a in ends {
    any b in ends {
      any c in ends {
        is_median(tree, at, high_half(a), high_half(b), high_half(c))
      }
    }
  }
}

// Whether the ends come first, and then some places where they meet, and all are different.
spec fn are_kept(tree: Outline, ends: [u64], kept: [Kept]) -> Bool {
  ends.size <= kept.size and are_nodes(tree, kept) and every i, each in kept {
    if i < ends.size { each.at == high_half(ends[i]) } else { is_meeting(tree, ends, each.at) }
  }
}

spec fn are_nodes(tree: Outline, kept: [Kept]) -> Bool {
  kept.all_distinct(each => each.at) and every each in kept {
    tree.has(each.at) and each.node == tree.node(each.at) and each.parent < kept.size
  }
}

// Whether those at positions up to `last` make a tree, in which nothing branches off between one
// and its parent.
spec fn is_hung(tree: Outline, kept: [Kept], top: Int, last: Int) -> Bool {
  opaque
  0 <= top < kept.size
    and kept[top].at <= last
    and kept[top].parent == top
    and every i, each in kept {
      each.parent < kept.size
        and if each.at <= last {
          above = kept[each.parent].at
          (i == top or (above < each.at and tree.is_above(above, each.at)))
            and every other in kept {
              other.at > last
                or tree.is_above(each.at, other.at)
                or (i != top and tree.meeting(each.at, other.at) <= above)
            }
        }
    }
}

// Whether `next` is the first position after `last`, and `below` is the highest on the way up from
// `last` to where those two meet.
spec fn is_next(tree: Outline, kept: [Kept], top: Int, last: u32, next: u32, below: Int) -> Bool {
  meeting = tree.meeting(last, next)
  are_nodes(tree, kept)
    and is_hung(tree, kept, top, last)
    and last < next
    and (every each in kept { not last < each.at < next })
    and 0 <= below < kept.size
    and meeting <= kept[below].at
    and tree.is_above(kept[below].at, last)
    and (below == top or kept[kept[below].parent].at < meeting)
}

// How each position that's already hung meets the next one, and the place where that one joins.
proof fn meets_the_next(tree: Outline, kept: [Kept], top: Int, last: u32, next: u32, below: Int) {
  require is_next(tree, kept, top, last, next, below)

  spec meeting = tree.meeting(last, next)
  spec low = kept[below].at
  claim tree.is_above(meeting, low)
    and tree.is_above(meeting, next)
    and tree.meeting(next, meeting) == meeting
  claim every each in kept {
    if each.at <= last {
      expected = if tree.is_above(low, each.at) { meeting } else { tree.meeting(each.at, low) }
      tree.meeting(each.at, next) == tree.meeting(next, each.at) == expected
        and tree.meeting(each.at, meeting) == tree.meeting(meeting, each.at) == expected
        and tree.meeting(each.at, low) == tree.meeting(low, each.at)
        and (tree.is_above(low, each.at)
          or (below != top and expected <= kept[kept[below].parent].at))
    }
  } by {
    meeting_is_above(tree, last, next)
    meetings_in_order(tree, low, last, next)
    meetings_in_order(tree, each.at, last, next)
    meetings_of_three(tree, each.at, low, next)
    meetings_of_three(tree, each.at, meeting, low)
  }

  meetings_in_order(tree, meeting, low, last)
}

proof fn hangs_from_a_node(tree: Outline, kept: [Kept], top: Int, last: u32, new: Int, below: u32) {
  require 0 <= new < kept.size, is_next(tree, kept, top, last, kept[new].at, below)
  require kept[below].at == tree.meeting(last, kept[new].at)
  claim is_hung(
    tree,
    kept.with_item_at(new, Kept { ..kept[new], parent: below }),
    top,
    kept[new].at,
  )

  meets_the_next(tree, kept, top, last, kept[new].at, below)
}

proof fn hangs_from_a_fork(
  tree: Outline,
  kept: [Kept],
  top: Int,
  last: u32,
  new: Int,
  below: Int,
  after: [Kept],
) {
  spec fork = kept.size

  require 0 <= new < kept.size, is_next(tree, kept, top, last, kept[new].at, below)
  require after.size == fork + 1,
    after[fork].at == tree.meeting(last, kept[new].at) < kept[below].at
  require after[fork].parent == if below == top { fork } else { kept[below].parent }
  require every i in 0..fork {
    after[i].at == kept[i].at
      and after[i].parent == if i == new or i == below { fork } else { kept[i].parent }
  }

  claim every each in kept { each.at != after[fork].at }
  claim is_hung(tree, after, if below == top { fork } else { top }, kept[new].at)

  (next, new_top) = (kept[new].at, if below == top { fork } else { top })
  meets_the_next(tree, kept, top, last, next, below)
  prove every i, each in kept { i == new or each.at <= last or each.at > next }
  prove every i, each in after {
    every j, other in after {
      if each.at <= next and other.at <= next and not tree.is_above(each.at, other.at) {
        i != new_top and tree.meeting(each.at, other.at) <= after[each.parent].at
      }
    }
  } by {
    cases i == fork, i == new, i == below, j == fork or j == new
  }
}

// Whether each hangs from an earlier one, by which all of its paths to earlier ones go, and no
// other is between the two.
spec fn is_joined_up(tree: Outline, kept: [Kept], top: Int) -> Bool {
  is_joined_without(tree, kept, top, -1)
}

// The same, leaving one out.
spec fn is_joined_without(tree: Outline, kept: [Kept], top: Int, gone: Int) -> Bool {
  are_nodes(tree, kept)
    and 0 <= top < kept.size
    and top != gone
    and kept[top].parent == top
    and every i, each in kept {
      above = kept[each.parent].at
      if i != top and i != gone {
        each.parent != gone
          and max(above, kept[top].at) < each.at
          and each.length == tree.distance(each.at, above)
          and every j, other in kept {
            j == gone
              or ((other.at >= each.at or tree.passes(each.at, above, other.at))
                and not is_between(tree, other.at, each.at, above))
          }
      }
    }
}

spec fn are_meetings(tree: Outline, ends: [u64], meetings: [u32]) -> Bool {
  meetings.size == ends.size - 1 and every i, meeting in meetings {
    meeting == tree.meeting(high_half(ends[i]), high_half(ends[i + 1]))
  }
}

// Whether the ends up to this one are hung, with at most one fork for each after the first.
spec fn is_joined_to(tree: Outline, ends: [u64], kept: [Kept], top: Int, i: Int) -> Bool {
  0 <= i < ends.size
    and kept.size <= ends.size + i
    and are_kept(tree, ends, kept)
    and is_hung(tree, kept, top, high_half(ends[i]))
    and every fork in ends.size..kept.size { kept[fork].at < high_half(ends[i]) }
}

spec fn is_whole(tree: Outline, ends: [u64], kept: [Kept], top: Int) -> Bool {
  are_kept(tree, ends, kept) and is_hung(tree, kept, top, tree.size()) and 0 <= top < kept.size
}

proof fn paths_go_by_parents(tree: Outline, ends: [u64], kept: [Kept], top: Int) {
  require is_whole(tree, ends, kept, top),
    every each in kept { each.length == tree.distance(each.at, kept[each.parent].at) }
  claim is_joined_up(tree, kept, top)

  prove every each in kept {
    every other in kept {
      if other.at < each.at { tree.passes(each.at, kept[each.parent].at, other.at) }
    }
  } by {
    outlines.passes_on_the_way_up(tree, each.at, kept[each.parent].at, other.at)
  }

  prove every each in kept {
    every other in kept {
      not is_between(tree, other.at, each.at, kept[each.parent].at)
    }
  } by {
    is_symmetric(tree, each.at, other.at)
  }
}

// The child of the top that another one is at or below.
spec fn branch_of(tree: Outline, ends: [u64], kept: [Kept], top: Int, i: Int) -> Int {
  opaque

  require is_whole(tree, ends, kept, top), 0 <= i < kept.size, i != top
  decreases kept[i].at
  claim 0 <= result < kept.size and result != top and kept[result].parent == top

  if kept[i].parent == top { i } else { branch_of(tree, ends, kept, top, kept[i].parent) }
}

proof fn is_below_its_branch(tree: Outline, ends: [u64], kept: [Kept], top: Int, i: Int) {
  require is_whole(tree, ends, kept, top), 0 <= i < kept.size, i != top
  decreases kept[i].at

  spec branch = kept[branch_of(tree, ends, kept, top, i)]
  claim tree.is_above(branch.at, kept[i].at)

  if kept[i].parent == top { return }
  is_below_its_branch(tree, ends, kept, top, kept[i].parent)
  meetings_in_order(tree, branch.at, kept[kept[i].parent].at, kept[i].at)
}

proof fn siblings_meet_at_the_top(
  tree: Outline,
  ends: [u64],
  kept: [Kept],
  top: Int,
  a: Int,
  b: Int,
) {
  require is_whole(tree, ends, kept, top), is_child(kept, top, a), is_child(kept, top, b), a != b
  claim tree.meeting(kept[a].at, kept[b].at) == kept[top].at < min(kept[a].at, kept[b].at)

  meetings_of_three(tree, kept[top].at, kept[a].at, kept[b].at)
}

spec fn is_child(kept: [Kept], top: Int, i: Int) -> Bool {
  0 <= i < kept.size and i != top and kept[i].parent == top
}

// Two ends that meet at a kept position, which are the same if it's an end itself.
spec fn ends_of(tree: Outline, ends: [u64], at: u32) -> (u32, u32) {
  opaque

  require is_end(ends, at) or is_meeting(tree, ends, at)
  claim is_end(ends, result.0) and is_end(ends, result.1) and tree.meeting(result.0, result.1) == at

  a = ends.first_where(a => any b in ends { tree.meeting(high_half(a), high_half(b)) == at }) else 0
  b = ends.first_where(b => tree.meeting(high_half(a), high_half(b)) == at) else 0
  (high_half(a), high_half(b))
}

proof fn three_ends_need_it(tree: Outline, ends: [u64], at: u32, a: u32, b: u32, c: u32) {
  require is_end(ends, a), is_end(ends, b), is_end(ends, c)
  require tree.meeting(a, b) == at, tree.meeting(a, c) <= at, tree.meeting(b, c) <= at
  claim is_needed(tree, ends, at)

  meeting_is_above(tree, a, b)
}

// A fork under the top has two ends below it, and its parent has one that isn't.
proof fn all_but_the_top_are_needed(tree: Outline, ends: [u64], kept: [Kept], top: Int, i: Int) {
  require is_whole(tree, ends, kept, top), 0 <= i < kept.size, i != top or i < ends.size
  claim is_needed(tree, ends, kept[i].at)

  at = kept[i].at
  if i < ends.size { return }

  (a, b) = ends_of(tree, ends, at)
  (c, d) = ends_of(tree, ends, kept[kept[i].parent].at)
  meeting_is_above(tree, a, b)
  meetings_of_three(tree, at, c, d)
  outside = if tree.is_above(at, c) { d } else { c }
  leaves_by(tree, at, a, outside)
  leaves_by(tree, at, b, outside)
  three_ends_need_it(tree, ends, at, a, b, outside)
}

spec fn are_children(kept: [Kept], top: Int, children: [Int]) -> Bool {
  children.all_distinct(child => child)
    and (every child in children { is_child(kept, top, child) })
    and every i in 0..kept.size { not is_child(kept, top, i) or children.has(i) }
}

proof fn branches_meet_at_the_top(
  tree: Outline,
  ends: [u64],
  kept: [Kept],
  top: Int,
  a: Int,
  b: Int,
) {
  require is_whole(tree, ends, kept, top), is_child(kept, top, a), is_child(kept, top, b), a != b

  spec (left, right) = (ends_of(tree, ends, kept[a].at), ends_of(tree, ends, kept[b].at))
  claim tree.meeting(left.0, right.0) == kept[top].at

  siblings_meet_at_the_top(tree, ends, kept, top, a, b)
  meeting_is_above(tree, left.0, left.1)
  meeting_is_above(tree, right.0, right.1)
  meetings_of_three(tree, kept[a].at, kept[b].at, right.0)
  meetings_of_three(tree, kept[a].at, left.0, right.0)
}

// A top that's a fork has two children at least, so it's needed unless it has just two.
proof fn a_busy_top_is_needed(tree: Outline, ends: [u64], kept: [Kept], top: Int, children: [Int]) {
  require is_whole(tree, ends, kept, top),
    top >= ends.size,
    are_children(kept, top, children),
    children.size != 2
  claim is_needed(tree, ends, kept[top].at)

  if children.size < 2 {
    (a, b) = ends_of(tree, ends, kept[top].at)
    prove every i, end in ends {
      children.size == 1 and tree.is_above(kept[children[0]].at, high_half(end))
    } by {
      is_below_its_branch(tree, ends, kept, top, i)
    }

    meetings_of_three(tree, kept[children[0]].at, a, b)
    return
  }

  (a, b, c) = (children[0], children[1], children[2])
  branches_meet_at_the_top(tree, ends, kept, top, a, b)
  branches_meet_at_the_top(tree, ends, kept, top, a, c)
  branches_meet_at_the_top(tree, ends, kept, top, b, c)
  three_ends_need_it(
    tree,
    ends,
    kept[top].at,
    ends_of(tree, ends, kept[a].at).0,
    ends_of(tree, ends, kept[b].at).0,
    ends_of(tree, ends, kept[c].at).0,
  )
}

// With the top gone, the later of its two children can hang from the earlier.
proof fn a_bend_is_passed(
  tree: Outline,
  ends: [u64],
  kept: [Kept],
  top: Int,
  left: Int,
  right: Int,
) {
  require is_whole(tree, ends, kept, top), is_child(kept, top, left), is_child(kept, top, right)
  require kept[left].at < kept[right].at,
    every i in 0..kept.size { not is_child(kept, top, i) or i == left or i == right }

  spec (first, second) = (kept[left].at, kept[right].at)
  claim tree.passes(second, kept[top].at, first)
  claim every i, each in kept {
    if i != top and each.at < second { first <= each.at and tree.passes(second, first, each.at) }
  } by {
    is_below_its_branch(tree, ends, kept, top, i)
    leaves_by(tree, first, each.at, second)
  }

  outlines.passes_on_the_way_up(tree, second, kept[top].at, first)
}

proof fn only_the_bend_is_between(
  tree: Outline,
  ends: [u64],
  kept: [Kept],
  top: Int,
  left: Int,
  right: Int,
) {
  require is_whole(tree, ends, kept, top), is_child(kept, top, left), is_child(kept, top, right)
  claim every i, each in kept {
    i == top or not is_between(tree, each.at, kept[right].at, kept[left].at)
  }
}

spec fn has_position(kept: [Kept], at: Int) -> Bool {
  any each in kept { each.at == at }
}

// Whether these are the ends, and just the other positions that they need.
spec fn are_enough(tree: Outline, ends: [u64], kept: [Kept]) -> Bool {
  (every end in ends { has_position(kept, high_half(end)) })
    and (every each in kept { is_needed(tree, ends, each.at) })
    and has_all_needed(tree, ends, kept)
}

spec fn has_all_needed(tree: Outline, ends: [u64], kept: [Kept]) -> Bool {
  every at in 0..tree.size() { not is_needed(tree, ends, at) or has_position(kept, at) }
}

proof fn meetings_are_kept(tree: Outline, ends: [u64], kept: [Kept], top: Int, i: Int, j: Int) {
  require is_whole(tree, ends, kept, top), 0 <= i < kept.size, 0 <= j < kept.size
  decreases kept[i].at
  claim has_position(kept, tree.meeting(kept[i].at, kept[j].at))

  if tree.is_above(kept[i].at, kept[j].at) { return }
  above = kept[kept[i].parent].at
  meetings_of_three(tree, above, kept[i].at, kept[j].at)
  meetings_are_kept(tree, ends, kept, top, kept[i].parent, j)
}

proof fn nothing_is_missing(tree: Outline, ends: [u64], kept: [Kept], top: Int) {
  require is_whole(tree, ends, kept, top)
  claim has_all_needed(tree, ends, kept)

  prove every i, a in ends {
    every j, b in ends { has_position(kept, tree.meeting(high_half(a), high_half(b))) }
  } by {
    meetings_are_kept(tree, ends, kept, top, i, j)
  }
}

// Of any three ends, two are under the same child, and so meet below the top.
proof fn a_bend_is_not_needed(
  tree: Outline,
  ends: [u64],
  kept: [Kept],
  top: Int,
  left: Int,
  right: Int,
) {
  require is_whole(tree, ends, kept, top),
    top >= ends.size,
    is_child(kept, top, left),
    is_child(kept, top, right)
  require every i in 0..kept.size { not is_child(kept, top, i) or i == left or i == right }
  claim not is_needed(tree, ends, kept[top].at)

  (first, second) = (kept[left].at, kept[right].at)
  prove every i, end in ends {
    tree.is_above(first, high_half(end)) or tree.is_above(second, high_half(end))
  } by {
    is_below_its_branch(tree, ends, kept, top, i)
  }

  prove every a in ends {
    every b in ends {
      if tree.is_above(first, high_half(a)) == tree.is_above(first, high_half(b)) {
        tree.meeting(high_half(a), high_half(b)) > kept[top].at
      }
    }
  } by {
    meetings_of_three(tree, first, high_half(a), high_half(b))
    meetings_of_three(tree, second, high_half(a), high_half(b))
  }
}

// Whether `order` lists each node and its index, from the lowest node up, and `ranks` undoes that.
spec fn are_ranked(kept: [Kept], order: [u64], ranks: [u32]) -> Bool {
  kept.size == order.size == ranks.size
    and kept.size <= 1 << 31
    and (every i, rank in ranks { rank < order.size and low_half(order[rank]) == i })
    and every rank, entry in order {
      low_half(entry) < kept.size
        and ranks[low_half(entry)] == rank
        and high_half(entry) == kept[low_half(entry)].node
        and every earlier in 0..rank { high_half(order[earlier]) < high_half(entry) }
    }
}

// Whether a join has the ranks of a node and its parent, with the lower one first.
spec fn is_join(kept: [Kept], ranks: [u32], i: Int, join: u64) -> Bool {
  kept.get(i) is some(each)
    and ranks.get(i) is some(own)
    and ranks.get(each.parent) is some(above)
    and own != above
    and high_half(join) == min(own, above)
    and low_half(join) == max(own, above)
}

spec fn is_edge_of(kept: [Kept], i: Int, edge: Edge) -> Bool {
  kept.get(i) is some(each)
    and kept.get(each.parent) is some(above)
    and each.node != above.node
    and edge == Edge {
      from: min(each.node, above.node),
      to: max(each.node, above.node),
      length: each.length,
    }
}

spec fn is_edge_for(kept: [Kept], order: [u64], ranks: [u32], join: u64, edge: Edge) -> Bool {
  high_half(join) < low_half(join) < order.size
    and edge.from == high_half(order[high_half(join)])
    and edge.to == high_half(order[low_half(join)])
    and every i in 0..kept.size {
      not is_join(kept, ranks, i, join) or is_edge_of(kept, i, edge)
    }
}

// Whether these are the edges from each node but the top to its parent.
spec fn are_edges(kept: [Kept], top: Int, edges: [Edge]) -> Bool {
  edges.size == kept.size - 1
    and (every edge in edges {
      any i in 0..kept.size { is_edge_of(kept, i, edge) }
    })
    and every i in 0..kept.size {
      i == top or any edge in edges { is_edge_of(kept, i, edge) }
    }
}

proof fn edges_make_a_trail(tree: Outline, kept: [Kept], top: Int, edges: [Edge], i: Int, j: Int) {
  require is_joined_up(tree, kept, top),
    are_edges(kept, top, edges),
    0 <= i < kept.size,
    0 <= j < kept.size
  decreases kept[i].at + kept[j].at

  spec (from, to) = (kept[i], kept[j])
  claim has_trail(edges, from.node, to.node, tree.distance(from.at, to.at), from.at + to.at)

  if from.at > to.at {
    via = kept[from.parent]
    edges_make_a_trail(tree, kept, top, edges, from.parent, j)
    is_symmetric(tree, via.at, to.at)
    prove has_trail(edges, from.node, via.node, from.length, from.at - via.at)
    skeleton_rules.trails_join(
      edges,
      from.node,
      via.node,
      to.node,
      from.length,
      tree.distance(via.at, to.at),
      from.at - via.at,
      via.at + to.at,
    )
  } else if from.at < to.at {
    via = kept[to.parent]
    edges_make_a_trail(tree, kept, top, edges, i, to.parent)
    prove has_trail(edges, via.node, to.node, to.length, to.at - via.at)
    skeleton_rules.trails_join(
      edges,
      from.node,
      via.node,
      to.node,
      tree.distance(from.at, via.at),
      to.length,
      from.at + via.at,
      to.at - via.at,
    )
  }
}

proof fn edges_keep_distances(tree: Outline, kept: [Kept], top: Int, skeleton: Skeleton) {
  spec (nodes, edges) = (skeleton.nodes, skeleton.edges)

  require is_joined_up(tree, kept, top), are_edges(kept, top, edges), lists_nodes(kept, nodes)

  claim skeleton_rules.keeps_distances(skeleton, tree)

  prove every i, from in kept {
    every j, to in kept {
      skeleton_rules.are_linked(edges, from.node, to.node, tree.walk(from.node, to.node))
    }
  } by {
    edges_make_a_trail(tree, kept, top, edges, i, j)
  }
}

proof fn edges_join_neighbors(tree: Outline, kept: [Kept], top: Int, skeleton: Skeleton) {
  require is_joined_up(tree, kept, top),
    are_edges(kept, top, skeleton.edges),
    lists_nodes(kept, skeleton.nodes)
  claim skeleton_rules.joins_neighbors(skeleton, tree)

  prove every i, each in kept {
    every other in kept {
      i == top or not is_between(tree, other.at, kept[each.parent].at, each.at)
    }
  } by {
    is_symmetric(tree, each.at, kept[each.parent].at)
  }
}

spec fn lists_nodes(kept: [Kept], nodes: [Int]) -> Bool {
  nodes.size == kept.size
    and (every i in 1..nodes.size { nodes[i - 1] < nodes[i] })
    and (every each in kept { nodes.has(each.node) })
    and every node in nodes {
      any each in kept { each.node == node }
    }
}

proof fn the_forks_are_needed(tree: Outline, chosen: [Int], ends: [u64], node: Int) {
  require are_ends(tree, ends), every end in ends { chosen.has(low_half(end)) }
  require every each in chosen {
    any end in ends { low_half(end) == each }
  }

  claim skeleton_rules.is_fork(tree, chosen, node) == is_needed(tree, ends, tree.position(node))
}
