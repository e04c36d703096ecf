// Why the forks are enough, and why the joins keep every distance.

part of skeletons

spec fn is_ascending(positions: [u32]) -> Bool {
  every j in 0..positions.size {
    every i in 0..j { positions[i] < positions[j] }
  }
}

spec fn is_among(positions: [u32], at: Int) -> Bool {
  any each in positions { each == at }
}

spec fn is_above_any(links: [Link], upper: Int, ends: [u32]) -> Bool {
  any end in ends { is_above(links, upper, end) }
}

// Every end is kept, and so is where it meets the one before.
spec fn has_forks(links: [Link], ends: [u32], kept: [u32]) -> Bool {
  is_depth_first(links)
    and is_ascending(ends)
    and (every end in ends { end < links.size and is_among(kept, end) })
    and every i in 1..ends.size { is_among(kept, rise(links, ends[i], ends[i - 1])) }
}

proof fn ends_meet_at_a_fork(links: [Link], ends: [u32], kept: [u32], i: Int, j: Int) {
  require has_forks(links, ends, kept), 0 <= i <= j < ends.size
  decreases j
  claim is_among(kept, rise(links, ends[j], ends[i]))

  if i < j {
    fork = rise(links, ends[j], ends[j - 1])
    rise_is_above(links, ends[j], ends[j - 1])
    rise_through(links, ends[j], fork, ends[i])
    if fork > ends[i] {
      between_is_below(links, fork, ends[j - 1], ends[j])
      rise_through(links, ends[j - 1], fork, ends[i])
      ends_meet_at_a_fork(links, ends, kept, i, j - 1)
    } else {
      rise_through(links, ends[j], rise(links, ends[j], ends[i]), ends[j - 1])
    }
  }
}

// Two positions that are above ends meet at the earlier one, or else where those ends do.
proof fn forks_meet_at_a_fork(links: [Link], ends: [u32], kept: [u32], a: Int, b: Int) {
  require has_forks(links, ends, kept), 0 <= a < b < links.size, is_among(kept, a)
  require is_above_any(links, a, ends), is_above_any(links, b, ends)
  claim is_among(kept, rise(links, b, a))

  if is_above(links, a, b) {
    rise_through(links, b, a, a)
  } else if ends.find_where(end => is_above(links, a, end)) is some(i)
      and ends.find_where(end => is_above(links, b, end)) is some(j) {
    if b <= ends[i] { between_is_below(links, a, b, ends[i]) }
    fork = rise(links, b, ends[i])
    rise_is_above(links, b, ends[i])
    if fork >= a { above_is_transitive(links, a, fork, b) }

    rise_through(links, b, fork, a)
    rise_through(links, b, rise(links, b, a), ends[i])
    rise_through(links, ends[j], b, ends[i])
    ends_meet_at_a_fork(links, ends, kept, i, j)
  }
}

// Each kept position but the first is joined to an earlier one, and its paths to all the earlier
// ones go through that.
spec fn is_joined_up(links: [Link], kept: [u32], joins: [Join]) -> Bool {
  is_ascending(kept)
    and joins.size == max(kept.size - 1, 0)
    and (every at in kept { at < links.size })
    and every i, join in joins {
      join.later == kept[i + 1]
        and join.earlier < join.later
        and is_among(kept, join.earlier)
        and every j in 0..=i { leads_to(links, join, kept[j]) }
    }
}

spec fn leads_to(links: [Link], join: Join, target: Int) -> Bool {
  walk(links, target, join.later) == join.length + walk(links, target, join.earlier)
}

// Until the top's second join, every path to the top goes through its first.
proof fn first_join_is_shared(links: [Link], kept: [u32], joins: [Join], last: Int, j: Int) {
  require is_joined_up(links, kept, joins), 0 < j <= last < joins.size
  require every i in 1..last { joins[i].earlier != kept[0] }
  decreases j
  claim walk(links, kept[0], kept[j]) == joins[0].length + walk(links, kept[1], kept[j])

  if j > 1 and kept.find(joins[j - 1].earlier) is some(earlier) {
    first_join_is_shared(links, kept, joins, last, earlier)
  }
}

proof fn route_extends(
  edges: [Edge],
  from: Int,
  via: Int,
  to: Int,
  length: Int,
  last: Int,
  hops: Int,
) {
  require has_route(edges, from, via, length, hops), has_edge(edges, via, to, last)
  decreases hops
  claim has_route(edges, from, to, length + last, hops + 1)

  if hops > 0
      and edges.first_where(
        edge => touches(edge, from)
          and has_route(edges, across(edge, from), via, length - edge.length, hops - 1)
      ) is some(edge) {
    route_extends(edges, across(edge, from), via, to, length - edge.length, last, hops - 1)
  }
}

// How many joins the route between two kept positions has.
spec fn hops_between(kept: [u32], joins: [Join], i: Int, j: Int) -> Int {
  decreases i + j
  claim 0 <= result <= max(i + j, 0)

  later = max(i, j)
  if not 0 <= min(i, j) < later <= joins.size { return 0 }
  earlier = kept.find(joins[later - 1].earlier) else return 0
  if earlier >= later { return 0 }
  1
    + if i > j {
      hops_between(kept, joins, earlier, j)
    } else {
      hops_between(kept, joins, i, earlier)
    }
}

proof fn joins_make_a_route(
  tree: Rooted,
  kept: [u32],
  joins: [Join],
  edges: [Edge],
  i: Int,
  j: Int,
) {
  require is_joined_up(tree.links, kept, joins), 0 <= i < kept.size, 0 <= j < kept.size
  require every join in joins {
    has_edge(edges, tree.nodes[join.earlier], tree.nodes[join.later], join.length)
  }

  decreases i + j

  spec length = walk(tree.links, kept[i], kept[j])
  claim has_route(
    edges,
    tree.nodes[kept[i]],
    tree.nodes[kept[j]],
    length,
    hops_between(kept, joins, i, j),
  )

  if i != j and kept.find(joins[max(i, j) - 1].earlier) is some(earlier) {
    join = joins[max(i, j) - 1]
    if i > j {
      joins_make_a_route(tree, kept, joins, edges, earlier, j)
    } else {
      joins_make_a_route(tree, kept, joins, edges, i, earlier)
      route_extends(
        edges,
        tree.nodes[kept[i]],
        tree.nodes[kept[earlier]],
        tree.nodes[kept[j]],
        length - join.length,
        join.length,
        hops_between(kept, joins, i, earlier),
      )
    }
  }
}
