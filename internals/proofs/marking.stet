// What the marking keeps true, and why that gives the walk's answers.

part of marking

spec fn Marking.key(self, distance: Int, node: Int) -> Int { key_of(K.unit(@bits), distance, node) }

spec fn Marking.is_sized(self) -> Bool {
  @index.is_sound()
    and @index.tree.is_within(@span)
    and keys.has_room<K>(@span, @bits)
    and @index.tree.size() <= 1 << @bits
    and @groups.size == @index.tree.size().ceil_div(group_size)
    and @by_cell.size == @index.cells.size
}

spec fn is_set(groups: [Group], node: Int) -> Bool {
  opaque
  node >= 0
    and groups.get(node / group_size) is some(group)
    and (group.marks >> (node % group_size)) & 1 == 1
}

// Whether each cell lists exactly its marked nodes, with their addresses.
spec fn lists_marks<L: Length>(index: Index<L>, groups: [Group], by_cell: [CellMarks<L>]) -> Bool {
  opaque
  (every number, marks in by_cell {
    every mark in marks.points {
      index.tree.has(mark.node)
        and is_set(groups, mark.node)
        and index.cell_of(mark.node) == number
        and identical(mark, index.point(mark.node))
    }
  })
    and every node: u32 {
      if index.tree.has(node) and is_set(groups, node) {
        by_cell.get(index.cell_of(node)) is some(marks) and marks.has(node)
      }
    }
}

// Whether a node's slots have its keys for the sides of these stops, and are otherwise empty.
spec fn has_keys<L: Length>(
  index: Index<L>,
  sides: [Slots],
  unit: Int,
  top: Int,
  node: u32,
  stops: [Stop],
) -> Bool {
  sides.size == index.side_count and every side, slots in sides {
    slots.values.size == index.tree.size()
      and slots.values.get(node) is some(key)
      and (key == top or any stop in stops { stop.side == side })
      and every stop in stops {
        stop.side != side or key == key_of(unit, index.to_center(node, stop), node)
      }
  }
}

// Whether each side has exactly the keys of the marked nodes that are on it.
spec fn keys_marks<L: Length>(
  index: Index<L>,
  groups: [Group],
  sides: [Slots],
  unit: Int,
  top: Int,
) -> Bool {
  opaque
  every node: u32 {
    if index.tree.has(node) {
      has_keys(
        index,
        sides,
        unit,
        top,
        node,
        if is_set(groups, node) { index.stops_at(node) } else { [] },
      )
    }
  }
}

spec fn differ_only_at(before: [Slots], after: [Slots], node: Int) -> Bool {
  before.size == after.size and every side, slots in before {
    after[side].values.size == slots.values.size
      and every other, key in slots.values { other == node or after[side].values[other] == key }
  }
}

proof fn keys_follow_marks<L: Length>(
  index: Index<L>,
  old_groups: [Group],
  groups: [Group],
  old_sides: [Slots],
  sides: [Slots],
  unit: Int,
  top: Int,
  node: u32,
) {
  require keys_marks(index, old_groups, old_sides, unit, top),
    differ_only_at(old_sides, sides, node)
  require every other: u32 {
    other == node or is_set(groups, other) == is_set(old_groups, other)
  }

  require has_keys(
    index,
    sides,
    unit,
    top,
    node,
    if is_set(groups, node) { index.stops_at(node) } else { [] },
  )
  claim keys_marks(index, groups, sides, unit, top)
}

// Whether no other node's slot could hold one of this node's keys.
spec fn are_own_keys(sides: [Slots], unit: Int, top: Int) -> Bool {
  every slots in sides {
    every node, key in slots.values { key == top or keys.node_of(unit, key) == node }
  }
}

proof fn keys_are_their_nodes<L: Length, K: Packed>(marks: Marking<L, K>, node: u32) {
  require marks.is_sound(), marks.index.tree.has(node)

  spec (index, sides, unit) = (marks.index, marks.by_side.keys, K.unit(marks.bits))
  claim has_keys(
    index,
    sides,
    unit,
    K.top(),
    node,
    if marks.is_marked(node) { index.stops_at(node) } else { [] },
  )
  claim are_own_keys(sides, unit, K.top())

  prove every slots in sides {
    every other, key in slots.values { key == K.top() or keys.node_of(unit, key) == other }
  } by {
    prove has_keys(
      index,
      sides,
      unit,
      K.top(),
      u32(other),
      if marks.is_marked(other) { index.stops_at(u32(other)) } else { [] },
    )
  }
}

// What the side opposite a stop has in a node's slot.
spec fn Marking.offer(self, stop: Stop, node: Int) -> Int {
  @by_side.slot(opposite(stop.side), node) else K.top()
}

// A stop offers each mark that it faces, at what's left of its distance.
proof fn is_offered<L: Length, K: Packed>(marks: Marking<L, K>, from: u32, i: Int, node: u32) {
  spec index = marks.index

  require marks.is_sound(),
    index.tree.has(from),
    index.tree.has(node),
    0 <= i < index.stops_at(from).size

  spec stop = index.stops_at(from)[i]
  spec is_neighbor = index.cell_of(node) == index.cell_of(from)
  spec is_faced = if is_neighbor {
    index.is_echo_stop(from, i)
  } else {
    index.crossing(from, node) == i
  }

  spec whole = index.to_center(from, stop) + index.to_center(node, stop)
  claim marks.offer(stop, node)
    == if marks.is_marked(node) and is_faced {
      marks.key(index.to_center(node, stop), node)
    } else {
      K.top()
    }

  claim if is_faced {
    whole == if is_neighbor { index.echo_distance(from, node) } else { index.tree.walk(from, node) }
  }

  claim index.tree.walk(from, node) <= whole and index.to_center(node, stop) <= marks.span

  describes(index, from)
  has_sizes(index)
  keys_are_their_nodes(marks, node)
  outlines.triangle(index.tree, index.tree.position(from), stop.center, index.tree.position(node))
  if is_neighbor {
    prove identical(index.stops_at(node), index.stops_at(from))
    faces_itself(index, from, i)
    neighbors_agree(index, from, node)
    neighbors_agree(index, node, from)
  } else {
    crosses_once(index, from, node)
  }

  prove if is_faced { index.faces(stop, node) } else { not index.is_on(node, opposite(stop.side)) }
}

proof fn sees_its_cell<L: Length, K: Packed>(marks: Marking<L, K>, from: u32) {
  spec (index, tree) = (marks.index, marks.index.tree)

  require marks.is_sound(), tree.has(from)

  claim marks.by_cell.get(index.cell_of(from)) is some(cell)
    and cell.is_seen_from(index.point(from), marks.span)
    and cell.has(from) == marks.is_marked(from)
    and (every mark in cell.points {
      marks.is_marked(mark.node)
        and index.cell_of(mark.node) == index.cell_of(from)
        and identical(mark, index.point(mark.node))
        and mark.gap(index.point(from)) == tree.walk(from, mark.node)
    })
    and every node: u32 {
      if marks.is_marked(node) and index.cell_of(node) == index.cell_of(from) { cell.has(node) }
    }

  neighbors_agree(index, from, from)
  prove every mark in marks.by_cell[index.cell_of(from)].points {
    cell_marks.is_seen(mark, index.point(from), marks.span)
      and mark.gap(index.point(from)) == tree.walk(from, mark.node)
  } by {
    (here, there, center) = (tree.position(from), tree.position(mark.node), index.center_of(from))
    neighbors_agree(index, from, mark.node)
    neighbors_agree(index, mark.node, from)
    outlines.is_a_triangle(tree, here, there, center)
  }
}

// Whether a key is absent, or is a mark's, at no less than its distance.
spec fn Marking.is_candidate(self, from: u32, best: Int) -> Bool {
  (distance, node) = (keys.distance_of(K.unit(@bits), best), keys.node_of(K.unit(@bits), best))
  best == K.top()
    or (best == @key(distance, node) < K.top()
      and @is_marked(node)
      and distance >= @index.tree.walk(from, node))
}

// Whether no mark beats a key, of those in the node's cell and those that these last stops face.
spec fn Marking.is_unbeaten(self, from: u32, first_stop: Int, best: Int) -> Bool {
  opaque
  every node: u32 {
    if @is_marked(node)
        and (@index.cell_of(node) == @index.cell_of(from)
          or @index.crossing(from, node) >= first_stop) {
      best <= @key(@index.tree.walk(from, node), node)
    }
  }
}

proof fn its_cell_comes_first<L: Length, K: Packed>(marks: Marking<L, K>, from: u32, best: Int) {
  spec index = marks.index

  require marks.is_sound(), index.tree.has(from), index.cell_of(from) < marks.by_cell.size
  require cell_marks.is_least<L, K>(
    marks.by_cell[index.cell_of(from)].points,
    index.point(from),
    marks.bits,
    best,
  )

  claim marks.is_unbeaten(from, index.stops_at(from).size, best)

  sees_its_cell(marks, from)
  prove every node: u32 {
    if marks.is_marked(node) and index.cell_of(node) != index.cell_of(from) {
      index.crossing(from, node) < index.stops_at(from).size
    }
  } by {
    crosses_once(index, from, node)
  }
}

spec fn Marking.offers(self, stop: Stop) -> [Int] {
  @by_side.keys.get(opposite(stop.side))?.values else []
}

proof fn has_offers<L: Length, K: Packed>(marks: Marking<L, K>, from: u32, i: Int) {
  spec index = marks.index

  require marks.is_sound(), index.tree.has(from), 0 <= i < index.stops_at(from).size

  spec stop = index.stops_at(from)[i]
  claim stop.side ^ 1 == opposite(stop.side) < marks.by_side.keys.size
    and marks.by_side.is_settled()
  claim marks.offers(stop).size == index.tree.size()
    and every node, key in marks.offers(stop) { key == marks.offer(stop, node) }
  claim 0 <= stop.clearance <= stop.beyond and index.to_center(from, stop) <= marks.span

  describes(index, from)
}

proof fn the_first_offer_is_best<L: Length, K: Packed>(
  marks: Marking<L, K>,
  from: u32,
  i: Int,
  head: Head<K>,
  best: Int,
) {
  spec index = marks.index

  require marks.is_sound(), index.tree.has(from), 0 <= i < index.stops_at(from).size

  spec stop = index.stops_at(from)[i]

  require head.bounds(marks.offers(stop)),
    marks.is_candidate(from, best),
    marks.is_unbeaten(from, i + 1, best)

  spec next = min(best, head.first.value() + marks.key(index.to_center(from, stop), 0))
  claim marks.is_candidate(from, next) and marks.is_unbeaten(from, i, next)

  (unit, near) = (K.unit(marks.bits), index.to_center(from, stop))
  has_offers(marks, from, i)
  prove every node: u32 {
    if marks.is_marked(node)
        and index.cell_of(node) != index.cell_of(from)
        and index.crossing(from, node) == i {
      next <= marks.key(index.tree.walk(from, node), node)
    }
  } by {
    is_offered(marks, from, i, node)
  }

  if head.first.value() != K.top() and marks.offers(stop).find(head.first.value()) is some(node) {
    far = index.to_center(u32(node), stop)
    is_offered(marks, from, i, u32(node))
    keys.distances_add(unit, far, node, near)
  }
}

// A mark that a stop faces is at least as far as the stop's center, and so is one that's above.
proof fn is_beyond<L: Length>(index: Index<L>, from: u32, i: Int, least: Int, node: u32) {
  spec stops = index.stops_at(from)

  require index.is_sound(), index.tree.has(from), index.tree.has(node), 0 <= i < stops.size
  require every stop in stops { least + stop.beyond <= index.to_center(from, stop) }
  require index.cell_of(node) != index.cell_of(from)

  claim index.crossing(from, node) > i or least + stops[i].clearance <= index.tree.walk(from, node)

  describes(index, from)
  crosses_once(index, from, node)
}

proof fn the_rest_are_farther<L: Length, K: Packed>(
  marks: Marking<L, K>,
  from: u32,
  i: Int,
  least: Int,
  best: Int,
) {
  spec (index, stops) = (marks.index, marks.index.stops_at(from))

  require marks.is_sound(), index.tree.has(from), 0 <= i < stops.size
  require every stop in stops { least + stop.beyond <= index.to_center(from, stop) }
  require marks.is_unbeaten(from, i + 1, best), marks.key(least + stops[i].clearance, 0) > best

  claim marks.is_unbeaten(from, 0, best)

  prove every node: u32 {
    if marks.is_marked(node) { best <= marks.key(index.tree.walk(from, node), node) }
  } by {
    if index.cell_of(node) != index.cell_of(from) { is_beyond(index, from, i, least, node) }
  }
}

proof fn the_best_is_nearest<L: Length, K: Packed>(marks: Marking<L, K>, from: u32, best: Int) {
  spec (index, unit) = (marks.index, K.unit(marks.bits))

  require marks.is_sound(),
    index.tree.has(from),
    marks.is_candidate(from, best),
    marks.is_unbeaten(from, 0, best)

  spec (distance, found) = (keys.distance_of(unit, best), keys.node_of(unit, best))
  claim best == K.top() or distance == index.tree.walk(from, found) <= Int.max_value()
  claim every node in 0..index.tree.size() {
    if marks.is_marked(node) {
      best != K.top() and (distance, found) <= (index.tree.walk(from, node), node)
    }
  }

  prove every node in 0..index.tree.size() {
    if marks.is_marked(node) {
      best <= marks.key(index.tree.walk(from, node), node) < K.top()
    }
  } by {
    if index.cell_of(u32(node)) != index.cell_of(from) { crosses_once(index, from, u32(node)) }
  }
}

// How many times the stops from this one on count a node.
spec fn Marking.times_counted(self, from: u32, limit: Int, first_stop: Int, node: u32) -> Int {
  if not @is_marked(node) { return 0 }
  if @index.cell_of(node) != @index.cell_of(from) {
    return Int(@index.crossing(from, node) >= first_stop and @index.tree.walk(from, node) <= limit)
  }

  is_counted = @index.cell_at(from).is_hub and @index.echo_distance(from, node) <= limit
  if is_counted { min(@index.stops_at(from).size - first_stop, 2) } else { 0 }
}

// The same, for all of the first few nodes.
spec fn Marking.tally(self, from: u32, limit: Int, first_stop: Int, node_count: Int) -> Int {
  opaque

  decreases node_count
  claim if first_stop <= @index.stops_at(from).size { 0 <= result <= 2 * max(node_count, 0) }

  if not 0 < node_count <= 1 << 30 { return 0 }
  @tally(from, limit, first_stop, node_count - 1)
    + @times_counted(from, limit, first_stop, u32(node_count - 1))
}

proof fn nothing_is_counted_yet<L: Length, K: Packed>(
  marks: Marking<L, K>,
  from: u32,
  limit: Int,
  count: Int,
) {
  spec index = marks.index

  require index.is_sound(), index.tree.has(from), 0 <= count <= index.tree.size()
  decreases count

  claim marks.tally(from, limit, index.stops_at(from).size, count) == 0

  if count == 0 { return }
  nothing_is_counted_yet(marks, from, limit, count - 1)
  if index.cell_of(u32(count - 1)) != index.cell_of(from) {
    crosses_once(index, from, u32(count - 1))
  }
}

proof fn a_stop_counts_its_offers<L: Length, K: Packed>(
  marks: Marking<L, K>,
  from: u32,
  limit: Int,
  i: Int,
  count: Int,
) {
  spec index = marks.index

  require marks.is_sound(), index.tree.has(from), 0 <= i < index.stops_at(from).size

  spec stop = index.stops_at(from)[i]
  spec last = marks.key(limit - index.to_center(from, stop), (1 << marks.bits) - 1)

  require 0 <= count <= marks.offers(stop).size, 0 <= limit <= marks.span
  decreases count

  claim marks.tally(from, limit, i, count)
    == marks.tally(from, limit, i + 1, count) + below(marks.offers(stop)[..count], last + 1)

  if count == 0 { return }
  (node, offers) = (count - 1, marks.offers(stop))
  a_stop_counts_its_offers(marks, from, limit, i, node)
  prove below(offers[..count], last + 1)
    == below(offers[..node], last + 1) + Int(offers[node] <= last)
  is_offered(marks, from, i, u32(node))
}

proof fn the_rest_count_nothing<L: Length, K: Packed>(
  marks: Marking<L, K>,
  from: u32,
  limit: Int,
  i: Int,
  least: Int,
  count: Int,
) {
  spec (index, stops) = (marks.index, marks.index.stops_at(from))

  require marks.is_sound(),
    index.tree.has(from),
    0 <= i < stops.size,
    0 <= count <= index.tree.size()
  require every stop in stops { least + stop.beyond <= index.to_center(from, stop) }
  require least + stops[i].clearance > limit
  decreases count

  claim marks.tally(from, limit, 0, count) == marks.tally(from, limit, i + 1, count)

  if count == 0 { return }
  node = u32(count - 1)
  the_rest_count_nothing(marks, from, limit, i, least, node)
  has_offers(marks, from, i)
  if index.cell_of(node) != index.cell_of(from) {
    is_beyond(index, from, i, least, node)
  } else {
    is_offered(marks, from, i, node)
  }
}

spec fn Marking.is_neighbor(self, from: u32, node: Int) -> Bool {
  @is_marked(node) and @index.cell_of(u32(node)) == @index.cell_of(from)
}

spec fn Marking.is_near_neighbor(self, from: u32, limit: Int, node: Int) -> Bool {
  @is_neighbor(from, node) and @index.tree.walk(from, node) <= limit
}

spec fn Marking.has_near_echo(self, from: u32, limit: Int, node: Int) -> Bool {
  @is_neighbor(from, node) and @index.echo_distance(from, u32(node)) <= limit
}

proof fn each_mark_counts_once<L: Length, K: Packed>(
  marks: Marking<L, K>,
  from: u32,
  radius: Int,
  count: Int,
) {
  spec (index, limit, nodes) = (marks.index, min(radius, marks.span), range_list(0, count))

  require marks.is_sized(), index.tree.has(from), 0 <= count <= index.tree.size()
  decreases count

  claim nodes.count(node => marks.is_within(from, radius, node))
    == marks.tally(from, limit, 0, count)
      + nodes.count(node => marks.is_near_neighbor(from, limit, node))
      - if index.cell_at(from).is_hub {
        2 * nodes.count(node => marks.has_near_echo(from, limit, node))
      } else {
        0
      }

  if count == 0 { return }
  node = u32(count - 1)
  each_mark_counts_once(marks, from, radius, node)
  describes(index, from)
  prove nodes == range_list(0, count - 1) + [count - 1]
    and index.tree.walk(from, node) <= marks.span
  if index.cell_of(node) != index.cell_of(from) { crosses_once(index, from, node) }
}

// Counting some points is counting their nodes.
proof fn points_count_as_nodes<L: Length>(
  points: [Point<L>],
  node_count: Int,
  passes: fn(Point<L>) -> Bool,
  is_counted: fn(Int) -> Bool,
) {
  require points.all_distinct(point => point.node), node_count >= 0
  require every point in points {
    point.node < node_count and passes(point) == is_counted(point.node)
  }

  require every node in 0..node_count {
    not is_counted(node) or any point in points { point.node == node }
  }

  claim points.count(passes) == range_list(0, node_count).count(is_counted)

  the_first_count_as_nodes(points, node_count, passes, is_counted)
}

proof fn the_first_count_as_nodes<L: Length>(
  points: [Point<L>],
  node_count: Int,
  passes: fn(Point<L>) -> Bool,
  is_counted: fn(Int) -> Bool,
) {
  require points.all_distinct(point => point.node), node_count >= 0
  require every point in points { passes(point) == is_counted(point.node) }
  require every node in 0..node_count {
    not is_counted(node) or any point in points { point.node == node }
  }

  decreases node_count
  claim points.count(point => point.node < node_count and passes(point))
    == range_list(0, node_count).count(is_counted)

  if node_count == 0 { return }
  last = node_count - 1
  the_first_count_as_nodes(points, last, passes, is_counted)
}

proof fn a_cell_counts_its_nodes<L: Length, K: Packed>(
  marks: Marking<L, K>,
  from: u32,
  limit: Int,
) {
  spec (index, nodes) = (marks.index, range_list(0, marks.index.tree.size()))

  require marks.is_sound(), index.tree.has(from)

  claim marks.by_cell.get(index.cell_of(from)) is some(cell)
    and cell.within(index.point(from), limit)
      == nodes.count(node => marks.is_near_neighbor(from, limit, node))
    and cell.echoes_within(index.point(from), limit)
      == nodes.count(node => marks.has_near_echo(from, limit, node))

  sees_its_cell(marks, from)
  (points, here) = (marks.by_cell[index.cell_of(from)].points, index.point(from))
  points_count_as_nodes(
    points,
    nodes.size,
    mark => mark.gap(here) <= limit,
    node => marks.is_near_neighbor(from, limit, node),
  )
  points_count_as_nodes(
    points,
    nodes.size,
    mark => mark.address.at_level(0) + here.address.at_level(0) <= limit,
    node => marks.has_near_echo(from, limit, node),
  )
}

proof fn a_cell_has_few_marks<L: Length, K: Packed>(marks: Marking<L, K>, from: u32) {
  require marks.is_sound(), marks.index.tree.has(from)
  claim marks.by_cell.get(marks.index.cell_of(from)) is some(cell)
    and cell.points.size <= max_cell_size

  index.cells_are_small(marks.index, from, marks.by_cell[marks.index.cell_of(from)].points)
}
