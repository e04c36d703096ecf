// Keeps the marks, and answers queries from them.
//
// Each side has a set of its marks' keys, by their distance from its center. A mark in another cell
// is on just one of the sides opposite a node's own. Those in its cell are kept apart, though a
// hub's stops also offer echoes of them (see hubs.stet).

part listing, ties, proofs/listing, proofs/marking, proofs/ties

import ./addresses { Length, Point }
import ./b_trees { Slots, below }
import ./cell_marks { CellMarks }
import ./cell_sizes { max_cell_size }
import ./halving { log2 }
import ./index {
  Cell, Index, Reach, Stop, crosses_once, describes, faces_itself, has_few_stops, has_sizes,
  max_echoes, neighbors_agree,
}
import ./key_sets { Head, KeySets }
import ./keys { NodeBits, Packed, key_of }
import ./outlines
import ./plans { opposite }
import ./pools { out_of_numbers }
import ./rooted { Rooted }
import ./values { Nearest, NoSuchNode, comes_after }

const group_size = 16

// The marks of some nodes with consecutive numbers, and the cell of the one that was marked last.
// That's usually the cell to unmark in, which saves reading the large table of labels.
data Group { marks: u16, latest_cell: u32 }

pub type Marking<L: Length, K: Packed> {
  pub readonly index: Frozen<Index<L>>,
  groups: List<Group>,
  by_cell: List<CellMarks<L>>,
  by_side: KeySets<K>,
  bits: NodeBits,
  // No path is longer than this.
  span: Int,
}

// Whether each cell lists exactly its marked nodes, and each side has exactly their keys.
pub spec fn Marking.is_sound(self) -> Bool {
  @is_sized()
    and (every group in @groups { group.latest_cell < max(@by_cell.size, 1) })
    and lists_marks(@index, @groups, @by_cell)
    and @by_side.is_settled()
    and keys_marks(@index, @groups, @by_side.keys, K.unit(@bits), K.top())
}

pub spec fn Marking.is_marked(self, node: Int) -> Bool {
  @index.tree.has(node) and is_set(@groups, node)
}

pub spec fn Marking.is_within(self, from: Int, radius: Int, node: Int) -> Bool {
  @is_marked(node) and @index.tree.walk(from, node) <= radius
}

pub spec fn Marking.differs_only_at(self, node: Int, before: Marking<L, K>) -> Bool {
  identical(@index, before.index) and every other in 0..@index.tree.size() {
    other == node or @is_marked(other) == before.is_marked(other)
  }
}

pub fn Marking.new(tree: Rooted, take index: Frozen<Index<L>>) -> Marking<L, K> {
  proved require index.is_of(tree.outline) and keys.has_room<K>(tree.span(), tree.node_bits())
  claim result.is_sound() and identical(result.index, index)
  claim every node in 0..tree.nodes.size { not result.is_marked(node) }
  claim never panics

  proof has_sizes(index)
  Marking {
    groups: List.filled(tree.nodes.size.ceil_div(group_size), Group { marks: 0, latest_cell: 0 }),
    by_cell: List.filled(index.cells.size, CellMarks<L>.new()),
    by_side: KeySets.new(index.side_count, proof_only(tree.nodes.size)),
    bits: tree.node_bits(),
    span: tree.span(),
    index,
  }
}

inline fn bit_of(node: u32) -> u16 { u16(1) << (node % group_size) }

pub inline fn Marking.has(self, node: u32) -> Bool {
  proved require @is_sound() and @index.tree.has(node)
  claim result == @is_marked(node)
  claim never panics

  @groups[node / group_size].marks & bit_of(node) != 0
}

// Marks a node that isn't marked, or unmarks one that is.
inline fn flip(edit groups: [Group], node: u32, latest_cell: u32) {
  proved require node / group_size < groups.size
  claim every other: u32 {
    is_set(groups, other) == (is_set(old groups, other) != (other == node))
  }

  claim every i, group in groups { group.latest_cell == latest_cell or group == (old groups)[i] }
  claim never panics

  edit group = groups[node / group_size]

  group = Group { marks: group.marks ^ bit_of(node), latest_cell }
}

pub simd fn Marking.mark(edit self, node: Int) -> Bool fails NoSuchNode {
  proved require @is_sound()
  claim @is_sound() and @differs_only_at(node, old self) and succeeds == @index.tree.has(node)
  claim if succeeds {
    @is_marked(node) and result == not (old self).is_marked(node)
  }

  claim never panics except ["deep recursion", out_of_numbers]
  claim terminates

  label = @index.label(node)
  point = label.point(node)
  if @has(point.node) { return false }
  proof keys_are_their_nodes(self, point.node)
  flip(edit @groups, point.node, label.cell)
  @index.prefetch(label.cell)
  @by_cell[label.cell].add(point)
  prove lists_marks(@index, @groups, @by_cell)

  @begin_changes(label.cell, point, 1)
  @by_side.finish_inserting()
  proof keys_follow_marks(
    @index,
    old @groups,
    @groups,
    old @by_side.keys,
    @by_side.keys,
    K.unit(@bits),
    K.top(),
    point.node,
  )
  true
}

pub simd fn Marking.unmark(edit self, node: Int) -> Bool fails NoSuchNode {
  proved require @is_sound()
  claim @is_sound() and @differs_only_at(node, old self) and succeeds == @index.tree.has(node)
  claim if succeeds {
    not @is_marked(node) and result == (old self).is_marked(node)
  }

  claim never panics except ["deep recursion", out_of_numbers]
  claim terminates

  proof has_sizes(@index)
  label = @index.label(node)
  if not @has(u32(node)) { return false }
  proof describes(@index, u32(node))
  proof keys_are_their_nodes(self, u32(node))
  var home = @groups[node / group_size].latest_cell
  flip(edit @groups, u32(node), home)
  @index.prefetch(home)
  point = @by_cell[home].remove(u32(node)) else {
    home = label.cell
    prove @by_cell[home].has(node)
    @by_cell[home].remove(u32(node)) else panic("it was marked")
  }

  prove home == label.cell and identical(point, @index.point(u32(node)))
  prove every number, marks in @by_cell {
    number == home or identical(marks, (old @by_cell)[number])
  }

  prove lists_marks(@index, @groups, @by_cell)
  @begin_changes(home, point, -1)
  @by_side.finish_removing()
  true
}

// Starts to add a node's key to each of its cell's sides, for a change of 1, or else to remove it.
inline fn Marking.begin_changes(edit self, home: u32, point: Point<L>, change: i32) {
  spec node = point.node
  spec unit = K.unit(old @bits)
  spec stops = (old @index).stops_at(node)
  proved require @is_sized() and @by_side.is_settled() and (change == 1 or change == -1)
  proved require @index.tree.has(node)
    and home == @index.cell_of(node)
    and identical(point, @index.point(node))
  proved require are_own_keys(@by_side.keys, unit, K.top())
  proved require has_keys(
    @index,
    @by_side.keys,
    unit,
    K.top(),
    node,
    if change == 1 { [] } else { stops },
  )
  claim @by_side.is_changing(change) and differ_only_at(old @by_side.keys, @by_side.keys, node)
  claim has_keys(@index, @by_side.keys, unit, K.top(), node, if change == 1 { stops } else { [] })
  claim never panics

  proof describes(@index, node)
  proof key_sets.can_change(@by_side, change)
  cell = @index.cells[home]
  reach = @index.reach(cell, point)
  prove identical(@index.stops_of(cell), stops)
  for i, stop in reverse @index.stops_of(cell) {
    invariant @by_side.is_changing(change)
      and differ_only_at(old @by_side.keys, @by_side.keys, node)
    invariant every later in stops[..i] { not @by_side.is_due(later.side) }
    invariant has_keys(
      @index,
      @by_side.keys,
      unit,
      K.top(),
      node,
      if change == 1 { stops[i..] } else { stops[..i] },
    )

    prove identical(stop, stops[i])
      and reach.to_gate(stop) + stop.beyond == @index.to_center(node, stop) <= @span
    proof keys.is_in_range<K>(@span, @bits, @index.to_center(node, stop), node)
    prove identical(stops[i..], [stop] + stops[i + 1..])
      and identical(stops[..i + 1], stops[..i] + [stop])
    @by_side.begin_change(
      stop.side,
      proof_only(node),
      K.pack(reach.distance(stop), point.node, @bits),
      change,
    )
  }
}

// The first key and the count of the marks beyond a stop's center. `nearest` reads no more of those
// than this, so its claims count these calls. A count or a list also searches their set.
pub inline fn Marking.consult(self, stop: Stop) -> read Head<K> {
  proved require @by_side.is_settled() and stop.side ^ 1 == opposite(stop.side) < @by_side.keys.size
  claim result.bounds(@offers(stop)) and result.count == below(@offers(stop), K.top())
  claim never panics

  @by_side.head(stop.side ^ 1)
}

pub simd fn Marking.nearest(self, from: Int) -> Nearest? fails NoSuchNode {
  spec tree = @index.tree
  proved require @is_sound()
  claim succeeds == tree.has(from)
  claim succeeds or fails NoSuchNode { node: from }
  claim if succeeds and result is some(found) {
    @is_marked(found.node) and found.distance == tree.walk(from, found.node)
  }

  claim if succeeds {
    every other in 0..tree.size() {
      if @is_marked(other) {
        result is some(found) and (found.distance, found.node) <= (tree.walk(from, other), other)
      }
    }
  }

  claim before Marking.consult(_, stop) { @index.split_points(u32.wrap(from)).has(stop.center) }
  claim Marking.consult.calls.size <= 3 * log2(tree.size()) + 2
  claim CellMarks.nearest.calls.size <= 1
  claim never panics

  proof has_sizes(@index)
  label = @index.label(from)
  here = label.point(from)
  node = here.node
  proof describes(@index, node)
  proof has_few_stops(@index, node)
  proof sees_its_cell(self, node)
  proof a_cell_has_few_marks(self, node)
  @index.prefetch(label.cell)
  marks = @by_cell[label.cell]
  var best = marks.nearest<K>(here, marks.is_crowded() and @has(node), @bits, proof_only(@span))
  cell = @index.cells[label.cell]
  reach = @index.reach(cell, here)
  stops = @index.stops_of(cell)

  proof its_cell_comes_first(self, node, best.value())

  // An echo can't beat its own mark, so it needn't be told apart.
  for i, stop in reverse stops {
    invariant @is_candidate(node, best.value()) and @is_unbeaten(node, i, best.value())
    invariant Marking.consult.calls.size == stops.size - i

    proof has_offers(self, node, i)
    proof keys.is_in_range<K>(@span, @bits, reach.least + stop.clearance, 0)
    if K.pack(reach.least + stop.clearance, 0, @bits) > best {
      proof the_rest_are_farther(self, node, i, reach.least, best.value())
      break
    }

    head = @consult(stop)
    proof keys.is_in_range<K>(@span, @bits, @index.to_center(node, stop), 0)
    proof the_first_offer_is_best(self, node, i, head, best.value())
    best = min(best, head.first.farther(reach.distance(stop), @bits))
  }

  proof the_best_is_nearest(self, node, best.value())
  if best == K.absent() { none } else { keys.as_nearest(best, @bits) }
}

pub simd fn Marking.count_within(self, from: Int, radius: Int) -> Int fails NoSuchNode {
  spec node_count = @index.tree.size()
  proved require @is_sound()
  claim succeeds == @index.tree.has(from)
  claim succeeds or fails NoSuchNode { node: from }
  claim if succeeds {
    result == range_list(0, node_count).count(node => @is_within(from, radius, node))
  }

  claim never panics

  proof has_sizes(@index)
  label = @index.label(from)
  here = label.point(from)
  node = here.node
  proof describes(@index, node)
  @index.prefetch(label.cell)
  if radius < 0 { return 0 }

  // A larger radius has no more marks, and wouldn't fit in a key.
  limit = min(radius, @span)
  cell = @index.cells[label.cell]
  reach = @index.reach(cell, here)
  stops = @index.stops_of(cell)
  prove identical(stops, @index.stops_at(node))
  proof nothing_is_counted_yet(self, node, limit, node_count)
  var count = 0
  for i, stop in reverse stops {
    invariant count == @tally(node, limit, i, node_count)

    proof has_offers(self, node, i)
    prove 0 <= reach.least and reach.to_gate(stop) + stop.beyond == @index.to_center(node, stop)
    if stop.clearance > limit - reach.least {
      proof the_rest_count_nothing(self, node, limit, i, reach.least, node_count)
      break
    }

    proof a_stop_counts_its_offers(self, node, limit, i, node_count)
    prove @offers(stop)[..node_count] == @offers(stop)
    count += @count_beyond(stop, limit - reach.distance(stop))
  }

  prove count == @tally(node, limit, 0, node_count)
  proof sees_its_cell(self, node)
  proof a_cell_counts_its_nodes(self, node, limit)
  proof each_mark_counts_once(self, node, radius, node_count)

  marks = @by_cell[label.cell]
  own = marks.count(here, marks.is_crowded() and @has(node), limit, proof_only(@span))

  // Each echoing stop has counted the echoes that are in range.
  count + own.within - own.echoes * cell.echo_stop_count()
}

// How many marks on the side opposite a stop are within a radius of its center.
inline fn Marking.count_beyond(self, stop: Stop, radius: Int) -> Int {
  spec offers = @offers(stop)
  proved require @by_side.is_settled() and stop.side ^ 1 == opposite(stop.side) < @by_side.keys.size
  proved require keys.has_room<K>(@span, @bits) and -@span <= radius <= @span
  claim result == below(offers, @key(radius, (1 << @bits) - 1) + 1)
  claim never panics

  head = @consult(stop)
  proof keys.is_in_range<K>(@span, @bits, radius, (1 << @bits) - 1)
  last = keys.last_at<K>(radius, @bits)
  if last >= head.ceiling { return head.count }
  if last >= head.first { @by_side.count_through(stop.side ^ 1, last) } else { 0 }
}
