// The marks in one cell.
//
// A few are simply tried in turn. More than that are kept in order of their distance from the
// cell's center. That order settles the marks in a node's other branches, and one in its own branch
// is at least as far from it as their distances from the center differ.

import ./addresses { Length, Point }
import ./cell_sizes { max_cell_size }
import ./keys { NodeBits, Packed, key_of }

const few = 16

pub type CellMarks<L: Length> { pub readonly points: List<Point<L>> = [] }
  claim @points.all_distinct(mark => mark.node) and (@points.size <= few or are_in_order(@points))

pub fn CellMarks.new() -> CellMarks<L> {
  claim result.points.is_empty()

  CellMarks {}
}

// Whether a query has to say if its own node is marked.
pub inline fn CellMarks.is_crowded(self) -> Bool { @points.size > few }

fn order_of<L: Length>(point: Point<L>) -> (Int, u32) { (from_center(point), point.node) }

fn from_center<L: Length>(point: Point<L>) -> Int { point.address.distance_to_center() }

// Where a point is, or would be, among marks that are in order.
fn place_of<L: Length>(marks: [Point<L>], point: Point<L>) -> Size {
  proved require are_in_order(marks)
  claim result <= marks.size
    and every i, mark in marks { comes_before(mark, point) == (i < result) }

  marks.partition_point(mark => order_of(mark) < order_of(point))
}

pub inline fn CellMarks.add(edit self, point: Point<L>) {
  proved require not @has(point.node)
  claim every mark in @points { identical(mark, point) or (old self).lists(mark) }
  claim @has(point.node) and every mark in old @points { @has(mark.node) }

  if @points.size < few { return @points.push(point) }
  if @points.size == few { put_in_order(edit @points) }
  place = place_of(@points, point)
  @points.insert(place, point)
}

fn put_in_order<L: Length>(edit marks: [Point<L>]) {
  proved require marks.all_distinct(mark => mark.node)
  claim is_permutation(marks, old marks)
    and marks.all_distinct(mark => mark.node)
    and are_in_order(marks)

  marks.sort_by(mark => order_of(mark))
}

// Returns the node's point, or none if it isn't one of these.
pub inline fn CellMarks.remove(edit self, node: u32) -> Point<L>? {
  claim if result is some(point) {
    point.node == node and (old self).lists(point)
  } else {
    identical(self, old self)
  }

  claim every mark in @points { mark.node != node and (old self).lists(mark) }
  claim every mark in old @points { mark.node == node or @has(mark.node) }

  found = try @points.find_where(mark => mark.node == node)
  if @points.size <= few { @points.swap_remove(found) } else { @points.remove(found) }
}

// The key of the mark that's nearest to a node of this cell. `is_marked` is about that node.
pub inline fn CellMarks.nearest<L, K: Packed>(
  self,
  from: Point<L>,
  is_marked: Bool,
  bits: NodeBits,
  span: ProofOnly<Int>,
) -> K {
  proved require @is_seen_from(from, span) and @has_keys<K>(from, span, bits)
  proved require not @is_crowded() or is_marked == @has(from.node)

  // It may try every mark, so there have to be few of them, however large the tree is.
  proved require @points.size <= max_cell_size
  claim is_a_key<L, K>(@points, from, bits, result.value())
    and is_least<L, K>(@points, from, bits, result.value())
  claim never panics

  if @is_crowded() { return @nearest_in_order<K>(from, is_marked, bits, span) }

  var best = K.absent()
  for mark in @points {
    best = min(best, K.pack(mark.distance(from), mark.node, bits))
  }

  best
}

fn CellMarks.nearest_in_order<L, K: Packed>(
  self,
  from: Point<L>,
  is_marked: Bool,
  bits: NodeBits,
  span: ProofOnly<Int>,
) -> K {
  proved require @is_seen_from(from, span) and @has_keys<K>(from, span, bits)
  proved require @is_crowded() and is_marked == @has(from.node)
  claim is_a_key<L, K>(@points, from, bits, result.value())
    and is_least<L, K>(@points, from, bits, result.value())
  claim never panics

  proof keys_are_in_range<L, K>(self, from, span, bits)
  var best = K.pack(@points[0].distance(from), @points[0].node, bits)
  if is_marked { best = min(best, K.pack(0, from.node, bits)) }
  if from.address.is_alone() { return best }

  place = place_of(@points, from)
  for i, mark in @points[place..] {
    invariant is_a_key<L, K>(@points, from, bits, best.value())
    invariant is_least<L, K>(@points[place..place + i], from, bits, best.value())

    proof keys.is_in_range<K>(span, bits, mark.address.at_level(0) - from.address.at_level(0), 0)
    if K.pack(from_center(mark) - from_center(from), 0, bits) > best { break }
    best = min(best, K.pack(mark.distance(from), mark.node, bits))
  }

  prove is_least<L, K>(@points[place..], from, bits, best.value())
  for i, mark in reverse @points[..place] {
    invariant is_a_key<L, K>(@points, from, bits, best.value())
      and is_least<L, K>(@points[i..], from, bits, best.value())

    proof keys.is_in_range<K>(span, bits, from.address.at_level(0) - mark.address.at_level(0), 0)
    if K.pack(from_center(from) - from_center(mark), 0, bits) > best { break }
    best = min(best, K.pack(mark.distance(from), mark.node, bits))
  }

  best
}

// The marks' keys as a node of this cell sees them, in order, from `low` through `high`.
pub inline fn CellMarks.keys_between<L, K: Packed>(
  self,
  from: Point<L>,
  low: K,
  high: K,
  bits: NodeBits,
  span: ProofOnly<Int>,
) -> List<K> {
  proved require @is_seen_from(from, span) and @has_keys<K>(from, span, bits)

  // It tries every mark, so there have to be few of them, however large the tree is.
  proved require @points.size <= max_cell_size
  claim result.is_sorted()
    and are_keys_between<L, K>(@points, from, bits, low.value(), high.value(), result)
  claim never panics

  var found = List<K>()
  for i, mark in @points {
    invariant are_keys_between<L, K>(@points[..i], from, bits, low.value(), high.value(), found)

    key = K.pack(mark.distance(from), mark.node, bits)
    if low <= key <= high { found.push(key) }
  }

  found.sort()
  found
}

// How many marks are within a radius, and how many of their echoes would be (see hubs.stet).
pub data Counts { within: Int, echoes: Int }

pub inline fn CellMarks.count(
  self,
  from: Point<L>,
  is_marked: Bool,
  radius: Int,
  span: ProofOnly<Int>,
) -> Counts {
  proved require @is_seen_from(from, span)
    and radius >= 0
    and (not @is_crowded() or is_marked == @has(from.node))
  claim result.within == @within(from, radius) and result.echoes == @echoes_within(from, radius)
  claim never panics

  if @is_crowded() { return @count_in_order(from, is_marked, radius, span) }

  past_center = radius - from_center(from)
  var within = 0, echoes = 0
  for mark in @points {
    within += Int(mark.distance(from) <= radius)
    echoes += Int(from_center(mark) <= past_center)
  }

  Counts { within, echoes }
}

fn CellMarks.count_in_order(
  self,
  from: Point<L>,
  is_marked: Bool,
  radius: Int,
  span: ProofOnly<Int>,
) -> Counts {
  proved require @is_seen_from(from, span)
    and radius >= 0
    and @is_crowded()
    and is_marked == @has(from.node)
  claim result.within == @within(from, radius) and result.echoes == @echoes_within(from, radius)
  claim never panics

  // Even if this isn't a hub, a mark needn't be tried if its echo would be in range.
  own = from_center(from)
  echoes = @points.partition_point(mark => from_center(mark) <= radius - own)
  rest = @points[echoes..]
  prove @echoes_within(from, radius) == echoes by {
    prove @points[..echoes].count(mark => mark.address.at_level(0) + own <= radius) == echoes
    prove rest.count(mark => mark.address.at_level(0) + own <= radius) == 0
  }

  prove @points[..echoes].count(mark => mark.gap(from) <= radius) == echoes
  prove @within(from, radius) == echoes + rest.count(mark => mark.gap(from) <= radius)
  if from.address.is_alone() {
    prove every mark in rest { (mark.gap(from) <= radius) == (mark.node == from.node) }
    proof one_has_the_node(rest, from.node)
    prove (any mark in rest { mark.node == from.node }) == (is_marked and own > radius - own)
    return Counts { within: echoes + Int(is_marked and own > radius - own), echoes }
  }

  Counts { within: echoes + count_nearby(rest, from, radius, span), echoes }
}

// Tries just the marks whose distance from the center is within the radius of the node's own.
inline fn count_nearby<L: Length>(
  marks: [Point<L>],
  from: Point<L>,
  radius: Int,
  span: ProofOnly<Int>,
) -> Int {
  proved require are_in_order(marks) and every mark in marks { is_seen(mark, from, span) }
  proved require radius >= 0 and span <= Int.max_value()
  claim result == marks.count(mark => mark.gap(from) <= radius)
  claim never panics

  own = from_center(from)
  start = marks.partition_point(mark => own - from_center(mark) > radius)
  rest = marks[start..]
  end = rest.partition_point(mark => from_center(mark) - own <= radius)
  prove marks[..start].count(mark => mark.gap(from) <= radius) == 0
  prove rest[end..].count(mark => mark.gap(from) <= radius) == 0
  var count = 0
  for i, mark in rest[..end] {
    invariant count == rest[..i].count(each => each.gap(from) <= radius)

    count += Int(mark.distance(from) <= radius)
  }

  count
}

// The claims above are written in these terms.

pub spec fn CellMarks.has(self, node: Int) -> Bool {
  any mark in @points { mark.node == node }
}

pub spec fn CellMarks.lists(self, point: Point<L>) -> Bool {
  any mark in @points { identical(mark, point) }
}

spec fn comes_before<L: Length>(a: Point<L>, b: Point<L>) -> Bool {
  (a.address.at_level(0), a.node) < (b.address.at_level(0), b.node)
}

spec fn are_in_order<L: Length>(marks: [Point<L>]) -> Bool {
  every j, later in marks {
    every i in 0..j { comes_before(marks[i], later) }
  }
}

pub spec fn CellMarks.is_seen_from(self, from: Point<L>, span: Int) -> Bool {
  0 <= from.address.at_level(0) <= span <= Int.max_value()
    and every mark in @points { is_seen(mark, from, span) }
}

// Whether a mark's distance from a node is one that their distances from the center allow.
pub spec fn is_seen<L: Length>(mark: Point<L>, from: Point<L>, span: Int) -> Bool {
  (gap, theirs, own) = (mark.gap(from), mark.address.at_level(0), from.address.at_level(0))
  0 <= theirs <= span
    and max(theirs - own, own - theirs) <= gap <= min(theirs + own, span)
    and (from.address.path != 0 or mark.node == from.node or gap == theirs + own)
}

pub spec fn CellMarks.has_keys<L, K: Packed>(
  self,
  from: Point<L>,
  span: Int,
  bits: NodeBits,
) -> Bool {
  keys.has_room<K>(span, bits)
    and from.node < 1 << bits
    and every mark in @points { mark.node < 1 << bits }
}

pub spec fn is_a_key<L: Length, K: Packed>(
  marks: [Point<L>],
  from: Point<L>,
  bits: NodeBits,
  key: Int,
) -> Bool {
  key == K.top()
    or (key < K.top()
      and any mark in marks { key == key_of(K.unit(bits), mark.gap(from), mark.node) })
}

pub spec fn is_least<L: Length, K: Packed>(
  marks: [Point<L>],
  from: Point<L>,
  bits: NodeBits,
  key: Int,
) -> Bool {
  every mark in marks { key <= key_of(K.unit(bits), mark.gap(from), mark.node) }
}

// Whether these are just the marks' keys from `low` through `high`.
pub spec fn are_keys_between<L: Length, K: Packed>(
  marks: [Point<L>],
  from: Point<L>,
  bits: NodeBits,
  low: Int,
  high: Int,
  found: [K],
) -> Bool {
  (every key in found {
    low <= key.value() <= high and any mark in marks {
      key.value() == key_of(K.unit(bits), mark.gap(from), mark.node)
    }
  })
    and every mark in marks {
      key = key_of(K.unit(bits), mark.gap(from), mark.node)
      not low <= key <= high or any each in found { each.value() == key }
    }
}

pub spec fn CellMarks.within(self, from: Point<L>, radius: Int) -> Int {
  @points.count(mark => mark.gap(from) <= radius)
}

pub spec fn CellMarks.echoes_within(self, from: Point<L>, radius: Int) -> Int {
  @points.count(mark => mark.address.at_level(0) + from.address.at_level(0) <= radius)
}

proof fn keys_are_in_range<L: Length, K: Packed>(
  marks: CellMarks<L>,
  from: Point<L>,
  span: Int,
  bits: NodeBits,
) {
  require marks.is_seen_from(from, span), marks.has_keys<K>(from, span, bits)
  claim every mark in marks.points {
    0 <= key_of(K.unit(bits), mark.gap(from), mark.node) < K.top()
  }
}

proof fn one_has_the_node<L: Length>(marks: [Point<L>], node: u32) {
  require marks.all_distinct(mark => mark.node)
  decreases marks.size
  claim marks.count(mark => mark.node == node) == Int(any mark in marks { mark.node == node })

  if marks.size > 0 { one_has_the_node(marks[..marks.size - 1], node) }
}
