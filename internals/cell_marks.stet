// The marks in one cell.
//
// A few are simply tried in turn. More than that are kept in order of their distance from the
// cell's center. That order settles the marks in a node's other branches, and one in its own branch
// is at least as far from it as their distances from the center differ.

import ./addresses { Address, Length, Point }
import ./keys { NodeBits, Packed }

const few = 16

pub type CellMarks<L: Length> { pub readonly points: List<Point<L>> = [] }

pub fn CellMarks.new() -> CellMarks<L> { CellMarks {} }

fn order_of<L: Length>(point: Point<L>) -> (Int, u32) { (from_center(point), point.node) }

fn from_center<L: Length>(point: Point<L>) -> Int { point.address.distance_to_center() }

// Where a point is, or would be, among marks that are in order.
fn CellMarks.place_of(self, point: Point<L>) -> Size {
  @points.partition_point(mark => order_of(mark) < order_of(point))
}

pub inline fn CellMarks.add(edit self, point: Point<L>) {
  if @points.size < few { return @points.push(point) }
  if @points.size == few { @points.sort_by(mark => order_of(mark)) }
  @points.insert(@place_of(point), point)
}

// Returns the node's point, or none if it isn't one of these.
pub inline fn CellMarks.remove(edit self, node: u32) -> Point<L>? {
  found = try @points.find_where(mark => mark.node == node)
  if @points.size <= few { @points.swap_remove(found) } else { @points.remove(found) }
}

// The key of the mark that's nearest to a node of this cell. `is_marked` is about that node.
pub inline fn CellMarks.nearest<L, K: Packed>(
  self,
  node: u32,
  address: Address<L>,
  is_marked: fn() -> Bool,
  bits: NodeBits,
) -> K {
  if @points.size > few {
    return @nearest_in_order<K>(Point { node, address }, is_marked(), bits)
  }

  var best = K.absent()
  for mark in @points {
    best = min(best, K.pack(mark.distance(node, address), mark.node, bits))
  }

  best
}

fn CellMarks.nearest_in_order<L, K: Packed>(
  self,
  from: Point<L>,
  is_marked: Bool,
  bits: NodeBits,
) -> K {
  var best = K.pack(@points[0].distance(from.node, from.address), @points[0].node, bits)
  if is_marked { best = min(best, K.pack(0, from.node, bits)) }
  if from.address.is_alone() { return best }

  place = @place_of(from)
  for mark in @points[place..] {
    if K.pack(from_center(mark) - from_center(from), 0, bits) > best { break }
    best = min(best, K.pack(mark.distance(from.node, from.address), mark.node, bits))
  }

  for mark in reverse @points[..place] {
    if K.pack(from_center(from) - from_center(mark), 0, bits) > best { break }
    best = min(best, K.pack(mark.distance(from.node, from.address), mark.node, bits))
  }

  best
}

// How many marks are within a radius, and how many of those still are by way of the center.
pub data Counts { within: Int, by_center: Int }

pub inline fn CellMarks.count(
  self,
  node: u32,
  address: Address<L>,
  is_marked: fn() -> Bool,
  radius: Int,
) -> Counts {
  if @points.size > few {
    return @count_in_order(Point { node, address }, is_marked(), radius)
  }

  past_center = radius - address.distance_to_center()
  var within = 0, by_center = 0
  for mark in @points {
    within += Int(mark.distance(node, address) <= radius)
    by_center += Int(from_center(mark) <= past_center)
  }

  Counts { within, by_center }
}

fn CellMarks.count_in_order(self, from: Point<L>, is_marked: Bool, radius: Int) -> Counts {
  own = from_center(from)
  by_center = @points.partition_point(mark => from_center(mark) <= radius - own)
  if from.address.is_alone() {
    return Counts { within: by_center + Int(is_marked and own > radius - own), by_center }
  }

  rest = @points[by_center..]
  start = rest.partition_point(mark => own - from_center(mark) > radius)
  end = rest.partition_point(mark => from_center(mark) - own <= radius)
  nearby = rest[start..end].count(mark => mark.distance(from.node, from.address) <= radius)
  Counts { within: by_center + nearby, by_center }
}
