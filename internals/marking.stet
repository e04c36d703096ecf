// Keeps the marks, and answers queries from them.
//
// Each side has a set of its marks' keys, by their distance from its center. A mark in another cell
// is on just one of the sides opposite a node's own. The few in the node's cell are tried in turn.

import ./addresses { Length, Point }
import ./index { Index }
import ./key_sets { KeySets }
import ./keys { NodeBits, Packed }
import ./rooted { Rooted }
import ./values { Nearest, NoSuchNode }

pub type Marking<L: Length, K: Packed> {
  pub readonly index: Frozen<Index<L>>,
  // A bit for each node.
  is_marked: List<u64>,
  by_cell: List<List<Point<L>>>,
  by_side: KeySets<K>,
  bits: NodeBits,
  // No path is longer than this.
  span: Int,
}

pub fn Marking.new(tree: Rooted, take index: Frozen<Index<L>>) -> Marking<L, K> {
  Marking {
    is_marked: List.filled(tree.nodes.size.ceil_div(64), u64(0)),
    by_cell: List.filled(index.cells.size, List<Point<L>>()),
    by_side: KeySets.new(index.side_count),
    bits: tree.node_bits(),
    span: tree.span(),
    index,
  }
}

pub inline fn Marking.has(self, node: Size) -> Bool {
  (@is_marked[node / 64] >> (node % 64)) & 1 == 1
}

pub simd fn Marking.mark(edit self, node: Int) -> Bool fails NoSuchNode {
  (number, point) = @index.locate(node)
  if @has(point.node) { return false }
  @is_marked[node / 64] ^= u64(1) << (node % 64)
  @by_cell[number].push(point)

  cell = @index.cells[number]
  reach = cell.reach(point)
  for stop in cell.stops {
    @by_side.insert(stop.side, K.pack(reach.distance(stop), point.node, @bits))
  }

  true
}

pub simd fn Marking.unmark(edit self, node: Int) -> Bool fails NoSuchNode {
  (number, point) = @index.locate(node)
  if not @has(point.node) { return false }
  @is_marked[node / 64] ^= u64(1) << (node % 64)
  edit marks = @by_cell[number]
  marks.swap_remove(marks.find_where(mark => mark.node == node) else panic("it was marked"))

  cell = @index.cells[number]
  reach = cell.reach(point)
  for stop in cell.stops {
    @by_side.remove(stop.side, K.pack(reach.distance(stop), point.node, @bits))
  }

  true
}

// A hub's opposite sides also offer its own marks, by a detour, which is never shorter.
pub simd fn Marking.nearest(self, from: Int) -> Nearest? fails NoSuchNode {
  (number, point) = @index.locate(from)
  cell = @index.cells[number]
  reach = cell.reach(point)
  var best = K.absent()
  for stop in cell.stops {
    best = min(best, @by_side.heads[stop.side ^ 1].first.farther(reach.distance(stop), @bits))
  }

  for mark in @by_cell[number] {
    best = min(best, K.pack(point.distance(mark), mark.node, @bits))
  }

  if best == K.absent() { return none }
  (distance, node) = best.unpack(@bits)
  Nearest { node, distance }
}

pub simd fn Marking.count_within(self, from: Int, radius: Int) -> Int fails NoSuchNode {
  (number, point) = @index.locate(from)
  if radius < 0 { return 0 }

  // A larger radius has no more marks, and wouldn't fit in a key.
  limit = min(radius, @span)
  cell = @index.cells[number]
  reach = cell.reach(point)
  last_node = u32((1 << @bits) - 1)
  var count = 0
  for stop in cell.stops {
    head = @by_side.heads[stop.side ^ 1]
    last = K.pack(limit - reach.distance(stop), last_node, @bits)
    if last >= head.ceiling {
      count += head.count
    } else if last >= head.first {
      count += @by_side.count_through(stop.side ^ 1, last)
    }
  }

  // Each of a hub's last two sides has counted its own marks, by way of the center.
  echoes = 2 * Int(cell.is_on_both_sides)
  past_center = limit - point.distance_to_center()
  for mark in @by_cell[number] {
    count += Int(point.distance(mark) <= limit)
      - echoes * Int(mark.distance_to_center() <= past_center)
  }

  count
}

// Whether each cell lists exactly its marked nodes, and each side has as many keys as marks.
pub spec fn Marking.is_sound(self, tree: Rooted) -> Bool {
  nodes = range_list(0, tree.nodes.size)
  cells = @index.cells
  @bits == tree.node_bits()
    and @span == tree.span()
    and @is_marked.size == nodes.size.ceil_div(64)
    and @by_cell.size == cells.size
    and @by_side.heads.size == @index.side_count
    and @by_cell.sum(marks => marks.size) == nodes.count(node => @has(node))
    and (every number, marks in @by_cell {
      every mark in marks { @index.places(number, mark) and @has(mark.node) }
    })
    and every side, head in @by_side.heads {
      head.count == range_list(0, cells.size).sum(number => {
        @by_cell[number].size * cells[number].stops.count(stop => stop.side == side)
      })
    }
}
