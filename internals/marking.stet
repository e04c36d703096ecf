// Keeps the marks, and answers queries from them.
//
// Each side has a set of its marks' keys, by their distance from its center. A mark in another cell
// is on just one of the sides opposite a node's own. Those in its cell are kept apart.

import ./addresses { Length, Point }
import ./cell_marks { CellMarks }
import ./index { Index }
import ./key_sets { KeySets }
import ./keys { NodeBits, Packed }
import ./rooted { Rooted }
import ./values { Nearest, NoSuchNode }

const group_size = 16

// The marks of some nodes with consecutive numbers, and the cell of the one that was marked last.
// That's usually the cell to unmark in, which saves reading the large table of labels.
data Group { marks: u16, latest_cell: u32 }

pub type Marking<L: Length, K: Packed> {
  pub readonly index: Frozen<Index<L>>,
  groups: List<Group>,
  by_cell: List<CellMarks<L>>,
  by_side: KeySets<K>,
  bits: NodeBits,
  // No path is longer than this.
  span: Int,
}

pub fn Marking.new(tree: Rooted, take index: Frozen<Index<L>>) -> Marking<L, K> {
  Marking {
    groups: List.filled(tree.nodes.size.ceil_div(group_size), Group { marks: 0, latest_cell: 0 }),
    by_cell: List.filled(index.cells.size, CellMarks<L>.new()),
    by_side: KeySets.new(index.side_count, proof_only(tree.nodes.size)),
    bits: tree.node_bits(),
    span: tree.span(),
    index,
  }
}

inline fn bit_of(node: u32) -> u16 { u16(1) << (node % group_size) }

pub inline fn Marking.has(self, node: u32) -> Bool {
  @groups[node / group_size].marks & bit_of(node) != 0
}

pub simd fn Marking.mark(edit self, node: Int) -> Bool fails NoSuchNode {
  label = @index.label(node)
  point = Point { node: u32(node), address: label.address }
  if @has(point.node) { return false }
  edit group = @groups[node / group_size]
  group = Group { marks: group.marks | bit_of(point.node), latest_cell: label.cell }
  @index.prefetch(label.cell)
  @by_cell[label.cell].add(point)

  (cell, bits) = (@index.cells[label.cell], @bits)
  reach = @index.reach(cell, point.node, point.address)
  for stop in reverse @index.stops_of(cell) {
    @by_side.find_leaf(
      stop.side,
      proof_only(point.node),
      K.pack(reach.distance(stop), point.node, bits),
      1,
    )
  }

  @by_side.finish_inserting()
  true
}

pub simd fn Marking.unmark(edit self, node: Int) -> Bool fails NoSuchNode {
  label = @index.label(node)
  if not @has(u32(node)) { return false }
  edit group = @groups[node / group_size]
  group.marks ^= bit_of(u32(node))
  var home = group.latest_cell
  @index.prefetch(home)
  point = @by_cell[home].remove(u32(node)) else {
    home = label.cell
    @by_cell[home].remove(u32(node)) else panic("it was marked")
  }

  (cell, bits) = (@index.cells[home], @bits)
  reach = @index.reach(cell, point.node, point.address)
  for stop in reverse @index.stops_of(cell) {
    @by_side.find_leaf(
      stop.side,
      proof_only(point.node),
      K.pack(reach.distance(stop), point.node, bits),
      -1,
    )
  }

  @by_side.finish_removing()
  true
}

// A hub's opposite sides also offer its own marks, by a detour, which is never shorter.
pub simd fn Marking.nearest(self, from: Int) -> Nearest? fails NoSuchNode {
  label = @index.label(from)
  @index.prefetch(label.cell)
  var best = @by_cell[label.cell].nearest<K>(u32(from), label.address, () => @has(u32(from)), @bits)
  cell = @index.cells[label.cell]
  reach = @index.reach(cell, u32(from), label.address)
  for stop in reverse @index.stops_of(cell) {
    if K.pack(reach.least + stop.clearance, 0, @bits) > best { break }
    best = min(best, @by_side.heads[stop.side ^ 1].first.farther(reach.distance(stop), @bits))
  }

  if best == K.absent() { return none }
  (distance, node) = best.unpack(@bits)
  Nearest { node, distance }
}

pub simd fn Marking.count_within(self, from: Int, radius: Int) -> Int fails NoSuchNode {
  label = @index.label(from)
  @index.prefetch(label.cell)
  if radius < 0 { return 0 }

  // A larger radius has no more marks, and wouldn't fit in a key.
  limit = min(radius, @span)
  cell = @index.cells[label.cell]
  reach = @index.reach(cell, u32(from), label.address)
  last_node = u32((1 << @bits) - 1)
  var count = 0
  for stop in reverse @index.stops_of(cell) {
    if stop.clearance > limit - reach.least { break }
    head = @by_side.heads[stop.side ^ 1]
    last = K.pack(limit - reach.distance(stop), last_node, @bits)
    if last >= head.ceiling {
      count += head.count
    } else if last >= head.first {
      count += @by_side.count_through(stop.side ^ 1, last)
    }
  }

  // Each of a hub's last two sides has counted its own marks, by way of the center.
  own = @by_cell[label.cell].count(u32(from), label.address, () => @has(u32(from)), limit)
  count + own.within - 2 * own.by_center * Int(cell.is_on_both_sides)
}

// Whether each cell lists exactly its marked nodes, and each side has as many keys as marks.
pub spec fn Marking.is_sound(self, tree: Rooted) -> Bool {
  cells = @index.cells
  @bits == tree.node_bits()
    and @span == tree.span()
    and @by_cell.size == cells.size
    and @by_side.heads.size == @index.side_count
    and @groups.size == tree.nodes.size.ceil_div(group_size)
    and @groups.all(group => group.latest_cell < cells.size)
    and @by_cell.sum(marks => marks.points.size) == @groups.sum(group => group.marks.count_ones())
    and (every number, marks in @by_cell {
      every mark in marks.points {
        @index.cell_of(mark.node) == number
          and identical(@index.point(mark.node), mark)
          and @has(mark.node)
      }
    })
    and every side, head in @by_side.heads {
      head.count == range_list(0, cells.size).sum(number => {
        @by_cell[number].points.size
          * @index.stops_of(cells[number]).count(stop => stop.side == side)
      })
    }
}
