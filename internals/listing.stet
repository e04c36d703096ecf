// Lists the marks near a node, by merging those of its cell with those of each opposite side.
//
// Each of those *sources* has its keys in order, and its *front* is the first that hasn't been
// taken. A front is found by a search, so the marks before the place are never visited.

part of marking

pub simd fn Marking.list_within(
  self,
  from: Int,
  radius: Int,
  most: Int,
  after: Nearest?,
) -> List<Nearest> fails NoSuchNode {
  label = @index.label(from)
  if radius < 0 or most <= 0 { return [] }

  // A larger radius has no more marks, and wouldn't fit in a key.
  (low, high) =
    (keys.start_after<K>(after, @span, @bits), keys.last_at<K>(min(radius, @span), @bits))
  here = Point { node: u32(from), address: label.address }
  cell = @index.cells[label.cell]
  reach = @index.reach(cell, here.node, here.address)
  stops = @index.stops_of(cell)
  own = @by_cell[label.cell].keys_between<K>(here, low, high, @bits)

  // There's a front for each stop, and then one for the cell.
  var fronts = stops.map(stop => @first_beyond(stop, reach.distance(stop), low))
  fronts.push(first_from(own, low))

  var entries = List<Nearest>()
  while entries.size < most {
    i = find_least(fronts)
    key = fronts[i]
    if key > high { break }
    entry = keys.as_nearest(key, @bits)
    if i == stops.size {
      fronts[i] = first_from(own, key.next())
    } else {
      fronts[i] = @first_beyond(stops[i], reach.distance(stops[i]), key.next())

      // Each of a hub's last two sides also has the hub's own marks, by way of the center.
      is_hub_stop = cell.is_on_both_sides and i >= stops.size - 2
      if is_hub_stop and @index.label(entry.node).cell == label.cell { continue }
    }

    entries.push(entry)
  }

  entries
}

// The first key from `low` on of the side opposite a stop, as it's seen from this far away.
inline fn Marking.first_beyond(self, stop: Stop, distance: Int, low: K) -> K {
  @by_side.first_from(stop.side ^ 1, low.farther(-distance, @bits)).farther(distance, @bits)
}

inline fn first_from<K: Packed>(sorted: [K], low: K) -> K {
  sorted.get(sorted.partition_point(key => key < low)) else K.absent()
}

inline fn find_least<K: Packed>(fronts: [K]) -> Size {
  fronts.find_min_by(key => key) else panic("the cell has a front")
}
