// Lists the marks near a node, by merging those of its cell with those of each opposite side.
//
// Each of those *sources* has its keys in order, and its *front* is the first that hasn't been
// taken. A front is found by a search, so the marks before the place are never visited.
//
// If the node's cell is a hub, two of the sides also offer that cell's own marks, by way of its
// center. Those are echoes (see hubs.stet), and the merge drops them.

part of marking

pub simd fn Marking.list_within(
  self,
  from: Int,
  radius: Int,
  most: Int,
  after: Nearest?,
) -> List<Nearest> fails NoSuchNode {
  proved require @is_sound()
  claim succeeds == @index.tree.has(from)
  claim succeeds or fails NoSuchNode { node: from }
  claim if succeeds { @is_page(from, radius, most, after, result) }
  claim if succeeds {
    KeySets.first_from.calls.size <= result.size + search_overhead(@index.tree.size())
  }

  claim CellMarks.keys_between.calls.size <= 1
  claim never panics
  claim terminates

  proof has_sizes(@index)
  label = @index.label(from)
  here = Point { node: u32(from), address: label.address }
  proof an_empty_page(self, here.node, radius, most, after)
  if radius < 0 or most <= 0 { return [] }

  // A larger radius has no more marks, and wouldn't fit in a key.
  proof keys.is_in_range<K>(@span, @bits, min(radius, @span), (1 << @bits) - 1)
  high = keys.last_at<K>(min(radius, @span), @bits)
  low = keys.start_after<K>(after, @span, @bits)
  spec window = Window { from: here.node, low: low.value(), high: high.value() }

  proof describes(@index, here.node)
  proof has_few_stops(@index, here.node)
  proof sees_its_cell(self, here.node)
  proof a_cell_has_few_marks(self, here.node)
  cell = @index.cells[label.cell]
  reach = @index.reach(cell, here.node, here.address)
  stops = @index.stops_of(cell)
  prove identical(stops, @index.stops_at(here.node))
  own = @by_cell[label.cell].keys_between<K>(here, low, high, @bits, proof_only(@span))

  // There's a front for each stop, and then one for the cell.
  var fronts = List<K>()
  fronts.reserve_exact(stops.size + 1)
  for i, stop in stops {
    invariant fronts.size == i == KeySets.first_from.calls.size
    invariant every j, front in fronts { @is_front(window, j, window.low, front.value()) }

    fronts.push(@side_front(proof_only(window), proof_only(i), stop, reach.distance(stop), low))
  }

  fronts.push(@cell_front(proof_only(window), own, low))
  proof a_merge_begins(self, window, fronts)

  var entries = List<Nearest>()
  while entries.size < most {
    invariant @is_merging(window, fronts, entries)
      and fronts.size == stops.size + 1
      and entries.size <= most
    invariant KeySets.first_from.calls.size + @echoes_left(window.from, fronts)
      <= stops.size + entries.size + max_echoes
    decreases most - entries.size + @echoes_left(window.from, fronts)

    i = find_least(fronts)
    key = fronts[i]
    if key > high { break }
    proof a_front_is_a_mark(self, window, fronts, entries, i)
    entry = keys.as_nearest(key, @bits)
    spec before = fronts
    if i == stops.size {
      fronts[i] = @cell_front(proof_only(window), own, key.next())
    } else {
      fronts[i] = @side_front(
        proof_only(window),
        proof_only(i),
        stops[i],
        reach.distance(stops[i]),
        key.next(),
      )
    }

    proof a_front_is_taken(self, window, before, entries, i, fronts[i], entry)
    proof echoes_run_out(self, window, before, i, fronts[i], u32(entry.node))
    if not @index.is_echo(label.cell, cell, i, u32(entry.node)) { entries.push(entry) }
  }

  proof a_merge_ends(self, window, fronts, entries, radius, most, after)
  entries
}

// The first key from `low` on of the side opposite a stop, as it's seen from this far away.
inline fn Marking.side_front(
  self,
  window: ProofOnly<Window>,
  i: ProofOnly<Int>,
  stop: Stop,
  distance: Int,
  low: K,
) -> K {
  proved require @can_list(window) and 0 <= low.value() <= K.top()
  proved require 0 <= i < @index.stops_at(window.from).size
    and identical(stop, @index.stops_at(window.from)[i])
  proved require distance == @index.to_center(window.from, stop)
  claim @is_front(window, i, low.value(), result.value())
  claim KeySets.first_from.calls.size == 1
  claim never panics

  proof has_offers(self, window.from, i)
  proof keys.is_in_range<K>(@span, @bits, distance, 0)
  first = @by_side.first_from(stop.side ^ 1, low.farther(-distance, @bits))
  proof a_side_has_a_front(self, window, i, low.value(), first.value())
  first.farther(distance, @bits)
}

// The same, of the keys of the node's own cell.
inline fn Marking.cell_front(self, window: ProofOnly<Window>, own: [K], low: K) -> K {
  proved require @can_list(window)
    and window.low <= low.value()
    and @are_own(window, own)
    and own.is_sorted()
  claim @is_front(window, @index.stops_at(window.from).size, low.value(), result.value())
  claim never panics

  first = own.get(own.partition_point(key => key < low)) else K.absent()
  proof a_cell_has_a_front(self, window, own, low.value(), first.value())
  first
}

inline fn find_least<K: Packed>(fronts: [K]) -> Size {
  proved require not fronts.is_empty()
  claim result < fronts.size and every front in fronts { fronts[result].value() <= front.value() }
  claim never panics

  fronts.find_min_by(key => key) else panic("the cell has a front")
}

// The most searches that a list takes besides those for its entries. There's one to start each of
// the node's stops, and one for each echo.
pub spec fn search_overhead(node_count: Int) -> Int { 3 * log2(node_count) + 2 + max_echoes }

// Whether a node is a mark that's in range, and comes after the place.
pub spec fn Marking.is_wanted(self, from: Int, radius: Int, after: Nearest?, node: Int) -> Bool {
  @is_within(from, radius, node) and comes_after(after, node, @index.tree.walk(from, node))
}

// Whether these are the first of the wanted marks, in order.
pub spec fn Marking.is_page(
  self,
  from: Int,
  radius: Int,
  most: Int,
  after: Nearest?,
  page: [Nearest],
) -> Bool {
  opaque
  tree = @index.tree
  page.size <= max(most, 0)
    and (every i, entry in page {
      @is_wanted(from, radius, after, entry.node)
        and entry.distance == tree.walk(from, entry.node)
        and every j in 0..i { comes_after(page[j], entry.node, entry.distance) }
    })
    and every node in 0..tree.size() {
      not @is_wanted(from, radius, after, node)
        or (any entry in page { entry.node == node })
        or (page.size >= most
          and every entry in page { comes_after(entry, node, tree.walk(from, node)) })
    }
}
