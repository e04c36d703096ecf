// Lists the marks near a node, by merging those of its cell with those of each opposite side.
//
// Each of those *sources* has its keys in order, and its *front* is the first that hasn't been
// taken. A front is found by a search, so the marks before the place are never visited.
//
// If the node's cell is a hub, two of the sides also offer that cell's own marks, by way of its
// center. Those are echoes (see hubs.stet), and the merge drops them.

part of marking

// What a list from one node merges. There's a source for each stop, and then one for the cell.
type Sources<K: Packed> {
  cell_number: u32,
  cell: Cell,
  stops: [Stop],
  reach: Reach,
  // The wanted keys of the cell's own marks, in order.
  own: List<K>,
  window: ProofOnly<Window>,
}

pub simd fn Marking.list_within(
  self,
  from: Int,
  radius: Int,
  most: Int,
  after: Nearest?,
) -> List<Nearest> fails NoSuchNode {
  proved require @is_sound()
  claim succeeds == @index.tree.has(from)
  claim succeeds or fails NoSuchNode { node: from }
  claim if succeeds { @is_page(from, radius, most, after, result) }
  claim if succeeds {
    KeySets.first_from.calls.size <= result.size + search_overhead(@index.tree.size())
  }

  claim CellMarks.keys_between.calls.size <= 1
  claim never panics
  claim terminates

  label = @index.label(from)
  here = label.point(from)
  if radius < 0 or most <= 0 { return [] }

  (low, high) = @wanted_keys(radius, after)
  sources = @find_sources(here, label.cell, low, high)
  var fronts = @first_fronts(sources, low)
  entries = @merge(sources, edit fronts, high, most)
  proof a_merge_ends(self, sources.window, fronts, entries, radius, most, after)
  entries
}

// The first and the last key that are in range and after the place.
inline fn Marking.wanted_keys(self, radius: Int, after: Nearest?) -> (K, K) {
  proved require @is_sized() and radius >= 0
  claim 0 <= result.0.value() <= K.top()
    and keys.starts_after(after, K.unit(@bits), @span, 1 << @bits, result.0.value())
  claim result.1.value() == @key(min(radius, @span), (1 << @bits) - 1) < K.top()
  claim never panics

  // A larger radius has no more marks, and wouldn't fit in a key.
  limit = min(radius, @span)
  (keys.start_after<K>(after, @span, @bits), keys.last_at<K>(limit, @bits))
}

inline fn Marking.find_sources(
  self,
  here: Point<L>,
  cell_number: u32,
  low: K,
  high: K,
) -> Sources<K> {
  spec window = Window { from: here.node, low: low.value(), high: high.value() }
  proved require @can_list(window)
  proved require cell_number == @index.cell_of(here.node)
    and identical(here, @index.point(here.node))
  claim @are_sources(result) and identical(result.window, window)
  claim result.stops.size + max_echoes <= search_overhead(@index.tree.size())
  claim CellMarks.keys_between.calls.size == 1
  claim never panics

  proof has_few_stops(@index, here.node)
  proof sees_its_cell(self, here.node)
  proof a_cell_has_few_marks(self, here.node)
  cell = @index.cells[cell_number]
  Sources {
    cell_number,
    cell,
    stops: @index.stops_of(cell),
    reach: @index.reach(cell, here),
    own: @by_cell[cell_number].keys_between<K>(here, low, high, @bits, proof_only(@span)),
    window: proof_only(window),
  }
}

inline fn Marking.first_fronts(self, sources: Sources<K>, low: K) -> List<K> {
  spec window = sources.window
  proved require @are_sources(sources) and window.low == low.value() <= K.top()
  claim @is_merging(window, result, [])
  claim KeySets.first_from.calls.size == sources.stops.size
  claim never panics

  var fronts = List<K>()
  fronts.reserve_exact(sources.stops.size + 1)
  for i in 0..sources.stops.size { fronts.push(@side_front(sources, i, low)) }

  fronts.push(@cell_front(sources, low))
  proof a_merge_begins(self, window, fronts)
  fronts
}

// Takes the least front again and again, until there are enough entries or it's past `high`.
inline fn Marking.merge(
  self,
  sources: Sources<K>,
  edit fronts: [K],
  high: K,
  most: Int,
) -> List<Nearest> {
  spec window = sources.window
  proved require @are_sources(sources) and @is_merging(window, fronts, [])
  proved require window.high == high.value() <= @key(@span, (1 << @bits) - 1) and most > 0
  claim @is_merging(window, fronts, result) and result.size <= most
  claim result.size == most or every front in fronts { front.value() > window.high }
  claim KeySets.first_from.calls.size <= result.size + max_echoes
  claim never panics
  claim terminates

  proof a_cell_has_few_marks(self, window.from)
  proof has_sizes(@index)
  var entries = List<Nearest>()
  while entries.size < most {
    // The entries are just the marks that the fronts have gone past.
    invariant @is_merging(window, fronts, entries)
      and fronts.size == sources.stops.size + 1
      and entries.size <= most

    // Each search is for an entry, or else uses up an echo.
    invariant KeySets.first_from.calls.size + @echoes_left(window.from, fronts)
      <= entries.size + max_echoes
    decreases most - entries.size + @echoes_left(window.from, fronts)

    i = find_least(fronts)
    key = fronts[i]
    if key > high { break }
    proof a_front_is_a_mark(self, window, fronts, entries, i)
    entry = keys.as_nearest(key, @bits)
    spec before = fronts
    fronts[i] = @front(sources, i, key.next())
    proof a_front_is_taken(self, window, before, entries, i, fronts[i], entry)
    proof echoes_run_out(self, window, before, i, fronts[i], u32(entry.node))
    if not @index.is_echo(sources.cell_number, sources.cell, i, u32(entry.node)) {
      entries.push(entry)
    }
  }

  entries
}

// The first key of source i from `low` on.
inline fn Marking.front(self, sources: Sources<K>, i: Size, low: K) -> K {
  proved require @are_sources(sources) and i <= sources.stops.size
  proved require sources.window.low <= low.value() <= K.top()
  claim @is_front(sources.window, i, low.value(), result.value())
  claim KeySets.first_from.calls.size <= 1
  claim never panics

  if i == sources.stops.size { @cell_front(sources, low) } else { @side_front(sources, i, low) }
}

// The same, of the side opposite stop i. That keeps its keys by their distance from its center.
inline fn Marking.side_front(self, sources: Sources<K>, i: Size, low: K) -> K {
  spec window = sources.window
  proved require @are_sources(sources) and i < sources.stops.size and 0 <= low.value() <= K.top()
  claim @is_front(window, i, low.value(), result.value())
  claim KeySets.first_from.calls.size == 1
  claim never panics

  proof has_offers(self, window.from, i)
  stop = sources.stops[i]
  distance = sources.reach.distance(stop)
  proof keys.is_in_range<K>(@span, @bits, distance, 0)
  first = @by_side.first_from(stop.side ^ 1, low.farther(-distance, @bits))
  proof a_side_has_a_front(self, window, i, low.value(), first.value())
  first.farther(distance, @bits)
}

// The same, of the node's own cell.
inline fn Marking.cell_front(self, sources: Sources<K>, low: K) -> K {
  proved require @are_sources(sources) and sources.window.low <= low.value()
  claim @is_front(sources.window, sources.stops.size, low.value(), result.value())
  claim never panics

  own = sources.own
  first = own.get(own.partition_point(key => key < low)) else K.absent()
  proof a_cell_has_a_front(self, sources.window, own, low.value(), first.value())
  first
}

inline fn find_least<K: Packed>(fronts: [K]) -> Size {
  proved require not fronts.is_empty()
  claim result < fronts.size and every front in fronts { fronts[result].value() <= front.value() }
  claim never panics

  fronts.find_min_by(key => key) else panic("the cell has a front")
}

// The most searches that a list takes besides those for its entries. There's one to start each of
// the node's stops, and one for each echo.
pub spec fn search_overhead(node_count: Int) -> Int { 3 * log2(node_count) + 2 + max_echoes }

// Whether a node is a mark that's in range, and comes after the place.
pub spec fn Marking.is_wanted(self, from: Int, radius: Int, after: Nearest?, node: Int) -> Bool {
  @is_within(from, radius, node) and comes_after(after, node, @index.tree.walk(from, node))
}

// Whether these are the first of the wanted marks, in order.
pub spec fn Marking.is_page(
  self,
  from: Int,
  radius: Int,
  most: Int,
  after: Nearest?,
  page: [Nearest],
) -> Bool {
  opaque
  tree = @index.tree
  page.size <= max(most, 0)
    and (every i, entry in page {
      @is_wanted(from, radius, after, entry.node)
        and entry.distance == tree.walk(from, entry.node)
        and every j in 0..i { comes_after(page[j], entry.node, entry.distance) }
    })
    and every node in 0..tree.size() {
      not @is_wanted(from, radius, after, node)
        or (any entry in page { entry.node == node })
        or (page.size >= most
          and every entry in page { comes_after(entry, node, tree.walk(from, node)) })
    }
}
