// Why merging the sources lists each mark once, in order.
//
// Every mark has one source that offers it at its true distance. The only other offers are a hub's
// echoes of its own marks, and there are few of those.

part of marking

// The node that's asked about, and the first and last keys that are wanted.
spec data Window { from: u32, low: Int, high: Int }

spec fn Marking.can_list(self, window: Window) -> Bool {
  @is_sound() and @index.tree.has(window.from) and 0 <= window.low and window.high < K.top()
}

spec fn Marking.true_key(self, from: u32, node: Int) -> Int {
  @key(@index.tree.walk(from, node), node)
}

spec fn Marking.source_of(self, from: u32, node: u32) -> Int {
  if @index.cell_of(node) == @index.cell_of(from) {
    @index.stops_at(from).size
  } else {
    @index.crossing(from, node)
  }
}

// Whether a source offers a node with this key.
spec fn Marking.is_offer(self, from: u32, source: Int, node: u32, key: Int) -> Bool {
  @is_marked(node)
    and if @index.echoes(from, source, node) {
      key == @key(@index.echo_distance(from, node), node) and 0 <= @index.echo_distance(from, node)
    } else {
      key == @true_key(from, node) and source == @source_of(from, node)
    }
}

spec fn Marking.node_in(self, key: Int) -> u32 { u32.wrap(keys.node_of(K.unit(@bits), key)) }

// Whether a key is one of a source's, or else absent.
spec fn Marking.is_from(self, from: u32, source: Int, key: Int) -> Bool {
  opaque
  key >= K.top() or @is_offer(from, source, @node_in(key), key)
}

// Whether this is a source's first key from `low` on, as far as the window goes.
spec fn Marking.is_front(self, window: Window, source: Int, low: Int, front: Int) -> Bool {
  opaque
  @is_from(window.from, source, front) and (front >= K.top() or low <= front) and every node: u32 {
    if @is_marked(node)
        and @source_of(window.from, node) == source
        and low <= @true_key(window.from, node) <= window.high {
      front <= @true_key(window.from, node)
    }
  }
}

spec fn Marking.are_own(self, window: Window, own: [K]) -> Bool {
  @by_cell.get(@index.cell_of(window.from)) is some(cell)
    and cell_marks.are_keys_between<L, K>(
      cell.points,
      @index.point(window.from),
      @bits,
      window.low,
      window.high,
      own,
    )
}

// Whether these are the sources of their window's node.
spec fn Marking.are_sources(self, sources: Sources<K>) -> Bool {
  from = sources.window.from
  @can_list(sources.window)
    and sources.cell_number == @index.cell_of(from)
    and sources.cell == @index.cell_at(from)
    and sources.cell.stop_count == sources.stops.size
    and identical(sources.stops, @index.stops_at(from))
    and @are_own(sources.window, sources.own)
    and sources.own.is_sorted()
    and every stop in sources.stops {
      0 <= sources.reach.to_gate(stop) == @index.to_center(from, stop) - stop.beyond
    }
}

proof fn a_side_has_a_front<L: Length, K: Packed>(
  marks: Marking<L, K>,
  window: Window,
  i: Int,
  low: Int,
  first: Int,
) {
  spec (index, from) = (marks.index, window.from)

  require marks.can_list(window), 0 <= i < index.stops_at(from).size

  spec stop = index.stops_at(from)[i]
  spec near = index.to_center(from, stop)
  spec shift = marks.key(near, 0)

  require key_sets.is_first_from(marks.offers(stop), low - shift, K.top(), first)

  claim marks.is_front(window, i, low, first + shift)

  has_offers(marks, from, i)
  keys.is_in_range<K>(marks.span, marks.bits, near, 0)
  prove every node: u32 {
    if marks.is_marked(node)
        and marks.source_of(from, node) == i
        and low <= marks.true_key(from, node) {
      first + shift <= marks.true_key(from, node)
    }
  } by {
    is_offered(marks, from, i, node)
  }

  if first != K.top() and marks.offers(stop).find(first) is some(node) {
    is_offered(marks, from, i, u32(node))
    keys.distances_add(K.unit(marks.bits), index.to_center(u32(node), stop), node, near)
    prove marks.node_in(first + shift) == node
    prove marks.is_offer(from, i, u32(node), first + shift)
  }
}

proof fn a_cell_has_a_front<L: Length, K: Packed>(
  marks: Marking<L, K>,
  window: Window,
  own: [K],
  low: Int,
  first: Int,
) {
  spec (from, source) = (window.from, marks.index.stops_at(window.from).size)

  require marks.can_list(window), marks.are_own(window, own), window.low <= low
  require first == K.top() or (low <= first and any key in own { key.value() == first })
  require every key in own { key.value() < low or first <= key.value() }

  claim marks.is_front(window, source, low, first)

  sees_its_cell(marks, from)
  points = marks.by_cell[marks.index.cell_of(from)].points
  if points.first_where(mark => marks.true_key(from, mark.node) == first) is some(mark) {
    prove marks.node_in(first) == mark.node
  }

  prove every node: u32 {
    if marks.is_marked(node)
        and marks.source_of(from, node) == source
        and low <= marks.true_key(from, node) <= window.high {
      first <= marks.true_key(from, node)
    }
  } by {
    if marks.index.cell_of(node) != marks.index.cell_of(from) {
      crosses_once(marks.index, from, node)
    }
  }
}

// Whether a node is a mark in the window that its source's front has gone past.
spec fn Marking.is_passed(self, window: Window, fronts: [K], node: u32) -> Bool {
  key = @true_key(window.from, node)
  @is_marked(node)
    and window.low <= key <= window.high
    and fronts.get(@source_of(window.from, node)) is some(front)
    and key < front.value()
}

// Whether the entries are just the marks that have been passed, in order.
spec fn Marking.is_merging(self, window: Window, fronts: [K], entries: [Nearest]) -> Bool {
  opaque
  from = window.from
  fronts.size == @index.stops_at(from).size + 1
    and (every i, front in fronts {
      @is_from(from, i, front.value()) and (front.value() >= K.top() or window.low <= front.value())
    })
    and (every i, entry in entries {
      @is_marked(entry.node)
        and @is_passed(window, fronts, u32(entry.node))
        and entry.distance == @index.tree.walk(from, entry.node)
        and (every front in fronts { @true_key(from, entry.node) <= front.value() })
        and every j in 0..i {
          @true_key(from, entries[j].node) < @true_key(from, entry.node)
        }
    })
    and every node: u32 {
      if @is_passed(window, fronts, node) {
        any entry in entries { entry.node == node }
      }
    }
}

proof fn a_merge_begins<L: Length, K: Packed>(marks: Marking<L, K>, window: Window, fronts: [K]) {
  require marks.can_list(window), fronts.size == marks.index.stops_at(window.from).size + 1
  require every i, front in fronts { marks.is_front(window, i, window.low, front.value()) }
  claim marks.is_merging(window, fronts, [])
}

proof fn a_front_is_a_mark<L: Length, K: Packed>(
  marks: Marking<L, K>,
  window: Window,
  fronts: [K],
  entries: [Nearest],
  i: Int,
) {
  require marks.can_list(window), marks.is_merging(window, fronts, entries), 0 <= i < fronts.size

  spec (key, unit) = (fronts[i].value(), K.unit(marks.bits))

  require key <= window.high

  claim window.low <= key and marks.is_offer(window.from, i, marks.node_in(key), key)
  claim keys.node_of(unit, key) == marks.node_in(key) and keys.distance_of(unit, key) >= 0
}

// Taking the least front adds its mark to the entries, unless it's an echo.
proof fn a_front_is_taken<L: Length, K: Packed>(
  marks: Marking<L, K>,
  window: Window,
  fronts: [K],
  entries: [Nearest],
  i: Int,
  next: K,
  entry: Nearest,
) {
  require marks.can_list(window), marks.is_merging(window, fronts, entries), 0 <= i < fronts.size

  spec (from, key) = (window.from, fronts[i].value())
  spec node = marks.node_in(key)

  require key <= window.high, every front in fronts { key <= front.value() }
  require marks.is_front(window, i, key + 1, next.value())
  require entry.node == node, entry.distance == keys.distance_of(K.unit(marks.bits), key)

  spec after = fronts.with_item_at(i, next)
  spec is_echo = marks.index.echoes(from, i, node)
  claim marks.is_merging(window, after, if is_echo { entries } else { entries + [entry] })

  a_front_is_a_mark(marks, window, fronts, entries, i)
}

// How many of the cell's marks one source could still echo.
spec fn Marking.echoes_at(self, from: u32, fronts: [K], source: Int) -> Int {
  front = fronts.get(source) else return 0
  cell = @by_cell.get(@index.cell_of(from)) else return 0
  cell.points.count(mark => front.value() <= @key(@index.echo_distance(from, mark.node), mark.node))
}

spec fn Marking.echoes_left(self, from: u32, fronts: [K]) -> Int {
  opaque

  claim 0 <= result <= 2 * (@by_cell.get(@index.cell_of(from))?.points.size else 0)

  @echoes_at(from, fronts, fronts.size - 2) + @echoes_at(from, fronts, fronts.size - 3)
}

proof fn echoes_run_out<L: Length, K: Packed>(
  marks: Marking<L, K>,
  window: Window,
  fronts: [K],
  i: Int,
  next: K,
  node: u32,
) {
  spec from = window.from

  require marks.can_list(window),
    0 <= i < fronts.size,
    fronts.size == marks.index.stops_at(from).size + 1

  spec key = fronts[i].value()

  require key <= window.high,
    marks.is_offer(from, i, node, key),
    marks.is_front(window, i, key + 1, next.value())

  spec after = fronts.with_item_at(i, next)
  claim marks.echoes_left(from, after) + Int(marks.index.echoes(from, i, node))
    <= marks.echoes_left(from, fronts)

  sees_its_cell(marks, from)
  prove marks.echoes_at(from, after, i) + Int(marks.index.echoes(from, i, node))
    <= marks.echoes_at(from, fronts, i)
}

proof fn a_merge_ends<L: Length, K: Packed>(
  marks: Marking<L, K>,
  window: Window,
  fronts: [K],
  entries: [Nearest],
  radius: Int,
  most: Int,
  after: Nearest?,
) {
  spec (index, from) = (marks.index, window.from)

  require marks.can_list(window), marks.is_merging(window, fronts, entries), entries.size <= most
  require entries.size == most or every front in fronts { front.value() > window.high }
  require window.high == marks.key(min(radius, marks.span), (1 << marks.bits) - 1)
  require keys.starts_after(after, K.unit(marks.bits), marks.span, 1 << marks.bits, window.low)

  claim marks.is_page(from, radius, most, after, entries)

  prove every node in 0..index.tree.size() {
    marks.is_wanted(from, radius, after, node)
      == (marks.is_marked(node) and window.low <= marks.true_key(from, node) <= window.high)
  } by {
    prove 0 <= index.tree.walk(from, node) <= marks.span
  }

  prove every node in 0..index.tree.size() {
    if marks.is_wanted(from, radius, after, node)
        and not (any entry in entries { entry.node == node }) {
      entries.size >= most
        and every entry in entries { comes_after(entry, node, index.tree.walk(from, node)) }
    }
  } by {
    if index.cell_of(u32(node)) != index.cell_of(from) { crosses_once(index, from, u32(node)) }
    prove not marks.is_passed(window, fronts, u32(node))
    prove fronts[marks.source_of(from, u32(node))].value() <= marks.true_key(from, node)
    prove every entry in entries {
      marks.true_key(from, entry.node) <= marks.true_key(from, node)
    }
  }
}
