// Why a page that keeps ties together ends in the right place.

part of marking

// What count_within returns.
spec fn Marking.within(self, from: Int, radius: Int) -> Int {
  range_list(0, @index.tree.size()).count(node => @is_within(from, radius, node))
}

// Whether the marks at a distance are never held over, as they begin the page or all fit on it.
spec fn Marking.stays(
  self,
  from: Int,
  radius: Int,
  most: Int,
  after: Nearest?,
  first: Int,
  distance: Int,
) -> Bool {
  distance == first or @wanted_through(from, radius, after, distance) <= most
}

proof fn pages_join<L: Length, K: Packed>(
  marks: Marking<L, K>,
  from: Int,
  radius: Int,
  after: Nearest?,
  page: [Nearest],
  most: Int,
  next: [Nearest],
) {
  require page.size > 0, most > 0
  require marks.is_page(from, radius, page.size, after, page)
  require marks.is_page(from, radius, most, page[page.size - 1], next)
  claim marks.is_page(from, radius, page.size + most, after, page + next) and next.size <= most
}

proof fn a_page_is_cut<L: Length, K: Packed>(
  marks: Marking<L, K>,
  from: Int,
  radius: Int,
  after: Nearest?,
  page: [Nearest],
  size: Int,
) {
  require marks.is_page(from, radius, page.size, after, page), 0 <= size <= page.size
  claim marks.is_page(from, radius, size, after, page[..size])
}

// The tie at a page's end begins at `tie_start`. If there are entries before it, a count gives its
// size.
proof fn the_last_tie_is_counted<L: Length, K: Packed>(
  marks: Marking<L, K>,
  from: Int,
  radius: Int,
  after: Nearest?,
  page: [Nearest],
  tie_start: Int,
) {
  spec distance = page[page.size - 1].distance

  require 0 <= tie_start < page.size, marks.is_page(from, radius, page.size, after, page)
  require every i, entry in page { (i < tie_start) == (entry.distance < distance) }

  spec through = marks.wanted_through(from, radius, after, distance)
  claim page.size <= through
  claim if tie_start > 0 {
    through == tie_start + marks.within(from, distance) - marks.within(from, distance - 1)
  }

  node_count = marks.index.tree.size()
  entries_are_counted(marks, from, radius, after, page, distance, node_count)
  if tie_start > 0 {
    entries_are_counted(marks, from, radius, after, page[..tie_start], distance - 1, node_count)
    prove marks.wanted_through(from, radius, after, distance - 1) == tie_start
    prove distance <= radius
      and comes_after(after, page[0].node, page[0].distance)
      and page[0].distance < distance
    a_later_tie_is_all_wanted(marks, from, radius, after, distance, node_count)
  }
}

// How many of the first few nodes are wanted, and no farther than a distance.
spec fn Marking.wanted_among(
  self,
  from: Int,
  radius: Int,
  after: Nearest?,
  distance: Int,
  node_count: Int,
) -> Int {
  range_list(0, node_count).count(
    node => @is_wanted(from, radius, after, node) and @index.tree.walk(from, node) <= distance
  )
}

// There's at most one entry for each of those nodes, so the counts agree unless a node has none.
proof fn entries_are_counted<L: Length, K: Packed>(
  marks: Marking<L, K>,
  from: Int,
  radius: Int,
  after: Nearest?,
  entries: [Nearest],
  distance: Int,
  node_count: Int,
) {
  spec tree = marks.index.tree

  require entries.all_distinct(entry => entry.node), node_count >= 0
  require every entry in entries {
    marks.is_wanted(from, radius, after, entry.node) and tree.walk(from, entry.node) <= distance
  }

  decreases node_count

  spec listed = entries.count(entry => entry.node < node_count)
  spec wanted = marks.wanted_among(from, radius, after, distance, node_count)
  claim listed <= wanted
  claim listed == wanted or any node in 0..node_count {
    marks.is_wanted(from, radius, after, node)
      and tree.walk(from, node) <= distance
      and every entry in entries { entry.node != node }
  }

  if node_count > 0 {
    entries_are_counted(marks, from, radius, after, entries, distance, node_count - 1)
  }
}

// A count knows nothing of the place, but that can't cut into a tie that's farther away.
proof fn a_later_tie_is_all_wanted<L: Length, K: Packed>(
  marks: Marking<L, K>,
  from: Int,
  radius: Int,
  after: Nearest?,
  distance: Int,
  node_count: Int,
) {
  require node_count >= 0, distance <= radius, if after is some(place) { place.distance < distance }
  decreases node_count

  spec nodes = range_list(0, node_count)
  claim marks.wanted_among(from, radius, after, distance, node_count)
      - marks.wanted_among(from, radius, after, distance - 1, node_count)
    == nodes.count(node => marks.is_within(from, distance, node))
      - nodes.count(node => marks.is_within(from, distance - 1, node))

  if node_count > 0 {
    a_later_tie_is_all_wanted(marks, from, radius, after, distance, node_count - 1)
  }
}

proof fn a_tie_is_held_over<L: Length, K: Packed>(
  marks: Marking<L, K>,
  from: Int,
  radius: Int,
  most: Int,
  after: Nearest?,
  page: [Nearest],
  tie_start: Int,
) {
  spec distance = page[page.size - 1].distance

  require 0 < tie_start < page.size,
    tie_start <= most,
    marks.is_page(from, radius, page.size, after, page)
  require every i, entry in page { (i < tie_start) == (entry.distance < distance) }
  require marks.wanted_through(from, radius, after, distance) > most

  claim marks.is_page_keeping_ties(from, radius, most, after, page[..tie_start])

  a_page_is_cut(marks, from, radius, after, page, tie_start)
  prove every node in 0..marks.index.tree.size() {
    if marks.index.tree.walk(from, node) >= distance {
      marks.wanted_through(from, radius, after, marks.index.tree.walk(from, node)) > most
    }
  }
}

proof fn a_tie_is_split<L: Length, K: Packed>(
  marks: Marking<L, K>,
  from: Int,
  radius: Int,
  most: Int,
  after: Nearest?,
  page: [Nearest],
) {
  spec distance = page[most].distance

  require most > 0, page.size == most + 1, marks.is_page(from, radius, page.size, after, page)
  require every entry in page { entry.distance == distance }
  require marks.wanted_through(from, radius, after, distance) > most

  claim marks.is_page_keeping_ties(from, radius, most, after, page[..most])
}
