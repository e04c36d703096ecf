// Things that would hurt a user, ruled out as an importer would, from the public claims alone.
// slow/importing.sh proves them again in a program that has added the package, so each public call
// should be made here.

import centroid { Edge, Marks, Nearest, NoSuchNode, Tree, TreeError }

// A new tree has all of the nodes that were asked for, and none of them starts out marked.
pub fn nothing_starts_marked(node_count: Int, edges: [Edge], node: Int) -> Bool
    fails NoSuchNode | TreeError {
  claim if succeeds { result and 0 <= node < node_count }

  not Marks.new(Tree.new(node_count, edges)).has(node)
}

// No edge is dropped, or given another length.
pub fn no_edge_is_lost(node_count: Int, edges: [Edge], at: Size) -> Bool
    fails NoSuchNode | TreeError {
  require at < edges.size
  claim if succeeds { result }

  Tree.new(node_count, edges).distance(edges[at].from, edges[at].to) == edges[at].length
}

// No tree is so large or so lopsided that it has more than 30 levels.
pub fn levels_are_few(tree: Tree) -> Bool {
  claim result

  tree.level_count() <= 30
}

// A skeleton never leaves out a node that was chosen.
pub fn no_choice_is_dropped(tree: Tree, chosen: [Int]) -> Bool fails NoSuchNode {
  claim if succeeds { result }

  nodes = tree.skeleton(chosen).nodes
  chosen.all(node => nodes.has(node))
}

// A mark that has just been made is found from anywhere, unless another is at least as near.
pub fn no_mark_is_overlooked(take marks: Marks, node: Int, from: Int) -> Bool fails NoSuchNode {
  claim succeeds == (marks.tree.has(node) and marks.tree.has(from))
  claim if succeeds { result }

  var changed = marks
  changed.mark(node)
  changed.nearest(from) is some(found) and found.distance <= changed.tree.distance(from, node)
}

// Nobody is sent to a mark that has been taken away.
pub fn no_mark_lingers(take marks: Marks, node: Int, from: Int) -> Bool fails NoSuchNode {
  claim if succeeds { result }

  var changed = marks
  changed.unmark(node)
  changed.nearest(from)?.node != node
}

// A count never says that a range is clear when the nearest mark is inside it, or the reverse.
pub fn the_queries_agree(marks: Marks, from: Int, radius: Int) -> Bool fails NoSuchNode {
  claim if succeeds { result }

  nearest = marks.nearest(from)
  spec nodes = range_list(0, marks.tree.node_count())
  prove if nearest is some(found) { nodes.get(found.node) == found.node }
  is_in_range = nearest is some(found) and found.distance <= radius
  is_in_range == (marks.count_within(from, radius) > 0)
}

// A list never sends anybody to a node that isn't marked, or offers one mark twice.
pub fn no_crew_is_offered_twice(
  marks: Marks,
  from: Int,
  radius: Int,
  most: Int,
  after: Nearest?,
  keep_ties: Bool,
) -> Bool fails NoSuchNode {
  claim if succeeds { result }

  page = marks.list_within(from, radius, most, after, keep_ties)
  for i, entry in page {
    if not marks.has(entry.node) or page[..i].any(other => other.node == entry.node) {
      return false
    }
  }

  true
}

// A whole list begins with the nearest mark if that's in range, and is otherwise empty.
pub fn a_list_begins_with_the_nearest(marks: Marks, from: Int, radius: Int) -> Bool
    fails NoSuchNode {
  claim if succeeds { result }

  whole = marks.list_within(from, radius, Int.max_value())
  if marks.nearest(from) is some(found) and found.distance <= radius {
    whole.first() == found
  } else {
    whole.is_empty()
  }
}

pub fn a_list_is_as_long_as_the_count(marks: Marks, from: Int, radius: Int) -> Bool
    fails NoSuchNode {
  claim if succeeds { result }

  whole = marks.list_within(from, radius, Int.max_value())
  proof entries_count_as_nodes(
    whole,
    marks.tree.node_count(),
    node => marks.is_marked(node) and marks.tree.walk(from, node) <= radius,
  )
  whole.size == marks.count_within(from, radius)
}

proof fn entries_count_as_nodes(entries: [Nearest], node_count: Int, is_counted: fn(Int) -> Bool) {
  require entries.all_distinct(entry => entry.node), node_count >= 0
  require every entry in entries { entry.node >= 0 and is_counted(entry.node) }
  require every node in 0..node_count {
    not is_counted(node) or any entry in entries { entry.node == node }
  }

  decreases node_count
  claim entries.count(entry => entry.node < node_count)
    == range_list(0, node_count).count(is_counted)

  if node_count > 0 { entries_count_as_nodes(entries, node_count - 1, is_counted) }
}

// Pages of any sizes join up into the start of the whole list, and into all of it if there's room.
pub fn pages_join_up(marks: Marks, from: Int, radius: Int, sizes: [Size]) -> Bool fails NoSuchNode {
  claim if succeeds { result }

  whole = marks.list_within(from, radius, Int.max_value())
  var joined = List<Nearest>()
  for i, size in sizes {
    invariant joined.size == min(sizes[..i].sum(), whole.size) and joined == whole[..joined.size]

    page = marks.list_within(from, radius, size, after: joined.last())
    proof a_page_goes_on(
      marks,
      from,
      radius,
      whole,
      joined.size,
      size,
      page,
      min(size, whole.size - joined.size),
    )
    joined.extend(page)
  }

  joined == whole.first_items(sizes.sum())
}

// The page after the first `done` entries has the next `count` of them.
proof fn a_page_goes_on(
  marks: Marks,
  from: Int,
  radius: Int,
  whole: [Nearest],
  done: Int,
  size: Int,
  page: [Nearest],
  count: Int,
) {
  require 0 <= done <= whole.size < Int.max_value(), 0 <= count <= min(size, whole.size - done)
  require marks.is_page(from, radius, Int.max_value(), none, whole)
  require marks.is_page(from, radius, size, whole[..done].last(), page)
  decreases count
  claim count <= page.size and page[..count] == whole[done..done + count]
  claim if done + count == whole.size { page.size == count }

  if count > 0 {
    a_page_goes_on(marks, from, radius, whole, done, size, page, count - 1)
    next = whole[done + count - 1]
    prove marks.is_wanted(from, radius, whole[..done].last(), next.node)
    prove count <= page.size
    prove any entry in whole { entry.node == page[count - 1].node }
    prove page[count - 1] == next
  }

  if count < page.size {
    prove any entry in whole { entry.node == page[count].node }
  }
}

// Keeping ties together never stalls the paging, or skips a mark: each page goes on from the last,
// and has at least one entry until there are none left.
pub fn no_crew_waits_for_ever(marks: Marks, from: Int, radius: Int, sizes: [Size]) -> Bool
    fails NoSuchNode {
  require sizes.all(size => size > 0)
  claim if succeeds { result }

  whole = marks.list_within(from, radius, Int.max_value())
  var joined = List<Nearest>()
  for i, size in sizes {
    invariant min(i, whole.size) <= joined.size <= whole.size and joined == whole[..joined.size]

    page = marks.list_within(from, radius, size, joined.last(), keep_ties: true)
    proof a_page_goes_on(
      marks,
      from,
      radius,
      whole,
      joined.size,
      page.size,
      page,
      min(page.size, whole.size - joined.size),
    )
    prove if joined.size < whole.size {
      marks.is_wanted(from, radius, joined.last(), whole[joined.size].node) and page.size > 0
    }

    joined.extend(page)
  }

  joined == whole.first_items(joined.size) and joined.size >= min(sizes.size, whole.size)
}

// No crew waits while one that's just as near has the offer, unless the page is full of those.
pub fn no_crew_is_passed_over(
  marks: Marks,
  from: Int,
  radius: Int,
  most: Int,
  after: Nearest?,
  crew: Int,
) -> Bool fails NoSuchNode {
  claim if succeeds { result }

  page = marks.list_within(from, radius, most, after, keep_ties: true)
  distance = marks.tree.distance(from, crew)
  is_after = after is not some(place) or (distance, crew) > (place.distance, place.node)
  is_waiting = marks.has(crew) and is_after and page.all(entry => entry.node != crew)
  not is_waiting
    or page.all(entry => entry.distance != distance)
    or (page.size == most and page.all(entry => entry.distance == distance))
}

// Keeping ties together only takes entries off a page's end, and only those of a tie that goes on
// past it.
pub fn only_a_tie_is_held_over(
  marks: Marks,
  from: Int,
  radius: Int,
  most: Int,
  after: Nearest?,
) -> Bool fails NoSuchNode {
  claim if succeeds { result }

  full = marks.list_within(from, radius, most, after)
  page = marks.list_within(from, radius, most, after, keep_ties: true)
  proof pages_begin_alike(marks, from, radius, after, most, full, page, page.size)
  if page.size == full.size { return page == full }

  spec first_held = full[page.size]
  prove page.all(entry => entry.node != first_held.node)
  prove marks.wanted_through(from, radius, after, first_held.distance) > most
  proof some_mark_is_left_out(
    marks,
    from,
    radius,
    after,
    full,
    first_held.distance,
    marks.tree.node_count(),
  )
  next = marks.list_within(from, radius, 1, full.last()).first() else return false
  page == full[..page.size] and full[page.size..].all(entry => entry.distance == next.distance)
}

// A page that's no longer than the most wanted has the first `count` entries of the full one.
proof fn pages_begin_alike(
  marks: Marks,
  from: Int,
  radius: Int,
  after: Nearest?,
  most: Int,
  full: [Nearest],
  page: [Nearest],
  count: Int,
) {
  require 0 <= count <= page.size <= max(most, 0)
  require marks.is_page(from, radius, most, after, full)
  require marks.is_page(from, radius, page.size, after, page)
  decreases count
  claim count <= full.size and page[..count] == full[..count]

  if count > 0 {
    pages_begin_alike(marks, from, radius, after, most, full, page, count - 1)
    prove marks.is_wanted(from, radius, after, page[count - 1].node)
    prove count <= full.size
  }
}

// If more marks are wanted as far as a distance than there are entries, one of them has none.
proof fn some_mark_is_left_out(
  marks: Marks,
  from: Int,
  radius: Int,
  after: Nearest?,
  entries: [Nearest],
  distance: Int,
  node_count: Int,
) {
  require node_count >= 0
  decreases node_count
  claim range_list(0, node_count).count(
    node => marks.is_wanted(from, radius, after, node) and marks.tree.walk(from, node) <= distance
  ) <= entries.count(entry => entry.node < node_count)
    or any node in 0..node_count {
      marks.is_wanted(from, radius, after, node)
        and marks.tree.walk(from, node) <= distance
        and every entry in entries { entry.node != node }
    }

  if node_count > 0 {
    some_mark_is_left_out(marks, from, radius, after, entries, distance, node_count - 1)
  }
}
