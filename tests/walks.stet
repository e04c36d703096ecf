// The full walk that the tests and scripts compare answers with. It uses none of the index's code.

import centroid { Edge, Marks, Nearest }

// The distance from start to each node that the edges lead to.
pub fn walk(edges: [Edge], start: Int) -> Map<Int, Int> {
  var leaving = Map<Int, List<(Int, Int)>>()
  for each in edges {
    leaving.get_or_insert(each.from, []).push((each.to, each.length))
    leaving.get_or_insert(each.to, []).push((each.from, each.length))
  }

  var distances = Map.of_pairs([(start, 0)]), pending: List<Int> = [start]
  while pending.pop() is some(node) {
    for (next, length) in leaving.get_or_insert(node, []) {
      if distances.has(next) { continue }
      distances[next] = distances[node] + length
      pending.push(next)
    }
  }

  distances
}

// Some marks at a walk's distances, nearest first and then by lowest number.
pub fn in_order(distances: Map<Int, Int>, marked: [Int]) -> List<Nearest> {
  marked
    .map(node => Nearest { node, distance: distances[node] })
    .sorted_by(entry => (entry.distance, entry.node))
}

// Panics unless every query from a node agrees with `whole`, which has all of the marks in order. A
// count can only change at a mark's distance, so the radius just under each limit is tried too.
pub fn check_queries(marks: Marks, from: Int, whole: [Nearest], limits: [Int]) {
  largest = Int.max_value()
  if marks.nearest(from) != whole.first() { panic("the nearest mark to {from} is wrong") }
  for radius in (limits + [0, largest]).flat_map(limit => [limit - 1, limit]) {
    count = whole.count(entry => entry.distance <= radius)
    if marks.count_within(from, radius) != count {
      panic("the count within {radius} of {from} is wrong")
    }

    place = Nearest { node: largest, distance: radius }
    for most in [99, largest] {
      if marks.list_within(from, radius, most) != whole[..count].first_items(most) {
        panic("the list within {radius} of {from} is wrong")
      }

      if marks.list_within(from, largest, most, place) != whole[count..].first_items(most) {
        panic("the list beyond {radius} of {from} is wrong")
      }
    }
  }
}
