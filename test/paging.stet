// Goes through a million marks in pages of ten, on trees where nearly all of them are tied, in
// range or before the place. A page whose time grew with any of those would make this take hours.

import centroid { Marks, Nearest, Tree }
import random
import /tests/shapes { Shape }

const node_count = 1_000_000
const largest = Int.max_value()

fn at(node: Int, distance: Int) -> Nearest { Nearest { node, distance } }

fn mark_all(shape: Shape, length: Int) -> Marks {
  var rng = random.new(1)
  edges = shape.edges(node_count, edit rng, _ => length)
  var marks = Marks.new(Tree.new(node_count, edges))
  for node in 0..node_count { marks.mark(node) }
  marks
}

fn check_page(page: [Nearest], expected: [Nearest]) {
  if page != expected { panic("a page is {page}, and not {expected}") }
}

fn check_both_kinds_of_page(name: Str, marks: Marks, from: Int, distance_to: fn(Int) -> Int) {
  var expected = List.filled_by(node_count, node => at(node, distance_to(node)))
  expected.sort_by(entry => (entry.distance, entry.node))
  check_plain_pages(name, marks, from, expected)
  check_pages_keeping_ties(name, marks, from, expected)
}

fn check_plain_pages(name: Str, marks: Marks, from: Int, expected: [Nearest]) {
  check_page(marks.list_within(from, largest, largest), expected)

  start = Clock.monotonic()
  var place: Nearest? = none
  for wanted in expected.chunks(10) {
    page = marks.list_within(from, largest, 10, after: place)
    check_page(page, wanted)
    place = page.last()

    // The last page costs no more for wanting everything.
    check_page(marks.list_within(from, largest, largest, expected[node_count - 2]), [
      expected[node_count - 1],
    ])
    if Clock.monotonic() - start > 30s { panic("paging through {name} takes too long") }
  }

  check_page(marks.list_within(from, largest, 10, after: place), [])
  Console.print("{name}: {(Clock.monotonic() - start).ms()} ms")
}

fn check_pages_keeping_ties(name: Str, marks: Marks, from: Int, expected: [Nearest]) {
  check_page(marks.list_within(from, largest, largest, keep_ties: true), expected)

  start = Clock.monotonic()
  var done = 0
  while done < node_count {
    page = marks.list_within(from, largest, 10, expected[..done].last(), keep_ties: true)
    if page.is_empty() { panic("paging through {name} stops after {done} marks") }
    check_page(page, expected[done..].first_items(page.size))
    done += page.size
    if Clock.monotonic() - start > 30s { panic("paging through {name} takes too long") }
  }

  Console.print("{name}, keeping ties: {(Clock.monotonic() - start).ms()} ms")
}

// Nearly every mark is in one tie, which only just doesn't fit. It mustn't be listed to find that
// out.
fn check_huge_tie(star: Marks) {
  start = Clock.monotonic()
  for _ in 0..100_000 {
    check_page(star.list_within(2, 2, node_count - 1, keep_ties: true), [at(2, 0), at(0, 1)])
    if Clock.monotonic() - start > 30s { panic("holding over a huge tie takes too long") }
  }

  Console.print("holding over a huge tie: {(Clock.monotonic() - start).ms()} ms")
}

fn check_star() {
  star = mark_all(:star, 1)
  check_page(star.list_within(2, 2, 4), [at(2, 0), at(0, 1), at(1, 2), at(3, 2)])
  check_page(star.list_within(2, 2, 4, after: at(999_997, 2)), [at(999_998, 2), at(999_999, 2)])
  check_huge_tie(star)
  check_both_kinds_of_page("a star", star, 2, node => if node == 2 {
    0
  } else if node == 0 {
    1
  } else {
    2
  })
}

fn check_line() {
  line = mark_all(:line, 1)
  check_page(line.list_within(500_000, largest, 3, after: at(100_000, 400_000)), [
    at(900_000, 400_000),
    at(99_999, 400_001),
    at(900_001, 400_001),
  ])

  pairs =
    List.filled_by(9, i => [at(499_999 - i, i + 1), at(500_001 + i, i + 1)]).flat_map(pair => pair)
  check_page(line.list_within(500_000, largest, 10, keep_ties: true), [at(500_000, 0)] + pairs[..8])
  check_page(line.list_within(500_000, largest, 10, at(500_004, 4), keep_ties: true), pairs[8..])
  check_both_kinds_of_page("a line", line, 500_000, node => (node - 500_000).abs())
}

fn main() {
  check_star()
  check_line()
  check_both_kinds_of_page("a binary tree with no lengths", mark_all(:binary, 0), 777_777, _ => 0)
}
