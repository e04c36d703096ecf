// Whole trees on either side of the two places where the index switches to wider numbers.

import ./internals/cell_sizes { max_branch_size }
import ./tests/trees { edge }
import ./tests/walks { check_queries, in_order, walk }

// Marks the probes one at a time and then unmarks them, and asks from each after every change.
fn check_probes(edges: [Edge], probes: [Int], is_narrow: Bool) {
  var marks = Marks.new(Tree.new(edges.size + 1, edges)), marked = List<Int>()
  expect (marks.marking is :narrow(_)) == is_narrow
  walked = probes.map(from => walk(edges, from))
  for node in probes + probes {
    if marks.mark(node) {
      marked.push(node)
    } else {
      expect marks.unmark(node) and marked.remove(0) == node
    }

    for i, from in probes {
      distances = walked[i]
      expect marks.tree.distance(from, node) == distances[node]
      check_queries(marks, from, in_order(distances, marked), probes.map(probe => distances[probe]))
    }
  }
}

// A tree of about this many nodes has cells that are as large as they can be.
const large = 1 << 18

test "answers match a walk at the longest edge that's narrow, and one past it" {
  set_time_limit(120s)
  excess = each(0, 1)
  length = Int(u32.max_value() / max_branch_size) + excess

  // These four arms split evenly into full cells, whose ends are max_branch_size edges from their
  // centers. Longer ones would be too high for narrow keys.
  arm = large / 4 - 1
  edges = List.filled_by(4 * arm, i => edge(if i % arm == 0 { 0 } else { i }, i + 1, length))
  check_probes(edges, [4 * arm, arm, arm - 2 * max_branch_size, arm - max_branch_size], excess == 0)
}

test "answers match a walk at the greatest height that's narrow, and one past it" {
  set_time_limit(120s)
  excess = each(0, 1)
  height = (1 << 41) - 1 + excess

  // Two arms of that height hang from node 0. With fewer nodes, their edges would be too long.
  arm = large - 1
  var edges = List.filled_by(2 * arm, i => {
    edge(if i == arm { 0 } else { i }, i + 1, height / arm + Int(i % arm < height % arm))
  })

  // The last node has every bit of its number set, and ties with the end of an arm.
  edges.push(edge(2 * arm, 2 * arm + 1, 0))
  check_probes(edges, [2 * arm + 1, 2 * arm, arm, 0], excess == 0)
}

test "answers match a walk along the longest path that's accepted" {
  (most, count) = (Int.max_value(), each(1, 2, 16, 100))
  edges = List.filled_by(count, i => edge(i, i + 1, most / count + Int(i < most % count)))
  check_probes(
    edges,
    List.filled_by(count + 1, node => node).filter(node => node % 9 == 0 or node == count),
    false,
  )
}
