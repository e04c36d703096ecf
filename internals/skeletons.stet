// Extracts the smallest tree that connects some chosen nodes and keeps their distances.
//
// Each stage is a loop of its own, so that its reads of the large tree don't wait for each other.

import sorted/numbers
import ./rooted { Rooted }
import ./values { Edge, NoSuchNode, Skeleton }

// A node of the skeleton, with its edge toward the root. `parent` is an index among these, and the
// top is its own parent.
data Kept { at: u32, node: u32, parent: u32, length: Int = 0 }

pub fn extract(tree: Rooted, chosen: [Int]) -> Skeleton fails NoSuchNode {
  for node in chosen { tree.positions.prefetch(node) }
  var ends = chosen.map(node => pair(u32(tree.position(node)), u32(node)))
  if ends.is_empty() { return Skeleton { nodes: [], edges: [] } }
  numbers.sort_u64s(edit ends)
  ends.dedup()

  var (kept, top) = join_up(tree, ends, find_meetings(tree, ends))
  measure(tree, edit kept)
  if top >= ends.size { straighten(edit kept, top) }
  describe(kept)
}

// Two numbers in one, which sorts by the first.
fn pair(first: u32, second: u32) -> u64 { u64(first) << 32 | u64(second) }

fn first_of(both: u64) -> u32 { u32(both >> 32) }

fn second_of(both: u64) -> u32 { u32(both & 0xffff_ffff) }

// In depth-first order, every fork is where two neighbors meet.
simd fn find_meetings(tree: Rooted, ends: [u64]) -> List<u32> {
  lookahead = 24
  for end in ends.first_items(lookahead) { tree.parents.prefetch(first_of(end) + 1) }
  List.filled_by(ends.size - 1, i => {
    if ends.get(i + lookahead) is some(later) { tree.parents.prefetch(first_of(later) + 1) }
    meeting = tree.meeting(first_of(ends[i]), first_of(ends[i + 1]))
    tree.nodes.prefetch(meeting)
    meeting
  })
}

// Returns the ends and then the forks, each with its parent, and the index of the top one.
fn join_up(tree: Rooted, ends: [u64], meetings: [u32]) -> (List<Kept>, u32) {
  var kept = List<Kept>()
  kept.reserve(2 * ends.size)
  for i, end in ends {
    kept.push(Kept { at: first_of(end), node: second_of(end), parent: u32(i) })
  }

  // The parents always make a tree of the ends so far, and each new end hangs from the way up from
  // the one before it.
  var top: u32 = 0
  for i, meeting in meetings {
    tree.depths.prefetch(meeting)
    tree.depths.prefetch(kept[i].at)
    var below = u32(i)
    while below != top and kept[kept[below].parent].at >= meeting { below = kept[below].parent }
    if kept[below].at == meeting {
      kept[i + 1].parent = below
      continue
    }

    fork = u32(kept.size)
    parent = if below == top { fork } else { kept[below].parent }
    kept.push(Kept { at: meeting, node: tree.nodes[meeting], parent })
    kept[below].parent = fork
    kept[i + 1].parent = fork
    if below == top { top = fork }
  }

  (kept, top)
}

fn measure(tree: Rooted, edit kept: [Kept]) {
  depths = kept.map(each => tree.depths[each.at])
  for i in 0..kept.size { kept[i].length = depths[i] - depths[kept[i].parent] }
}

// If a top that wasn't chosen has just two children, it's a mere bend that only looks like a fork
// from the root. Then this removes it, and joins its two neighbors directly.
fn straighten(edit kept: List<Kept>, top: u32) {
  var children = List<Int>()
  for i, each in kept {
    if each.parent == top and i != top { children.push(i) }
  }

  [left, right] = children else return
  kept[right].parent = u32(left)
  kept[right].length += kept[left].length
  kept[left].parent = u32(left)

  moved = u32(kept.size - 1)
  kept.swap_remove(top)
  for edit each in kept {
    if each.parent == moved { each.parent = top }
  }
}

fn describe(kept: [Kept]) -> Skeleton {
  var order = List.filled_by(kept.size, i => pair(kept[i].node, u32(i)))
  numbers.sort_u64s(edit order)
  var ranks = List.filled(kept.size, u32(0))
  for rank, entry in order { ranks[second_of(entry)] = u32(rank) }

  // The top has no edge, so it's sorted last and left out.
  var joins = List.filled_by(kept.size, i => {
    (own, above) = (ranks[i], ranks[kept[i].parent])
    if own == above { u64.max_value() } else { pair(min(own, above), max(own, above)) }
  })

  numbers.sort_u64s(edit joins)
  edges = joins[..kept.size - 1].map(join => {
    (from, to) = (order[first_of(join)], order[second_of(join)])
    child = if kept[second_of(from)].parent == second_of(to) { from } else { to }
    Edge { from: first_of(from), to: first_of(to), length: kept[second_of(child)].length }
  })

  Skeleton { nodes: order.map(entry => Int(first_of(entry))), edges }
}
