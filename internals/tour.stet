// Finds the tour that goes around a tree from node 0, down each edge and later back up it.
//
// A *step* is an edge in one direction. Step 2e crosses edge e from `from` to `to`, and step 2e + 1
// comes back. Following a tour a step at a time would wait for memory at every step, so it's cut
// into *legs*, and many of those are followed at once.

import parallel
import ./values { Edge }

// A leg starts at each step of every 128th edge.
const leg_spacing = 256
const legs_per_job = 1024
const lane_count = 32

// Marks a node's number where a step is expected.
const no_step: u32 = 1 << 31

// Returns the steps in order, or none if the edges don't make a tree.
pub fn find(node_count: Size, edges: [Edge]) -> List<u32>? {
  require node_count > 0, edges.size > 0

  if edges.size != node_count - 1 { return none }
  (rings, start) = try link_rings(node_count, edges)
  first_steps = list_first_steps(rings.size, start)
  jobs = parallel.map(first_steps.chunks(legs_per_job).list(), part => follow(rings, start, part))

  // The rings aren't needed again, so the tour takes their memory.
  var steps = rings, first = start
  steps.clear()
  loop {
    number = if first % leg_spacing < 2 { leg_number(first) } else { first_steps.size - 1 }
    job = jobs[number / legs_per_job]
    leg = job.legs[number % legs_per_job]
    steps.extend(job.trails[leg.lane][leg.start..leg.end])
    first = leg.next
    if first == start { break }
  }

  // A tour of every edge connects every node, and with so few edges, that makes a tree.
  if steps.size == 2 * edges.size { steps } else { none }
}

// Links the steps that leave each node in a ring. Returns the next in its ring for each step, and a
// step that leaves node 0, or none if some node has no edge.
fn link_rings(node_count: Size, edges: [Edge]) -> (List<u32>, u32)? {
  var latest = List.filled_by(node_count, node => no_step | u32(node))
  var rings = List.filled(2 * edges.size, u32(0))
  for index, edge in edges {
    if edges.get(index + 24) is some(later) {
      latest.prefetch(later.from)
      latest.prefetch(later.to)
    }

    rings[2 * index] = replace(edit latest[edge.from], u32(2 * index))
    rings[2 * index + 1] = replace(edit latest[edge.to], u32(2 * index + 1))
  }

  if latest.any(step => step >= no_step) { return none }
  rings.parallel_chunks(1 << 16, (_, edit part) => {
    for edit next in part {
      // Reading a node either way saves a branch that can't be predicted.
      closing = latest[max(next, no_step) - no_step]
      next = if next >= no_step { closing } else { next }
    }
  })

  (rings, latest[0])
}

fn leg_number(first_step: u32) -> Int { Int(first_step / leg_spacing * 2 + first_step % 2) }

fn list_first_steps(step_count: Size, start: u32) -> List<u32> {
  var steps = List.filled_by(
    2 * step_count.ceil_div(leg_spacing),
    number => u32(number / 2 * leg_spacing + number % 2),
  )
  if start % leg_spacing >= 2 { steps.push(start) }
  steps
}

// A leg's steps are `trails[lane][start..end]`, and `next` is the first step of the following leg.
data Leg { lane: u32, start: u32, end: u32, next: u32 }
data Job { legs: List<Leg>, trails: List<List<u32>> }
data Walker { lane: u32, leg: u32, step: u32 }

// Follows some legs. The walkers take turns, so each one's next step loads while the others move.
fn follow(rings: [u32], start: u32, first_steps: [u32]) -> Job {
  var started = min(first_steps.size, lane_count)
  var walkers =
    List.filled_by(started, i => Walker { lane: u32(i), leg: u32(i), step: first_steps[i] })
  var trails = List.filled(started, List<u32>())

  // The lanes share the steps almost evenly, and a leg has 128 of them on average.
  for edit trail in trails {
    trail.reserve_exact(first_steps.size * leg_spacing / 2 / started * 9 / 8)
  }

  var legs = List.filled(first_steps.size, Leg { lane: 0, start: 0, end: 0, next: 0 })
  while not walkers.is_empty() {
    for turn in reverse 0..walkers.size {
      edit walker = walkers[turn]
      edit trail = trails[walker.lane]
      trail.push(walker.step)
      walker.step = rings[walker.step ^ 1]
      if walker.step % leg_spacing < 2 or walker.step == start {
        end = u32(trail.size)
        legs[walker.leg] = Leg { ..legs[walker.leg], lane: walker.lane, end, next: walker.step }
        if started == first_steps.size {
          walkers.swap_remove(turn)
          continue
        }

        legs[started].start = end
        (walker.leg, walker.step) = (u32(started), first_steps[started])
        started += 1
      }

      rings.prefetch(walker.step)
    }
  }

  Job { legs, trails }
}
