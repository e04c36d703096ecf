// Finds the tour that goes around a tree from node 0, down each edge and later back up it.
//
// Following a tour a step at a time would wait for memory at every step, so it's cut into *legs*,
// and many of those are followed at once. graphs.stet says how the steps are numbered.

part proofs/tour

import parallel
import ./graphs {
  are_valid, back, goes_down, goes_one_way, is_connected, is_tree, origin, rank, reaches, target,
  way_down, way_down_enters,
}
import ./values { Edge }

// A leg starts at each step of every 128th edge.
const leg_spacing = 256
const legs_per_job = 1024
const lane_count = 32

// Marks a node's number where a step is expected.
const no_step: u32 = 1 << 31

// A tour takes every step once, and goes from node 0 back to there.
pub spec fn is_tour(edges: [Edge], steps: [u32]) -> Bool {
  steps.all_distinct(step => step)
    and (every step in 0..2 * edges.size { takes(steps, step) })
    and node_after(edges, steps, steps.size) == 0
    and every i, step in steps {
      step < 2 * edges.size and origin(edges, step) == node_after(edges, steps, i)
    }
}

pub spec fn takes(steps: [u32], step: Int) -> Bool {
  any each in steps { each == step }
}

pub spec fn node_after(edges: [Edge], steps: [u32], count: Int) -> Int {
  if 0 < count <= steps.size { target(edges, steps[count - 1]) } else { 0 }
}

// Returns the steps in order, or none if the edges don't make a tree.
pub fn find(node_count: Size, edges: [Edge]) -> List<u32>? {
  require node_count > 0, edges.size > 0
  proved require are_valid(node_count, edges)
  claim (result is not none) == is_tree(node_count, edges)
  claim if result is some(found) { is_tour(edges, found) }
  claim never panics
  claim terminates

  if edges.size != node_count - 1 { return none }
  prove every node in 0..node_count {
    if is_tree(node_count, edges) { has_an_edge(edges, node) }
  } by {
    nothing_is_loose(node_count, edges, max(node, 1))
  }

  (rings, start) = try link_rings(node_count, edges)
  first_steps = list_first_steps(rings.size, start)
  jobs = parallel.filled_by(first_steps.size.ceil_div(legs_per_job), number => {
    follow(rings, start, first_steps.chunk_up_to(number, legs_per_job))
  })

  spec linked = rings
  prove every number, job in jobs {
    is_done(linked, start, first_steps.chunk_up_to(number, legs_per_job), job)
  }

  // The rings aren't needed again, so the tour takes their memory.
  var steps = rings, first = start
  steps.clear()
  loop {
    // The steps so far follow the rings from the start, and so never repeat.
    invariant leads(linked, start, steps, start, first) and (steps.is_empty() or first != start)
    decreases linked.size - steps.size

    number = if first % leg_spacing < 2 { leg_number(first) } else { first_steps.size - 1 }
    prove 0 <= number < first_steps.size and first_steps[number] == first
    job = jobs[number / legs_per_job]
    leg = job.legs[number % legs_per_job]
    prove is_followed(linked, start, job.trails, first, leg)
    trail = job.trails[leg.lane][leg.start..leg.end]
    proof leads_on(linked, start, steps, trail, start, first, leg.next)
    steps.extend(trail)
    first = leg.next
    proof never_repeats(linked, start, steps, first)
    if first == start { break }
  }

  // A tour of every edge connects every node, and with so few edges, that makes a tree.
  proof if is_tree(node_count, edges) { a_tree_is_toured(node_count, edges, linked, start, steps) }
  if steps.size != 2 * edges.size { return none }
  proof only_a_tree_is_toured(node_count, edges, linked, start, steps)
  steps
}

// Links the steps that leave each node in a ring. Returns the next in its ring for each step, and a
// step that leaves node 0, or none if some node has no edge.
fn link_rings(node_count: Size, edges: [Edge]) -> (List<u32>, u32)? {
  proved require are_valid(node_count, edges) and node_count > 0
  claim (result is not none) == every node in 0..node_count { has_an_edge(edges, node) }
  claim if result is some((linked, start)) {
    are_rings(edges, linked) and start < linked.size and origin(edges, start) == 0
  }

  claim never panics

  var latest = List.filled_by(node_count, node => no_step | u32(node))
  var rings = List.filled(2 * edges.size, u32(0))
  for index, edge in edges {
    invariant latest.size == node_count and rings.size == 2 * edges.size
    invariant every node, step in latest { is_latest(edges, node, 2 * index, step) }
    invariant every step in 0..2 * index {
      is_latest(edges, origin(edges, step), step, rings[step])
    }

    if edges.get(index + 24) is some(later) {
      latest.prefetch(later.from)
      latest.prefetch(later.to)
    }

    rings[2 * index] = replace(edit latest[edge.from], u32(2 * index))
    rings[2 * index + 1] = replace(edit latest[edge.to], u32(2 * index + 1))
  }

  if latest.any(step => step >= no_step) { return none }
  prove every node in 0..node_count { latest[node] < no_step and has_an_edge(edges, node) }
  spec open = rings
  close_rings(edit rings, latest)
  prove every step, next in rings { is_next(edges, step, next) } by {
    node = origin(edges, step)
    prove is_latest(edges, node, step, open[step])
      and is_latest(edges, node, rings.size, latest[node])
  }

  (rings, latest[0])
}

// Replaces each node's mark with its latest step.
fn close_rings(edit rings: [u32], latest: [u32]) {
  proved require latest.size > 0 and every next in rings { next < no_step + latest.size }
  claim every step, next in old rings {
    rings[step] == if next >= no_step { latest[next - no_step] } else { next }
  }

  claim never panics

  rings.parallel_chunks(1 << 16, (_, edit part) => {
    for edit next in part {
      // Reading a node either way saves a branch that can't be predicted.
      closing = latest[max(next, no_step) - no_step]
      next = if next >= no_step { closing } else { next }
    }
  })
}

fn leg_number(first_step: u32) -> Int { Int(first_step / leg_spacing * 2 + first_step % 2) }

fn list_first_steps(step_count: Size, start: u32) -> List<u32> {
  proved require start < step_count <= 1 << 31 and step_count % 2 == 0
  claim result.all_distinct(step => step)
  claim every step in result { step < step_count and starts_a_leg(start, step) }
  claim every step: u32 {
    if step < step_count and step % leg_spacing < 2 { result.get(leg_number(step)) == step }
  }

  claim start % leg_spacing < 2 or result.last() == start
  claim never panics

  var steps = List.filled_by(
    2 * step_count.ceil_div(leg_spacing),
    number => u32(number / 2 * leg_spacing + number % 2),
  )
  if start % leg_spacing >= 2 { steps.push(start) }
  steps
}

// A leg's steps are `trails[lane][start..end]`, and `next` is the first step of the following leg.
data Leg { lane: u32, start: u32, end: u32, next: u32 }
data Job { legs: List<Leg>, trails: List<List<u32>> }
data Walker { lane: u32, leg: u32, step: u32 }

// Follows some legs. The walkers take turns, so each one's next step loads while the others move.
fn follow(rings: [u32], start: u32, first_steps: [u32]) -> Job {
  proved require never_merge(rings) and first_steps.size <= legs_per_job
  proved require first_steps.all_distinct(step => step)
  proved require every step in first_steps { step < rings.size and starts_a_leg(start, step) }
  claim is_done(rings, start, first_steps, result)
  claim never panics
  claim terminates

  started = min(first_steps.size, lane_count)
  var walkers =
    List.filled_by(started, i => Walker { lane: u32(i), leg: u32(i), step: first_steps[i] })
  var trails = List.filled(started, List<u32>())

  // The lanes share the steps almost evenly, and a leg has 128 of them on average.
  for edit trail in trails {
    trail.reserve_exact(first_steps.size * leg_spacing / 2 / started * 9 / 8)
  }

  var legs = List.filled(first_steps.size, Leg { lane: 0, start: 0, end: 0, next: 0 })
  var race = Race {
    walkers,
    trails,
    legs,
    started,
    lanes: proof_only(
      range_list(0, rings.size).map(step => {
        first_steps[..started].find_where(first => first == step) else ahead
      })
    ),
  }

  while not race.walkers.is_empty() {
    invariant race.is_sound(rings, start, first_steps)
    decreases race.steps_left()

    spec (left, count) = (race.steps_left(), race.walkers.size)
    for turn in reverse 0..race.walkers.size {
      invariant race.steps_left() == left - (count - turn)

      race.take_turn(turn, rings, start, first_steps)
    }
  }

  Job { legs: race.legs, trails: race.trails }
}

// A job that's under way, which has started this many legs.
data Race {
  walkers: List<Walker>,
  trails: List<List<u32>>,
  legs: List<Leg>,
  started: Size,
  // For each step, the lane of the walker that's about to take it, or else `ahead` or `behind`.
  lanes: ProofOnly<List<Int>>,
}

inline fn Race.take_turn(edit self, turn: Size, rings: [u32], start: u32, first_steps: [u32]) {
  proved require @is_sound(rings, start, first_steps) and turn < @walkers.size
  claim @is_apart(rings, start, first_steps) and @is_on_track(rings, start, first_steps)
  claim turn <= @walkers.size and @steps_left() == (old self).steps_left() - 1
  claim never panics

  spec was = @walkers[turn]
  spec next = step_after(rings, was.step)
  spec so_far = @trails[was.lane][@legs[was.leg].start..]
  proof leads_on(rings, start, so_far, [was.step], first_steps[was.leg], was.step, next)
  @lanes = proof_only(@lanes.with_item_at(was.step, behind))

  edit walker = @walkers[turn]
  edit trail = @trails[walker.lane]
  trail.push(walker.step)
  walker.step = rings[walker.step ^ 1]
  prove walker.step == next and trail[@legs[was.leg].start..] == so_far + [was.step]
  if walker.step % leg_spacing < 2 or walker.step == start {
    end = u32(trail.size)
    @legs[walker.leg] = Leg { ..@legs[walker.leg], lane: walker.lane, end, next: walker.step }
    if @started == first_steps.size {
      @walkers.swap_remove(turn)
      return
    }

    @legs[@started].start = end
    (walker.leg, walker.step) = (u32(@started), first_steps[@started])
    @started += 1
  }

  @lanes = proof_only(@lanes.with_item_at(walker.step, walker.lane))
  rings.prefetch(walker.step)
}
