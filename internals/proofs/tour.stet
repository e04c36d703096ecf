// Why the rings lead around every edge of a tree, and of nothing else.

part of tour

// Whether this is the last step before `end` that leaves a node, or else the mark for that node.
spec fn is_latest(edges: [Edge], node: Int, end: Int, latest: Int) -> Bool {
  if latest >= no_step {
    latest == no_step + node and every step in 0..end { origin(edges, step) != node }
  } else {
    latest < end
      and origin(edges, latest) == node
      and every step in latest + 1..end { origin(edges, step) != node }
  }
}

// A ring goes down through the steps that leave a node, and then back to the highest.
spec fn are_rings(edges: [Edge], rings: [u32]) -> Bool {
  rings.size == 2 * edges.size and every step, next in rings { is_next(edges, step, next) }
}

spec fn is_next(edges: [Edge], step: Int, next: Int) -> Bool {
  next < 2 * edges.size
    and origin(edges, next) == origin(edges, step)
    and every other in 0..2 * edges.size {
      if origin(edges, other) == origin(edges, step) {
        if next < step { not next < other < step } else { step <= other <= next }
      }
    }
}

spec fn step_after(rings: [u32], step: Int) -> Int { rings.get(back(step)) else 0 }

// Whether no two steps are followed by the same one.
spec fn never_merge(rings: [u32]) -> Bool {
  rings.size % 2 == 0 and rings.size <= 1 << 31 and every a in 0..rings.size {
    step_after(rings, a) < rings.size
      and every b in 0..rings.size { a == b or step_after(rings, a) != step_after(rings, b) }
  }
}

proof fn rings_never_merge(edges: [Edge], rings: [u32]) {
  require are_rings(edges, rings), edges.size <= 1 << 30
  claim never_merge(rings)
}

spec fn starts_a_leg(start: Int, step: Int) -> Bool { step % leg_spacing < 2 or step == start }

// Whether the rings lead along these steps from `first` to `next`, without passing `start`.
spec fn leads(rings: [u32], start: Int, steps: [u32], first: Int, next: Int) -> Bool {
  opaque
  (if steps.is_empty() {
    next == first
  } else {
    steps[0] == first and next == step_after(rings, steps[steps.size - 1])
  })
    and every i, step in steps {
      step < rings.size and (i == 0 or (step != start and step == step_after(rings, steps[i - 1])))
    }
}

proof fn leads_on(
  rings: [u32],
  start: Int,
  a: [u32],
  b: [u32],
  first: Int,
  middle: Int,
  next: Int,
) {
  require leads(rings, start, a, first, middle), leads(rings, start, b, middle, next)
  require a.is_empty() or middle != start
  claim leads(rings, start, a + b, first, next)
}

proof fn never_repeats(rings: [u32], start: Int, steps: [u32], next: Int) {
  require never_merge(rings), leads(rings, start, steps, start, next)
  claim steps.all_distinct(step => step) and steps.size <= rings.size
  claim if steps.size == rings.size {
    every step in 0..rings.size { takes(steps, step) }
  }

  pigeonhole_in_range(steps, step => step, 0, rings.size)
}

spec fn is_followed(rings: [u32], start: Int, trails: [List<u32>], first: Int, leg: Leg) -> Bool {
  leg.lane < trails.size
    and leg.start < leg.end <= trails[leg.lane].size
    and leg.next < rings.size
    and starts_a_leg(start, leg.next)
    and leads(rings, start, trails[leg.lane][leg.start..leg.end], first, leg.next)
}

spec fn is_done(rings: [u32], start: Int, first_steps: [u32], job: Job) -> Bool {
  job.legs.size == first_steps.size
    and every i, leg in job.legs { is_followed(rings, start, job.trails, first_steps[i], leg) }
}

const ahead = -1
const behind = -2

spec fn Race.steps_left(self) -> Int { @lanes.count(lane => lane != behind) }

spec fn Race.is_sound(self, rings: [u32], start: Int, first_steps: [u32]) -> Bool {
  never_merge(rings)
    and first_steps.size <= legs_per_job
    and first_steps.all_distinct(step => step)
    and @is_apart(rings, start, first_steps)
    and @is_on_track(rings, start, first_steps)
}

// No step is taken twice, since it either starts a leg or is only reached from the one before.
spec fn Race.is_apart(self, rings: [u32], start: Int, first_steps: [u32]) -> Bool {
  @lanes.size == rings.size
    and (every trail in @trails { trail.size + @steps_left() <= rings.size })
    and @walkers.all_distinct(walker => walker.lane)
    and @walkers.all_distinct(walker => walker.leg)
    and (every walker in @walkers {
      walker.step < rings.size and @lanes[walker.step] == walker.lane
    })
    and (every i, step in first_steps {
      step < rings.size and starts_a_leg(start, step) and (i < @started or @lanes[step] == ahead)
    })
    and every step in 0..rings.size {
      next = step_after(rings, step)
      next < rings.size
        and (starts_a_leg(start, next) or @lanes[next] == ahead or @lanes[step] == behind)
    }
}

// Each leg that has been started is either finished, or at the end of a walker's trail.
spec fn Race.is_on_track(self, rings: [u32], start: Int, first_steps: [u32]) -> Bool {
  @started <= @legs.size == first_steps.size
    and (@started == first_steps.size or @walkers.size > 0)
    and (every walker in @walkers {
      walker.lane < @trails.size
        and walker.leg < @started
        and is_walking(
          rings,
          start,
          @trails[walker.lane],
          @legs[walker.leg].start,
          first_steps[walker.leg],
          walker.step,
        )
    })
    and every i in 0..@started {
      is_followed(rings, start, @trails, first_steps[i], @legs[i])
        or any walker in @walkers { walker.leg == i }
    }
}

spec fn is_walking(
  rings: [u32],
  start: Int,
  trail: [u32],
  from: u32,
  first: Int,
  next: Int,
) -> Bool {
  from <= trail.size
    and (from == trail.size or next != start)
    and leads(rings, start, trail[from..], first, next)
}

// Whether the steps make whole circuits of a tree's rings.
spec fn is_circuit(node_count: Int, edges: [Edge], rings: [u32], steps: [u32]) -> Bool {
  is_tree(node_count, edges)
    and are_rings(edges, rings)
    and every step, next in rings { takes(steps, back(step)) == takes(steps, next) }
}

// Whether the steps cross an edge in both directions, or in neither.
spec fn is_even(steps: [u32], step: Int) -> Bool { takes(steps, step) == takes(steps, back(step)) }

// A circuit goes on round a ring for as long as each step that it takes comes back.
proof fn goes_round(
  node_count: Int,
  edges: [Edge],
  rings: [u32],
  steps: [u32],
  from: Int,
  to: Int,
) {
  require is_circuit(node_count, edges, rings, steps), 0 <= from < rings.size, 0 <= to < rings.size
  require origin(edges, from) == origin(edges, to)
  require every step in 0..rings.size {
    step == to or origin(edges, step) != origin(edges, to) or is_even(steps, step)
  }

  decreases if from >= to { from - to } else { from - to + rings.size }
  claim takes(steps, from) == takes(steps, to)

  if from != to { goes_round(node_count, edges, rings, steps, rings[from], to) }
}

// A circuit that goes down an edge comes back up, since it does so for each edge below.
proof fn comes_back(node_count: Int, edges: [Edge], rings: [u32], steps: [u32], down: Int) {
  require is_circuit(node_count, edges, rings, steps),
    0 <= down < rings.size,
    goes_down(edges, down)
  decreases (1 << 56) - rank(edges, target(edges, down))
  claim is_even(steps, down)

  up = back(down)
  prove every step in 0..rings.size {
    if step != up and origin(edges, step) == origin(edges, up) { is_even(steps, step) }
  } by {
    goes_one_way(node_count, edges, step)
    comes_back(node_count, edges, rings, steps, step)
  }

  goes_round(node_count, edges, rings, steps, rings[up], up)
}

proof fn misses_nothing(node_count: Int, edges: [Edge], rings: [u32], steps: [u32], step: Int) {
  require is_circuit(node_count, edges, rings, steps), 0 <= step < rings.size
  require steps.size > 0, steps[0] < rings.size, origin(edges, steps[0]) == 0
  decreases rank(edges, origin(edges, step))
  claim takes(steps, step)

  prove every other in 0..rings.size { is_even(steps, other) } by {
    goes_one_way(node_count, edges, other)
    down = if goes_down(edges, other) { other } else { back(other) }
    comes_back(node_count, edges, rings, steps, down)
  }

  if origin(edges, step) == 0 {
    goes_round(node_count, edges, rings, steps, steps[0], step)
  } else {
    way_in = way_down(edges, origin(edges, step))
    way_down_enters(edges, origin(edges, step))
    misses_nothing(node_count, edges, rings, steps, way_in)
    goes_round(node_count, edges, rings, steps, back(way_in), step)
  }
}

proof fn a_tree_is_toured(node_count: Int, edges: [Edge], rings: [u32], start: Int, steps: [u32]) {
  require is_tree(node_count, edges), are_rings(edges, rings), origin(edges, start) == 0
  require steps.size > 0, leads(rings, start, steps, start, start)
  claim steps.size >= rings.size

  rings_never_merge(edges, rings)
  prove every step, next in rings { takes(steps, back(step)) == takes(steps, next) } by {
    is_closed(rings, start, steps, back(step))
  }

  prove every step in 0..rings.size { takes(steps, step) } by {
    misses_nothing(node_count, edges, rings, steps, step)
  }

  pigeonhole(range_list(0, rings.size), step => step, steps.map(step => Int(step)))
}

proof fn is_closed(rings: [u32], start: Int, steps: [u32], step: Int) {
  require never_merge(rings), steps.size > 0, leads(rings, start, steps, start, start)
  require 0 <= step < rings.size
  claim takes(steps, step) == takes(steps, step_after(rings, step))
}

proof fn a_tour_connects(edges: [Edge], steps: [u32], i: Int) {
  require is_tour(edges, steps), 0 <= i < steps.size <= 1 << 31
  decreases i
  claim reaches(edges, origin(edges, steps[i]), i) and is_connected(edges, origin(edges, steps[i]))

  if i > 0 { a_tour_connects(edges, steps, i - 1) }
}

spec fn has_an_edge(edges: [Edge], node: Int) -> Bool {
  any step in 0..2 * edges.size { origin(edges, step) == node }
}

proof fn nothing_is_loose(node_count: Int, edges: [Edge], node: Int) {
  require is_tree(node_count, edges), 0 < node < node_count
  decreases rank(edges, node)
  claim has_an_edge(edges, node) and has_an_edge(edges, 0)

  way_down_enters(edges, node)
  above = origin(edges, way_down(edges, node))
  if above != 0 { nothing_is_loose(node_count, edges, above) }
}

proof fn only_a_tree_is_toured(
  node_count: Int,
  edges: [Edge],
  rings: [u32],
  start: Int,
  steps: [u32],
) {
  require are_valid(node_count, edges), edges.size == node_count - 1, are_rings(edges, rings)
  require every node in 0..node_count { has_an_edge(edges, node) }
  require origin(edges, start) == 0,
    steps.size == rings.size,
    leads(rings, start, steps, start, start)
  claim is_tour(edges, steps) and is_tree(node_count, edges)

  rings_never_merge(edges, rings)
  never_repeats(rings, start, steps, start)

  prove every i, step in steps { is_connected(edges, origin(edges, step)) } by {
    a_tour_connects(edges, steps, i)
  }

  prove every step in 0..rings.size { is_connected(edges, origin(edges, step)) }
}
