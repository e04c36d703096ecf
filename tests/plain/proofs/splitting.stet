// Why a center is on every path between its branches, and why each branch is at most half as large.

part of splitting

// Where a climb from `at` ends, if it stays in its piece and stops once it's before `floor`.
spec fn Pieces.climb(self, links: [Link], at: Int, floor: Int) -> Int {
  decreases at

  if at >= floor and @joins(links, at) { @climb(links, links[at].parent, floor) } else { at }
}

// How many of the first `end` positions climb to `upper`.
spec fn Pieces.gathered(self, links: [Link], upper: Int, floor: Int, end: Int) -> Int {
  decreases end
  claim result >= 0

  if end <= 0 { return 0 }
  @gathered(links, upper, floor, end - 1) + Int(@climb(links, end - 1, floor) == upper)
}

// How many nodes of its piece are at or below a position.
spec fn Pieces.weight(self, links: [Link], at: Int) -> Int {
  @gathered(links, at, at + 1, links.size)
}

proof fn nothing_is_gathered_yet(pieces: Pieces, links: [Link], upper: Int, end: Int) {
  require 0 <= end <= links.size, 0 <= upper
  decreases end
  claim pieces.gathered(links, upper, links.size, end) == Int(upper < end)

  if end > 0 { nothing_is_gathered_yet(pieces, links, upper, end - 1) }
}

proof fn climb_further(pieces: Pieces, links: [Link], at: Int, floor: Int) {
  decreases at

  spec before = pieces.climb(links, at, floor + 1)
  claim pieces.climb(links, at, floor)
    == if before == floor and pieces.joins(links, floor) {
      Int(links[floor].parent)
    } else {
      before
    }

  if at > floor and pieces.joins(links, at) {
    climb_further(pieces, links, links[at].parent, floor)
  }
}

proof fn gather_further(pieces: Pieces, links: [Link], upper: Int, floor: Int, end: Int) {
  require upper < floor
  decreases end

  spec is_parent = pieces.joins(links, floor) and links[floor].parent == upper
  claim pieces.gathered(links, upper, floor, end)
    == pieces.gathered(links, upper, floor + 1, end)
      + if is_parent { pieces.gathered(links, floor, floor + 1, end) } else { 0 }

  if end > 0 {
    gather_further(pieces, links, upper, floor, end - 1)
    climb_further(pieces, links, end - 1, floor)
  }
}

proof fn climb_reaches_top(pieces: Pieces, links: [Link], at: Int, top: Int) {
  require pieces.fits(links), 0 <= at < links.size, 0 <= top < links.size, pieces.top_of(top) == top
  decreases at
  claim (pieces.climb(links, at, top + 1) == top) == (pieces.labels[at] == pieces.labels[top])

  if at > top and pieces.joins(links, at) {
    climb_reaches_top(pieces, links, links[at].parent, top)
  }
}

proof fn top_weighs_its_piece(pieces: Pieces, links: [Link], top: Int, end: Int) {
  require pieces.fits(links),
    0 <= end <= links.size,
    0 <= top < links.size,
    pieces.top_of(top) == top
  decreases end
  claim pieces.gathered(links, top, top + 1, end) == pieces.members(pieces.labels[top], end)

  if end > 0 {
    top_weighs_its_piece(pieces, links, top, end - 1)
    climb_reaches_top(pieces, links, end - 1, top)
  }
}

proof fn climb_stays_inside(pieces: Pieces, links: [Link], at: Int, floor: Int) {
  require pieces.fits(links), 0 <= at < links.size
  decreases at

  spec end = pieces.climb(links, at, floor)
  claim 0 <= end <= at and pieces.labels[end] == pieces.labels[at]

  if at >= floor and pieces.joins(links, at) {
    climb_stays_inside(pieces, links, links[at].parent, floor)
  }
}

// More than half of its piece is at or below each center, and that's true of no later position.
spec fn Pieces.are_centers(self, links: [Link], centers: [u32]) -> Bool {
  @are_inside(centers) and every at in 0..links.size {
    center = centers[@labels[at]]
    (at != center or 2 * @weight(links, at) > @size_around(at))
      and (at <= center or 2 * @weight(links, at) <= @size_around(at))
  }
}

// There's one for each piece, and it's in that piece.
spec fn Pieces.are_inside(self, centers: [u32]) -> Bool {
  centers.size == @tops.size and every piece in 0..centers.size {
    centers[piece] < @labels.size and @labels[centers[piece]] == piece
  }
}

proof fn top_is_above(pieces: Pieces, links: [Link], at: Int) {
  require pieces.fits(links), 0 <= at < links.size
  decreases at
  claim is_above(links, pieces.top_of(at), at)

  if pieces.joins(links, at) { top_is_above(pieces, links, links[at].parent) }
}

proof fn climb_is_measured(
  pieces: Pieces,
  links: [Link],
  is_measured: [Bool],
  at: Int,
  upper: Int,
) {
  require pieces.fits(links),
    is_measured.size == links.size,
    0 <= at < links.size,
    0 <= upper < links.size
  require pieces.labels[at] == pieces.labels[upper], is_measured[at]
  require every each in 0..links.size {
    if is_measured[each] and pieces.joins(links, each) { is_measured[links[each].parent] }
  }

  decreases at
  claim if is_above(links, upper, at) { is_measured[upper] }

  if at > upper {
    climb_is_measured(pieces, links, is_measured, links[at].parent, upper)
  }
}

// The branches are the pieces, less the edges around the centers.
spec fn Pieces.is_cut(self, links: [Link], centers: [u32], branches: Pieces) -> Bool {
  @fits(links) and branches.fits(links) and @are_inside(centers) and every at in 0..links.size {
    center = centers[@labels[at]]
    branches.joins(links, at) == (@joins(links, at) and at != center and links[at].parent != center)
  }
}

proof fn branch_is_inside(
  pieces: Pieces,
  links: [Link],
  centers: [u32],
  branches: Pieces,
  at: Int,
) {
  require pieces.is_cut(links, centers, branches), 0 <= at < links.size
  decreases at

  spec top = branches.top_of(at)
  spec center = centers[pieces.labels[at]]
  claim pieces.labels[top] == pieces.labels[at]
  claim pieces.climb(links, at, top + 1) == top
  claim if top == center { at == center }
  claim if top < center { pieces.climb(links, at, center + 1) != center }

  if branches.joins(links, at) {
    branch_is_inside(pieces, links, centers, branches, links[at].parent)
  }
}

proof fn center_separates(
  pieces: Pieces,
  links: [Link],
  centers: [u32],
  branches: Pieces,
  a: Int,
  b: Int,
) {
  require pieces.is_cut(links, centers, branches), 0 <= a < links.size, 0 <= b < links.size
  require pieces.labels[a] == pieces.labels[b], branches.labels[a] != branches.labels[b]
  decreases a + b

  spec center = centers[pieces.labels[a]]
  claim walk(links, a, b) >= walk(links, a, center) + walk(links, b, center)

  (earlier, later) = (min(a, b), max(a, b))
  parent = links[later].parent
  step_up(links, later, center)
  if later != center and parent != center {
    center_separates(pieces, links, centers, branches, earlier, parent)
  }
}

proof fn branch_is_outweighed(
  pieces: Pieces,
  links: [Link],
  centers: [u32],
  branches: Pieces,
  top: Int,
  end: Int,
) {
  require pieces.is_cut(links, centers, branches), 0 <= end <= links.size
  require 0 <= top < links.size, branches.top_of(top) == top
  decreases end

  spec center = centers[pieces.labels[top]]
  spec size = branches.members(branches.labels[top], end)
  claim if top > center { size <= pieces.gathered(links, top, top + 1, end) }
  claim if top == center { size == Int(top < end) }
  claim if top < center {
    size + pieces.gathered(links, center, center + 1, end)
      <= pieces.members(pieces.labels[top], end)
  }

  if end > 0 {
    branch_is_outweighed(pieces, links, centers, branches, top, end - 1)
    branch_is_inside(pieces, links, centers, branches, end - 1)
    climb_stays_inside(pieces, links, end - 1, center + 1)
  }
}

proof fn branch_is_half(pieces: Pieces, links: [Link], centers: [u32], branches: Pieces, at: Int) {
  require pieces.is_cut(links, centers, branches),
    pieces.are_centers(links, centers),
    0 <= at < links.size
  claim branches.size_around(at) == 1 or 2 * branches.size_around(at) <= pieces.size_around(at)

  branch_is_inside(pieces, links, centers, branches, at)
  branch_is_outweighed(pieces, links, centers, branches, branches.top_of(at), links.size)
}

proof fn some_piece_is_shared(pieces: Pieces) {
  require pieces.tops.size < pieces.labels.size
  claim any at in 0..pieces.labels.size { pieces.size_around(at) > 1 }

  if pieces.labels.all_distinct(piece => piece) {
    pigeonhole_in_range(pieces.labels, piece => piece, 0, pieces.tops.size)
  }
}
