// Splits a connected piece of the tree at its centroid, in place.
//
// A piece is a slice of members in depth-first order. After a split, that slice is a row of smaller
// pieces, its *branches*, and each one's first weight is its size.

part proofs/pieces

import ./cell_sizes { max_branch_size }
import ./outlines {
  Outline, is_subtree, is_symmetric, leaves_by, meetings_in_order, meets_at_parent,
}

// `weight` is how many of the piece's members are at or below this one.
pub data Member { at: u32, weight: u32 }

// Whether these are all of the positions, with their weights in the whole tree.
pub spec fn is_whole(parents: [u32], whole: [Member]) -> Bool {
  whole.size == parents.size and every at, member in whole {
    member.at == at and is_subtree(parents, parents.size, at, at + member.weight)
  }
}

// The index of the last member that has more than half of the piece at or below it.
pub inline fn find_center(piece: [Member]) -> Size {
  proved require 0 < piece.size <= 1 << 30 and piece[0].weight == piece.size
  proved require every i, member in piece { i + member.weight <= piece.size }
  claim is_center(piece, result)
  claim never panics

  half = u32(piece.size / 2)
  var center: u32 = 0
  for i, member in piece[..piece.size - half] {
    center = max(center, if member.weight > half { u32(i) } else { 0 })
  }

  center
}

// Cuts the edges around the center, which is left as a branch by itself.
pub inline fn cut_around(edit piece: [Member], center: Size) {
  proved require can_cut(piece, center)
  claim is_cut(old piece, center, piece)
  claim never panics

  (half, below) = (u32(piece.size / 2), piece[center].weight)

  // Only the center's ancestors are as heavy as it is.
  for edit member in piece[..center] {
    member.weight -= if member.weight > half { below } else { 0 }
  }

  piece[center].weight = 1
  if center + below < piece.size { piece[center..].rotate_left(below) }
}

// The claims above are written in these terms.

pub spec fn holds(members: [Member], position: Int) -> Bool {
  any member in members { member.at == position }
}

pub spec fn can_cut(piece: [Member], center: Int) -> Bool {
  is_center(piece, center)
    and center + piece[center].weight <= piece.size <= 1 << 30
    and every i in 0..center {
      piece[i].weight <= piece.size / 2 or piece[i].weight >= piece[center].weight
    }
}

// The members are in order, all but the first hang from others, and the weights are right.
pub spec fn is_piece(tree: Outline, piece: [Member]) -> Bool {
  opaque
  piece.size > 0
    and piece[0].weight == piece.size
    and (every i, member in piece { tree.has(member.at) and i < i + member.weight <= piece.size })
    and (every i in 1..piece.size { holds(piece, tree.parent(piece[i].at)) })
    and every i, upper in piece {
      every j, lower in piece {
        (upper.at < lower.at) == (i < j)
          and tree.is_above(upper.at, lower.at) == (i <= j < i + upper.weight)
      }
    }
}

pub spec fn is_center(piece: [Member], center: Int) -> Bool {
  0 <= center < piece.size
    and piece[center].weight > piece.size / 2
    and every i in center + 1..piece.size { piece[i].weight <= piece.size / 2 }
}

// The position that's next to a center, in the branch that starts at `top`.
pub spec fn neighbor(tree: Outline, center: u32, top: u32) -> Int {
  if top > center { top } else { tree.parent(center) }
}

// A branch is the center by itself, or else a piece that's joined to it by an edge.
pub spec fn is_branch(tree: Outline, center: u32, branch: [Member]) -> Bool {
  branch.size > 0
    and is_piece(tree, branch)
    and if holds(branch, center) {
      branch.size == 1
    } else {
      top = branch[0].at
      (top < center or tree.parent(top) == center)
        and holds(branch, neighbor(tree, center, top))
        and all_pass(tree, branch, neighbor(tree, center, top), center)
    }
}

pub spec fn all_pass(tree: Outline, members: [Member], via: Int, to: Int) -> Bool {
  every member in members { tree.passes(member.at, via, to) }
}

// Whether no member is in both, and every path from one to the other passes the center.
pub spec fn are_parted(tree: Outline, center: u32, a: [Member], b: [Member]) -> Bool {
  opaque
  every x in a {
    every y in b { x.at != y.at and tree.passes(x.at, center, y.at) }
  }
}

// Whether these are some of a center's branches, and none with several members has more than
// `most`.
pub spec fn is_row(tree: Outline, center: u32, row: [Member], most: Int) -> Bool {
  opaque

  decreases row.size

  if row.is_empty() { return true }
  size = row[0].weight
  1 <= size <= min(row.size, max(most, 1))
    and is_branch(tree, center, row[..size])
    and are_parted(tree, center, row[..size], row[size..])
    and is_row(tree, center, row[size..], most)
}
