// Splits a connected piece of the tree at its centroid, in place.
//
// A piece is a slice of members in depth-first order. After a split, that slice is a row of smaller
// pieces, its *branches*, and each one's first weight is its size.

import ./outlines { is_subtree }

// `weight` is how many of the piece's members are at or below this one. `at` starts as its
// position, but a caller may use it for something else.
pub data Member { at: u32, weight: u32, position: ProofOnly<u32> }

pub inline fn Member.new(at: u32) -> Member { Member { at, weight: 1, position: proof_only(at) } }

// Whether these are all of the positions, with their weights in the whole tree.
pub spec fn is_whole(parents: [u32], whole: [Member]) -> Bool {
  whole.size == parents.size and every at, member in whole {
    member.at == member.position == at and is_subtree(parents, parents.size, at, at + member.weight)
  }
}

// The index of the last member that has more than half of the piece at or below it.
pub inline fn find_center(piece: [Member]) -> Size {
  half = u32(piece.size / 2)
  var center: u32 = 0
  for i, member in piece[..piece.size - half] {
    center = max(center, if member.weight > half { u32(i) } else { 0 })
  }

  center
}

// Cuts the edges around the center, which is left as a branch by itself.
pub inline fn cut_around(edit piece: [Member], center: Size) {
  (half, below) = (u32(piece.size / 2), piece[center].weight)

  // Only the center's ancestors are as heavy as it is.
  for edit member in piece[..center] {
    member.weight -= if member.weight > half { below } else { 0 }
  }

  piece[center].weight = 1
  if center + below < piece.size { piece[center..].rotate_left(below) }
}
