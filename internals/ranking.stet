// Puts the positions in one list, a group after another, with each group's nearest first. A
// position's place in that list is its *rank*, so "near the center" becomes a range of ranks.

pub type Ranking {
  // These two are indexed by position.
  pub readonly groups: List<u32>,
  pub readonly ranks: List<u32>,
  // The position that has each rank.
  pub readonly order: List<u32>,
  // Group g has the ranks starts[g]..starts[g + 1].
  pub readonly starts: List<u32>,
}

// A counting sort. Within a group, positions keep the order that they have in nearest_first.
pub fn Ranking.new(groups: [u32], group_count: Size, nearest_first: [u32]) -> Ranking {
  var starts = List.filled(group_count + 1, u32(0))
  for group in groups { starts[Int(group) + 1] += 1 }
  for group in 0..group_count { starts[group + 1] += starts[group] }

  var next_ranks = copy starts
  var ranks = List.filled(groups.size, u32(0)), order = List.filled(groups.size, u32(0))
  for at in nearest_first {
    rank = next_ranks[groups[at]]
    next_ranks[groups[at]] += 1
    ranks[at] = rank
    order[rank] = at
  }

  Ranking { groups, ranks, order, starts }
}

pub fn Ranking.group_count(self) -> Size { @starts.size - 1 }
