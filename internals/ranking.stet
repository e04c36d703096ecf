// Puts the items 0..n in one list, a group after another. An item's place in that list is
// its *rank*.

pub type Ranking {
  // These two are indexed by item.
  pub readonly groups: List<u32>,
  pub readonly ranks: List<u32>,
  // The item that has each rank.
  pub readonly order: List<u32>,
  // Group g has the ranks starts[g]..starts[g + 1].
  pub readonly starts: List<u32>,
}

// A counting sort. Within a group, the items keep the order that they're given in.
pub fn Ranking.new(items: [u32], take groups: List<u32>, group_count: Size) -> Ranking {
  var starts = List.filled(group_count + 1, u32(0))
  for group in groups { starts[Int(group) + 1] += 1 }
  for group in 0..group_count { starts[group + 1] += starts[group] }

  var next_ranks = copy starts
  var ranks = List.filled(groups.size, u32(0)), order = List.filled(groups.size, u32(0))
  for item in items {
    rank = next_ranks[groups[item]]
    next_ranks[groups[item]] += 1
    ranks[item] = rank
    order[rank] = item
  }

  Ranking { groups, ranks, order, starts }
}

// The ranks start..end.
pub data Span { start: Size, end: Size }

// The ranks of the group that an item is in.
pub fn Ranking.span(self, item: Size) -> Span {
  group = Size(@groups[item])
  Span { start: @starts[group], end: @starts[group + 1] }
}
