// Puts the items 0..n in one list, a group after another. An item's place in that list is
// its *rank*.

part proofs/ranking

import ./shuffles { are_inverses, count_in_any_order, has_every_index, is_shuffle }

pub type Ranking {
  // These two are indexed by item.
  pub readonly groups: List<u32>,
  pub readonly ranks: List<u32>,
  // The item that has each rank.
  pub readonly order: List<u32>,
  // Group g has the ranks starts[g]..starts[g + 1].
  pub readonly starts: List<u32>,
}
  claim are_inverses(@ranks, @order) and @groups.size == @ranks.size
  claim @starts.size > 0 and every g in 0..@starts.size {
    @starts[g] <= @order.size and every earlier in 0..g { @starts[earlier] <= @starts[g] }
  }
  claim every item, group in @groups {
    group + 1 < @starts.size and @starts[group] <= @ranks[item] < @starts[group + 1]
  }

// A counting sort. Within a group, the items keep the order that they're given in.
pub fn Ranking.new(items: [u32], take groups: List<u32>, group_count: Size) -> Ranking {
  proved require is_shuffle(items) and groups.size == items.size
  proved require every group in groups { group < group_count }
  claim result.groups == groups
  claim every j in 0..items.size {
    every i in 0..j {
      if groups[items[i]] == groups[items[j]] { result.ranks[items[i]] < result.ranks[items[j]] }
    }
  }

  starts = find_starts(groups, group_count)
  prove every g in 0..group_count {
    starts[g + 1] == starts[g] + tally(items, groups, g, items.size)
  } by {
    tally_is_group_size(items, groups, g)
  }

  var next_ranks = copy starts
  var ranks = List.filled(groups.size, u32(0)), order = List.filled(groups.size, u32(0))
  for done, item in items {
    invariant every g in 0..group_count {
      next_ranks[g] == starts[g] + tally(items, groups, g, done)
    }

    invariant every j in 0..done {
      group = groups[items[j]]
      starts[group] <= ranks[items[j]] < next_ranks[group] and order[ranks[items[j]]] == items[j]
    }

    prove every g in 0..group_count {
      tally(items, groups, g, done + 1) <= tally(items, groups, g, items.size)
    }

    rank = next_ranks[groups[item]]
    next_ranks[groups[item]] += 1
    ranks[item] = rank
    order[rank] = item
  }

  proof has_every_index(items)
  prove every item in 0..items.size { ranks[item] < items.size and order[ranks[item]] == item }
  proof has_every_index(ranks)
  Ranking { groups, ranks, order, starts }
}

// Where each group starts, and then where the last one ends.
fn find_starts(groups: [u32], group_count: Size) -> List<u32> {
  proved require every group in groups { group < group_count }
  claim result.size == group_count + 1
  claim every g in 0..=group_count { result[g] == groups.count(group => group < g) }
  claim every g in 0..group_count {
    result[g + 1] == result[g] + groups.count(group => group == g)
  }

  claim every g in 0..=group_count {
    result[g] <= groups.size and every earlier in 0..g { result[earlier] <= result[g] }
  }

  var starts = List.filled(group_count + 1, u32(0))
  for group in groups {
    invariant starts[0] == 0

    starts[Int(group) + 1] += 1
  }

  for group in 0..group_count {
    invariant every g in group..group_count { starts[g + 1] == groups.count(each => each == g) }

    starts[group + 1] += starts[group]
  }

  starts
}

// The ranks start..end.
pub data Span { start: Size, end: Size }

pub spec fn Span.has(self, rank: Int) -> Bool { @start <= rank < @end }

// The ranks of the group that an item is in.
pub fn Ranking.span(self, item: Size) -> Span {
  claim result.start < result.end <= @order.size
  claim every other in 0..@order.size {
    result.has(@ranks[other]) == (@groups[other] == @groups[item])
  }

  group = Size(@groups[item])
  Span { start: @starts[group], end: @starts[group + 1] }
}
