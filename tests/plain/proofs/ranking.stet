// Why the counting sort gives each group exactly the room that it needs.

part of ranking

// How many of the first `end` items are in a group.
spec fn tally(items: [u32], groups: [u32], group: Int, end: Int) -> Int {
  decreases end
  claim result >= 0

  if not 0 < end <= items.size { return 0 }
  tally(items, groups, group, end - 1) + Int(is_in(groups, items[end - 1], group))
}

spec fn is_in(groups: [u32], item: Int, group: Int) -> Bool {
  0 <= item < groups.size and groups[item] == group
}

proof fn tally_counts(items: [u32], groups: [u32], group: Int, end: Int) {
  require 0 <= end <= items.size == groups.size
  decreases end
  claim tally(items, groups, group, end) == items[..end].count(item => is_in(groups, item, group))
  claim groups[..end].count(each => each == group)
    == range_list(0, end).count(item => is_in(groups, item, group))

  if end > 0 { tally_counts(items, groups, group, end - 1) }
}

proof fn tally_is_group_size(items: [u32], groups: [u32], group: Int) {
  require is_shuffle(items), groups.size == items.size
  claim tally(items, groups, group, items.size) == groups.count(each => each == group)

  tally_counts(items, groups, group, items.size)
  count_in_any_order(items, item => is_in(groups, item, group))
}
