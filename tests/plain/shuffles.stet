// What the claims say about lists that hold each of their own indexes once.

pub spec fn is_shuffle(items: [u32]) -> Bool {
  every i in 0..items.size {
    items[i] < items.size and every j in 0..i { items[j] != items[i] }
  }
}

// Whether each list undoes the other, so that both are shuffles.
pub spec fn are_inverses(there: [u32], back: [u32]) -> Bool {
  there.size == back.size
    and (every i in 0..there.size { there[i] < back.size and back[there[i]] == i })
    and (every i in 0..back.size { back[i] < there.size and there[back[i]] == i })
}

pub proof fn has_every_index(items: [u32]) {
  require is_shuffle(items)
  claim every index in 0..items.size {
    any item in items { item == index }
  }

  pigeonhole_in_range(items, item => item, 0, items.size)
}

// A count doesn't depend on the order.
pub proof fn count_in_any_order(items: [u32], passes: fn(Int) -> Bool) {
  require is_shuffle(items)
  claim items.count(item => passes(item)) == range_list(0, items.size).count(passes)

  has_every_index(items)
  count_some(items, items.size, passes)
}

pub proof fn count_through(items: [u32], passes: fn(Int) -> Bool) {
  require is_shuffle(items)

  spec indexes = range_list(0, items.size)
  claim indexes.count(i => 0 <= i < items.size and passes(items[i])) == indexes.count(passes)

  count_in_any_order(items, passes)
}

spec fn is_among(items: [u32], end: Int, index: Int) -> Bool {
  any i in 0..min(end, items.size) { items[i] == index }
}

proof fn count_some(items: [u32], end: Int, passes: fn(Int) -> Bool) {
  require is_shuffle(items), 0 <= end <= items.size
  decreases end
  claim items[..end].count(item => passes(item))
    == range_list(0, items.size).count(index => is_among(items, end, index) and passes(index))

  if end > 0 {
    count_some(items, end - 1, passes)
    count_differs_at(
      range_list(0, items.size),
      items[end - 1],
      index => is_among(items, end, index) and passes(index),
      index => is_among(items, end - 1, index) and passes(index),
    )
  }
}
