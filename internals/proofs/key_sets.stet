// What's true of the sets partway through a change.

part of key_sets

// Whether a tree is in good shape, and has been told of its new keys above a height.
spec fn is_tree<K: Packed>(
  head: Head<K>,
  nodes: Nodes,
  height: Int,
  held: [Int],
  keys: [Int],
) -> Bool {
  is_linked(nodes, K.top())
    and has_root(nodes, head.root, head.height, K.top())
    and is_balanced(nodes, K.top())
    and counts(nodes, height, held, keys)
}

spec fn is_set<K: Packed>(head: Head<K>, nodes: Nodes, held: [Int], keys: [Int]) -> Bool {
  opaque
  keys.size <= 1 << 30
    and head.count == below(keys, K.top())
    and head.bounds(held)
    and is_tree(head, nodes, 0, held, keys)
}

spec fn has_change<K: Packed>(changes: [Change<K>], set: Int) -> Bool {
  any change in changes { change.set == set }
}

// Whether the keys only differ by one that has been added, for a change of 1, or else removed.
spec fn is_step(held: [Int], keys: [Int], top: Int, key: Int, change: Int) -> Bool {
  differ(held, keys, top, key, change)
    and held.has(key) == (change != 1)
    and (change != 1 or keys.has(key))
    and (every each in keys { each == key or each == top or held.has(each) })
    and every each in held { each == key or each == top or keys.has(each) }
}

spec fn is_pending(
  nodes: Nodes,
  leaf: u32,
  held: [Int],
  keys: [Int],
  top: Int,
  key: Int,
  change: Int,
) -> Bool {
  opaque
  leads_to(nodes, leaf, 0, key) and is_step(held, keys, top, key, change)
}

// Whether just these changes have yet to reach their leaves.
spec fn KeySets.awaits(self, changes: [Change<K>], change: Int) -> Bool {
  opaque
  trees = @pool.trees
  @pool.is_sound()
    and @heads.size == trees.size == @keys.size == @held.size
    and changes.all_distinct(each => each.set)
    and (every set in 0..@heads.size {
      is_set(@heads[set], trees[set], @held[set].values, @keys[set].values)
        and (has_change(changes, set) or @held[set] == @keys[set])
    })
    and every each in changes {
      set = each.set
      set < @heads.size
        and is_pending(
          trees[set],
          each.leaf,
          @held[set].values,
          @keys[set].values,
          K.top(),
          each.key.value(),
          change,
        )
    }
}

pub proof fn can_change<K: Packed>(sets: KeySets<K>, change: Int) {
  require sets.is_settled()
  claim sets.is_changing(change) and every set: u32 { not sets.is_due(set) }
}

proof fn has_set<K: Packed>(sets: KeySets<K>, changes: [Change<K>], change: Int, set: u32) {
  require sets.awaits(changes, change), set < sets.keys.size, not has_change(changes, set)

  spec keys = sets.keys[set].values
  claim sets.pool.is_sound()
    and set < sets.heads.size == sets.pool.trees.size
    and keys.size <= 1 << 30
    and sets.heads[set].count == below(keys, K.top())
    and sets.heads[set].bounds(keys)
    and is_tree(sets.heads[set], sets.pool.trees[set], 0, keys, keys)
}

spec fn KeySets.has_only_changed(self, set: u32, before: KeySets<K>) -> Bool {
  @pool.has_only_changed(set, before.pool)
    and @heads.size == before.heads.size == @pool.trees.size
    and @keys.size == before.keys.size == @held.size == before.held.size == @heads.size
    and is_set(@heads[set], @pool.trees[set], @held[set].values, @keys[set].values)
    and every other in 0..@heads.size {
      other == set
        or (identical(@heads[other], before.heads[other])
          and @keys[other] == before.keys[other]
          and @held[other] == before.held[other])
    }
}

proof fn a_change_begins<K: Packed>(
  before: KeySets<K>,
  after: KeySets<K>,
  next: Change<K>,
  change: Int,
) {
  spec set = next.set

  require before.is_changing(change), not before.is_due(set), after.has_only_changed(set, before)
  require identical(after.changes, before.changes + [next])
  require is_pending(
    after.pool.trees[set],
    next.leaf,
    after.held[set].values,
    after.keys[set].values,
    K.top(),
    next.key.value(),
    change,
  )

  claim every other: u32 {
    after.is_due(other) == (other == set or before.is_due(other))
  }

  claim after.is_changing(change)
}

proof fn starts_empty<K: Packed>(head: Head<K>, keys: [Int]) {
  require head.first.value() == K.top(), head.count == 0, head.height == 0
  require keys.size <= 1 << 30, every key in keys { key == K.top() }
  claim is_set(head, b_trees.empty(head.root, K.top()), keys, keys)
}

proof fn a_fork_is_bumped<K: Packed>(
  head: Head<K>,
  nodes: Nodes,
  number: u32,
  height: Int,
  held: [Int],
  keys: [Int],
  key: Int,
  change: Int,
) {
  require is_tree(head, nodes, height, held, keys), height > 0, leads_to(nodes, number, height, key)
  require differ(held, keys, K.top(), key, change)

  spec fork = node_at(nodes, number, height)
  spec next = fork.bumped(fork.rank(key) - 1, change)
  claim is_tree(head, nodes.with_entry(id_of(number, height), next), height - 1, held, keys)

  b_trees.a_fork_follows(fork, held, keys, K.top(), key, change)
  prove fork.is_linked(nodes) and next.is_linked(nodes)
  b_trees.one_node_is_enough(nodes, number, next, held, keys, K.top(), key, change)
}

proof fn a_leaf_changes<K: Packed>(
  head: Head<K>,
  nodes: Nodes,
  number: u32,
  held: [Int],
  keys: [Int],
  key: Int,
  change: Int,
) {
  require is_set(head, nodes, held, keys),
    is_pending(nodes, number, held, keys, K.top(), key, change)
  require change == 1 or change == -1

  spec leaf = node_at(nodes, number, 0)
  spec next = if change == 1 { leaf.with_key(key) } else { leaf.without_key(key) }
  spec after = nodes.with_entry(id_of(number, 0), next)
  claim leaf.height == 0
    and leaf.is_in_order()
    and leaf.items.size < width
    and leaf.has_key(key) == (change != 1)
  claim next.is_in_order() and next.counts(keys) and next.items.size == leaf.items.size + change
  claim balancing.is_due(after, keys, K.top(), 0, key)
    and has_root(after, head.root, head.height, K.top())
  claim if next.items.size < width
      and (change == 1 or head.height == 0 or next.items.size >= width / 4) {
    is_balanced(after, K.top())
  }

  prove is_tree(head, nodes, 0, held, keys) and leads_to(nodes, number, 0, key)
  b_trees.a_leaf_has_its_keys(leaf, held, key)
  if change == 1 {
    b_trees.a_leaf_gains(leaf, held, keys, K.top(), key)
  } else {
    b_trees.a_leaf_loses(leaf, held, keys, K.top(), key)
  }

  b_trees.one_node_is_enough(nodes, number, next, held, keys, K.top(), key, change)
  b_trees.the_root_is_alone(nodes, head.root, head.height, K.top())
}

proof fn the_next_is_first<K: Packed>(
  head: Head<K>,
  nodes: Nodes,
  number: u32,
  held: [Int],
  keys: [Int],
) {
  spec key = head.first.value()

  require is_set(head, nodes, held, keys), is_pending(nodes, number, held, keys, K.top(), key, -1)

  spec leaf = node_at(nodes, number, 0).without_key(key)
  spec next = leaf.items.first()?.low else K.top()
  claim (next == K.top() or keys.has(next)) and every each in keys { next <= each }

  a_leaf_changes(head, nodes, number, held, keys, key, -1)
  b_trees.below_keeps_order(keys, leaf.low, next)
}
