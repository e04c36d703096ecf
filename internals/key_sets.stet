// Many sets of keys, each of which finds its first key from any point, and counts those up to one.
//
// Each set is a B-tree. Several are changed together, in two stages, so that all of their leaves
// start loading before any is needed.

part proofs/key_sets

import ./b_trees {
  Node, Nodes, Slots, below, counts, differ, has_node, has_root, id_of, is_balanced, is_linked,
  is_nearly_balanced, leads_to, node_at, width,
}
import ./balancing
import ./keys { Packed, lowest }
import ./pools { Entry, Pool }

pub data Head<K: Packed> {
  first: K,
  // No key that was ever in the set is greater than this.
  ceiling: K,
  count: i32,
  // An index into the forks, or into the leaves if the height is 0.
  root: u32,
  height: u8,
}

// A key that's being added to a set or removed from it, and the leaf where that happens.
data Change<K: Packed> { key: K, set: u32, leaf: u32 }

pub type KeySets<K: Packed> {
  heads: List<Head<K>>,
  pool: Pool<K>,
  changes: List<Change<K>> = [],
  // To the proofs, a set is a list of *slots*, each of which has one of its keys or the absent one.
  pub readonly keys: ProofOnly<List<Slots>>,
  // The same, without the changes that have yet to reach their leaves.
  held: ProofOnly<List<Slots>>,
}

// Whether all is well, apart from some unfinished changes that each add this many keys.
pub spec fn KeySets.is_changing(self, change: Int) -> Bool { @awaits(@changes, change) }

pub spec fn KeySets.is_settled(self) -> Bool { @changes.is_empty() and @awaits([], 0) }

pub spec fn KeySets.is_due(self, set: u32) -> Bool { has_change(@changes, set) }

pub spec fn KeySets.slot(self, set: Int, slot: Int) -> Int? { @keys.get(set)?.values.get(slot) }

// Whether `first` is the least key, or else absent, and no key is over the ceiling.
pub spec fn Head.bounds(self, keys: [Int]) -> Bool {
  (@first.value() == K.top() or keys.has(@first.value())) and every key in keys {
    0 <= key <= K.top() and @first.value() <= key and (key == K.top() or key <= @ceiling.value())
  }
}

// Whether `first` is the least key that's at least `low`, or else absent.
pub spec fn is_first_from(keys: [Int], low: Int, top: Int, first: Int) -> Bool {
  (first == top or (low <= first < top and keys.has(first)))
    and every key in keys { key < low or first <= key }
}

pub fn KeySets.new(count: Size, slot_count: ProofOnly<Size>) -> KeySets<K> {
  proved require count <= 1 << 31 and slot_count <= 1 << 30
  claim result.is_settled() and result.keys.size == count
  claim every keys in result.keys {
    keys.values.size == slot_count and every key in keys.values { key == K.top() }
  }

  claim never panics

  (first, ceiling) = (K.absent(), lowest<K>())
  spec empty = Slots { values: range_list(0, slot_count).map(_ => K.top()) }
  keys: ProofOnly<List<Slots>> = proof_only(range_list(0, count).map(_ => empty))
  sets = KeySets {
    heads: List.filled_by(count, i => Head { first, ceiling, count: 0, root: u32(i), height: 0 }),
    pool: Pool<K>.new(count),
    keys,
    held: keys,
  }

  prove every set, head in sets.heads {
    is_set(head, sets.pool.trees[set], empty.values, empty.values)
  } by {
    starts_empty(head, empty.values)
  }

  sets
}

pub inline fn KeySets.head(self, set: u32) -> read Head<K> {
  proved require @is_settled() and set < @keys.size
  claim result.bounds(@keys[set].values) and result.count == below(@keys[set].values, K.top())
  claim never panics

  @heads[set]
}

// How many of a set's keys are at most `limit`, which has to come before the absent key.
pub inline fn KeySets.count_through(self, set: u32, limit: K) -> Int {
  proved require @is_settled() and set < @keys.size and 0 <= limit.value() < K.top()
  claim result == below(@keys[set].values, limit.value() + 1)
  claim never panics

  proof has_set(self, [], 0, set)
  spec (nodes, keys) = (@pool.trees[set], @keys[set].values)
  head = @heads[set]
  var node = head.root, count = 0
  for done in 0..head.height {
    invariant leads_to(nodes, node, head.height - done, limit.value())
    invariant count == below(keys, node_at(nodes, node, head.height - done).low)

    height: ProofOnly<Int> = proof_only(head.height - done)
    proof b_trees.goes_down(nodes, keys, keys, K.top(), node, height, limit.value())
    i = @pool.way_to(proof_only(set), node, height, limit)
    proof b_trees.counts_add_up(node_at(nodes, node, height), keys, i)
    count += @pool.count_before(proof_only(set), node, height, i)
    node = @pool.child(proof_only(set), node, height, i)
  }

  spec leaf = node_at(nodes, node, 0)
  proof b_trees.a_leaf_has_its_keys(leaf, keys, limit.value())
  count + @pool.rank_in_leaf(proof_only(set), node, limit)
}

// A set's first key that's at least `low`, or else the absent key.
pub inline fn KeySets.first_from(self, set: u32, low: K) -> K {
  spec keys = @keys[set].values
  proved require @is_settled() and set < @keys.size and low.value() <= K.top()
  claim result.value() >= 0 and is_first_from(keys, low.value(), K.top(), result.value())
  claim KeySets.leaf_for.calls.size <= 2
  claim never panics
  claim terminates

  proof has_set(self, [], 0, set)
  head = @heads[set]
  if low <= head.first { return head.first }

  // Only a root is ever empty, so the key is in the leaf that covers `low`, or else in the next.
  var start = low
  while start <= head.ceiling and start != K.absent() {
    invariant low <= start and start.value() <= K.top()
    invariant every key in keys { not low.value() <= key < start.value() }
    invariant KeySets.leaf_for.calls.size == 0
      or (KeySets.leaf_for.calls.size == 1 and b_trees.ends_a_leaf(@pool.trees[set], start.value()))
    decreases K.top() - start.value()

    (leaf, end) = @leaf_for(set, start)
    proof b_trees.a_leaf_lists_its_keys(@pool.node(set, leaf, 0), keys)
    proof b_trees.the_next_leaf_has_a_key(@pool.trees[set], K.top(), leaf, start.value())
    first = @pool.first_in_leaf(proof_only(set), leaf, start)
    if first != K.absent() { return first }
    start = end
  }

  K.absent()
}

// The leaf that covers a key, and where the next leaf's keys start.
inline fn KeySets.leaf_for(self, set: u32, key: K) -> (u32, K) {
  spec nodes = @pool.trees[set]
  spec keys = @keys[set].values
  proved require @is_settled() and set < @keys.size and 0 <= key.value() < K.top()
  claim set < @pool.trees.size
    and leads_to(nodes, result.0, 0, key.value())
    and result.1.value() == node_at(nodes, result.0, 0).high
  claim never panics

  head = @heads[set]
  var node = head.root, end = K.absent()
  for done in 0..head.height {
    invariant leads_to(nodes, node, head.height - done, key.value())
    invariant end.value() == node_at(nodes, node, head.height - done).high

    height: ProofOnly<Int> = proof_only(head.height - done)
    proof b_trees.goes_down(nodes, keys, keys, K.top(), node, height, key.value())
    prove node_at(nodes, node, height).is_linked(nodes) and end.value() <= K.top()
    i = @pool.way_to(proof_only(set), node, height, key)
    end = min(end, @pool.bound_after(proof_only(set), node, height, i))
    node = @pool.child(proof_only(set), node, height, i)
  }

  (node, end)
}

// Starts to add a key to a set, for a change of 1, or to remove one, for -1. This changes the
// counts on the way to its leaf, and has that start loading.
pub inline fn KeySets.begin_change(edit self, set: u32, slot: ProofOnly<u32>, key: K, change: i32) {
  spec before = (old @keys)[set].values
  spec after = before.with_item_at(slot, if change == 1 { key.value() } else { K.top() })
  proved require @is_changing(change) and set < @keys.size and not @is_due(set)
  proved require slot < before.size and 0 <= key.value() < K.top()
  proved require if change == 1 {
    before[slot] == K.top() and not before.has(key.value())
  } else {
    change == -1 and before[slot] == key.value()
  }

  claim @is_changing(change)
    and identical(@keys, (old @keys).with_item_at(set, Slots { values: after }))
  claim every other: u32 { other == set or @is_due(other) == (old self).is_due(other) }
  claim never panics

  edit head = @heads[set]
  head.count += change
  leaf = descend(
    edit @pool,
    proof_only(set),
    head,
    key,
    change,
    proof_only(Slots { values: before }),
    proof_only(Slots { values: after }),
  )
  @pool.prefetch(leaf)
  @changes.push(Change { key, set, leaf })
  @keys = proof_only(@keys.with_item_at(set, Slots { values: after }))
  proof a_change_begins(old self, self, Change { key, set, leaf }, change)
}

// Returns the leaf that a key belongs in, and changes the counts on the way there.
inline fn descend<K: Packed>(
  edit pool: Pool<K>,
  set: ProofOnly<u32>,
  head: Head<K>,
  key: K,
  change: i32,
  before: ProofOnly<Slots>,
  after: ProofOnly<Slots>,
) -> u32 {
  proved require pool.is_sound()
    and set < pool.trees.size
    and -1 <= change <= 1
    and before.values.size <= 1 << 30
  proved require is_tree(head, pool.trees[set], 0, before.values, before.values)
  proved require differ(before.values, after.values, K.top(), key.value(), change)
  claim pool.has_only_changed(set, old pool)
    and is_tree(head, pool.trees[set], 0, before.values, after.values)
  claim leads_to(pool.trees[set], result, 0, key.value())
  claim never panics

  var node = head.root
  for done in 0..head.height {
    invariant pool.has_only_changed(set, old pool)
    invariant is_tree(head, pool.trees[set], head.height - done, before.values, after.values)
    invariant leads_to(pool.trees[set], node, head.height - done, key.value())

    height: ProofOnly<Int> = proof_only(head.height - done)
    proof b_trees.goes_down(
      pool.trees[set],
      before.values,
      after.values,
      K.top(),
      node,
      height,
      key.value(),
    )
    proof a_fork_is_bumped(
      head,
      pool.trees[set],
      node,
      height,
      before.values,
      after.values,
      key.value(),
      change,
    )
    i = pool.way_to(set, node, height, key)
    child = pool.child(set, node, height, i)
    pool.bump(set, node, height, i, change)
    node = child
  }

  node
}

pub inline fn KeySets.finish_inserting(edit self) {
  proved require @is_changing(1)
  claim @is_settled() and identical(@keys, old @keys)
  claim never panics except ["deep recursion", pools.out_of_numbers]

  for i in 0..@changes.size {
    invariant @awaits(@changes[i..], 1)

    Change { key, set, leaf } = @changes[i]
    insert(
      edit @pool,
      proof_only(set),
      edit @heads[set],
      leaf,
      key,
      proof_only(@held[set]),
      proof_only(@keys[set]),
    )
    @held = proof_only(@held.with_item_at(set, @keys[set]))
  }

  @changes.clear()
}

pub inline fn KeySets.finish_removing(edit self) {
  proved require @is_changing(-1)
  claim @is_settled() and identical(@keys, old @keys)
  claim never panics except ["deep recursion", pools.out_of_numbers]

  for i in 0..@changes.size {
    invariant @awaits(@changes[i..], -1)

    Change { key, set, leaf } = @changes[i]
    remove(
      edit @pool,
      proof_only(set),
      edit @heads[set],
      leaf,
      key,
      proof_only(@held[set]),
      proof_only(@keys[set]),
    )
    @held = proof_only(@held.with_item_at(set, @keys[set]))
  }

  @changes.clear()
}

inline fn insert<K: Packed>(
  edit pool: Pool<K>,
  set: ProofOnly<u32>,
  edit head: Head<K>,
  leaf: u32,
  key: K,
  before: ProofOnly<Slots>,
  after: ProofOnly<Slots>,
) {
  proved require pool.is_sound()
    and set < pool.trees.size
    and is_set(head, pool.trees[set], before.values, after.values)
  proved require is_pending(
    pool.trees[set],
    leaf,
    before.values,
    after.values,
    K.top(),
    key.value(),
    1,
  )
  claim pool.has_only_changed(set, old pool)
    and is_set(head, pool.trees[set], after.values, after.values)
  claim never panics except ["deep recursion", pools.out_of_numbers]

  proof a_leaf_changes(head, pool.trees[set], leaf, before.values, after.values, key.value(), 1)
  (head.first, head.ceiling) = (min(head.first, key), max(head.ceiling, key))
  prove head.bounds(after.values)
  if pool.insert(set, leaf, key) {
    (head.root, head.height) =
      balancing.rebalance(edit pool, set, after, head.root, head.height, head.count, key)
  }
}

inline fn remove<K: Packed>(
  edit pool: Pool<K>,
  set: ProofOnly<u32>,
  edit head: Head<K>,
  leaf: u32,
  key: K,
  before: ProofOnly<Slots>,
  after: ProofOnly<Slots>,
) {
  proved require pool.is_sound()
    and set < pool.trees.size
    and is_set(head, pool.trees[set], before.values, after.values)
  proved require is_pending(
    pool.trees[set],
    leaf,
    before.values,
    after.values,
    K.top(),
    key.value(),
    -1,
  )
  claim pool.has_only_changed(set, old pool)
    and is_set(head, pool.trees[set], after.values, after.values)
  claim never panics except ["deep recursion", pools.out_of_numbers]

  proof a_leaf_changes(head, pool.trees[set], leaf, before.values, after.values, key.value(), -1)
  proof if head.first == key {
    the_next_is_first(head, pool.trees[set], leaf, before.values, after.values)
  }

  (next, is_sparse) = pool.remove(set, leaf, key)

  // Only a root is ever left empty, so the next key is in the same leaf.
  head.first = if head.first == key { next } else { head.first }
  prove head.bounds(after.values)
  if (head.height > 0) & is_sparse {
    (head.root, head.height) =
      balancing.rebalance(edit pool, set, after, head.root, head.height, head.count, key)
  }
}
