// The nodes of many B-trees, which share their memory.
//
// A node is a sorted row of a fixed size, padded with absent keys, so that searching or changing
// one is a few vector instructions and no branches. Each method's claims say what it does to the
// trees as b_trees.stet describes them.

part proofs/pools

import masks
import ./b_trees { Id, Item, Node, Nodes, id_of, node_at, width }
import ./keys { Packed }

data Fork<K: Packed> {
  // The keys of child i + 1 start at bounds[i].
  bounds: [K; width],
  // How many keys each child has.
  counts: [i32; width],
  children: [u32; width],
}

// One of a node's children, or one of a leaf's keys. No key of it is less than `low`.
pub data Entry<K: Packed> { low: K, count: i32, node: u32 }

pub spec fn Entry.item(self) -> Item { Item { low: @low.value(), count: @count, node: @node } }

pub spec fn are_items<K: Packed>(entries: [Entry<K>], items: [Item]) -> Bool {
  entries.size == items.size and every i in 0..items.size { entries[i].item() == items[i] }
}

pub type Pool<K: Packed> {
  leaves: List<[K; width]>,
  forks: List<Fork<K>>,
  free_leaves: List<u32> = [],
  free_forks: List<u32> = [],
  pub readonly trees: ProofOnly<List<Nodes>>,
}

// Whether each tree's nodes are stored, and aren't free or in another tree.
pub spec fn Pool.is_sound(self) -> Bool {
  opaque
  are_free(@free_leaves, @leaves.size)
    and are_free(@free_forks, @forks.size)
    and every set, nodes in @trees {
      every id, node in nodes {
        @shows(id, node)
          and not @is_free(id)
          and every other, theirs in @trees { other == set or not theirs.has(id) }
      }
    }
}

pub spec fn Pool.node(self, set: u32, number: u32, height: Int) -> Node {
  node_at(@trees.get(set) else SpecMap<Id, Node>(), number, height)
}

pub spec fn Pool.has(self, set: u32, number: u32, height: Int) -> Bool {
  node = @node(set, number, height)
  @is_sound() and set < @trees.size and node.height == height and node.is_in_order()
}

pub spec fn Pool.has_room(self, set: u32, number: u32, height: Int) -> Bool {
  @has(set, number, height) and @node(set, number, height).items.size < width
}

pub spec fn Pool.has_only_changed(self, set: u32, before: Pool<K>) -> Bool {
  @is_sound() and set < @trees.size == before.trees.size and every other in 0..@trees.size {
    other == set or identical(@trees[other], before.trees[other])
  }
}

// Whether the only change is that one tree has this node.
pub spec fn Pool.has_put(self, before: Pool<K>, set: u32, number: u32, node: Node) -> Bool {
  @is_sound()
    and set < before.trees.size
    and identical(
      @trees,
      before.trees.with_item_at(
        set,
        before.trees[set].with_entry(id_of(number, node.height), node),
      ),
    )
}

// Each tree starts as an empty leaf, which has the tree's own number.
pub fn Pool.new(count: Size) -> Pool<K> {
  proved require count <= 1 << 31
  claim result.is_sound() and result.trees.size == count
  claim every set, nodes in result.trees { identical(nodes, b_trees.empty(u32(set), K.top())) }
  claim never panics

  Pool {
    leaves: List.filled(count, [K.absent(); width]),
    forks: [],
    trees: proof_only(range_list(0, count).map(set => b_trees.empty(u32(set), K.top()))),
  }
}

// How many leaves and forks aren't free.
pub fn Pool.used_count(self) -> Int {
  claim never panics

  @leaves.size - @free_leaves.size + @forks.size - @free_forks.size
}

pub inline fn Pool.prefetch(self, leaf: u32) { @leaves.prefetch(leaf) }

// How many of a row's keys are at most this one.
inline fn rank<K: Packed>(row: [K; width], key: K, expected: ProofOnly<Int>) -> Size {
  proved require 0 <= expected <= width
    and every k in 0..width { (row[k] > key) == (k >= expected) }
  claim result == expected
  claim never panics

  greater = masks.bitmask_x16(k => row[k] > key)
  width - greater.count_ones()
}

pub inline fn Pool.rank_in_leaf(self, set: ProofOnly<u32>, leaf: u32, key: K) -> Size {
  proved require @has(set, leaf, 0) and key.value() < K.top()
  claim result == @node(set, leaf, 0).rank(key.value())
  claim never panics

  proof is_shown(self, set, leaf, 0)
  rank(@leaves[leaf], key, proof_only(@node(set, leaf, 0).rank(key.value())))
}

// A leaf's first key that's at least this one, or else the absent key.
pub inline fn Pool.first_in_leaf(self, set: ProofOnly<u32>, leaf: u32, key: K) -> K {
  spec items = @node(set, leaf, 0).items
  proved require @has(set, leaf, 0)
  claim result.value() == K.top()
    or (result >= key and any item in items { item.low == result.value() })
  claim every item in items {
    item.low < key.value() or result.value() <= item.low < K.top()
  }

  claim never panics

  proof is_shown(self, set, leaf, 0)
  row = @leaves[leaf]
  var first = K.absent()
  for k in 0..width {
    first = min(first, if row[k] >= key { row[k] } else { K.absent() })
  }

  first
}

// Which of a fork's children covers a key.
pub inline fn Pool.way_to(
  self,
  set: ProofOnly<u32>,
  fork: u32,
  height: ProofOnly<Int>,
  key: K,
) -> Size {
  spec node = @node(set, fork, height)
  proved require @has(set, fork, height) and height > 0 and node.low <= key.value() < K.top()
  claim result == node.rank(key.value()) - 1
  claim result < width
  claim never panics

  proof is_shown(self, set, fork, height)
  rank(@forks[fork].bounds, key, proof_only(node.rank(key.value()) - 1))
}

pub inline fn Pool.child(
  self,
  set: ProofOnly<u32>,
  fork: u32,
  height: ProofOnly<Int>,
  i: Size,
) -> u32 {
  proved require @has(set, fork, height) and height > 0 and i < @node(set, fork, height).items.size
  claim result == @node(set, fork, height).items[i].node
  claim never panics

  @forks[fork].children[i]
}

// Where the keys of the child after this one start, or the absent key if this is the last.
pub inline fn Pool.bound_after(
  self,
  set: ProofOnly<u32>,
  fork: u32,
  height: ProofOnly<Int>,
  i: Size,
) -> K {
  spec items = @node(set, fork, height).items
  proved require @has(set, fork, height) and height > 0 and i < items.size
  claim result.value() == (items.get(i + 1)?.low else K.top())
  claim never panics

  @forks[fork].bounds[i]
}

// How many keys the children before this one have.
pub inline fn Pool.count_before(
  self,
  set: ProofOnly<u32>,
  fork: u32,
  height: ProofOnly<Int>,
  i: Size,
) -> Int {
  spec items = @node(set, fork, height).items
  proved require @has(set, fork, height) and height > 0 and i < items.size
  claim result == items[..i].sum(item => item.count)
  claim never panics

  proof is_shown(self, set, fork, height)
  counts = @forks[fork].counts
  var count = 0
  for k in 0..width {
    invariant count == items[..min(k, i)].sum(item => item.count)

    count += if k < i { counts[k] } else { 0 }
  }

  count
}

pub inline fn Pool.bump(
  edit self,
  set: ProofOnly<u32>,
  fork: u32,
  height: ProofOnly<Int>,
  i: Size,
  change: i32,
) {
  spec node = (old self).node(set, fork, height)
  proved require @has(set, fork, height) and height > 0 and i < node.items.size
  proved require -(1 << 31) <= node.items[i].count + change < 1 << 31
  claim @has_put(old self, set, fork, node.bumped(i, change))
  claim never panics

  @forks[fork].counts[i] += change
  @note(proof_only(old self), set, fork, proof_only(node.bumped(i, change)))
}

// Adds a key that the leaf doesn't have, and returns whether that has filled it.
pub inline fn Pool.insert(edit self, set: ProofOnly<u32>, number: u32, key: K) -> Bool {
  spec node = (old self).node(set, number, 0)
  proved require @has_room(set, number, 0)
    and key.value() < K.top()
    and not node.has_key(key.value())
  claim @has_put(old self, set, number, node.with_key(key.value()))
  claim result == (node.items.size + 1 == width)
  claim never panics

  edit leaf = @leaves[number]
  insert_in_row(edit leaf, key, proof_only(node))
  is_full = leaf[width - 1] != K.absent()
  @note(proof_only(old self), set, number, proof_only(node.with_key(key.value())))
  is_full
}

inline fn insert_in_row<K: Packed>(edit row: [K; width], key: K, node: ProofOnly<Node>) {
  proved require shows_leaf(row, node.items) and node.is_in_order() and node.items.size < width
  proved require key.value() < K.top()
  claim shows_leaf(row, node.with_key(key.value()).items)

  var shifted = [key; width]
  for k in 0..width {
    shifted[k] = if k == 0 { key } else { row[k - 1] }
  }

  for k in 0..width { row[k] = min(row[k], max(shifted[k], key)) }
  spec place = node.rank(key.value())
  prove every k in 0..width {
    row[k] == if k < place { (old row)[k] } else if k == place { key } else { (old row)[k - 1] }
  }
}

// Removes one of a leaf's keys. Returns its first key, and whether it's now under a quarter full.
pub inline fn Pool.remove(edit self, set: ProofOnly<u32>, number: u32, key: K) -> (K, Bool) {
  spec node = (old self).node(set, number, 0)
  spec rest = node.without_key(key.value())
  proved require @has_room(set, number, 0) and node.has_key(key.value())
  claim @has_put(old self, set, number, rest)
  claim result.0.value() == (rest.items.first()?.low else K.top())
    and result.1 == (rest.items.size < width / 4)
  claim never panics

  edit leaf = @leaves[number]
  remove_from_row(edit leaf, key, proof_only(node))
  outcome = (leaf[0], leaf[width / 4 - 1] == K.absent())
  @note(proof_only(old self), set, number, proof_only(rest))
  outcome
}

inline fn remove_from_row<K: Packed>(edit row: [K; width], key: K, node: ProofOnly<Node>) {
  proved require shows_leaf(row, node.items) and node.is_in_order() and node.has_key(key.value())
  claim shows_leaf(row, node.without_key(key.value()).items)

  var shifted = [key; width]
  for k in 0..width {
    shifted[k] = if k == width - 1 { K.absent() } else { row[k + 1] }
  }

  for k in 0..width {
    row[k] = if row[k] < key { row[k] } else { shifted[k] }
  }
}

// Records, for the proofs, what a node has been changed to.
inline fn Pool.note(
  edit self,
  before: ProofOnly<Pool<K>>,
  set: ProofOnly<u32>,
  number: u32,
  node: ProofOnly<Node>,
) {
  spec id = id_of(number, node.height)
  proved require before.is_sound() and set < @trees.size and identical(@trees, before.trees)
  proved require @shows(id, node) and @only_differs_at(id, before)
  proved require @trees[set].has(id) or not before.is_taken(id)
  claim @has_put(before, set, number, node)

  @trees = proof_only(@trees.with_item_at(set, @trees[set].with_entry(id, node)))
}

pub fn Pool.size_of(self, set: ProofOnly<u32>, number: u32, height: Size) -> Size {
  proved require @has(set, number, height)
  claim result == @node(set, number, height).items.size and result <= width
  claim never panics

  spec size = @node(set, number, height).items.size
  if height == 0 { return count_present(@leaves[number], proof_only(size)) }
  1 + count_present(@forks[number].bounds, proof_only(size - 1))
}

inline fn count_present<K: Packed>(row: [K; width], expected: ProofOnly<Int>) -> Size {
  proved require 0 <= expected <= width
    and every k in 0..width { (row[k].value() != K.top()) == (k < expected) }
  claim result == expected

  var count: Size = 0
  for k in 0..width {
    invariant count == min(k, expected)

    count += Int(row[k] != K.absent())
  }

  count
}

pub fn Pool.entry(self, set: ProofOnly<u32>, parent: Entry<K>, height: Size, i: Size) -> Entry<K> {
  spec node = @node(set, parent.node, height)
  proved require @has(set, parent.node, height)
    and parent.low.value() == node.low
    and i < node.items.size
  claim result.item() == node.items[i]
  claim never panics

  proof is_shown(self, set, parent.node, height)
  if height == 0 {
    return Entry { low: @leaves[parent.node][i], count: 1, node: 0 }
  }

  fork = @forks[parent.node]
  low = if i == 0 { parent.low } else { fork.bounds[i - 1] }
  Entry { low, count: fork.counts[i], node: fork.children[i] }
}

// Adds a node's entries to a list.
pub fn Pool.unload(
  self,
  set: ProofOnly<u32>,
  parent: Entry<K>,
  height: Size,
  edit entries: List<Entry<K>>,
  before: ProofOnly<List<Item>>,
) {
  spec node = @node(set, parent.node, height)
  proved require @has(set, parent.node, height)
    and parent.low.value() == node.low
    and are_items(entries, before)
  claim are_items(entries, before + node.items) and node.items.size <= width
  claim never panics

  for i in 0..@size_of(set, parent.node, height) { entries.push(@entry(set, parent, height, i)) }
}

// Takes a node out of its tree.
pub fn Pool.release(edit self, set: ProofOnly<u32>, number: u32, height: Size) {
  proved require @has(set, number, height)
  claim @is_sound()
    and identical(
      @trees,
      (old @trees).with_item_at(set, (old @trees)[set].without(id_of(number, height))),
    )

  proof is_shown(self, set, number, height)
  if height == 0 { @free_leaves.push(number) } else { @free_forks.push(number) }
  @trees = proof_only(@trees.with_item_at(set, @trees[set].without(id_of(number, height))))
}

// Makes a node of some entries, and returns its number.
pub fn Pool.store(
  edit self,
  set: ProofOnly<u32>,
  entries: [Entry<K>],
  height: Size,
  node: ProofOnly<Node>,
) -> u32 {
  proved require @is_sound()
    and set < @trees.size
    and node.height == height
    and can_show(entries, node)
  claim @has_put(old self, set, result, node) and not (old @trees)[set].has(id_of(result, height))
  claim never panics except [out_of_numbers]

  number = if height == 0 {
    allocate(edit @leaves, edit @free_leaves, leaf_of(entries, node))
  } else {
    allocate(edit @forks, edit @free_forks, fork_of(entries, node))
  }

  @note(proof_only(old self), set, number, node)
  number
}

// Gives a fork other entries.
pub fn Pool.refill(
  edit self,
  set: ProofOnly<u32>,
  fork: u32,
  entries: [Entry<K>],
  node: ProofOnly<Node>,
) {
  proved require @has(set, fork, node.height) and node.height > 0 and can_show(entries, node)
  claim @has_put(old self, set, fork, node)
  claim never panics

  @forks[fork] = fork_of(entries, node)
  @note(proof_only(old self), set, fork, node)
}

pub spec fn can_show<K: Packed>(entries: [Entry<K>], node: Node) -> Bool {
  are_items(entries, node.items)
    and entries.size <= width
    and node.is_in_order()
    and node.high <= K.top()
}

fn leaf_of<K: Packed>(entries: [Entry<K>], node: ProofOnly<Node>) -> [K; width] {
  proved require can_show(entries, node)
  claim shows_leaf(result, node.items)
  claim never panics

  var leaf = [K.absent(); width]
  for i, entry in entries { leaf[i] = entry.low }
  leaf
}

fn fork_of<K: Packed>(entries: [Entry<K>], node: ProofOnly<Node>) -> Fork<K> {
  proved require can_show(entries, node)
  claim result.shows(node.items)
  claim never panics

  var fork = Fork { bounds: [K.absent(); width], counts: [0; width], children: [0; width] }
  for i, entry in entries {
    (fork.children[i], fork.counts[i]) = (entry.node, entry.count)
    if i > 0 { fork.bounds[i - 1] = entry.low }
  }

  fork
}

fn allocate<T: Plain>(edit pool: List<T>, edit free: List<u32>, node: T) -> u32 {
  proved require are_free(free, pool.size)
  claim are_free(free, pool.size)
    and not free.has(result)
    and every each in free { (old free).has(each) }
  claim result == old pool.size or (old free).has(result)
  claim old pool.size <= pool.size and result < pool.size and identical(pool[result], node)
  claim every i, other in old pool { i == result or identical(pool[i], other) }
  claim never panics except [out_of_numbers]

  if free.pop() is some(index) {
    pool[index] = node
    return index
  }

  pool.push(node)
  u32.of(pool.size - 1) else out_of_numbers()
}

// It takes at least 512 GiB of nodes to get here.
pub fn out_of_numbers() -> never { panic("a set of marks has more than 2^32 B-tree nodes") }
