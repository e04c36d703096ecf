// Many sets of keys, each of which knows its first key and counts its keys up to a limit.
//
// Each set is a B-tree. Its nodes are sorted rows of a fixed size, padded with absent keys, so that
// searching or changing one is a few vector instructions and no branches.

import masks
import ./keys { Packed }

// A node is split as soon as it's full, and joined to a neighbor when it's under a quarter full.
const width = 16

pub data Head<K: Packed> {
  first: K,
  // No key that was ever in the set is greater than this.
  ceiling: K,
  count: i32,
  // An index into the forks, or into the leaves if the height is 0.
  root: u32,
  height: u8,
}

data Fork<K: Packed> {
  // The keys of child i + 1 start at bounds[i].
  bounds: [K; width],
  // How many keys each child has.
  counts: [i32; width],
  children: [u32; width],
}

pub type KeySets<K: Packed> {
  pub readonly heads: List<Head<K>>,
  leaves: List<[K; width]>,
  forks: List<Fork<K>>,
  free_leaves: List<u32> = [],
  free_forks: List<u32> = [],
  // This is only kept to reuse its memory.
  changes: List<Change<K>> = [],
}

pub fn KeySets.new(count: Size) -> KeySets<K> {
  (first, ceiling) = (K.absent(), K.pack(0, 0, 0))
  KeySets {
    heads: List.filled_by(count, i => Head { first, ceiling, count: 0, root: u32(i), height: 0 }),
    leaves: List.filled(count, [K.absent(); width]),
    forks: [],
  }
}

// How many of a row's keys are at most this one.
inline fn rank<K: Packed>(row: [K; width], key: K) -> Size {
  width - masks.bitmask_x16(k => row[k] > key).count_ones()
}

// How many of a set's keys are at most `limit`, which has to come before the absent key.
pub inline fn KeySets.count_through(self, set: u32, limit: K) -> Int {
  head = @heads[set]
  var node = head.root, count = 0
  for _ in 0..head.height {
    fork = @forks[node]
    i = rank(fork.bounds, limit)
    for k in 0..width {
      count += if k < i { fork.counts[k] } else { 0 }
    }

    node = fork.children[i]
  }

  count + rank(@leaves[node], limit)
}

// A key that's being added to a set or removed from it, and the leaf where that happens.
data Change<K: Packed> { key: K, set: u32, leaf: u32 }

// Adds one key to each of some different sets, which don't have it yet.
pub inline fn KeySets.insert_each<K, T>(edit self, items: [T], entry: fn(T) -> (u32, K)) {
  @find_leaves(items, entry, 1)
  for i in 0..items.size {
    Change { key, set, leaf: node } = @changes[i]
    edit head = @heads[set]
    (head.first, head.ceiling) = (min(head.first, key), max(head.ceiling, key))
    edit leaf = @leaves[node]
    var shifted = [key; width]
    for k in 0..width {
      shifted[k] = if k == 0 { key } else { leaf[k - 1] }
    }

    for k in 0..width { leaf[k] = min(leaf[k], max(shifted[k], key)) }
    if leaf[width - 1] != K.absent() { @rebalance(set, key) }
  }
}

// Removes one key from each of some different sets, which have it.
pub inline fn KeySets.remove_each<K, T>(edit self, items: [T], entry: fn(T) -> (u32, K)) {
  @find_leaves(items, entry, -1)
  for i in 0..items.size {
    Change { key, set, leaf: node } = @changes[i]
    edit head = @heads[set]
    edit leaf = @leaves[node]
    var shifted = [key; width]
    for k in 0..width {
      shifted[k] = if k == width - 1 { K.absent() } else { leaf[k + 1] }
    }

    for k in 0..width {
      leaf[k] = if leaf[k] < key { leaf[k] } else { shifted[k] }
    }

    // Only a root is ever left empty, so the next key is in the same leaf.
    head.first = if head.first == key { leaf[0] } else { head.first }
    if (head.height > 0) & (leaf[width / 4 - 1] == K.absent()) { @rebalance(set, key) }
  }
}

// Changes the counts, and has all of the leaves start loading before any is needed.
inline fn KeySets.find_leaves<K, T>(edit self, items: [T], entry: fn(T) -> (u32, K), change: i32) {
  @changes.clear()
  for item in reverse items {
    (set, key) = entry(item)
    edit head = @heads[set]
    head.count += change
    leaf = descend(edit @forks, head, key, change)
    @leaves.prefetch(leaf)
    @changes.push(Change { key, set, leaf })
  }
}

// Returns the leaf that a key belongs in, and changes the counts on the way there.
inline fn descend<K: Packed>(edit forks: [Fork<K>], head: Head<K>, key: K, change: i32) -> u32 {
  var node = head.root
  for _ in 0..head.height {
    edit fork = forks[node]
    i = rank(fork.bounds, key)
    fork.counts[i] += change
    node = fork.children[i]
  }

  node
}

// One of a node's children, or one of a leaf's keys. No key of it is less than `low`.
data Entry<K: Packed> { low: K, count: i32, node: u32 }

// Splits and joins the nodes on the way to a key, wherever they're too full or too empty.
fn KeySets.rebalance(edit self, set: u32, key: K) {
  head = @heads[set]
  var height: Size = head.height
  var top: List<Entry<K>> = [Entry { low: head.first, count: head.count, node: head.root }]
  if height > 0 { @rebalance_below(top[0], height, key) }

  size = @size_of(top[0].node, height)
  if size == width {
    @regroup(edit top, 0, 1, height)
    height += 1
    @heads[set].root = @store(top, height).node
  } else if size == 1 and height > 0 {
    @free_forks.push(head.root)
    height -= 1
    @heads[set].root = @forks[head.root].children[0]
  }

  @heads[set].height = u8(height)
}

// allow(may-not-terminate): Each call is a level further down.
fn KeySets.rebalance_below(edit self, parent: Entry<K>, height: Size, key: K) {
  i = rank(@forks[parent.node].bounds, key)
  child = @child(parent, i)
  if height > 1 { @rebalance_below(child, height - 1, key) }
  size = @size_of(child.node, height - 1)
  if width / 4 <= size < width { return }

  var entries = List<Entry<K>>()
  entries.reserve(width)
  @unload(parent, height, edit entries)
  start = if size == width { i } else { max(i - 1, 0) }
  @regroup(edit entries, start, if size == width { start + 1 } else { start + 2 }, height - 1)
  @forks[parent.node] = fork_of(entries)
}

// Replaces some neighboring nodes with one that has all of their entries, or else two.
fn KeySets.regroup(edit self, edit nodes: List<Entry<K>>, start: Size, end: Size, height: Size) {
  var entries = List<Entry<K>>()
  entries.reserve(2 * width)
  for each in nodes[start..end] {
    @unload(each, height, edit entries)
    if height == 0 { @free_leaves.push(each.node) } else { @free_forks.push(each.node) }
  }

  middle = if entries.size > width * 3 / 4 { entries.size / 2 } else { entries.size }
  nodes[start] = Entry { ..@store(entries[..middle], height), low: nodes[start].low }
  nodes.remove_range(start + 1, end)
  if middle < entries.size { nodes.insert(start + 1, @store(entries[middle..], height)) }
}

fn KeySets.size_of(self, node: u32, height: Size) -> Size {
  if height == 0 { return @leaves[node].count(key => key != K.absent()) }
  1 + @forks[node].bounds.count(key => key != K.absent())
}

fn KeySets.child(self, parent: Entry<K>, i: Size) -> Entry<K> {
  fork = @forks[parent.node]
  low = if i == 0 { parent.low } else { fork.bounds[i - 1] }
  Entry { low, count: fork.counts[i], node: fork.children[i] }
}

fn KeySets.unload(self, parent: Entry<K>, height: Size, edit entries: List<Entry<K>>) {
  for i in 0..@size_of(parent.node, height) {
    entries.push(
      if height == 0 {
        Entry { low: @leaves[parent.node][i], count: 1, node: 0 }
      } else {
        @child(parent, i)
      }
    )
  }
}

// Makes a node of some entries.
fn KeySets.store(edit self, entries: [Entry<K>], height: Size) -> Entry<K> {
  node = if height == 0 {
    var leaf = [K.absent(); width]
    for i, entry in entries { leaf[i] = entry.low }
    allocate(edit @leaves, edit @free_leaves, leaf)
  } else {
    allocate(edit @forks, edit @free_forks, fork_of(entries))
  }

  Entry { low: entries[0].low, count: i32(entries.sum(entry => entry.count)), node }
}

fn fork_of<K: Packed>(entries: [Entry<K>]) -> Fork<K> {
  var fork = Fork { bounds: [K.absent(); width], counts: [0; width], children: [0; width] }

  for i, entry in entries {
    (fork.children[i], fork.counts[i]) = (entry.node, entry.count)
    if i > 0 { fork.bounds[i - 1] = entry.low }
  }

  fork
}

fn allocate<T: Plain>(edit pool: List<T>, edit free: List<u32>, node: T) -> u32 {
  if free.pop() is some(index) {
    pool[index] = node
    return index
  }

  pool.push(node)
  u32(pool.size - 1)
}
