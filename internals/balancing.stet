// Splits and joins a B-tree's nodes, wherever a change has left them too full or too empty.

import ./b_trees {
  Item, Node, Nodes, Slots, awaits, below, counts, has_hole, has_node, has_root, id_of, is_balanced,
  is_linked, is_nearly_balanced, leads_to, node_at, width,
}
import ./halving
import ./keys { Packed, lowest }
import ./pools { Entry, Pool, are_items, out_of_numbers }

// Whether a tree is right, apart from the size of the node of one height that covers a key.
pub spec fn is_due(nodes: Nodes, keys: [Int], top: Int, height: Int, key: Int) -> Bool {
  keys.size <= 1 << 30
    and 0 <= key < top
    and is_linked(nodes, top)
    and counts(nodes, 0, keys, keys)
    and is_nearly_balanced(nodes, top, height, key)
}

// Mends the nodes on the way to a key, and returns the tree's new root and height.
pub fn rebalance<K: Packed>(
  edit pool: Pool<K>,
  set: ProofOnly<u32>,
  keys: ProofOnly<Slots>,
  root: u32,
  height: u8,
  count: i32,
  key: K,
) -> (u32, u8) {
  proved require pool.is_sound() and set < pool.trees.size and count == below(keys.values, K.top())
  proved require is_due(pool.trees[set], keys.values, K.top(), 0, key.value())
  proved require has_root(pool.trees[set], root, height, K.top())
    and every each in keys.values { each >= 0 }
  claim pool.has_only_changed(set, old pool)
  claim is_linked(pool.trees[set], K.top()) and counts(pool.trees[set], 0, keys.values, keys.values)
  claim has_root(pool.trees[set], result.0, result.1, K.top())
    and is_balanced(pool.trees[set], K.top())
  claim never panics except ["deep recursion", out_of_numbers]
  claim terminates

  whole = Entry { low: lowest<K>(), count, node: root }
  if height > 0 { rebalance_below(edit pool, set, keys, whole, height, key) }
  spec nodes = pool.trees[set]
  prove has_root(nodes, root, height, K.top())
    and is_due(nodes, keys.values, K.top(), height, key.value())
  proof b_trees.the_root_is_alone(nodes, root, height, K.top())

  size = pool.size_of(set, root, height)
  if size == width {
    proof b_trees.none_is_negative(keys.values)
    proof b_trees.is_low(nodes, keys.values, K.top(), root, height)
    proof halving.log2_is_a_logarithm(count, height)
    return (split_root(edit pool, set, keys, whole, height, proof_only(key)), height + 1)
  }

  if size > 1 or height == 0 { return (root, height) }
  proof b_trees.a_lone_child_takes_over(nodes, root, height, K.top())
  child = pool.child(set, root, proof_only(height), 0)
  pool.release(set, root, height)
  (child, height - 1)
}

// Returns a new root, which is above the two halves of a full one.
fn split_root<K: Packed>(
  edit pool: Pool<K>,
  set: ProofOnly<u32>,
  keys: ProofOnly<Slots>,
  root: Entry<K>,
  height: u8,
  key: ProofOnly<K>,
) -> u32 {
  proved require pool.is_sound() and set < pool.trees.size
  proved require is_due(pool.trees[set], keys.values, K.top(), height, key.value())
  proved require has_root(pool.trees[set], root.node, height, K.top())
  proved require root.item() == pool.node(set, root.node, height).as_item(keys.values, root.node)
  proved require pool.node(set, root.node, height).items.size == width
  claim pool.has_only_changed(set, old pool)
  claim is_linked(pool.trees[set], K.top()) and counts(pool.trees[set], 0, keys.values, keys.values)
  claim has_root(pool.trees[set], result, height + 1, K.top())
    and is_balanced(pool.trees[set], K.top())
  claim never panics except [out_of_numbers]

  var entries: List<Entry<K>> = [root]
  above: ProofOnly<Node> =
    proof_only(Node { low: 0, high: K.top(), height: height + 1, items: [root.item()] })
  parent = regroup(edit pool, set, keys, above, edit entries, 0, 1, height)
  spec nodes = pool.trees[set]
  number = pool.store(set, entries, Size(height) + 1, parent)
  proof b_trees.the_parent_arrives(nodes, keys.values, K.top(), number, parent)
  number
}

// Mends the nodes under a fork that are on the way to a key.
// allow(deep-input): Each call is a level further down, and a tree has at most 31.
fn rebalance_below<K: Packed>(
  edit pool: Pool<K>,
  set: ProofOnly<u32>,
  keys: ProofOnly<Slots>,
  parent: Entry<K>,
  height: Size,
  key: K,
) {
  spec fork = (old pool).node(set, parent.node, height)
  proved require pool.is_sound() and set < pool.trees.size and height > 0
  proved require is_due(pool.trees[set], keys.values, K.top(), 0, key.value())
  proved require leads_to(pool.trees[set], parent.node, height, key.value())
    and parent.low.value() == fork.low
  decreases height
  claim pool.has_only_changed(set, old pool)
    and is_due(pool.trees[set], keys.values, K.top(), height, key.value())
  claim keeps_above((old pool).trees[set], pool.trees[set], height)
  claim has_node(pool.trees[set], parent.node, height, fork.low, fork.high)
  claim never panics except ["deep recursion", out_of_numbers]
  claim terminates

  proof b_trees.goes_down(
    pool.trees[set],
    keys.values,
    keys.values,
    K.top(),
    parent.node,
    height,
    key.value(),
  )
  i = pool.way_to(set, parent.node, proof_only(height), key)
  child = pool.entry(set, parent, height, i)
  if height > 1 {
    rebalance_below(edit pool, set, keys, child, height - 1, key)
  }

  prove identical(pool.node(set, parent.node, height), fork)
  mend_child(edit pool, set, keys, parent, height, i, proof_only(key))
}

// Splits a fork's child if it's full, or joins it to a neighbor if it's too empty.
inline fn mend_child<K: Packed>(
  edit pool: Pool<K>,
  set: ProofOnly<u32>,
  keys: ProofOnly<Slots>,
  parent: Entry<K>,
  height: Size,
  i: Size,
  key: ProofOnly<K>,
) {
  spec fork = (old pool).node(set, parent.node, height)
  proved require pool.is_sound() and set < pool.trees.size and height > 0
  proved require is_due(pool.trees[set], keys.values, K.top(), height - 1, key.value())
  proved require leads_to(pool.trees[set], parent.node, height, key.value())
    and parent.low.value() == fork.low
  proved require i == fork.rank(key.value()) - 1
  claim pool.has_only_changed(set, old pool)
    and is_due(pool.trees[set], keys.values, K.top(), height, key.value())
  claim keeps_above((old pool).trees[set], pool.trees[set], height)
  claim has_node(pool.trees[set], parent.node, height, fork.low, fork.high)
  claim never panics except [out_of_numbers]

  spec before = pool.trees[set]
  proof b_trees.goes_down(
    before,
    keys.values,
    keys.values,
    K.top(),
    parent.node,
    height,
    key.value(),
  )
  proof only_one_child_is_due(before, keys.values, K.top(), parent.node, height, key.value())
  size = pool.size_of(set, pool.child(set, parent.node, proof_only(height), i), height - 1)
  if width / 4 <= size < width { return }

  var entries = List<Entry<K>>()
  entries.reserve(width)
  pool.unload(set, parent, height, edit entries, proof_only([]))
  start = if size == width { i } else { max(i - 1, 0) }
  end = if size == width { start + 1 } else { start + 2 }
  prove fork.start(start) <= key.value() < fork.start(end)
  next = regroup(edit pool, set, keys, proof_only(fork), edit entries, start, end, height - 1)
  prove is_balanced(pool.trees[set], K.top())
    and identical(pool.node(set, parent.node, height), fork)
  proof b_trees.the_parent_arrives(pool.trees[set], keys.values, K.top(), parent.node, next)
  pool.refill(set, parent.node, entries, next)
}

// Replaces one or two neighboring children with one that has all of their entries, or else two.
// Returns what their parent should become.
fn regroup<K: Packed>(
  edit pool: Pool<K>,
  set: ProofOnly<u32>,
  keys: ProofOnly<Slots>,
  parent: ProofOnly<Node>,
  edit children: List<Entry<K>>,
  start: Size,
  end: Size,
  height: Size,
) -> ProofOnly<Node> {
  spec before = (old pool).trees[set]
  spec total = size_at(before, parent, start)
    + if end > start + 1 { size_at(before, parent, start + 1) } else { 0 }
  proved require pool.is_sound() and set < pool.trees.size and keys.values.size <= 1 << 30
  proved require awaits(before, keys.values, K.top(), parent) and are_items(children, parent.items)
  proved require start < end <= min(start + 2, children.size) and height == parent.height - 1
  proved require width / 4 <= total < width + width / 4
  claim pool.has_only_changed(set, old pool)
    and awaits(pool.trees[set], keys.values, K.top(), result)
  claim are_items(children, result.items) and result == Node { ..parent, items: result.items }
  claim children.size
    == old children.size - (end - start) + if total > width * 3 / 4 { 2 } else { 1 }
  claim keeps_above(before, pool.trees[set], height)
  claim is_regrouped(before, pool.trees[set], height, parent.start(start), parent.start(end))
  claim never panics except [out_of_numbers]

  var entries = List<Entry<K>>()
  entries.reserve(2 * width)
  hole = take_out(edit pool, set, keys, parent, children, start, end, height, edit entries)
  spec rest = pool.trees[set]

  middle = if entries.size > width * 3 / 4 { entries.size / 2 } else { entries.size }
  proof b_trees.a_node_splits(rest, keys.values, hole, middle)
  first = store(
    edit pool,
    set,
    keys,
    children[start].low,
    entries[..middle],
    height,
    proof_only(hole.front(middle)),
  )
  children[start] = first
  children.remove_range(start + 1, end)
  if middle == entries.size {
    prove hole.front(middle) == hole
    proof b_trees.one_node_fills_it(
      rest,
      keys.values,
      K.top(),
      parent,
      start,
      end,
      hole,
      first.node,
    )
    return proof_only(parent.spliced(start, end, [first.item()]))
  }

  second = store(
    edit pool,
    set,
    keys,
    entries[middle].low,
    entries[middle..],
    height,
    proof_only(hole.rear(middle)),
  )
  children.insert(start + 1, second)
  proof b_trees.two_nodes_fill_it(
    rest,
    keys.values,
    K.top(),
    parent,
    start,
    end,
    hole,
    middle,
    first.node,
    second.node,
  )
  proof_only(parent.spliced(start, end, [first.item(), second.item()]))
}

// Frees those children, and lists their entries. Returns the one node that those would make.
inline fn take_out<K: Packed>(
  edit pool: Pool<K>,
  set: ProofOnly<u32>,
  keys: ProofOnly<Slots>,
  parent: ProofOnly<Node>,
  children: [Entry<K>],
  start: Size,
  end: Size,
  height: Size,
  edit entries: List<Entry<K>>,
) -> ProofOnly<Node> {
  spec before = (old pool).trees[set]
  proved require pool.is_sound() and set < pool.trees.size and entries.is_empty()
  proved require awaits(before, keys.values, K.top(), parent) and are_items(children, parent.items)
  proved require start < end <= min(start + 2, children.size) and height == parent.height - 1
  claim pool.has_only_changed(set, old pool)
    and has_hole(pool.trees[set], keys.values, K.top(), parent, start, end, result)
  claim are_items(entries, result.items)
  claim entries.size
    == size_at(before, parent, start)
      + if end > start + 1 { size_at(before, parent, start + 1) } else { 0 }
  claim keeps_above(before, pool.trees[set], height)
    and every id, node in pool.trees[set] { before.get(id) == node }
  claim never panics

  spec first = pool.node(set, children[start].node, height)
  proof b_trees.a_hole_opens(before, keys.values, K.top(), parent, start)
  pool.unload(set, children[start], height, edit entries, proof_only([]))
  pool.release(set, children[start].node, height)
  if end == start + 1 { return proof_only(first) }

  spec second = pool.node(set, children[start + 1].node, height)
  proof b_trees.a_hole_widens(pool.trees[set], keys.values, K.top(), parent, start + 1, first)
  pool.unload(set, children[start + 1], height, edit entries, proof_only(first.items))
  pool.release(set, children[start + 1].node, height)
  proof_only(first.joined(second))
}

// Makes a node of some entries, and returns its own entry.
fn store<K: Packed>(
  edit pool: Pool<K>,
  set: ProofOnly<u32>,
  keys: ProofOnly<Slots>,
  low: K,
  entries: [Entry<K>],
  height: Size,
  node: ProofOnly<Node>,
) -> Entry<K> {
  proved require pool.is_sound() and set < pool.trees.size and pools.can_show(entries, node)
  proved require node.height == height
    and node.low == low.value()
    and node.counts(keys.values)
    and keys.values.size <= 1 << 30
  claim pool.has_put(old pool, set, result.node, node)
    and not (old pool).trees[set].has(id_of(result.node, height))
  claim result.item() == node.as_item(keys.values, result.node)
  claim never panics except [out_of_numbers]

  var count = 0
  for i, entry in entries {
    invariant count == below(keys.values, node.start(i)) - below(keys.values, node.low)

    count += entry.count
  }

  Entry { low, count: i32(count), node: pool.store(set, entries, height, node) }
}

// The claims above are written in these terms.

spec fn keeps_above(before: Nodes, after: Nodes, height: Int) -> Bool {
  (every id, node in before { node.height <= height or after.get(id) == node })
    and every id, node in after { node.height <= height or before.get(id) == node }
}

// Whether the only new nodes have this height and a good size, and no old one is left in their
// range.
spec fn is_regrouped(before: Nodes, after: Nodes, height: Int, low: Int, high: Int) -> Bool {
  every id, node in after {
    (node.height == height and width / 4 <= node.items.size < width)
      or (before.get(id) == node and not node.overlaps(Node { low, high, height, items: [] }))
  }
}

spec fn size_at(nodes: Nodes, parent: Node, i: Int) -> Int {
  item = parent.items.get(i) else return 0
  node_at(nodes, item.node, parent.height - 1).items.size
}

proof fn only_one_child_is_due(
  nodes: Nodes,
  keys: [Int],
  top: Int,
  number: u32,
  height: Int,
  key: Int,
) {
  require is_due(nodes, keys, top, height - 1, key),
    height > 0,
    leads_to(nodes, number, height, key)

  spec fork = node_at(nodes, number, height)
  spec way = fork.rank(key) - 1
  claim fork.least(top) <= fork.items.size < width and awaits(nodes, keys, top, fork)
  claim every i, item in fork.items {
    width / 4 - Int(i == way) <= size_at(nodes, fork, i) < width + Int(i == way)
  } by {
    child = node_at(nodes, item.node, height - 1)
    prove child.least(top) == width / 4 and child.covers(key) == (i == way)
  }

  claim if width / 4 <= size_at(nodes, fork, way) < width { is_balanced(nodes, top) }
}
