// One B-tree as the proofs see it, and why each kind of change keeps it right.
//
// Each node covers a range of keys. Whatever a node says about the keys is put as a difference of
// two values of `below`, so a change of one key only matters to the nodes that cover it.

import ./halving { log2, logs_keep_order }

// A node is split as soon as it's full, and joined to a neighbor when it's under a quarter full.
pub const width = 16

// One of a fork's children, or one of a leaf's keys.
pub spec data Item { low: Int, count: Int, node: u32 }

pub spec data Node { low: Int, high: Int, height: Int, items: List<Item> }

// Leaves and forks are numbered separately.
pub data Id { number: u32, is_leaf: Bool }

pub type Nodes = SpecMap<Id, Node>

// A tree's keys, in any order. Those that aren't under its top don't count.
pub spec data Slots { values: List<Int> }

pub spec fn id_of(number: u32, height: Int) -> Id { Id { number, is_leaf: height == 0 } }

pub spec fn node_at(nodes: Nodes, number: u32, height: Int) -> Node {
  nodes.get(id_of(number, height)) else Node { low: 0, high: 0, height: -1, items: [] }
}

pub spec fn empty(root: u32, top: Int) -> Nodes {
  SpecMap<Id, Node>().with_entry(id_of(root, 0), Node { low: 0, high: top, height: 0, items: [] })
}

pub spec fn has_node(nodes: Nodes, number: u32, height: Int, low: Int, high: Int) -> Bool {
  node = node_at(nodes, number, height)
  height >= 0 and node.height == height and node.low == low and node.high == high
}

// Whether this node is on the way to a key.
pub spec fn leads_to(nodes: Nodes, number: u32, height: Int, key: Int) -> Bool {
  node = node_at(nodes, number, height)
  height >= 0 and node.height == height and node.covers(key)
}

pub spec fn below(keys: [Int], limit: Int) -> Int {
  opaque

  claim 0 <= result <= keys.size

  keys.count(key => key < limit)
}

pub spec fn Node.covers(self, key: Int) -> Bool { @low <= key < @high }

pub spec fn Node.overlaps(self, other: Node) -> Bool {
  @height == other.height and @low < other.high and other.low < @high
}

// Where an item's range starts, which is where the one before it ends.
pub spec fn Node.start(self, i: Int) -> Int {
  if 0 <= i < @items.size { @items[i].low } else { @high }
}

// Whether just this many items start at or before a key.
pub spec fn Node.ranks(self, key: Int, rank: Int) -> Bool {
  0 <= rank <= @items.size and every i, item in @items { (item.low <= key) == (i < rank) }
}

pub spec fn Node.rank(self, key: Int) -> Int {
  opaque

  claim 0 <= result <= @items.size and if @is_in_order() { @ranks(key, result) }

  @items.find_where(item => item.low > key) else @items.size
}

pub spec fn Node.is_in_order(self) -> Bool {
  0 <= @low < @high
    and @height >= 0
    and (@height == 0 or @start(0) == @low)
    and every i, item in @items {
      @covers(item.low)
        and (@height > 0 or (item.count == 1 and item.node == 0))
        and every j in 0..i { @items[j].low < item.low }
    }
}

pub spec fn Node.is_linked(self, nodes: Nodes) -> Bool {
  @is_in_order()
    and (@height == 0 or every i, item in @items {
      has_node(nodes, item.node, @height - 1, item.low, @start(i + 1))
    })
}

// Whether a fork has the number of keys in each child, or a leaf has just the keys that it covers.
pub spec fn Node.counts(self, keys: [Int]) -> Bool {
  opaque
  below(keys, @start(0)) == below(keys, @low) and every i, item in @items {
    item.count == below(keys, @start(i + 1)) - below(keys, item.low)
      and (@height > 0 or item.count == 1 == below(keys, item.low + 1) - below(keys, item.low))
  }
}

// The fewest items that a node should have, in a tree whose keys are under `top`.
pub spec fn Node.least(self, top: Int) -> Int {
  if @low > 0 or @high < top { width / 4 } else if @height > 0 { 2 } else { 0 }
}

pub spec fn are_disjoint(nodes: Nodes) -> Bool {
  opaque
  every a, first in nodes {
    every b, second in nodes { a == b or not first.overlaps(second) }
  }
}

pub spec fn is_linked(nodes: Nodes, top: Int) -> Bool {
  are_disjoint(nodes) and every _, node in nodes { node.is_linked(nodes) and node.high <= top }
}

pub spec fn has_root(nodes: Nodes, root: u32, height: Int, top: Int) -> Bool {
  has_node(nodes, root, height, 0, top) and every _, node in nodes { node.height <= height }
}

// Whether the nodes above a height count the new keys, and the others still count the old ones.
pub spec fn counts(nodes: Nodes, height: Int, old_keys: [Int], new_keys: [Int]) -> Bool {
  every _, node in nodes {
    if node.height > height { node.counts(new_keys) } else { node.counts(old_keys) }
  }
}

pub spec fn is_balanced(nodes: Nodes, top: Int) -> Bool {
  every _, node in nodes { node.least(top) <= node.items.size < width }
}

// The node of this height that covers the key may have one item too many or too few.
pub spec fn is_nearly_balanced(nodes: Nodes, top: Int, height: Int, key: Int) -> Bool {
  every _, node in nodes {
    slack = Int(node.height == height and node.covers(key))
    node.least(top) - slack <= node.items.size < width + slack
  }
}

// Whether the only difference is that a key has come, for a change of 1, or gone, for -1.
pub spec fn differ(old_keys: [Int], new_keys: [Int], top: Int, key: Int, change: Int) -> Bool {
  0 <= key < top and every limit in 0..top + 1 {
    below(new_keys, limit) == below(old_keys, limit) + if key < limit { change } else { 0 }
  }
}

pub proof fn below_keeps_order(keys: [Int], low: Int, high: Int) {
  require low <= high
  decreases keys.size
  claim below(keys, low) <= below(keys, high)
  claim (below(keys, low) == below(keys, high)) == every key in keys { not low <= key < high }

  if keys.size > 0 { below_keeps_order(keys[..keys.size - 1], low, high) }
}

pub proof fn none_is_negative(keys: [Int]) {
  require every key in keys { key >= 0 }
  claim below(keys, 0) == 0
}

// The way to a key goes on from a fork to one of its children.
pub proof fn goes_down(
  nodes: Nodes,
  old_keys: [Int],
  new_keys: [Int],
  top: Int,
  number: u32,
  height: Int,
  key: Int,
) {
  require is_linked(nodes, top),
    counts(nodes, height, old_keys, new_keys),
    height > 0,
    leads_to(nodes, number, height, key)

  spec fork = node_at(nodes, number, height)
  claim fork.is_in_order() and fork.counts(old_keys)
  claim fork.items.get(fork.rank(key) - 1) is some(item)
    and leads_to(nodes, item.node, height - 1, key)
    and node_at(nodes, item.node, height - 1).low == item.low
    and -old_keys.size <= item.count <= old_keys.size

  prove fork.is_linked(nodes) and fork.counts(old_keys)
}

pub proof fn counts_add_up(node: Node, keys: [Int], end: Int) {
  require node.counts(keys), 0 <= end <= node.items.size
  decreases end

  spec total = below(keys, node.start(end)) - below(keys, node.low)
  claim node.items[..end].sum(item => item.count) == total and (node.height > 0 or total == end)

  if end > 0 { counts_add_up(node, keys, end - 1) }
}

pub spec fn Node.bumped(self, i: Int, change: Int) -> Node {
  item = @items.get(i) else return self
  Node { ..self, items: @items.with_item_at(i, Item { ..item, count: item.count + change }) }
}

pub spec fn Node.with_key(self, key: Int) -> Node {
  rank = @rank(key)
  Node { ..self, items: @items[..rank] + [Item { low: key, count: 1, node: 0 }] + @items[rank..] }
}

pub spec fn Node.without_key(self, key: Int) -> Node {
  rank = @rank(key)
  Node { ..self, items: @items[..max(rank - 1, 0)] + @items[rank..] }
}

pub spec fn Node.has_key(self, key: Int) -> Bool {
  @rank(key) > 0 and @items[@rank(key) - 1].low == key
}

pub proof fn a_leaf_has_its_keys(leaf: Node, keys: [Int], key: Int) {
  require leaf.height == 0, leaf.is_in_order(), leaf.counts(keys), leaf.covers(key)
  claim leaf.has_key(key) == keys.has(key)
  claim below(keys, key + 1) == below(keys, leaf.start(leaf.rank(key)))
  claim below(keys, key) == below(keys, key + 1) - Int(keys.has(key))

  rank = leaf.rank(key)
  gap = if rank == 0 { leaf.low } else { leaf.items[rank - 1].low + 1 }
  below_keeps_order(keys, gap, key + 1)
  below_keeps_order(keys, key + 1, leaf.start(rank))
}

pub proof fn a_leaf_lists_its_keys(leaf: Node, keys: [Int]) {
  require leaf.height == 0, leaf.is_in_order(), leaf.counts(keys)
  claim every item in leaf.items { leaf.covers(item.low) and keys.has(item.low) } by {
    a_leaf_has_its_keys(leaf, keys, item.low)
  }

  claim every key in keys {
    if leaf.covers(key) {
      any item in leaf.items { item.low == key }
    }
  } by {
    a_leaf_has_its_keys(leaf, keys, key)
  }
}

pub spec fn ends_a_leaf(nodes: Nodes, key: Int) -> Bool {
  any _, node in nodes { node.height == 0 and node.high == key }
}

pub proof fn the_next_leaf_has_a_key(nodes: Nodes, top: Int, number: u32, key: Int) {
  require is_linked(nodes, top), is_balanced(nodes, top), leads_to(nodes, number, 0, key)

  spec leaf = node_at(nodes, number, 0)
  claim if ends_a_leaf(nodes, key) { leaf.items.size > 0 and key <= leaf.items[0].low }
  claim ends_a_leaf(nodes, leaf.high)
}

pub proof fn a_fork_follows(
  fork: Node,
  old_keys: [Int],
  new_keys: [Int],
  top: Int,
  key: Int,
  change: Int,
) {
  require fork.height > 0,
    fork.is_in_order(),
    fork.high <= top,
    fork.counts(old_keys),
    fork.covers(key)
  require differ(old_keys, new_keys, top, key, change)
  claim fork.bumped(fork.rank(key) - 1, change).counts(new_keys)
}

pub proof fn a_leaf_gains(leaf: Node, old_keys: [Int], new_keys: [Int], top: Int, key: Int) {
  require leaf.height == 0,
    leaf.is_in_order(),
    leaf.high <= top,
    leaf.counts(old_keys),
    leaf.covers(key)
  require differ(old_keys, new_keys, top, key, 1), not old_keys.has(key)
  claim leaf.with_key(key).is_in_order() and leaf.with_key(key).counts(new_keys)

  a_leaf_has_its_keys(leaf, old_keys, key)
}

pub proof fn a_leaf_loses(leaf: Node, old_keys: [Int], new_keys: [Int], top: Int, key: Int) {
  require leaf.height == 0,
    leaf.is_in_order(),
    leaf.high <= top,
    leaf.counts(old_keys),
    leaf.covers(key)
  require differ(old_keys, new_keys, top, key, -1), old_keys.has(key)
  claim leaf.without_key(key).is_in_order() and leaf.without_key(key).counts(new_keys)
}

// Bringing the one node of a height that covers a key up to date does so for that whole height.
pub proof fn one_node_is_enough(
  nodes: Nodes,
  number: u32,
  next: Node,
  old_keys: [Int],
  new_keys: [Int],
  top: Int,
  key: Int,
  change: Int,
) {
  require is_linked(nodes, top), counts(nodes, next.height, old_keys, new_keys)
  require differ(old_keys, new_keys, top, key, change), next.covers(key)
  require has_node(nodes, number, next.height, next.low, next.high),
    next.is_linked(nodes),
    next.counts(new_keys)

  spec id = id_of(number, next.height)
  spec after = nodes.with_entry(id, next)
  claim is_linked(after, top) and counts(after, next.height - 1, old_keys, new_keys)

  prove every other, node in nodes {
    if other != id and node.height == next.height { node.counts(new_keys) }
  } by {
    prove not node.overlaps(nodes[id]) and node.is_in_order() and node.counts(old_keys)
  }

  prove are_disjoint(after)
}

// Whether all would be well if `parent` took the place of any node that it overlaps.
pub spec fn awaits(nodes: Nodes, keys: [Int], top: Int, parent: Node) -> Bool {
  are_disjoint(nodes)
    and parent.height > 0
    and parent.high <= top
    and parent.is_linked(nodes)
    and parent.counts(keys)
    and every _, node in nodes {
      node.high <= top and node.counts(keys) and (node.is_linked(nodes) or node.overlaps(parent))
    }
}

pub proof fn the_parent_arrives(nodes: Nodes, keys: [Int], top: Int, number: u32, parent: Node) {
  spec id = id_of(number, parent.height)

  require awaits(nodes, keys, top, parent)
  require has_node(nodes, number, parent.height, parent.low, parent.high)
    or (not nodes.has(id) and every _, node in nodes { node.height < parent.height })

  spec after = nodes.with_entry(id, parent)
  claim is_linked(after, top) and counts(after, 0, keys, keys)

  prove every other, node in nodes { other == id or not node.overlaps(parent) }
  prove are_disjoint(after)
}

pub proof fn a_lone_child_takes_over(nodes: Nodes, root: u32, height: Int, top: Int) {
  spec items = node_at(nodes, root, height).items

  require is_linked(nodes, top), has_root(nodes, root, height, top), height > 0, items.size == 1

  spec after = nodes.without(id_of(root, height))
  claim is_linked(after, top) and has_root(after, items[0].node, height - 1, top)

  the_root_is_alone(nodes, root, height, top)
  prove are_disjoint(after)
}

pub proof fn the_root_is_alone(nodes: Nodes, root: u32, height: Int, top: Int) {
  require is_linked(nodes, top), has_root(nodes, root, height, top)
  claim every id, node in nodes { id == id_of(root, height) or node.height < height }
}

pub spec fn Node.joined(self, next: Node) -> Node {
  Node { ..self, high: next.high, items: @items + next.items }
}

pub spec fn Node.front(self, size: Int) -> Node {
  require 0 <= size <= @items.size

  Node { ..self, high: @start(size), items: @items[..size] }
}

pub spec fn Node.rear(self, size: Int) -> Node {
  require 0 <= size <= @items.size

  Node { ..self, low: @start(size), items: @items[size..] }
}

pub proof fn neighbors_join(nodes: Nodes, keys: [Int], a: Node, b: Node) {
  require a.is_linked(nodes), b.is_linked(nodes), a.counts(keys), b.counts(keys)
  require a.height == b.height, a.high == b.low
  claim a.joined(b).is_linked(nodes) and a.joined(b).counts(keys)
}

pub proof fn a_node_splits(nodes: Nodes, keys: [Int], node: Node, size: Int) {
  require node.is_linked(nodes), node.counts(keys), 0 < size <= node.items.size

  spec (front, rear) = (node.front(size), node.rear(size))
  claim front.is_linked(nodes) and front.counts(keys)
  claim size == node.items.size or (rear.is_linked(nodes) and rear.counts(keys))
}

// Whether all would be well if the gap that `hole` covers were filled, and then `parent` arrived.
pub spec fn has_hole(
  nodes: Nodes,
  keys: [Int],
  top: Int,
  parent: Node,
  start: Int,
  end: Int,
  hole: Node,
) -> Bool {
  are_disjoint(nodes)
    and 0 <= start < end <= parent.items.size
    and hole.low == parent.start(start)
    and hole.high == parent.start(end)
    and hole.height == parent.height - 1
    and hole.is_linked(nodes)
    and hole.counts(keys)
    and parent.high <= top
    and parent.is_in_order()
    and parent.counts(keys)
    and (every i, item in parent.items {
      start <= i < end or has_node(nodes, item.node, hole.height, item.low, parent.start(i + 1))
    })
    and every _, node in nodes {
      node.high <= top
        and node.counts(keys)
        and not node.overlaps(hole)
        and (node.is_linked(nodes) or node.overlaps(parent))
    }
}

// Only its parent refers to a node.
proof fn others_do_without(nodes: Nodes, number: u32, height: Int, node: Node) {
  spec gone = node_at(nodes, number, height)

  require node.is_linked(nodes),
    gone.height == height,
    not node.overlaps(Node { ..gone, height: height + 1 })

  claim node.is_linked(nodes.without(id_of(number, height)))
}

pub proof fn a_hole_opens(nodes: Nodes, keys: [Int], top: Int, parent: Node, i: Int) {
  require awaits(nodes, keys, top, parent), 0 <= i < parent.items.size

  spec (number, height) = (parent.items[i].node, parent.height - 1)
  spec after = nodes.without(id_of(number, height))
  claim has_hole(after, keys, top, parent, i, i + 1, node_at(nodes, number, height))

  prove every _, node in nodes { node.overlaps(parent) or node.is_linked(after) }
}

pub proof fn a_hole_widens(nodes: Nodes, keys: [Int], top: Int, parent: Node, i: Int, hole: Node) {
  require has_hole(nodes, keys, top, parent, i - 1, i, hole), 0 < i < parent.items.size

  spec (number, height) = (parent.items[i].node, parent.height - 1)
  spec after = nodes.without(id_of(number, height))
  spec next = node_at(nodes, number, height)
  claim has_hole(after, keys, top, parent, i - 1, i + 1, hole.joined(next))

  prove every _, node in nodes { node.overlaps(parent) or node.is_linked(after) } by {
    others_do_without(nodes, number, height, node)
  }

  neighbors_join(nodes, keys, hole, next)
  others_do_without(nodes, number, height, hole.joined(next))
  prove are_disjoint(after)
  prove every _, node in after { not node.overlaps(next) }
}

// A node's item in its parent.
pub spec fn Node.as_item(self, keys: [Int], number: u32) -> Item {
  Item { low: @low, count: below(keys, @high) - below(keys, @low), node: number }
}

pub spec fn Node.spliced(self, start: Int, end: Int, items: [Item]) -> Node {
  require 0 <= start <= end <= @items.size

  Node { ..self, items: @items[..start] + items + @items[end..] }
}

proof fn a_node_is_added(nodes: Nodes, id: Id, added: Node) {
  require are_disjoint(nodes),
    not nodes.has(id),
    every _, node in nodes { not node.overlaps(added) }

  spec after = nodes.with_entry(id, added)
  claim are_disjoint(after) and if added.is_linked(nodes) { added.is_linked(after) }
  claim every _, node in nodes {
    if node.is_linked(nodes) { node.is_linked(after) }
  }
}

pub proof fn one_node_fills_it(
  nodes: Nodes,
  keys: [Int],
  top: Int,
  parent: Node,
  start: Int,
  end: Int,
  hole: Node,
  number: u32,
) {
  spec id = id_of(number, hole.height)

  require has_hole(nodes, keys, top, parent, start, end, hole), not nodes.has(id)

  spec next = parent.spliced(start, end, [hole.as_item(keys, number)])
  spec after = nodes.with_entry(id, hole)
  claim awaits(after, keys, top, next)

  a_node_is_added(nodes, id, hole)

  prove next.is_linked(after) and next.counts(keys)
}

pub proof fn two_nodes_fill_it(
  nodes: Nodes,
  keys: [Int],
  top: Int,
  parent: Node,
  start: Int,
  end: Int,
  hole: Node,
  size: Int,
  first: u32,
  second: u32,
) {
  spec (a, b) = (id_of(first, hole.height), id_of(second, hole.height))

  require has_hole(nodes, keys, top, parent, start, end, hole), 0 < size < hole.items.size
  require not nodes.has(a), not nodes.has(b), a != b

  spec (front, rear) = (hole.front(size), hole.rear(size))
  spec next = parent.spliced(start, end, [front.as_item(keys, first), rear.as_item(keys, second)])
  spec after = nodes.with_entry(a, front).with_entry(b, rear)
  claim awaits(after, keys, top, next)

  a_node_splits(nodes, keys, hole, size)
  a_node_is_added(nodes, a, front)
  a_node_is_added(nodes.with_entry(a, front), b, rear)
  prove rear.is_linked(after)
  prove every i in 0..next.items.size + 1 {
    next.start(i)
      == if i == start + 1 {
        rear.low
      } else {
        parent.start(if i <= start { i } else { i + end - start - 2 })
      }
  }

  prove next.is_in_order()
  prove next.is_linked(after) and next.counts(keys)
}

// Each level at least doubles the number of keys.
pub proof fn is_low(nodes: Nodes, keys: [Int], top: Int, number: u32, height: Int) {
  spec node = node_at(nodes, number, height)

  require is_linked(nodes, top),
    counts(nodes, 0, keys, keys),
    node.height == height >= 0,
    node.items.size >= 2
  require every _, each in nodes { each.least(top) - 1 <= each.items.size }
  decreases height

  spec count = below(keys, node.high) - below(keys, node.low)
  claim count > 0 and height <= log2(count)

  prove node.is_linked(nodes) and node.counts(keys)
  (first, second) = (node.items[0], node.items[1])
  below_keeps_order(keys, node.start(2), node.high)
  if height == 0 { return }
  is_low(nodes, keys, top, first.node, height - 1)
  is_low(nodes, keys, top, second.node, height - 1)
  logs_keep_order(min(first.count, second.count), count / 2)
}
