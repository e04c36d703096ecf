// How the pool's rows stand for the nodes of its trees.

part of pools

spec fn shows_leaf<K: Packed>(row: [K; width], items: [Item]) -> Bool {
  items.size <= width and every k in 0..width {
    if k < items.size {
      row[k].value() == items[k].low < K.top()
    } else {
      row[k].value() == K.top()
    }
  }
}

spec fn Fork.shows(self, items: [Item]) -> Bool {
  items.size <= width
    and (every k, item in items { @counts[k] == item.count and @children[k] == item.node })
    and every k in 0..width {
      bound = @bounds[k].value()
      if k + 1 < items.size { bound == items[k + 1].low < K.top() } else { bound == K.top() }
    }
}

spec fn Pool.shows(self, id: Id, node: Node) -> Bool {
  if id.is_leaf {
    id.number < @leaves.size and shows_leaf(@leaves[id.number], node.items)
  } else {
    id.number < @forks.size and @forks[id.number].shows(node.items)
  }
}

spec fn are_free(free: [u32], count: Int) -> Bool {
  free.all_distinct(number => number) and every number in free { number < count }
}

spec fn Pool.is_free(self, id: Id) -> Bool {
  if id.is_leaf { @free_leaves.has(id.number) } else { @free_forks.has(id.number) }
}

spec fn Pool.is_taken(self, id: Id) -> Bool {
  id.number < (if id.is_leaf { @leaves.size } else { @forks.size }) and not @is_free(id)
}

// Whether the other rows are as they were, and this one has at most been taken off its free list.
spec fn Pool.only_differs_at(self, id: Id, before: Pool<K>) -> Bool {
  are_free(@free_leaves, @leaves.size)
    and are_free(@free_forks, @forks.size)
    and (before.is_taken(id) or not @is_free(id))
    and (every number in @free_leaves { before.free_leaves.has(number) })
    and (every number in @free_forks { before.free_forks.has(number) })
    and before.leaves.size <= @leaves.size
    and before.forks.size <= @forks.size
    and (every i, leaf in before.leaves {
      (id.is_leaf and i == id.number) or identical(@leaves[i], leaf)
    })
    and every i, fork in before.forks {
      (not id.is_leaf and i == id.number) or identical(@forks[i], fork)
    }
}

proof fn is_shown<K: Packed>(pool: Pool<K>, set: u32, number: u32, height: Int) {
  require pool.has(set, number, height)

  spec id = id_of(number, height)
  claim pool.trees[set].has(id)
    and pool.shows(id, pool.node(set, number, height))
    and pool.is_taken(id)
}
