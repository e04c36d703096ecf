// Says what's wrong with edges that don't make a tree.

import graph { Network }
import ./graphs { are_valid, is_fair }
import ./values { Edge, TreeError, max_size }

// Refuses whatever can be seen without following the edges.
pub fn check_each(node_count: Int, edges: [Edge]) fails TreeError {
  claim succeeds == (are_valid(node_count, edges) and edges.size >= node_count - 1)
  claim if fails reason { is_fair(reason, node_count, edges) }
  claim never fails :path_too_long
  claim never panics

  if not 0 <= node_count <= max_size or edges.size > max_size { fail :bad_size }
  for index, edge in edges {
    if not (0 <= edge.from < node_count and 0 <= edge.to < node_count) { fail :unknown_node(index) }
    if edge.length < 0 { fail :negative_length(index) }
  }

  // This comes before any walk, so that a huge count with few edges doesn't allocate.
  if edges.size < node_count - 1 { fail :disconnected }
}

// Why edges that passed check_each aren't a tree. It's the first cycle that a walk from node 0
// meets, and if there's none, the walk can't have reached every node.
pub fn explain(node_count: Size, edges: [Edge]) -> TreeError {
  proved require are_valid(node_count, edges) and node_count > 0
  claim result is :cycle(_) | :disconnected
  claim never panics
  claim terminates

  network = Network.undirected(node_count, edges.map(edge => (edge.from, edge.to)))
    else panic("the edges were checked")
  var is_found = List.filled(node_count, false), pending: List<(u32, u32?)> = [(0, none)]
  is_found[0] = true
  while pending.pop() is some((node, way_in)) {
    invariant is_found.size == node_count and every each in pending { each.0 < node_count }
    decreases is_found.count(found => not found) + pending.size

    spec left = is_found.count(found => not found) + pending.size
    neighbors = network.successors(node)
    for i, edge in network.out_edges(node) {
      invariant is_found.size == node_count and every each in pending { each.0 < node_count }
      invariant is_found.count(found => not found) + pending.size == left

      if way_in == edge { continue }
      if is_found[neighbors[i]] { return :cycle(edge) }
      is_found[neighbors[i]] = true
      pending.push((neighbors[i], edge))
    }
  }

  :disconnected
}
