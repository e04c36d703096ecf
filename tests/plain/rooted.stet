// Checks that some edges make a tree, and hangs that tree from node 0.
//
// The other modules know a node by its *position* in a depth-first walk from there. A parent comes
// before its children, so a pass over the tree is a plain loop, however deep the tree is.

import graph { Network }
import ./ancestors { is_depth_first }
import ./shuffles { are_inverses }
import /internals/values { Edge, TreeError, max_size }
import ./walking { walk }

pub type Length = Int where it >= 0

// The edge from a position up to its parent. The root's leads to itself, and has no length.
pub data Link { parent: u32, length: Length }

pub type Rooted {
  // These two are indexed by position.
  pub readonly links: List<Link>,
  pub readonly nodes: List<u32>,
  // This is indexed by node.
  pub readonly positions: List<u32>,
}
  claim @links.size == @nodes.size <= max_size and is_depth_first(@links)
  claim are_inverses(@nodes, @positions)

pub spec fn Rooted.has(self, node: Int) -> Bool { 0 <= node < @nodes.size }

// The distance between two nodes, found by walking from one to the other an edge at a time.
pub spec fn Rooted.walk(self, from: Int, to: Int) -> Int {
  if @has(from) and @has(to) { walk(@links, @positions[from], @positions[to]) } else { 0 }
}

// Whether every link is one of these edges.
pub spec fn Rooted.is_made_of(self, edges: [Edge]) -> Bool {
  every at in 1..@links.size {
    has_edge(edges, @nodes[at], @nodes[@links[at].parent], @links[at].length)
  }
}

// Whether an edge of this length joins two nodes.
pub spec fn has_edge(edges: [Edge], a: Int, b: Int, length: Int) -> Bool {
  any edge in edges {
    edge.length == length
      and ((edge.from == a and edge.to == b) or (edge.from == b and edge.to == a))
  }
}

pub fn Rooted.new(node_count: Int, edges: [Edge]) -> Rooted fails TreeError {
  claim if succeeds { result.nodes.size == node_count and result.is_made_of(edges) }

  if not 0 <= node_count <= max_size or edges.size > max_size { fail :bad_size }
  for index, edge in edges {
    if not (0 <= edge.from < node_count and 0 <= edge.to < node_count) { fail :unknown_node(index) }
    if edge.length < 0 { fail :negative_length(index) }
  }

  // This comes first, so that a huge count with few edges doesn't allocate.
  if edges.size < node_count - 1 { fail :disconnected }
  if node_count == 0 { return Rooted { links: [], nodes: [], positions: [] } }

  tree = hang(node_count, edges)
  if not paths_fit(tree.links) { fail :path_too_long }
  tree
}

// A node that the walk has yet to visit, and the edge that led to it.
data Visit { node: u32, link: Link, edge: u32? }

fn hang(node_count: Size, edges: [Edge]) -> Rooted fails TreeError {
  require 0 < node_count <= max_size
  claim if succeeds { result.nodes.size == node_count and result.is_made_of(edges) }

  network = Network.undirected(node_count, edges.map(edge => (edge.from, edge.to)))
    else panic("the edges were checked")
  var links = List<Link>(), nodes = List<u32>(), positions = List.filled(node_count, u32(0))
  var is_found = List.filled(node_count, false)
  var pending: List<Visit> = [Visit { node: 0, link: Link { parent: 0, length: 0 }, edge: none }]
  is_found[0] = true
  while pending.pop() is some(visit) {
    invariant links.size == nodes.size and positions.size == node_count == is_found.size
    invariant is_depth_first(links) and are_nested(pending, links)
    invariant every i, node in nodes {
      node < node_count and is_found[node] and positions[node] == i
    }

    invariant are_due(pending, nodes, is_found, edges)
    invariant nodes.size > 0 or pending.size == 1

    at = u32(nodes.size)
    positions[visit.node] = at
    nodes.push(visit.node)
    links.push(visit.link)
    neighbors = network.successors(visit.node)
    for i, edge in network.out_edges(visit.node) {
      invariant is_found.size == node_count and every node in nodes { is_found[node] }
      invariant are_due(pending, nodes, is_found, edges) and are_nested(pending, links)

      if visit.edge == edge { continue }
      node = neighbors[i]
      if is_found[node] { fail :cycle(edge) }
      is_found[node] = true
      pending.push(Visit { node, link: Link { parent: at, length: edges[edge].length }, edge })
    }
  }

  if nodes.size < node_count { fail :disconnected }
  proof pigeonhole_in_range(nodes, node => node, 0, node_count)
  Rooted { links, nodes, positions }
}

// The pending nodes are all different and new, and each hangs from a visited node by a real edge.
spec fn are_due(pending: [Visit], nodes: [u32], is_found: [Bool], edges: [Edge]) -> Bool {
  every i, visit in pending {
    visit.node < is_found.size
      and is_found[visit.node]
      and (every node in nodes { node != visit.node })
      and (every j in 0..i { pending[j].node != visit.node })
      and (nodes.size == 0
        or (visit.link.parent < nodes.size
          and has_edge(edges, visit.node, nodes[visit.link.parent], visit.link.length)))
  }
}

// Visiting the pending nodes from the last to the first would keep the order depth-first.
spec fn are_nested(pending: [Visit], links: [Link]) -> Bool {
  every i, visit in pending {
    (every j in 0..i { pending[j].link.parent <= visit.link.parent })
      and every later in visit.link.parent + 1..links.size {
        links[later].parent >= visit.link.parent
      }
  }
}

// Whether the length of every path fits in an Int.
fn paths_fit(links: [Link]) -> Bool {
  // The longest path down from each position, through the children that have been seen so far.
  var heights = List.filled(links.size, 0)
  for at in reverse 1..links.size {
    link = links[at]
    height = heights[at].checked_add(link.length) else return false
    if height.checked_add(heights[link.parent]) is none { return false }
    heights[link.parent] = max(heights[link.parent], height)
  }

  true
}
