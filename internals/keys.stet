// A *key* is a distance and a node in one number, which sorts by distance and then by node.

import ./values { Nearest, comes_after }

// How many of a key's low bits hold the node.
pub type NodeBits = Int where 0 <= it <= 30

pub trait Packed: Plain + Ordered {
  pack(distance: Int, node: u32, bits: NodeBits) -> Self
    claim result.value() == key_of(Self.unit(bits), distance, node)

  unpack(self, bits: NodeBits) -> (Int, u32)
    claim result.0 == distance_of(Self.unit(bits), @value())
      and result.1 == node_of(Self.unit(bits), @value())

  // The same node's key from a place that's this much farther away.
  farther(self, distance: Int, bits: NodeBits) -> Self
    claim result.value() == @value() + key_of(Self.unit(bits), distance, 0)

  // The least key that comes after this one.
  next(self) -> Self
    claim result.value() == @value() + 1

  // This comes after every real key, and can still be made farther.
  absent() -> Self

  // For claims, a key as a number, what a distance of 1 adds to that, and the absent key's.
  spec value(self) -> Int
  spec unit(bits: NodeBits) -> Int
  spec top() -> Int
}

// Whether an Int is wide enough for keys whose distances are at most twice `span`.
pub fn fit_int(span: Int, bits: NodeBits) -> Bool {
  claim if span >= 0 {
    has_room<i128>(span, bits) and (not result or has_room<Int>(span, bits))
  }

  span < 1 << (61 - bits)
}

pub Int is Packed {
  fn pack(distance: Int, node: u32, bits: NodeBits) -> Int { distance * (1 << bits) + node }

  fn unpack(self, bits: NodeBits) -> (Int, u32) { (self >> bits, u32(self & ((1 << bits) - 1))) }

  fn farther(self, distance: Int, bits: NodeBits) -> Int { self + distance * (1 << bits) }

  fn next(self) -> Int { self + 1 }

  fn absent() -> Int { 1 << 62 }

  spec fn value(self) -> Int { self }
  spec fn unit(bits: NodeBits) -> Int { 1 << bits }
  spec fn top() -> Int { 1 << 62 }
}

// There's room for any node here, so it's given 32 bits.
pub i128 is Packed {
  fn pack(distance: Int, node: u32, _bits: NodeBits) -> i128 { (i128(distance) << 32) + node }

  fn unpack(self, _bits: NodeBits) -> (Int, u32) { (Int(self >> 32), u32(self & 0xffff_ffff)) }

  fn farther(self, distance: Int, _bits: NodeBits) -> i128 { self + (i128(distance) << 32) }

  fn next(self) -> i128 { self + 1 }

  fn absent() -> i128 { i128(1) << 100 }

  spec fn value(self) -> Int { self }
  spec fn unit(_bits: NodeBits) -> Int { 1 << 32 }
  spec fn top() -> Int { 1 << 100 }
}

// No key comes before this one.
pub inline fn lowest<K: Packed>() -> K {
  claim result.value() == 0
  claim never panics

  K.pack(0, 0, 0)
}

// No node's key at this distance comes after this one.
pub inline fn last_at<K: Packed>(distance: Int, bits: NodeBits) -> K {
  K.pack(distance, u32((1 << bits) - 1), bits)
}

// Where the keys that come after a place start, of those whose distances are at most `span`. The
// place may be any two numbers, so it can't simply be packed.
pub fn start_after<K: Packed>(place: Nearest?, span: Int, bits: NodeBits) -> K {
  proved require has_room<K>(span, bits)
  claim 0 <= result.value() <= K.top()
    and starts_after(place, K.unit(bits), span, 1 << bits, result.value())
  claim never panics

  proof is_in_range<K>(
    span,
    bits,
    (place?.distance else 0).clamp(0, span),
    (place?.node else 0).clamp(0, (1 << bits) - 1),
  )
  Nearest { node, distance } = place else return lowest<K>()
  if distance < 0 { return lowest<K>() }
  if distance > span { return last_at<K>(span, bits).next() }
  if node < 0 { return K.pack(distance, 0, bits) }
  if node >= 1 << bits { return last_at<K>(distance, bits).next() }
  K.pack(distance, u32(node), bits).next()
}

// The mark that a key stands for.
pub inline fn as_nearest<K: Packed>(key: K, bits: NodeBits) -> Nearest {
  proved require 0 <= distance_of(K.unit(bits), key.value()) <= Int.max_value()
  claim result.distance == distance_of(K.unit(bits), key.value())
    and result.node == node_of(K.unit(bits), key.value())
  claim never panics

  (distance, node) = key.unpack(bits)
  Nearest { node, distance }
}

// The claims about keys are written in these terms.

pub spec fn key_of(unit: Int, distance: Int, node: Int) -> Int {
  opaque

  claim if 0 <= node < unit {
    distance_of(unit, result) == distance and node_of(unit, result) == node
  }

  distance * unit + node
}

pub spec fn distance_of(unit: Int, key: Int) -> Int {
  opaque
  if unit > 0 { key.floor_div(unit) } else { 0 }
}

pub spec fn node_of(unit: Int, key: Int) -> Int {
  opaque
  if unit > 0 { key.floor_mod(unit) } else { 0 }
}

pub spec fn has_room<K: Packed>(span: Int, bits: NodeBits) -> Bool {
  0 <= span and 1 << bits <= K.unit(bits) and key_of(K.unit(bits), 2 * span + 1, 0) <= K.top()
}

// Whether the keys from `low` on are just those that come after a place.
pub spec fn starts_after(place: Nearest?, unit: Int, span: Int, node_count: Int, low: Int) -> Bool {
  every distance in 0..span + 1 {
    every node in 0..node_count {
      (low <= key_of(unit, distance, node)) == comes_after(place, node, distance)
    }
  }
}

pub proof fn keys_sort_by_distance(unit: Int, a: Int, a_node: Int, b: Int, b_node: Int) {
  about key_of(unit, a, a_node), key_of(unit, b, b_node)
  claim if 0 <= a_node < unit and 0 <= b_node < unit {
    (key_of(unit, a, a_node) <= key_of(unit, b, b_node)) == (a < b or (a == b and a_node <= b_node))
  }
}

pub proof fn distances_add(unit: Int, distance: Int, node: Int, more: Int) {
  claim key_of(unit, distance, node) + key_of(unit, more, 0) == key_of(unit, distance + more, node)
}

pub proof fn is_in_range<K: Packed>(span: Int, bits: NodeBits, distance: Int, node: Int) {
  spec unit = K.unit(bits)

  require has_room<K>(span, bits), -span <= distance <= 2 * span, 0 <= node < 1 << bits

  claim -K.top() <= distance * unit <= key_of(unit, distance, node) < K.top()
  claim distance < 0 or key_of(unit, distance, node) >= 0
}
