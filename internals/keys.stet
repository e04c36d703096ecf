// A *key* is a distance and a node in one number, which sorts by distance and then by node.

// How many of a key's low bits hold the node.
pub type NodeBits = Int where 0 <= it <= 30

pub trait Packed: Plain + Ordered {
  pack(distance: Int, node: u32, bits: NodeBits) -> Self
  unpack(self, bits: NodeBits) -> (Int, u32)

  // The same node's key from a place that's this much farther away.
  farther(self, distance: Int, bits: NodeBits) -> Self

  // This comes after every real key, and can still be made farther.
  absent() -> Self

  // For claims, a key as a number, what a distance of 1 adds to that, and the absent key's.
  spec value(self) -> Int
  spec unit(bits: NodeBits) -> Int
  spec top() -> Int
}

// Whether an Int is wide enough for keys whose distances are at most twice `span`.
pub fn fit_int(span: Int, bits: NodeBits) -> Bool { span < 1 << (61 - bits) }

pub Int is Packed {
  fn pack(distance: Int, node: u32, bits: NodeBits) -> Int { distance * (1 << bits) + node }

  fn unpack(self, bits: NodeBits) -> (Int, u32) { (self >> bits, u32(self & ((1 << bits) - 1))) }

  fn farther(self, distance: Int, bits: NodeBits) -> Int { self + distance * (1 << bits) }

  fn absent() -> Int { 1 << 62 }

  spec fn value(self) -> Int { self }
  spec fn unit(bits: NodeBits) -> Int { 1 << bits }
  spec fn top() -> Int { 1 << 62 }
}

// There's room for any node here, so it's given 32 bits.
pub i128 is Packed {
  fn pack(distance: Int, node: u32, _bits: NodeBits) -> i128 { (i128(distance) << 32) + node }

  fn unpack(self, _bits: NodeBits) -> (Int, u32) { (Int(self >> 32), u32(self & 0xffff_ffff)) }

  fn farther(self, distance: Int, _bits: NodeBits) -> i128 { self + (i128(distance) << 32) }

  fn absent() -> i128 { i128(1) << 100 }

  spec fn value(self) -> Int { self }
  spec fn unit(_bits: NodeBits) -> Int { 1 << 32 }
  spec fn top() -> Int { 1 << 100 }
}
