// How large a cell may be. No answer depends on that, only the speed and the limits on work.

// How many levels an address has room for, counting the cell's own center.
pub const cell_depth = 7

// The most nodes in one of a cell's branches. Each level below the center halves a branch, and the
// last has to leave every node alone.
pub const max_branch_size = (1 << cell_depth) - 1

// A cell has room for two such branches and a center.
pub const max_cell_size = 2 * max_branch_size + 1

// The most nodes that a branch may have in one tree's cells. A larger one is split again.
pub type BranchLimit = Int where 1 <= it <= max_branch_size

// Large cells keep a large tree's upper levels in the cache, and small ones have fewer marks to
// try. So a branch gets this share of the tree, which would make about a thousand full cells.
const branches_per_tree = 2048

// Smaller cells would gain little. This makes them up to 15 nodes, which is already too few to be
// crowded with marks (see cell_marks.stet).
const least_branch_limit = 7

pub fn branch_limit(node_count: Size) -> BranchLimit {
  (node_count / branches_per_tree).clamp(least_branch_limit, max_branch_size)
}
