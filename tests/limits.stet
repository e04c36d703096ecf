// The limits on work, as the numbers that README.md gives. The public claims name the code's own
// constants, so without this a change to one of those would loosen them unnoticed.

import /internals/cell_sizes { max_cell_size }
import /internals/halving { log2 }
import /internals/marking { first_batch, search_overhead }

pub proof fn the_limits_are_as_documented(node_count: Size) {
  claim max_cell_size == 255
  claim search_overhead(node_count) == 3 * log2(node_count) + 512
  claim first_batch + 1 == 33
}
