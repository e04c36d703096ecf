// Trees for the other tests to use.

import centroid { Edge }

pub fn edge(from: Int, to: Int, length: Int) -> Edge { Edge { from, to, length } }
