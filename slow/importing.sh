#!/bin/sh
# Adds the package to a new program, and proves a claim there, as README.md says that a user can.
#
# That proves the package's claims again, without proofs/found/, so a proof that only just passes in
# this folder can fail there. Run it from the project's top.
set -eu

package=$PWD
folder=$(mktemp -d)
trap 'rm -rf "$folder"' EXIT

stet new "$folder/user" tool empty >/dev/null
cd "$folder/user"
stet add "$package" trees/centroid >/dev/null
cat >src/relying.stet <<'STET'
import trees/centroid { Edge, Tree, TreeError }

pub fn size(node_count: Int, edges: [Edge]) -> Int fails TreeError {
  claim if succeeds { result == node_count }

  Tree.new(node_count, edges).node_count()
}
STET
stet prove src/relying.stet
