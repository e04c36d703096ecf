#!/bin/sh
# Adds the package to a new program, and proves the claims of tests/relying.stet there.
#
# That proves the package's claims again, without proofs/found/, so a proof that only just passes in
# this folder can fail there. Run it from the project's top.
set -eu

package=$PWD
folder=$(mktemp -d)
trap 'rm -rf "$folder"' EXIT

stet new "$folder/user" tool empty >/dev/null
cd "$folder/user"
stet add "$package" trees/centroid >/dev/null
sed 's|^import centroid|import trees/centroid|' "$package/tests/relying.stet" >src/relying.stet
stet prove src/relying.stet
