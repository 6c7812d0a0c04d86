#!/bin/sh
# Runs and proves the README's example in a project of its own. A program that imports this package
# proves many of its claims again, without proofs/found/, so a proof can pass here and fail there.
set -eu

package=$(cd "$(dirname "$0")/.." && pwd)
folder=$(mktemp -d)
trap 'rm -rf "$folder"' EXIT
cd "$folder"
stet new page tool empty
cd page
stet add "$package" desk/returns
sed -n '/^```stet/,/^```$/p' "$package/README.md" | grep -v '^```' > src/main.stet
test "$(stet run src/main.stet)" = "[applied, stale]
910, then 190
2 counts changed
100: 1 of 2 in
910 at moment 2"
stet prove --fresh
