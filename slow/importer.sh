#!/bin/sh
# Imports the package from a new project, and proves the README's example and the demo there. An
# importer repeats the package's proofs, so one that only just passes here may fail for a user.
set -eu

package=$(cd "$(dirname "$0")/.." && pwd)
scratch=$(mktemp -d)
trap 'rm -rf "$scratch"' EXIT

stet new "$scratch/user" tool empty >/dev/null
cd "$scratch/user"
rm -f src/main.tests
stet add "$package" local/slowly

awk '/^```stet/ { inside = 1; next } /^```/ { inside = 0 } inside' "$package/README.md" >src/main.stet
stet prove

# A plain `stet prove` repeats only the claims that the program relies on. This repeats them all.
stet prove deps

sed 's|^import slowly|import local/slowly|' "$package/demo/main.stet" >src/main.stet
stet prove
