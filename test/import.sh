#!/bin/sh
# Adds the package to a new program, as a user would, and runs and proves the README's example there.
# A `proved require` on any `pub fn` would make each user prove the package's claims again.
set -e
package=$PWD
app=$(mktemp -d)
trap 'rm -rf "$app"' EXIT
cd "$app"
stet new . tool empty
rm -f src/main.tests
sed -n '/^```stet/,/^```$/p' "$package/README.md" | grep -v '^```' > src/main.stet
stet add "$package" local/dirtymark
test "$(stet run src/main.stet)" = "true false"
stet prove -v > proof.txt
if grep 'deps/local.dirtymark/heap' proof.txt; then exit 1; fi
