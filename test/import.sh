#!/bin/sh
# Adds the package to a new program, as a user would, and runs and proves the README's example there,
# with only the grant that the README shows.
# A `proved require` on any `pub fn` would make each user prove the package's claims again.
set -e
package=$PWD
app=$(mktemp -d)
trap 'rm -rf "$app"' EXIT
cd "$app"
stet new . tool empty
rm -f src/main.tests
sed -n '/^```stet/,/^```$/p' "$package/README.md" | grep -v '^```' > src/main.stet
status=0
stet add "$package" local/dirtymark || status=$?
test "$status" = 3  # It's added, and waits for its grant.
grep '^  may use' "$package/README.md" >> package.stet
test "$(stet run src/main.stet)" = "true false"
stet prove -v > proof.txt
if grep 'deps/local.dirtymark/heap' proof.txt; then exit 1; fi
