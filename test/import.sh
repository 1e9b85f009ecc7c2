#!/bin/sh
# Adds the package to a new program, as a user would, and runs and proves the README's examples
# there, with only the grant that the README shows.
# A `proved require` on any `pub fn` would make each user prove the package's claims again.
set -e
package=$PWD
app=$(mktemp -d)
trap 'rm -rf "$app"' EXIT
cd "$app"
stet new . tool empty
rm -f src/main.tests
use_example() {
  awk -v wanted="$1" '/^```/ { is_in = /stet/ && ++seen == wanted; next } is_in' \
    "$package/README.md" > src/main.stet
}
check_example() {
  use_example "$1"
  test "$(stet run src/main.stet)" = "$2"
  stet prove -v > proof.txt
  if grep 'deps/local.dirtymark/heap' proof.txt; then exit 1; fi
}
use_example 1
status=0
stet add "$package" local/dirtymark || status=$?
test "$status" = 3  # It's added, and waits for its grant.
grep '^  may use' "$package/README.md" >> package.stet
check_example 1 "true false"
check_example 2 "16384 true"

# Tending as the array example does keeps up with clones of a much larger table.
tending=$(grep 'heap\.tend()' src/main.stet)
cat > src/main.stet <<END
import local/dirtymark { Layout, PagedHeap }

fn main() {
  var heap = PagedHeap.new(Layout { pages: 131_072, roots: 1 })
  var array = heap.allocate(links: 1_000_000)
  heap.set_root(0, array)
  for index in 0..1_000_000 { heap.set_link(array, index, heap.allocate(links: 0, data: 10)) }

  for _ in 0..300 {
    array = heap.clone(array)
    heap.set_root(0, array)
$tending
  }
}
END
stet build -o clones
./clones
