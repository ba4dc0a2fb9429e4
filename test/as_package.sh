#!/bin/sh
# Tests that another project can add the library and call it. It runs in an empty folder.
set -eu

project=$(cd "$(dirname "$0")/.." && pwd)
stet new caller tool empty
cd caller
stet add "$project/src" planning/coverage > added 2>&1 || { cat added; exit 1; }
if grep NaN added; then exit 1; fi

# Prints the first or the second program in README.md.
readme_example() {
  awk -v wanted="$1" '/^```/ { inside = /stet/ && ++seen == wanted; next } inside' "$project/README.md"
}

readme_example 1 > src/main.stet
stet run < "$project/examples/pacific.json" > out
echo '2 gaps' | diff - out
if sed s/closures/closure/ "$project/examples/pacific.json" | stet run 2> err; then exit 1; fi
grep "can't read the plan: .*airports\[2\].*closure isn't allowed" err

readme_example 2 > src/main.stet
stet run > out
echo '2027-01-15T10:32:07.286038Z to 2027-01-15T15:00:00.000Z: 2113 nm' | diff - out

# The caller's tests become this project's program, which can see only what the library makes public.
sed 's|^import ../src/coverage|import planning/coverage|' "$project/test/caller.tests" > src/main.stet
echo 'fn main() {}' >> src/main.stet
mkdir examples
cp "$project/examples/pacific.json" examples
stet test
