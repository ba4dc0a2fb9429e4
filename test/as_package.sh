#!/bin/sh
# Tests that another project can add the library and call it. It runs in an empty folder.
set -eu

project=$(cd "$(dirname "$0")/.." && pwd)
stet new caller tool empty
cd caller
stet add "$project/src" planning/coverage

# The program is the example in README.md.
sed -n '/^```stet$/,/^```$/{/^```/!p;}' "$project/README.md" > src/main.stet
stet run > out
echo '2027-01-15T10:32:07.286038Z to 2027-01-15T15:00:00.000Z: 2113 nm' | diff - out
