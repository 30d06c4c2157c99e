#!/bin/sh
# Runs each of README.md's examples in a new program, and compares what it prints with what's shown.
set -eu

package=$PWD
program=$(mktemp -d)
trap 'rm -rf "$program"' EXIT
cd "$program"
stet new . tool empty > /dev/null
rm -f src/main.tests
stet add "$package" local/treelayout > /dev/null

# The later examples only show a main, and use the first one's node type.
awk '
  /^```stet$/ { count++; is_code = 1; printf "%s", shared > (count ".example"); next }
  /^```/ { is_code = 0 }
  is_code && /^fn main/ { has_main = 1 }
  is_code && !has_main { shared = shared $0 "\n" }
  is_code { print > (count ".example") }
  /^This prints `/ { split($0, parts, "`"); print parts[2] > (count ".shown") }
' "$package/README.md"

for example in *.example; do
  cp "$example" src/main.stet
  stet run > printed
  diff "${example%.example}.shown" printed
done
