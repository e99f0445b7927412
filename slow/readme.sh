#!/bin/sh
# Follows README.md's steps to a first call, from an empty folder, and compares what it prints.
set -eu

package=$(cd "$(dirname "$0")/.." && pwd)
scratch=$(mktemp -d)
trap 'rm -rf "$scratch"' EXIT

# Prints README.md's first block in this language.
first_block() {
  awk -v fence="\`\`\`$1" '
    /^```/ { inside = $0 == fence && ++count == 1; next }
    inside' "$package/README.md"
}

mkdir "$scratch/first"
cd "$scratch/first"
eval "$(first_block sh | sed 's/DIR/"$package"/')"
first_block stet > src/main.stet
stet run > "$scratch/printed.txt"
first_block text | diff - "$scratch/printed.txt"
