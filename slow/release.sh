#!/bin/sh
# Adds the package to a separate program, as README.md says to, and proves, releases and runs that.
set -eu

package=$(cd "$(dirname "$0")/.." && pwd)
scratch=$(mktemp -d)
trap 'rm -rf "$scratch"' EXIT

readme_example() {
  awk -v wanted="$1" '
    /^```/ { inside = $0 == "```stet" && ++count == wanted; next }
    inside' "$package/README.md"
}

# Takes a name for the program, and reads its source from standard input.
release() (
  echo "Releasing $1"
  mkdir -p "$scratch/$1/src"
  cd "$scratch/$1"
  source=$(cat)
  cp "$package/package.stet" .
  stet add "$package" local/ringing
  printf '%s\n' "$source" > src/main.stet
  stet check --fix
  stet prove
  stet release
  out/main > printed.txt
  test "$(head -n 1 printed.txt)" = "invite desk"
)

readme_example 1 | release example1
echo "Passed"
