#!/bin/sh
# Adds the package to separate programs, as README.md says to, and proves, releases and runs them.
#
# Each proves the package's claims again, for the code that it uses, and without proofs/found/. So a
# proof can pass in this folder and still stop a user's release.
set -eu

package=$(cd "$(dirname "$0")/.." && pwd)
scratch=$(mktemp -d)
trap 'rm -rf "$scratch"' EXIT

readme_example() {
  awk -v wanted="$1" '
    /^```/ { inside = $0 == "```stet" && ++count == wanted; next }
    inside' "$package/README.md"
}

# Takes a program's name and the first line that it should print, and reads its source from
# standard input. Each starts with an empty cache, so that no earlier proof can help it.
release() (
  echo "Releasing $1"
  mkdir -p "$scratch/$1/src"
  cd "$scratch/$1"
  export STET_CACHE="$scratch/$1.cache"
  source=$(cat)
  cp "$package/package.stet" .
  stet add "$package" local/ringing
  printf '%s\n' "$source" > src/main.stet
  stet check --fix
  stet prove
  stet release
  out/main > printed.txt
  test "$(head -n 1 printed.txt)" = "$2"
)

examples=$(grep -c '^```stet$' "$package/README.md")
for number in $(seq "$examples"); do
  readme_example "$number" | release "example$number" "invite desk"
done

sed 's|^import ringing|import local/ringing|' "$package/demo/main.stet" |
  release demo "A call by day"

release every_method "invite desk" <<'END'
import local/ringing { Call, Plan, Target }

fn main() {
  var call = Call.new(Plan { targets: [Target { destination: "desk" }], give_up_after: 1m })
  var actions = call.advance(call.next_due() else panic("a new call has no answer"))
  actions += call.ring(1s, "mobile")
  actions += call.report(2s, "desk", :progress("ringing"))
  actions += call.abandon(3s)
  for action in actions { Console.print("{action}") }
  if call.answer() is some(answer) { Console.print("{answer}") }
  if call.fallback_reason() is some(reason) { Console.print(reason.name) }
  if call.branch("desk") is some(desk) { Console.print("{desk.status}") }
  for branch in call.branches() {
    for entry in branch.history { Console.print("{entry.event}") }
  }
}
END

echo "Passed"
