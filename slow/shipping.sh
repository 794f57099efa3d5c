#!/bin/sh
# Uses the package as its users do, from new projects that add it. The package's own `stet prove`
# can't stand in for this, since a user gets neither its tests nor proofs/found/. Nor does a user
# have this machine's cached proofs, so no command here reads them.
set -eu

package=$(cd "$(dirname "$0")/.." && pwd)
work=$(mktemp -d)
cache=$(mktemp -d)
trap 'rm -rf "$work" "$cache"' EXIT

# Prints the README's whole program with that number, counting from 1.
readme_example() {
  awk -v wanted="$1" '/^import / { on = ++count == wanted } /^```/ { on = 0 } on' "$package/README.md"
}

# Makes a project of the program on standard input, releases it, and checks its first line.
release() {
  echo "== release $1"
  stet new "$work/$1" tool empty > /dev/null
  cd "$work/$1"
  cat > src/main.stet
  stet add "$package" local/batching > /dev/null
  stet release --fresh -o out/program
  out/program > printed
  [ "$(head -n 1 printed)" = "$2" ] || { echo "$1 should first print: $2"; cat printed; exit 1; }
}

readme_example 1 | release first "[3, 10], padding 4"
readme_example 2 | release training "epoch 0: [[1, 7], [3, 5]]"

# A release proves the claims that its own calls depend on, for its own types. So one caller does as
# little as it can, and another makes every call, with results of many types.
release least "1" <<'END'
import local/batching { Settings }

fn main() { Console.print("{batching.plan([1, 2], Settings { budget: 4, max_classes: 1 }).padding}") }
END

sed 's|^import batching|import local/batching|' "$package/slow/every_call.stet" | release most "true"

for project in first training; do
  echo "== prove the dependencies of $project"
  cd "$work/$project"
  stet prove deps --fresh
done

echo "== publish"
mkdir "$work/clean"
cd "$package"
git ls-files --cached --others --exclude-standard | tar -cf - -T - | tar -xf - -C "$work/clean"
cd "$work/clean"
STET_CACHE="$cache" stet publish "$work/published" batching 1.0

echo "shipping: passed"
