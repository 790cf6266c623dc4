#!/bin/sh
# Adds this folder to a project and uses it, as README.md tells a user to, and fails unless all of
# that goes cleanly.
#
# `stet add` proves the package's guards again, with an empty cache and without proofs/, so it can
# fail though `stet prove` passes here.
set -eu

before_priorities=59ec352655f7691115e370da022bc5e08b279b62

package=$(cd "$(dirname "$0")/.." && pwd)
scratch=$(mktemp -d)
trap 'rm -rf "$scratch"' EXIT
trap 'exit 1' INT TERM

fail() {
  echo "FAILED: $1" >&2
  exit 1
}

# Moves to a new project that has an empty cache of its own.
start_project() {
  export STET_CACHE="$scratch/$1-cache"
  stet new "$scratch/$1" tool empty > /dev/null
  cd "$scratch/$1"
}

add() {
  status=0
  stet add "$1" plots/swarm > "$scratch/report" 2>&1 || status=$?
  cat "$scratch/report"
  [ "$status" = 0 ] || fail "stet add exited with $status"
  [ "$(tail -n 1 "$scratch/report")" = "add: passed." ] || fail "stet add didn't say that it passed"
  if grep -qE 'NOT PROVED|NOT READY' "$scratch/report"; then fail "stet add reported a fault"; fi
  if grep -q 'unproved guard' "$scratch/report"; then fail "stet add warned of a guard"; fi
}

# Prints the first block in README.md that's in this language.
readme_block() {
  sed -n "/^\`\`\`$1\$/,\$p" "$package/README.md" | sed '1d; /^```$/,$d'
}

# Runs the project's program, and compares what it prints with standard input.
expect_output() {
  stet run < /dev/null > "$scratch/output" || fail "the program didn't run"
  diff - "$scratch/output" || fail "the program printed something else"
}

expect_readme_example() {
  readme_block stet > src/main.stet
  readme_block text | expect_output
}

grep -qF '`stet add DIR plots/swarm`' "$package/README.md" || fail "README.md has another command"

echo "== Adding the package to a new project"
start_project new
add "$package"

echo "== Running the first example in README.md"
expect_readme_example

echo "== Laying out a plot that has priorities"
cat > src/main.stet << 'END'
import plots/swarm { Observation, Options }

fn main() {
  observations = [("a", 0.0), ("a", 1.0), ("b", 0.0)].map(((category, priority)) => {
    Observation { position: 0.0, radius: 5.0, category, priority }
  })

  layout = swarm.lay_out(observations, 100.0, Options { gap: 5.0, categories: ["z", "b"] })
  for group in layout.swarms {
    Console.print("{group.category} from {group.band.low} to {group.band.high}")
    for dot in group.dots { Console.print("  {dot.observation} at {dot.across}") }
  }
}
END
expect_output << 'END'
z from 0 to 20
b from 25 to 55
  2 at 40
a from 60 to 100
  0 at 90
  1 at 80
END

echo "== Proving the package's claims in that project"
stet prove deps || fail "stet prove deps didn't pass"

echo "== Adding the package over the version from before priorities"
mkdir "$scratch/old-package"
git -C "$package" archive -o "$scratch/old-package.tar" "$before_priorities"
tar -xf "$scratch/old-package.tar" -C "$scratch/old-package"
start_project upgraded
add "$scratch/old-package"
add "$package"
expect_readme_example

echo "All passed."
