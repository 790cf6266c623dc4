#!/bin/sh
# Adds this folder to a new project, as a new user would, and fails unless that goes cleanly.
#
# `stet add` proves the package's guards again, with an empty cache and without proofs/, so it can
# fail though `stet prove` passes here.
set -eu

package=$(cd "$(dirname "$0")/.." && pwd)
scratch=$(mktemp -d)
trap 'rm -rf "$scratch"' EXIT
trap 'exit 1' INT TERM

fail() {
  echo "FAILED: $1" >&2
  exit 1
}

# Moves to a new project that has an empty cache of its own.
start_project() {
  export STET_CACHE="$scratch/$1-cache"
  stet new "$scratch/$1" tool empty > /dev/null
  cd "$scratch/$1"
}

add() {
  status=0
  stet add "$1" plots/swarm > "$scratch/report" 2>&1 || status=$?
  cat "$scratch/report"
  [ "$status" = 0 ] || fail "stet add exited with $status"
  [ "$(tail -n 1 "$scratch/report")" = "add: passed." ] || fail "stet add didn't say that it passed"
  if grep -qE 'NOT PROVED|NOT READY' "$scratch/report"; then fail "stet add reported a fault"; fi
}

echo "== Adding the package to a new project"
start_project new
add "$package"

echo "All passed."
