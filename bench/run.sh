#!/bin/sh
# Runs one of this folder's programs as `stet build` makes it, as in `bench/run.sh sizes`.
#
# A .stet script in test/ gets a development build, which has no SIMD or inlining, so its times
# aren't those that a user's program takes.
set -eu

scratch=$(mktemp -d)
trap 'rm -rf "$scratch"' EXIT

stet build "$(dirname "$0")/$1.stet" -o "$scratch/$1"
"$scratch/$1"
