#!/bin/sh
# Runs bench/sizes.stet as `stet build` makes it. A .stet script gets a development build,
# which has no SIMD or inlining, so its times aren't those that a user's program takes.
set -eu

scratch=$(mktemp -d)
trap 'rm -rf "$scratch"' EXIT

stet build bench/sizes.stet -o "$scratch/sizes"
"$scratch/sizes"
