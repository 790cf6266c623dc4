#!/bin/sh
# Runs the largest plots in test/priorities.stet, as `stet build` makes it.
set -eu

scratch=$(mktemp -d)
trap 'rm -rf "$scratch"' EXIT

stet build test/priorities.stet -o "$scratch/priorities"
"$scratch/priorities" million
