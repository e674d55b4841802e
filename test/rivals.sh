#!/bin/sh
# Comparing the rivals takes thousands of games, so it needs an optimized build and every core.
set -e
folder=$(mktemp -d)
trap 'rm -r "$folder"' EXIT
stet build test/rivals/compare.stet -o "$folder/compare"
"$folder/compare"
