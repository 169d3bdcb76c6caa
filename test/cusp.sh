#!/bin/sh
# Dividing by Δ has to be exact at a million terms. That's only quick in an optimized build.
set -e

folder=$(mktemp -d)
trap 'rm -r "$folder"' EXIT
stet build tests/cusp/main.stet -o "$folder/cusp"
"$folder/cusp"
