#!/bin/sh
# The arithmetic has to give the same answers on any number of cores.
set -e

folder=$(mktemp -d)
trap 'rm -r "$folder"' EXIT
stet build tests/cores/main.stet -o "$folder/answers"

for cores in 1 2 3 4 7; do
  STET_CORES=$cores "$folder/answers" >"$folder/$cores"
  test -s "$folder/$cores"
  diff "$folder/1" "$folder/$cores"
done
