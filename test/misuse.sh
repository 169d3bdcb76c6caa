#!/bin/sh
# A caller's mistake has to stop the program, and never give it another object's data.
set -e

folder=$(mktemp -d)
trap 'rm -r "$folder"' EXIT
stet build tests/misuse/main.stet -o "$folder/misuse"

expect_panic() {
  if "$folder/misuse" "$1" 2>"$folder/log"; then
    echo "$1 wasn't stopped"
    exit 1
  fi

  cat "$folder/log"
  grep -q "$2" "$folder/log"
}

"$folder/misuse" no-mistake
for use in read store multiply keep; do expect_panic "$use-stale" "stale Ref"; done
expect_panic closed-mark is_open
expect_panic wrong-kind "wrong kind"
