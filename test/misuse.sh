#!/bin/sh
# A caller's mistake has to stop the program, and never give it another object's data.
set -e

folder=$(mktemp -d)
trap 'rm -r "$folder"' EXIT
stet build tests/misuse/main.stet -o "$folder/misuse"

# Takes the program's three arguments, and what the panic has to say.
expect_panic() {
  if "$folder/misuse" "$1" "$2" "$3" 2>"$folder/log"; then
    echo "$1 $2 $3 wasn't stopped"
    exit 1
  fi

  if ! grep -q "$4" "$folder/log"; then
    echo "$1 $2 $3 was stopped for another reason: $(cat "$folder/log")"
    exit 1
  fi
}

ref_calls=$("$folder/misuse" calls ref)
kind_calls=$("$folder/misuse" calls kind)
mark_calls=$("$folder/misuse" calls mark)

for call in ${ref_calls:?}; do
  "$folder/misuse" ref "$call" none
  expect_panic ref "$call" stale "stale Ref"
  expect_panic ref "$call" other-prime "wrong stack"
  expect_panic ref "$call" other-prime-older "wrong stack"
done

for call in ${kind_calls:?}; do
  if [ "$call" = power ]; then reason="require @kind"; else reason="wrong kind"; fi
  expect_panic ref "$call" next-kind "$reason"
  expect_panic ref "$call" previous-kind "$reason"
done

for call in ${mark_calls:?}; do
  "$folder/misuse" mark "$call" none
  expect_panic mark "$call" closed is_open
  expect_panic mark "$call" other-prime is_open
done

for call in hecke hecke_matrix; do
  for setting in index=1 index=1000000000 weight=1 level=1; do
    "$folder/misuse" range "$call" "$setting"
  done

  expect_panic range "$call" index=0 Index
  expect_panic range "$call" index=1000000001 Index
  expect_panic range "$call" weight=0 Weight
  expect_panic range "$call" level=0 Level
done

for call in basis cancel; do
  "$folder/misuse" range "$call" precision=0
  expect_panic range "$call" precision=-1 Size
done

"$folder/misuse" shape polynomial 2,2
for lengths in 0 2 1,1 3,3 1,2 2,1 2,3; do
  expect_panic shape polynomial "$lengths" "wrong shape"
done
