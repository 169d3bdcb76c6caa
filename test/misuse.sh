#!/bin/sh
# A caller's mistake has to stop the program, and never give it another object's data.
set -e

folder=$(mktemp -d)
trap 'rm -r "$folder"' EXIT

# Any arguments are the stet command to use in place of `build`.
stet "${@:-build}" tests/misuse/main.stet -o "$folder/misuse"

# Takes what the panic has to say, and then the program's arguments.
expect_panic() {
  message=$1
  shift
  if "$folder/misuse" "$@" 2>"$folder/log"; then
    echo "$* wasn't stopped"
    exit 1
  fi

  if ! grep -q "$message" "$folder/log"; then
    echo "$* was stopped for another reason: $(cat "$folder/log")"
    exit 1
  fi
}

ref_calls=$("$folder/misuse" calls ref)
mark_calls=$("$folder/misuse" calls mark)

for call in ${ref_calls:?}; do
  "$folder/misuse" ref "$call" none
  expect_panic "stale Ref" ref "$call" stale
  expect_panic "wrong stack" ref "$call" other-prime
  expect_panic "wrong stack" ref "$call" other-prime-older
done

for kind in number list series; do
  kind_calls=$("$folder/misuse" calls "$kind")
  for call in ${kind_calls:?}; do
    for mistake in next-kind previous-kind; do
      expect_panic "wrong kind: that Ref isn't to a $kind" ref "$call" "$mistake"
    done

    # A call mustn't take this for a series that's too short.
    if [ "$kind" != list ]; then
      expect_panic "wrong kind: that Ref isn't to a $kind" ref "$call" empty-list
    fi
  done
done

for call in ${mark_calls:?}; do
  "$folder/misuse" mark "$call" none
  expect_panic is_open mark "$call" closed
  expect_panic is_open mark "$call" other-prime
done

for call in hecke hecke_matrix; do
  for setting in index=1 index=1000000000 weight=2 level=1; do
    "$folder/misuse" range "$call" "$setting"
  done

  expect_panic Index range "$call" index=0
  expect_panic Index range "$call" index=1000000001
  expect_panic Level range "$call" level=0
  for weight in -2 -1 0 1 3 9223372036854775807; do
    expect_panic Weight range "$call" "weight=$weight"
  done
done

# The numbers are the prime, the index, the weight and the level.
theta_squared=1,4,4,0,4,8,0,0,4,4,8,0,0,8,0,0
for index in 1 3 5; do
  expect_panic Weight hecke "1000000007,$index,1,4" "$theta_squared"
done

expect_panic Weight hecke_matrix 1000000007,3,1,4 "$theta_squared"
expect_panic Weight hecke_matrix 1000000007,2,3,1 ""
for prime in 1000000007 2; do
  for level in 1 2; do
    "$folder/misuse" hecke "$prime,2,4,$level" 1,2,3,4,5
    expect_panic Weight hecke "$prime,2,3,$level" 1,2,3,4,5
  done
done

for call in basis cancel; do
  "$folder/misuse" range "$call" precision=0
  expect_panic Size range "$call" precision=-1
done

"$folder/misuse" range truncate precision=1
expect_panic "precision <= @size" range truncate precision=2

for call in dilate decimate; do
  "$folder/misuse" range "$call" step=1
  expect_panic "step >= 1" range "$call" step=0
done

"$folder/misuse" range power exponent=0
expect_panic "exponent >= 0" range power exponent=-1

"$folder/misuse" range shift places=0
expect_panic Size range shift places=-1

"$folder/misuse" range item index=0
expect_panic Index range item index=1
expect_panic Size range item index=-1

"$folder/misuse" shape polynomial 2,2
for lengths in 0 2 1,1 3,3 1,2 2,1 2,3; do
  expect_panic "wrong shape" shape polynomial "$lengths"
done
