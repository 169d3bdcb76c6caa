#!/bin/sh
# A caller's mistake has to stop the program, and never give it another object's data.
set -e

folder=$(mktemp -d)
trap 'rm -r "$folder"' EXIT

# Any arguments are the stet command to use in place of `build`.
stet "${@:-build}" tests/misuse/main.stet -o "$folder/misuse"

# Takes what the panic has to say, and then the program's arguments.
expect_panic() {
  message=$1
  shift
  if "$folder/misuse" "$@" 2>"$folder/log"; then
    echo "$* wasn't stopped"
    exit 1
  fi

  if ! grep -q "$message" "$folder/log"; then
    echo "$* was stopped for another reason: $(cat "$folder/log")"
    exit 1
  fi
}

ref_calls=$("$folder/misuse" calls ref)
mark_calls=$("$folder/misuse" calls mark)

for call in ${ref_calls:?}; do
  "$folder/misuse" ref "$call" none
  expect_panic "stale Ref" ref "$call" stale
  expect_panic "wrong stack" ref "$call" other-prime
  expect_panic "wrong stack" ref "$call" other-prime-older
done

for kind in number list series; do
  kind_calls=$("$folder/misuse" calls "$kind")
  for call in ${kind_calls:?}; do
    for mistake in next-kind previous-kind; do
      expect_panic "wrong kind: that Ref isn't to a $kind" ref "$call" "$mistake"
    done

    # A call mustn't take this for a series that's too short.
    if [ "$kind" != list ]; then
      expect_panic "wrong kind: that Ref isn't to a $kind" ref "$call" empty-list
    fi
  done
done

for call in ${mark_calls:?}; do
  "$folder/misuse" mark "$call" none
  expect_panic is_open mark "$call" closed
  expect_panic is_open mark "$call" other-prime
done

# Takes a Hecke call and its series. Here and below, the four numbers are the prime, the index, the
# weight and the level.
try_hecke_ranges() {
  for settings in 1,12,1 1000000000,12,1 1,2,1; do
    "$folder/misuse" "$1" "1000000007,$settings" "$2"
  done

  expect_panic Index "$1" 1000000007,0,12,1 "$2"
  expect_panic Index "$1" 1000000007,1000000001,12,1 "$2"
  expect_panic Level "$1" 1000000007,1,12,0 "$2"
  for weight in -2 -1 0 1 3 9223372036854775807; do
    expect_panic Weight "$1" "1000000007,1,$weight,1" "$2"
  done
}

# T_1 and an empty list leave nothing to work out, but that mustn't hide the mistake.
try_hecke_ranges hecke 1
try_hecke_ranges hecke_matrix ""

theta_squared=1,4,4,0,4,8,0,0,4,4,8,0,0,8,0,0
for index in 1 3 5; do
  expect_panic Weight hecke "1000000007,$index,1,4" "$theta_squared"
done

expect_panic Weight hecke_matrix 1000000007,3,1,4 "$theta_squared"
expect_panic Weight hecke_matrix 1000000007,2,3,1 ""
for prime in 1000000007 2; do
  for level in 1 2; do
    "$folder/misuse" hecke "$prime,2,4,$level" 1,2,3,4,5
    expect_panic Weight hecke "$prime,2,3,$level" 1,2,3,4,5
  done
done

for call in basis cancel; do
  "$folder/misuse" range "$call" 0
  expect_panic Size range "$call" -1
done

"$folder/misuse" range truncate 1
expect_panic "precision <= @size" range truncate 2

for call in dilate decimate; do
  "$folder/misuse" range "$call" 1
  expect_panic "step >= 1" range "$call" 0
done

"$folder/misuse" range power 0
expect_panic "exponent >= 0" range power -1

"$folder/misuse" range shift 0
expect_panic Size range shift -1

"$folder/misuse" range item 0
expect_panic Index range item 1
expect_panic Size range item -1

"$folder/misuse" shape polynomial 2,2
for lengths in 0 2 1,1 3,3 1,2 2,1 2,3; do
  expect_panic "wrong shape" shape polynomial "$lengths"
done
