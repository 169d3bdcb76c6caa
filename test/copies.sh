#!/bin/sh
# A program that would copy a Stack mustn't build, and one that only moves or lends it has to.
set -e

package=$PWD
folder=$(mktemp -d)
trap 'rm -r "$folder"' EXIT

# The programs are in a project of their own, which grants the package nothing. So they also show
# that importing it needs no access.
cd "$folder"
grep '^stet ' "$package/package.stet" >package.stet
mkdir src
stet add "$package" group/onepass

# Takes a program's declarations, and the rest of its main.
write_program() {
  cat >src/main.stet <<END
import group/onepass { Ref, Stack }

data Session { stack: Stack }

$1

fn main() {
  var stack = Stack.new(691)
  f: Ref = stack.series([1, 1, 0])
  $2
}
END
}

stop() {
  echo "$1"
  cat src/main.stet log
  exit 1
}

# Takes the error's code, so that a slip in the program can't pass for a refused copy.
expect_refusal() {
  if stet build src/main.stet --dev -o main >log 2>&1; then stop "this copy wasn't refused:"; fi
  codes=$(sed -n 's/.*: error: \([a-z-]*\):.*/\1/p' log)
  [ "$codes" = "$1" ] || stop "this wasn't refused just for $1:"
}

expect_output() {
  stet build src/main.stet --dev -o main >log 2>&1 || stop "this copies nothing, but didn't build:"
  ./main >log 2>&1 && [ "$(cat log)" = "$1" ] || stop "this didn't print $1:"
}

# A helper has to work on its caller's stack.
scale_and_read='_ = stack.scale(f, 5); Console.print("{stack.coefficients(squared)}")'
write_program 'fn square(stack: Stack, f: Ref) -> Ref { var work = stack; work.multiply(f, f) }' \
  "squared = square(stack, f); $scale_and_read"
expect_refusal move-borrowed
write_program 'fn square(edit stack: Stack, f: Ref) -> Ref { stack.multiply(f, f) }' \
  "squared = square(edit stack, f); $scale_and_read"
expect_output '[1, 2, 1]'

# A stack that has been stored has lost its old name.
store='var session = Session { stack }; stored = session.stack.series([1, 2, 3])
  Console.print("{session.stack.coefficients(stored)}")'
write_program '' "$store; _ = stack.series([7, 8, 9])"
expect_refusal use-after-move
write_program '' "$store"
expect_output '[1, 2, 3]'

# Takes a type that holds a stack, how to make one, and where the stack is in one named `held`.
try_holder() {
  helpers="type Holder = $1
fn hold(take stack: Stack) -> Holder { $2 }
fn show(held: Holder, f: Ref) { Console.print(\"{$3.coefficients(f)}\") }
fn square(edit held: Holder, f: Ref) -> Ref { $3.multiply(f, f) }"

  # It can be moved, and lent either way.
  write_program "$helpers" 'first = hold(stack); var second = first
  squared = square(edit second, f); show(second, squared)'
  expect_output '[1, 2, 1]'

  # These copy it on purpose.
  try_copy unmet-trait 'second = copy first; show(second, f)'
  try_copy unmet-trait 'show(List.filled(2, hold(Stack.new(5)))[1], f)'
  try_copy unmet-trait 'show(Frozen.of(hold(Stack.new(5))).into_owned(), f)'
  try_copy unmet-trait 'show(twin(first), f)' 'fn twin<T: Copy + Owned>(value: T) -> T { value }'

  # Stet makes these copies without being asked, wherever a type allows it.
  try_copy use-after-move 'both = (first, f); show(both.0, both.1)'
  try_copy use-after-move 'show(pass(first), f)' 'fn pass(take held: Holder) -> Holder { held }'
  try_copy move-borrowed 'show(pass(first), f)' 'fn pass(held: Holder) -> Holder { held }'
  try_copy move-borrowed 'show(List.filled_by(2, _ => first)[1], f)'
  try_copy borrow-conflict 'before = first; squared = square(edit first, f); show(before, squared)'
  try_copy edit-overlap 'mix(edit first, first, f)' \
    'fn mix(edit a: Holder, b: Holder, f: Ref) { show(b, square(edit a, f)) }'
}

# Takes the error's code, statements that copy a holder, and any function that they need.
try_copy() {
  write_program "$helpers
$3" "var first = hold(stack); $2; _ = square(edit first, f)"
  expect_refusal "$1"
}

try_holder 'Stack' 'stack' 'held'
try_holder 'Session' 'Session { stack }' 'held.stack'
try_holder 'List<Stack>' '[stack]' 'held[0]'
try_holder 'List<Session>' '[Session { stack }]' 'held[0].stack'
try_holder '[Stack; 1]' '[stack]' 'held[0]'
try_holder '(Int, Stack)' '(691, stack)' 'held.1'
try_holder 'Box<Stack>' 'Box.of(stack)' 'held.value'
try_holder 'Map<Int, Stack>' 'var map = Map<Int, Stack>(); map[691] = stack; map' 'held[691]'
