#!/bin/sh
# A program that would copy a Stack mustn't build, and one that only moves or lends it has to.
set -e

package=$PWD
folder=$(mktemp -d)
trap 'rm -r "$folder"' EXIT

# The programs are in a project of their own, which grants the package nothing. So they also show
# that importing it needs no access.
cd "$folder"
grep '^stet ' "$package/package.stet" >package.stet
mkdir src
stet add "$package" group/onepass

# Takes a program's declarations, and the rest of its main.
write_program() {
  cat >src/main.stet <<END
import group/onepass { Ref, Stack }

data Session { stack: Stack }

$1

fn main() {
  var stack = Stack.new(691)
  f: Ref = stack.series([1, 1, 0])
  $2
}
END
}

stop() {
  echo "$1"
  cat src/main.stet log
  exit 1
}

# Takes the error's code, so that a slip in the program can't pass for a refused copy.
expect_refusal() {
  if stet build src/main.stet --dev -o main >log 2>&1; then stop "this copy wasn't refused:"; fi
  codes=$(sed -n 's/.*: error: \([a-z-]*\):.*/\1/p' log)
  [ "$codes" = "$1" ] || stop "this wasn't refused just for $1:"
}

expect_output() {
  stet build src/main.stet --dev -o main >log 2>&1 || stop "this copies nothing, but didn't build:"
  ./main >log 2>&1 && [ "$(cat log)" = "$1" ] || stop "this didn't print $1:"
}

# A helper has to work on its caller's stack.
scale_and_read='_ = stack.scale(f, 5); Console.print("{stack.coefficients(squared)}")'
write_program 'fn square(stack: Stack, f: Ref) -> Ref { var work = stack; work.multiply(f, f) }' \
  "squared = square(stack, f); $scale_and_read"
expect_refusal move-borrowed
write_program 'fn square(edit stack: Stack, f: Ref) -> Ref { stack.multiply(f, f) }' \
  "squared = square(edit stack, f); $scale_and_read"
expect_output '[1, 2, 1]'

# A stack that has been stored has lost its old name.
store='var session = Session { stack }; stored = session.stack.series([1, 2, 3])
  Console.print("{session.stack.coefficients(stored)}")'
write_program '' "$store; _ = stack.series([7, 8, 9])"
expect_refusal use-after-move
write_program '' "$store"
expect_output '[1, 2, 3]'
