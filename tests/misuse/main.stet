// Makes the mistake that its argument names, if any. test/misuse.sh runs it.

import onepass { Stack }

fn main() {
  var stack = Stack.new(101)
  outer = stack.mark()
  forgotten = stack.series([1, 2])
  inner = stack.mark()
  var kept = [stack.series([3, 4])]
  stack.collect(outer, edit kept)

  // The compiler would refuse a call whose mark is sure to be closed.
  mistake = Env.args()[0].utf8_lossy()
  start = if mistake == "closed-mark" { inner } else { outer }
  match mistake {
    "read-stale" => _ = stack.coefficients(forgotten)
    "store-stale" => _ = stack.list([forgotten])
    "multiply-stale" => _ = stack.multiply(kept[0], forgotten)
    "keep-stale" => _ = stack.finish(outer, forgotten)
    "wrong-kind" => _ = stack.item(kept[0], 0)
    else => _ = stack.finish(start, stack.multiply(kept[0], kept[0]))
  }
}
