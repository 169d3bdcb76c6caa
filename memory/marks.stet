// Starting points, and the calls that collect the area above one.

part of onepass

// A starting point. It's open until it's finished, or an earlier one is collected or finished.
pub type Mark { depth: Size, serial: Int }

// What the stack knows of an open mark. The serial tells it from others that have had its depth.
data Frame { serial: Int, base: Size }

// Names the top of the stack as a starting point. The objects that are made from now on are its
// area.
pub fn Stack.mark(edit self) -> Mark {
  claim @is_open(result) and @base(result) == @height

  @marks_made += 1
  @frames.push(Frame { serial: @marks_made, base: @height })
  Mark { depth: @frames.size - 1, serial: @marks_made }
}

pub fn Stack.is_open(self, start: Mark) -> Bool {
  start.depth < @frames.size and @frames[start.depth].serial == start.serial
}

// Frees all in the area that the results don't lead to, and slides the rest down. The results are
// updated, and any other Ref into the area may go stale. The mark stays open.
pub fn Stack.collect(edit self, start: Mark, edit results: [Ref]) {
  require @is_open(start)
  claim @keeps_below(old self, start)
  claim @is_open(start) and @base(start) == (old self).base(start)
  claim never allocates

  base = @frames[start.depth].base
  for object in results {
    // An older result isn't checked, since that would read below the starting point.
    if object.address >= base { @check(object) }
  }

  kept = compact(edit @words[base..@height], base, edit results)
  @height = base + kept
  @frames.truncate(start.depth + 1)  // A later starting point could now be inside an object.
}

// Ends a routine: collects its area, closes its mark, and returns the new Ref to its result.
pub fn Stack.finish(edit self, start: Mark, answer: Ref) -> Ref {
  require @is_open(start)
  claim @keeps_below(old self, start)

  var results = [answer]
  @finish_all(start, edit results)
  results[0]
}

// Ends a routine that has several results, and updates them.
pub fn Stack.finish_all(edit self, start: Mark, edit results: [Ref]) {
  require @is_open(start)
  claim @keeps_below(old self, start)

  @collect(start, edit results)
  @frames.truncate(start.depth)
}

// Ends a routine that keeps nothing, and frees its whole area.
pub fn Stack.discard(edit self, start: Mark) {
  require @is_open(start)
  claim @keeps_below(old self, start) and @height == (old self).base(start)

  @height = @frames[start.depth].base
  @frames.truncate(start.depth)
}

// The stack's height when an open mark was made.
pub spec fn Stack.base(self, start: Mark) -> Int { @frames.get(start.depth)?.base else 0 }

// Every word that was below the starting point is still on the stack, where it was and unchanged.
pub spec fn Stack.keeps_below(self, before: Stack, start: Mark) -> Bool {
  base = before.base(start)
  @height >= base and every address in 0..base { @words.get(address) == before.words.get(address) }
}
