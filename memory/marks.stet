// Starting points, and the calls that collect the area above one.

part of onepass

// A starting point. It's open until it's finished, or an earlier one is collected or finished.
pub type Mark { depth: Size, serial: Int, prime: Int }

// What the stack knows of an open mark.
data Frame {
  serial: Int,  // This tells the mark from others that have had its depth.
  base: Size,
  kept: Size = 0,  // The area's size after its last collection.
}

// Names the top of the stack as a starting point. The objects that are made from now on are its
// area.
pub inline fn Stack.mark(edit self) -> Mark {
  claim @is_open(result) and @base(result) == @height and @last_kept(result) == 0
  claim @frames[..result.depth] == old @frames and @frames.size == result.depth + 1
  claim @height == old @height and @words == old @words

  @marks_made += 1
  @frames.push(Frame { serial: @marks_made, base: @height })
  Mark { depth: @frames.size - 1, serial: @marks_made, prime: @prime() }
}

pub fn Stack.is_open(self, start: Mark) -> Bool {
  start.prime == @prime()
    and start.depth < @frames.size
    and @frames[start.depth].serial == start.serial
}

// Frees all in the area that the results don't lead to, and slides the rest down. The results are
// updated, and any other Ref into the area may go stale. The mark stays open.
pub fn Stack.collect(edit self, start: Mark, edit results: [Ref]) {
  require @is_open(start)
  claim @has_collected(old self, start, old results, results)
  claim @keeps_below(old self, start)
  claim @is_open(start)
    and @base(start) == (old self).base(start)
    and @frames.size == start.depth + 1
  claim @last_kept(start) == @height - @base(start)
  claim never allocates

  @collect_area(start, edit results)
}

// `finish` gets its own copy of this, which is quicker for knowing that there's one result. Outside
// its proof, it only takes `@words[base..@height]`, so that nothing below can be read.
inline fn Stack.collect_area(edit self, start: Mark, edit results: [Ref]) {
  proved require @is_open(start)
  claim @has_collected(old self, start, old results, results)
  claim @keeps_below(old self, start) and @frames.size == start.depth + 1
  claim @is_open(start)
    and @base(start) == (old self).base(start)
    and @last_kept(start) == @height - @base(start)

  base = @frames[start.depth].base
  for object in results {
    check_prime(@prime(), object)

    // Whether an older result is stale isn't checked, since that would read below the starting
    // point.
    if object.address < base { continue }
    check_not_stale(@words[base..@height], Ref { ..object, address: object.address - base })
  }

  plan: Plan = proof_only(@collection(start, results))

  // The stack's claims and the check above give the collector all that it assumes.
  prove if @is_sound() { plan.is_valid() }
  kept = compact(edit @words[base..@height], base, edit results, plan)
  @height = base + kept
  proof if @history.has_no_negative_coefficient() {
    after = Heap { words: @words[..@height] }
    plan.concludes(after, @words[base..@height], results)
    plan.keeps_originals(after, @history)
  }

  @frames[start.depth].kept = kept
  @frames.truncate(start.depth + 1)  // A later starting point could now be inside an object.
}

// Collects if the area has grown by the policy's factor since its last collection, and says whether
// it did. Call it once in each pass of a loop, with all that the next pass needs.
pub fn Stack.collect_if_due(edit self, start: Mark, edit results: [Ref]) -> Bool {
  require @is_open(start)
  spec size = old @height - (old self).base(start)
  spec has_grown = size * 100 >= (old self).last_kept(start) * old @policy.growth_factor.units

  claim result == (has_grown and size > 0 and size >= old @policy.min_words)
  claim if result { @has_collected(old self, start, old results, results) }
  claim if result {
    @last_kept(start) == @height - @base(start) and @frames.size == start.depth + 1
  }

  claim if not result { identical(self, old self) and results == old results }
  claim @keeps_below(old self, start)
  claim @is_open(start) and @base(start) == (old self).base(start)
  claim never allocates

  frame = @frames[start.depth]
  if not @policy.is_due(@height - frame.base, frame.kept) { return false }
  @collect(start, edit results)
  true
}

// Ends a routine: collects its area, closes its mark, and returns the new Ref to its result.
pub fn Stack.finish(edit self, start: Mark, answer: Ref) -> Ref {
  require @is_open(start)
  claim @has_collected(old self, start, [answer], [result])
  claim @keeps_below(old self, start) and @frames.size == start.depth
  claim never allocates

  var results = [answer]
  @collect_area(start, edit results)
  @frames.truncate(start.depth)
  results[0]
}

// Ends a routine that has several results, and updates them.
pub fn Stack.finish_all(edit self, start: Mark, edit results: [Ref]) {
  require @is_open(start)
  claim @has_collected(old self, start, old results, results)
  claim @keeps_below(old self, start) and @frames.size == start.depth
  claim never allocates

  @collect(start, edit results)
  @frames.truncate(start.depth)
}

// Ends a routine that keeps nothing, and frees its whole area.
pub fn Stack.discard(edit self, start: Mark) {
  require @is_open(start)
  claim @keeps_below(old self, start) and @frames.size == start.depth
  claim @height == (old self).base(start)
  claim never allocates

  spec before = @heap()
  @height = @frames[start.depth].base
  @frames.truncate(start.depth)
  proof if @is_sound() { discards_newest(@history, before, @heap()) }
}

// The mark was made earlier, and is no longer open.
pub spec fn Stack.is_closed(self, start: Mark) -> Bool {
  start.serial <= @marks_made and not @is_open(start)
}

// The stack's height when an open mark was made.
pub spec fn Stack.base(self, start: Mark) -> Int { @frames.get(start.depth)?.base else 0 }

// How many words an open mark's last collection kept, or 0 if it hasn't had one.
pub spec fn Stack.last_kept(self, start: Mark) -> Int { @frames.get(start.depth)?.kept else 0 }

// Every word that was below the starting point is still on the stack, where it was and unchanged.
// Every earlier mark is still open, and has the same starting point and recorded size.
pub spec fn Stack.keeps_below(self, before: Stack, start: Mark) -> Bool {
  @keeps_words(before, before.base(start))
    and every depth in 0..start.depth { @frames.get(depth) == before.frames.get(depth) }
}
