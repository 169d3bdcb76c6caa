// The collector's second stage, which threads the pointers and leaves a trail for the slide.
//
// Each place has a *turn*, and the turns count down. The places below the top run go first, and
// their turns are their addresses. Then come the results and the top run, whose turns are negative.

part of onepass

// Where the run of kept words, or of debris, that ends here starts.
spec fn Collection.run_below(self, end: Int, is_kept: Bool) -> Int {
  opaque

  decreases end - @base
  claim min(end, @base) <= result <= end
  claim every at in result..end { @is_kept(at) == is_kept }
  claim result <= @base or @is_kept(result - 1) != is_kept

  if end > @base and @is_kept(end - 1) == is_kept { @run_below(end - 1, is_kept) } else { end }
}

spec fn Collection.top(self) -> Int {
  opaque

  @run_below(@heap.size(), false)
}

spec fn Collection.run_start(self) -> Int {
  opaque

  @run_below(@top(), true)
}

// There's debris below the top run, so something has to move.
spec fn Collection.has_gap(self) -> Bool {
  @is_valid() and @base < @run_start() and @is_top_run(@run_start(), @top())
}

spec fn Collection.turn(self, place: Int) -> Int {
  if place < @run_start() { place } else { place - @places() }
}

spec fn Collection.place_of(self, turn: Int) -> Int {
  if turn < 0 { turn + @places() } else { turn }
}

spec fn Collection.last_turn(self) -> Int { @run_start() - @places() }

// The head of an object's chain, once the turns from `now` up have been taken.
spec fn Collection.chain(self, address: Int, now: Int) -> Int {
  opaque

  decreases @run_start() - now

  if now >= @run_start() { return @marked(address, @run_start(), @run_start()) }
  if @points(@place_of(now), address) { @place_of(now) - @base } else { @chain(address, now + 1) }
}

// The first kept word from here up, or else the start of the top run.
spec fn Collection.next_kept(self, from: Int) -> Int {
  opaque

  decreases @run_start() - from
  claim from <= result <= max(from, @run_start()) and @is_debris(from, result)
  claim result >= @run_start() or @is_kept(result)

  if from >= @run_start() or @is_kept(from) { from } else { @next_kept(from + 1) }
}

// The shape that the trail gives for the object that starts here.
spec fn Collection.shape_from(self, start: Int) -> Int {
  if start >= @run_start() { 0 } else { @heap.word(@heap.owner(start) + 1) }
}

spec fn Collection.is_next_block(self, block: Block, from: Int) -> Bool {
  @base + block.start == @next_kept(from) and block.shape == @shape_from(@next_kept(from))
}

// What the trail has in the place of a shape.
spec fn Collection.trail(self, at: Int) -> Int {
  next = @next_kept(at + 1)
  if next == at + 1 { return @shape_from(next) }
  if @is_kept(at) { @base - next } else { @heap.word(at) }
}

// What a place holds, once the turns from `now` up have been taken, and there's a trail from
// `lowest` up.
spec fn Collection.threaded(self, place: Int, now: Int, lowest: Int) -> Int {
  opaque

  held = @held_at(place)
  if @is_pointer(place) and @turn(place) >= now {
    return if held >= @run_start() { @moved(held) } else { @chain(held, @turn(place) + 1) }
  }

  if place >= @run_start() { return held }
  if @heap.is_object(place) { return @chain(place, now) }
  if place >= lowest and @heap.is_object(place - 1) { @trail(place) } else { held }
}

spec fn Collection.is_threading(self, area: [Int], now: Int, lowest: Int) -> Bool {
  not @is_valid()
    or (area.size == @heap.size() - @base
      and every at, word in area { word == @threaded(@base + at, now, lowest) })
}

proof fn Collection.finds_gap(self, run_start: Int, top: Int) {
  require @is_valid(), @is_top_run(run_start, top)
  require @base < run_start, not @is_kept(run_start - 1), @is_kept(top - 1)
  claim run_start == @run_start() and top == @top()
}

proof fn Collection.starts_threading(self, area: [Int], floor: Int) {
  require @has_gap(), @is_marking(area, floor, @run_start(), @run_start())
  claim @is_threading(area, @run_start(), @run_start())

  spec now = @run_start()
  @only_marks_objects(now)
}

// A pointer joins its target's chain, or is settled at once if it leads into the top run.
proof fn Collection.threads_one(self, place: Int, lowest: Int) {
  require @has_gap(), @is_pointer(place)

  spec now = @turn(place)
  spec target = @held_at(place)
  spec is_settled = target >= @run_start()
  claim @base <= target < min(place, @heap.size()) and target < @top()
  claim @threaded(place, now + 1, lowest) == target
  claim @threaded(place, now, lowest)
    == if is_settled { @moved(target) } else { @threaded(target, now + 1, lowest) }
  claim is_settled or @threaded(target, now, lowest) == place - @base
  claim every other in @base..@places() {
    other == place
      or (other == target and not is_settled)
      or @threaded(other, now, lowest) == @threaded(other, now + 1, lowest)
  }

  @describe_pointer(place)
}

// The turns of places that aren't pointers change nothing.
proof fn Collection.threads_none(self, now: Int, before: Int, lowest: Int) {
  require @has_gap(), @last_turn() <= now <= before <= @run_start()
  require every turn in now..before { not @is_pointer(@place_of(turn)) }
  decreases before - now
  claim every place in @base..@places() {
    @threaded(place, now, lowest) == @threaded(place, before, lowest)
  }

  if now < before {
    @threads_none(now + 1, before, lowest)
    prove not @is_pointer(@place_of(now))
  }
}

proof fn Collection.chain_shows_life(self, address: Int, now: Int) {
  require @has_gap(), @heap.is_object(address), address < @run_start(), 0 <= now <= @run_start()
  decreases @run_start() - now
  claim (@chain(address, now) >= 0) == @is_reached(address, now)

  if now < @run_start() { @chain_shows_life(address, now + 1) }
}

// What the scan sees when it comes to an object below the top run.
proof fn Collection.scans_object(self, address: Int) {
  require @has_gap(), @heap.is_object(address), @base < address + 2 <= @run_start()

  spec start = @heap.start(address)
  spec end = address + 2
  spec lowest = @next_kept(end)
  claim @threaded(address + 1, end, lowest) == @heap.word(address + 1)
  claim (@threaded(address, end, lowest) >= 0) == @is_live(address)
  claim @next_kept(start) == if @is_live(address) { start } else { lowest }
  claim @moved(end) == @moved(start) + if @is_live(address) { end - start } else { 0 }

  @describe_object(address)
  @chain_shows_life(address, end)
}

// What a result's or a slot's turn does. Only a pointer's does anything.
proof fn Collection.takes_turn(self, place: Int, lowest: Int) {
  require @has_gap(), @base <= place < @places()
  require not @heap.is_object(place), not @heap.is_object(place - 1)

  spec now = @turn(place)
  spec target = @held_at(place)
  spec is_threaded = @is_pointer(place) and target < @run_start()
  claim @threaded(place, now + 1, lowest) == target
  claim if @is_pointer(place) { @base <= target < min(place, @top()) }
  claim every other in @base..@places() {
    @threaded(other, now, lowest)
      == if other == place and @is_pointer(place) {
        if is_threaded { @threaded(target, now + 1, lowest) } else { @moved(target) }
      } else if other == target and is_threaded {
        place - @base
      } else {
        @threaded(other, now + 1, lowest)
      }
  }

  if @is_pointer(place) { @threads_one(place, lowest) } else { @threads_none(now, now + 1, lowest) }
}

// All that's below the lowest pointer's target is debris, so the scan can stop there.
proof fn Collection.stops_at_floor(self, end: Int) {
  require @has_gap(), @base <= end <= @run_start(), @heap.is_boundary(end), @leads_above(end, end)

  spec lowest = @next_kept(end)
  claim @next_kept(@base) == lowest and @moved(end) == @base
  claim every place in @base..@places() {
    @threaded(place, 0, lowest) == @threaded(place, end, lowest)
  }

  @unreached_is_debris(@base, end)
  @threads_none(0, end, lowest)
}

proof fn Collection.finds_next_block(self, from: Int) {
  require @has_gap(), @base <= from <= @run_start(), @heap.is_boundary(from)

  spec next = @next_kept(from)
  spec address = @heap.owner(next)
  claim @heap.is_boundary(next) and @shape_from(next) >= 0
  claim if next < @run_start() {
    @heap.is_object(address) and @heap.start(address) == next and address + 2 <= @run_start()
  }

  if next < @run_start() {
    @heap.owned_below(next, @run_start())
    @describe_object(address)
    prove @is_kept(@heap.start(address))
  }
}

proof fn Collection.leaves_trail(self, address: Int) {
  require @has_gap(), @heap.is_object(address), @base < address + 2 <= @run_start()
  require @is_live(address)

  spec start = @heap.start(address)
  spec next = @next_kept(address + 2)
  claim every at in @base..@heap.size() {
    @threaded(at, start, start)
      == if at == next - 1 {
        @shape_from(next)
      } else if at == address + 1 {
        @base - next
      } else {
        @threaded(at, start, next)
      }
  }

  @describe_object(address)
  @finds_next_block(address + 2)
  @heap.describe(next - 2)
}

spec fn Collection.is_threading_results(self, results: [Ref], now: Int, lowest: Int) -> Bool {
  not @is_valid()
    or (@has_stamps(results) and every index, object in results {
      object.address == @threaded(@heap.size() + index, now, lowest)
    })
}

spec fn Collection.has_stamps(self, results: [Ref]) -> Bool {
  results.size == @results.size and every index, object in results {
    object.stamp == @results[index].stamp and object.prime == @results[index].prime
  }
}

proof fn Collection.starts_results(self, lowest: Int) {
  require @has_gap()
  claim @is_threading_results(@results, 0, lowest)
  claim every place in @heap.size()..@places() {
    not @heap.is_object(place - 1) and @is_pointer(place) == (@held_at(place) >= @base)
  }

  claim every at in @run_start()..@top() + 1 {
    @moved(at) == @moved(@run_start()) + at - @run_start()
  }
}

proof fn Collection.skips_to_top(self, lowest: Int) {
  require @has_gap()
  claim every place in @base..@places() {
    @threaded(place, @top() - @places(), lowest)
      == @threaded(place, @heap.size() - @places(), lowest)
  }

  @threads_none(@top() - @places(), @heap.size() - @places(), lowest)
}

// What the second pass over the top run sees when it comes to an object.
proof fn Collection.mends_object(self, address: Int, lowest: Int) {
  require @has_gap(), @heap.is_object(address), @run_start() < address + 2 <= @top()
  claim @heap.start(address) >= @run_start() and @is_live(address)
  claim @threaded(address + 1, address + 2 - @places(), lowest) == @heap.word(address + 1)

  @describe_object(address)
}
