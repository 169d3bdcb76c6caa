// What a collection has to do, said without any of the collector's tricks. It keeps the live
// objects' words in their order, and changes nothing in them but the pointers.

part of onepass

spec fn Stack.collection(self, start: Mark, results: [Ref]) -> Collection {
  Collection { heap: @heap(), base: @base(start), results }
}

// A collection made no object, and kept the results and all that they lead to, and nothing else in
// the area. That those are unchanged is the first claim on Stack.
pub spec fn Stack.has_collected(
  self,
  before: Stack,
  start: Mark,
  given: [Ref],
  results: [Ref],
) -> Bool {
  plan = before.collection(start, given)
  @history == before.history
    and (every object in given { object.prime == @prime() })
    and if before.is_sound() {
      plan.leaves(@heap())
        and has_no_debris(@heap(), plan.base, results)
        and results.size == given.size
        and every index, object in given {
          results[index].stamp == object.stamp
            and results[index].address == plan.moved(object.address)
            and if before.holds(object) { @holds(results[index]) }
        }
    }
}

// A collection's inputs, as they were before it. A *place* is somewhere that a pointer can be:
// either a word's position, or the heap's size plus the index of a result.
spec data Collection { heap: Heap, base: Int, results: List<Ref> }

// The starting point is between objects, and each result that's above it is an object.
spec fn Collection.is_valid(self) -> Bool {
  opaque

  @heap.is_well_formed()
    and @heap.is_boundary(@base)
    and every object in @results { object.address < @base or @heap.is_object(object.address) }
}

spec fn Collection.starts_with(self, area: [Int], base: Int, results: [Ref]) -> Bool {
  base == @base
    and results == @results
    and base + area.size == @heap.size()
    and every at, word in area { word == @heap.word(base + at) }
}

spec fn Collection.places(self) -> Int { @heap.size() + @results.size }

spec fn Collection.held_at(self, place: Int) -> Int {
  if @heap.size() <= place < @places() { return @results[place - @heap.size()].address }
  @heap.word(place)
}

// An object is live if it's below the starting point, or if a result or a live list points at it.
spec fn Collection.is_live(self, address: Int) -> Bool {
  opaque

  decreases @places() - address

  address < @base or any place in address + 2..@places() {
    @held_at(place) == address
      and (place >= @heap.size() or (@heap.is_slot(place) and @is_live(@heap.owner(place))))
  }
}

spec fn Collection.is_kept(self, at: Int) -> Bool { at < @base or @is_live(@heap.owner(at)) }

// Where a word goes, which is how many are kept below it.
spec fn Collection.moved(self, at: Int) -> Int {
  opaque

  decreases at - @base
  claim min(at, @base) <= result <= at

  if at <= @base { at } else { @moved(at - 1) + Int(@is_kept(at - 1)) }
}

// What a kept word has to be afterward.
spec fn Collection.mended(self, at: Int) -> Int {
  if @heap.is_slot(at) { @moved(@heap.word(at)) } else { @heap.word(at) }
}

// Whether these are the right words for the area afterward, and the right results.
spec fn Collection.gives(self, area: [Int], results: [Ref]) -> Bool {
  area.size == @moved(@heap.size()) - @base
    and @has_moved(area, @heap.size())
    and results.size == @results.size
    and every index, object in results {
      object == Ref { ..@results[index], address: @moved(@results[index].address) }
    }
}

spec fn Collection.has_moved(self, area: [Int], end: Int) -> Bool {
  every at in @base..end {
    if @is_kept(at) { area.get(@moved(at) - @base) == @mended(at) }
  }
}

// A second account of freeing, which only looks at what's left. Since pointers only lead downward,
// following these upward always ends at a result.
spec fn has_no_debris(heap: Heap, base: Int, results: [Ref]) -> Bool {
  opaque

  every address in base..heap.size() {
    if heap.is_object(address) { is_pointed_at(heap, address, results) }
  }
}

spec fn is_pointed_at(heap: Heap, address: Int, results: [Ref]) -> Bool {
  opaque

  (any object in results { object.address == address })
    or any slot in 0..heap.size() { heap.is_slot(slot) and heap.word(slot) == address }
}
