// What follows from a collection's having given the right words: each live object is whole, and
// there are no others.

part of onepass

spec fn Collection.leaves(self, after: Heap) -> Bool {
  opaque

  @is_valid() and after.size() == @moved(@heap.size()) and every at in 0..@heap.size() {
    if @is_kept(at) { after.word(@moved(at)) == @mended(at) }
  }
}

// Where a word came from, if that's below `end`.
spec fn Collection.source(self, at: Int, end: Int) -> Int {
  opaque

  decreases end

  if end <= 0 or @moved(end - 1) <= at { end - 1 } else { @source(at, end - 1) }
}

proof fn Collection.finds_source(self, at: Int, end: Int) {
  require @base >= 0, 0 <= at < @moved(end)
  decreases end

  spec source = @source(at, end)
  claim 0 <= source < end and @is_kept(source) and @moved(source) == at

  if @moved(end - 1) > at { @finds_source(at, end - 1) }
}

proof fn Collection.carries_word(self, after: Heap, at: Int) {
  require @leaves(after), 0 <= at < @heap.size(), @is_kept(at)
  claim after.word(@moved(at)) == @mended(at) and @moved(at) < after.size()
  claim after.is_object(@moved(at)) == @heap.is_object(at)
}

proof fn Collection.carries_boundary(self, after: Heap, end: Int) {
  require @leaves(after), @is_valid(), @heap.is_boundary(end)
  decreases end
  claim after.is_boundary(@moved(end))

  if end != 0 {
    start = @heap.start(end - 2)
    @heap.describe(end - 2)
    if not @is_kept(end - 2) { @carries_boundary(after, start) }
  }
}

// An item of a live list is kept, and stays older than the list.
proof fn Collection.carries_item(self, after: Heap, list: Int, slot: Int) {
  require @leaves(after), @is_valid(), @heap.is_object(list), @heap.is_list(list), @is_kept(list)
  require @heap.start(list) <= slot < list

  spec item = @heap.word(slot)
  claim after.word(@moved(item)) == @heap.word(item) and @heap.is_object(item)
  claim 0 <= @moved(item) < @moved(@heap.start(list))

  @heap.describe(list)
  if item >= @base { @describe_pointer(slot) }
}

proof fn Collection.carries_object(self, after: Heap, address: Int) {
  require @leaves(after), @is_valid(), @heap.is_object(address), @is_kept(address)

  spec to = @moved(address)
  claim after.is_intact(to) and after.is_copy(to, @heap, address)
  claim every at in @heap.start(address)..address { @moved(at) == to + at - address }

  start = @heap.start(address)
  @heap.describe(address)
  @moves_together(start, address + 2)
  @carries_boundary(after, start)
  @carries_word(after, address + 1)
  prove every at in after.start(to)..to {
    after.word(at) >= 0
      and after.value(to, at) == @heap.value(address, at - to + address)
      and (not after.is_list(to)
        or (after.word(at) < after.start(to) and after.is_object(after.word(at))))
  } by {
    @carries_word(after, at - to + address)
    if @heap.is_list(address) { @carries_item(after, address, at - to + address) }
  }
}

// Each object afterward is one that was live.
proof fn Collection.traces_object(self, after: Heap, address: Int) {
  require @leaves(after), after.is_object(address)

  spec source = @source(address, @heap.size())
  claim @heap.is_object(source) and @is_kept(source) and @moved(source) == address
  claim after.is_intact(address) and after.is_copy(address, @heap, source)
  claim after.word(address) == @heap.word(source)

  @finds_source(address, @heap.size())
  @carries_object(after, source)
}

proof fn Collection.stays_well_formed(self, after: Heap) {
  require @leaves(after)
  claim after.is_well_formed()

  @carries_boundary(after, @heap.size())
  prove every address in 0..after.size() {
    if after.is_object(address) { after.is_intact(address) }
  } by {
    @traces_object(after, address)
  }
}

proof fn Collection.keeps_results(self, after: Heap) {
  require @leaves(after)
  claim every index, object in @results {
    if @heap.is_object(object.address) {
      after.word(@moved(object.address)) == @heap.word(object.address)
    }
  } by {
    if object.address >= @base { @describe_pointer(@heap.size() + index) }
  }
}

proof fn Collection.leaves_no_debris(self, after: Heap, area: [Int], results: [Ref]) {
  require @leaves(after), @is_valid(), @gives(area, results)
  claim has_no_debris(after, @base, results)

  @stays_well_formed(after)
  prove every address in @base..after.size() {
    if after.is_object(address) { is_pointed_at(after, address, results) }
  } by {
    source = @source(address, @heap.size())
    @traces_object(after, address)
    @describe_object(source)
    prove every place in source + 2..@places() {
      if @points(place, source) { is_pointed_at(after, address, results) }
    } by {
      @carries_pointer(after, area, results, place)
    }
  }
}

proof fn Collection.carries_pointer(self, after: Heap, area: [Int], results: [Ref], place: Int) {
  require @leaves(after),
    @is_valid(),
    @gives(area, results),
    @is_pointer(place),
    after.is_well_formed()

  spec address = @moved(@held_at(place))
  claim is_pointed_at(after, address, results)

  if place < @heap.size() {
    list = @heap.owner(place)
    @heap.owned(place)
    @carries_object(after, list)
    @carries_word(after, place)
    after.describe(@moved(list))
  }
}

// All that callers need to know of a collection that gave the right words.
proof fn Collection.concludes(self, after: Heap, area: [Int], results: [Ref]) {
  require @is_valid(), @gives(area, results), after.size() == @base + area.size
  require every at in 0..after.size() {
    after.word(at) == if at < @base { @heap.word(at) } else { area[at - @base] }
  }

  claim @leaves(after) and after.is_well_formed() and has_no_debris(after, @base, results)
  claim every index, object in @results {
    if @heap.is_object(object.address) {
      after.word(results[index].address) == @heap.word(object.address)
    }
  }

  @stays_well_formed(after)
  @keeps_results(after)
  @leaves_no_debris(after, area, results)
}
