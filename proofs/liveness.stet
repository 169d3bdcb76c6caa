// Facts about which objects are live, and where they go.

part of onepass

// Whether a place is a result or in a live list, and points into the area.
spec fn Collection.is_pointer(self, place: Int) -> Bool {
  opaque

  @base <= place < @places()
    and @held_at(place) >= @base
    and (place >= @heap.size() or (@heap.is_slot(place) and @is_kept(place)))
}

spec fn Collection.points(self, place: Int, target: Int) -> Bool {
  @is_pointer(place) and @held_at(place) == target
}

// Whether a pointer at `from` or above leads to the target.
spec fn Collection.is_reached(self, target: Int, from: Int) -> Bool {
  opaque

  any place in from..@places() { @points(place, target) }
}

proof fn Collection.describe(self) {
  require @is_valid()
  claim @heap.is_well_formed() and @heap.is_boundary(@base) and @heap.is_boundary(@heap.size())
  claim 0 <= @base <= @heap.size()

  if @base > 0 { @heap.describe(@base - 2) }
}

proof fn Collection.describe_pointer(self, place: Int) {
  require @is_valid(), @is_pointer(place)

  spec target = @held_at(place)
  claim @base <= target and target + 2 <= place < @places() and target + 2 <= @heap.size()
  claim @heap.is_object(target) and @is_live(target) and @is_kept(target)
  claim not @heap.is_object(place) and not @heap.is_object(place - 1)
  claim if place < @heap.size() { @heap.is_slot(place) and @is_kept(place) }

  if place < @heap.size() { @heap.owned(place) }
}

// All that the proofs need to know of one object in the area.
proof fn Collection.describe_object(self, address: Int) {
  require @is_valid(), @heap.is_object(address), address + 2 > @base

  spec start = @heap.start(address)
  spec has_pointers = @is_live(address) and @heap.is_list(address)
  claim @base <= start <= address and address + 2 <= @heap.size() and @heap.is_boundary(start)
  claim least_stamp <= @heap.word(address) and @heap.word(address + 1) >= 0
  claim @is_live(address) == @is_reached(address, address + 2)
  claim every at in start..address + 2 {
    @heap.owner(at) == address and @is_kept(at) == @is_live(address)
  }

  claim every at in start..address { @heap.word(at) >= 0 and not @heap.is_object(at - 1) }
  claim every at in start..address + 2 {
    @is_pointer(at) == (has_pointers and at < address and @heap.word(at) >= @base)
  }

  claim every at in start..address {
    if @is_pointer(at) { @heap.word(at) + 2 <= start }
  }

  // This is why one downward scan is enough: only the places above an object decide if it's live.
  prove @is_live(address) == @is_reached(address, address + 2)
}

spec fn Collection.is_all_kept(self, start: Int, end: Int) -> Bool {
  every at in start..end { @is_kept(at) }
}

spec fn Collection.is_debris(self, start: Int, end: Int) -> Bool {
  every at in start..end { not @is_kept(at) }
}

// A run of objects that nothing above points into is all debris.
proof fn Collection.unreached_is_debris(self, start: Int, end: Int) {
  require @is_valid(), @base <= start <= end, @heap.is_boundary(start), @heap.is_boundary(end)
  require every place in end..@places() {
    if @is_pointer(place) { not start <= @held_at(place) < end }
  }

  decreases end - start
  claim @is_debris(start, end)

  if start < end {
    address = end - 2
    @unreached_is_debris(start, @heap.start(address))
  }
}

proof fn Collection.moves_together(self, start: Int, end: Int) {
  require start <= end, @is_all_kept(start, end)
  decreases end - start
  claim every at in start..end + 1 { @moved(at) == @moved(start) + at - start }

  if start < end { @moves_together(start, end - 1) }
}

proof fn Collection.skips_debris(self, start: Int, end: Int) {
  require start <= end, @is_debris(start, end)
  decreases end - start
  claim @moved(end) == @moved(start)

  if start < end { @skips_debris(start, end - 1) }
}

proof fn Collection.keeps_order(self, end: Int) {
  decreases end
  claim every at in 0..end { @moved(at) + Int(@is_kept(at)) <= @moved(end) }

  if end > 0 { @keeps_order(end - 1) }
}
