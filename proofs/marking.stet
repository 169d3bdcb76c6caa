// The collector's first stage, in which the results and the top run mark what they point at.
//
// Here and in the later stages, one function says what every word holds at each moment, and lemmas
// say how that changes from one moment to the next. Their positions are addresses.

part of onepass

// A word, once the pointers from `from` up have marked their targets, and the scan has cleared the
// marks from `end` up.
spec fn Collection.marked(self, at: Int, from: Int, end: Int) -> Int {
  @heap.word(at) - if at < end and @is_reached(at, from) { sign_bit } else { 0 }
}

spec fn Collection.is_marking(self, area: [Int], floor: Int, from: Int, end: Int) -> Bool {
  not @is_valid()
    or (area.size == @heap.size() - @base
      and (every at, word in area { word == @marked(@base + at, from, end) })
      and floor >= 0
      and @leads_above(@base + floor, from))
}

// No pointer from `from` up leads below the floor.
spec fn Collection.leads_above(self, floor: Int, from: Int) -> Bool {
  every place in from..@places() {
    if @is_pointer(place) { @held_at(place) >= floor }
  }
}

spec fn Collection.has_no_pointers(self, start: Int, end: Int) -> Bool {
  every place in start..end { not @is_pointer(place) }
}

// The objects from `start` up to `top` are live, and the rest above them are debris.
spec fn Collection.is_top_run(self, start: Int, top: Int) -> Bool {
  not @is_valid()
    or (@base <= start <= top <= @heap.size()
      and @heap.is_boundary(start)
      and @heap.is_boundary(top)
      and @is_all_kept(start, top)
      and @is_debris(top, @heap.size()))
}

proof fn Collection.marks_one(self, place: Int) {
  require @is_valid(), @is_pointer(place)
  claim least_stamp <= @heap.word(@held_at(place)) < 0
  claim every at in 0..@heap.size() {
    @is_reached(at, place) == (at == @held_at(place) or @is_reached(at, place + 1))
  }
}

proof fn Collection.marks_none(self, start: Int, end: Int) {
  require start <= end, @has_no_pointers(start, end)
  claim every at in 0..@heap.size() { @is_reached(at, start) == @is_reached(at, end) }
}

proof fn Collection.only_marks_objects(self, from: Int) {
  require @is_valid()
  claim every at in 0..@heap.size() {
    if @is_reached(at, from) { @heap.is_object(at) and @is_kept(at) and from < @places() }
  }
}

proof fn Collection.describe_results(self) {
  require @is_valid()
  claim every index, object in @results {
    @is_pointer(@heap.size() + index) == (object.address >= @base)
  }

  claim every object in @results {
    if object.address >= @base {
      @heap.is_object(object.address) and object.address + 2 <= @heap.size()
    }
  }
}

// All that's above the newest result is debris, so the scan can start there.
proof fn Collection.starts_at_top(self, area: [Int], floor: Int, top: Int) {
  require @is_valid(), @is_marking(area, floor, @heap.size(), @heap.size())
  require @base <= top <= @heap.size(), @heap.is_boundary(top)
  require every object in @results { object.address < top }
  claim @is_top_run(top, top) and @is_marking(area, floor, top, top)

  @unreached_is_debris(top, @heap.size())
}
