// The collector's last stage, which empties each live object's chain and then moves the object.

part of onepass

// What a place holds, once the chains below the target have been emptied, and the target's own has
// given up the turns before `cursor`.
spec fn Collection.unthreaded(self, place: Int, target: Int, cursor: Int) -> Int {
  opaque

  held = @held_at(place)
  is_told = @is_pointer(place) and (held < target or (held == target and @turn(place) < cursor))
  if is_told { @moved(held) } else { @threaded(place, @last_turn(), @base) }
}

// The kept words below `from` have moved, and those from there up haven't.
spec fn Collection.is_sliding(
  self,
  area: [Int],
  results: [Ref],
  from: Int,
  target: Int,
  cursor: Int,
) -> Bool {
  not @is_valid()
    or (area.size == @heap.size() - @base
      and @has_moved(area, from)
      and (every at in from - @base..area.size {
        area[at] == @unthreaded(@base + at, target, cursor)
      })
      and @has_stamps(results)
      and every index, object in results {
        object.address == @unthreaded(@heap.size() + index, target, cursor)
      })
}

// The slide is between two objects, and the next starts here.
spec fn Collection.has_slid(self, area: [Int], results: [Ref], start: Int) -> Bool {
  @is_sliding(area, results, start, start, @last_turn())
}

proof fn Collection.starts_sliding(self) {
  require @has_gap()

  spec lowest = @next_kept(@base)
  claim @moved(lowest) == @base and @heap.is_boundary(lowest) and @next_kept(lowest) == lowest
  claim every place in lowest..@places() {
    @unthreaded(place, lowest, @last_turn()) == @threaded(place, @last_turn(), lowest)
  } by {
    if @is_pointer(place) { @describe_pointer(place) }
  }

  @finds_next_block(@base)
}

// What the slide sees when it comes to a live object.
proof fn Collection.slides_object(self, start: Int) {
  require @has_gap(), @base <= start < @run_start(), @heap.is_boundary(start), @is_kept(start)

  spec address = @heap.owner(start)
  spec end = address + 2
  spec next = @next_kept(end)
  spec first = @last_turn()
  claim @heap.is_object(address) and @is_live(address) and @heap.start(address) == start
  claim end <= next <= @run_start() and @heap.is_boundary(next) and @next_kept(next) == next
  claim @shape_from(start) >= 0 and @shape_from(next) >= 0
  claim @unthreaded(address, start, first) == @chain(address, first)
  claim @unthreaded(next - 1, start, first) == @shape_from(next)
  claim next == end or @unthreaded(end - 1, start, first) == @base - next
  claim every place in start..@places() {
    @unthreaded(place, start, first) == @unthreaded(place, address, first)
  } by {
    if @is_pointer(place) { @describe_pointer(place) }
  }

  @describe_object(address)
  @finds_next_block(end)
  @finds_trail(end - 1, start)
}

proof fn Collection.finds_trail(self, at: Int, target: Int) {
  require @has_gap(), @base <= at < @run_start(), @heap.is_object(at - 1)
  claim @unthreaded(at, target, @last_turn()) == @trail(at)
}

// A chain leads to the next pointer to its object, or has the stamp if there's none.
proof fn Collection.follows_chain(self, address: Int, cursor: Int) {
  require @has_gap(), @heap.is_object(address), @last_turn() <= cursor <= @run_start()
  decreases @run_start() - cursor

  spec link = @chain(address, cursor)
  spec is_link = 0 <= link < @places() - @base
  spec next_turn = if is_link { @turn(@base + link) } else { @run_start() }

  require @places() < stamp_bit

  claim if is_link {
    @points(@base + link, address) and cursor <= next_turn
  } else {
    link == @heap.word(address) or link == @heap.word(address) - sign_bit
  }

  claim every place in 0..@places() {
    if @points(place, address) { not cursor <= @turn(place) < next_turn }
  }

  if cursor < @run_start() { @follows_chain(address, cursor + 1) }
}

// What one step along a chain does.
proof fn Collection.tells_pointer(self, address: Int, cursor: Int) {
  require @has_gap(), @heap.is_object(address), address < @run_start()
  require @last_turn() <= cursor <= @run_start(), @places() < stamp_bit

  spec link = @chain(address, cursor)
  spec told = @base + link

  require 0 <= link < stamp_bit

  claim address + 2 <= told < @places() and cursor <= @turn(told) < @run_start()
  claim @unthreaded(told, address, cursor) == @chain(address, @turn(told) + 1)
  claim every place in @base..@places() {
    @unthreaded(place, address, @turn(told) + 1)
      == if place == told { @moved(address) } else { @unthreaded(place, address, cursor) }
  }

  @follows_chain(address, cursor)
  @describe_pointer(told)
}

// At a chain's end, every pointer has been told, up to those to the next live object.
proof fn Collection.ends_chain(self, address: Int, cursor: Int) {
  require @has_gap(), @heap.is_object(address), @base < address + 2 <= @run_start()
  require @last_turn() <= cursor <= @run_start(), @places() < stamp_bit

  spec link = @chain(address, cursor)
  spec next = @next_kept(address + 2)

  require not 0 <= link < stamp_bit

  claim link == @heap.word(address) or link == @heap.word(address) - sign_bit
  claim every place in @base..@places() {
    @unthreaded(place, next, @last_turn()) == @unthreaded(place, address, cursor)
  } by {
    if @is_pointer(place) { @describe_pointer(place) }
  }

  @describe_object(address)
  @follows_chain(address, cursor)
}

// A word is ready to move once all that it could point at have been told their new addresses.
proof fn Collection.is_ready(self, at: Int, target: Int) {
  require @has_gap(), @base <= at < @heap.size(), @is_kept(at)
  require if at >= @run_start() {
    target == @run_start()
  } else {
    at < @heap.owner(at) and at <= target
  }

  claim @unthreaded(at, target, @last_turn()) == @mended(at)

  @heap.owned(at)
}

// Moving a live object down takes the slide to the next.
proof fn Collection.moves_object(self, before: [Int], after: [Int], results: [Ref], address: Int) {
  spec start = @heap.start(address)
  spec next = @next_kept(address + 2)
  spec to = @moved(start) - @base
  spec size = address - start

  require @has_gap(),
    @heap.is_object(address),
    @base < address + 2 <= @run_start(),
    @is_live(address)
  require @is_sliding(before, results, start, next, @last_turn())
  require after.size == before.size, @base <= start
  require every at in 0..after.size {
    after[at]
      == if at < to or at >= to + size + 2 {
        before[at]
      } else if at < to + size {
        before[at - to + start - @base]
      } else {
        @heap.word(at - to + start)
      }
  }

  claim @has_slid(after, results, next) and @moved(next) == @moved(start) + size + 2

  @describe_object(address)
  @moves_together(start, address + 2)
  @keeps_order(start)
}

// Moving the top run down ends the collection.
proof fn Collection.moves_top_run(self, before: [Int], after: [Int], results: [Ref]) {
  spec to = @moved(@run_start()) - @base
  spec size = @top() - @run_start()

  require @has_gap(), @has_slid(before, results, @run_start()), after.size == to + size
  require every at in 0..after.size {
    after[at] == before[if at < to { at } else { at - to + @run_start() - @base }]
  }

  claim @gives(after, results)

  @describe()
  @moves_together(@run_start(), @top())
  @skips_debris(@top(), @heap.size())
  @keeps_order(@run_start())
  prove every at in @run_start()..@top() { after[@moved(at) - @base] == @mended(at) } by {
    @is_ready(at, @run_start())
  }

  prove every index, object in results { object.address == @moved(@results[index].address) }
}

// If the top run is all that there is, then nothing moves.
proof fn Collection.needs_no_slide(self, area: [Int], floor: Int, top: Int) {
  require @is_valid(), @is_top_run(@base, top), @is_marking(area, floor, @base, @base)
  claim @gives(area[..top - @base], @results)

  @moves_together(@base, top)
  @skips_debris(top, @heap.size())
  prove every at in @base..top { @mended(at) == @heap.word(at) }

  prove every index, object in @results { @moved(object.address) == object.address } by {
    if object.address >= @base { @describe_pointer(@heap.size() + index) }
  }
}
