// The collector itself. It's only given the area above the starting point, so it can't touch the
// rest. Positions here are within that area, and a position plus `base` is an address.
//
// It needs no memory of its own, because it keeps what it learns in the objects' stamps. An object
// is live if the word in its stamp's place isn't negative, which happens in one of two ways.
//
// - A pointer *marks* its target by clearing the stamp's sign bit. The results do that, and so do
//   the lists in the *top run*, which is all that the scan passes before it first meets debris. If
//   it meets none, then nothing moves, and the scan was all the work.
// - A pointer is *threaded* into a chain, as in Jonkers' compactor. The target's stamp is replaced
//   by a link to one pointer, which holds a link to the next, and the last holds the stamp. The
//   chain leads to all that must be told the target's new address.
//
// A link is the position of a list's slot, or the area's size plus the index of a result.
//
// collection.stet says what the outcome has to be. Only proofs can read `plan`, which holds the
// inputs as they were, and proofs/ describes each stage in its terms.

part of onepass

const sign_bit = Int.min_value()

// A stamp has this bit set whether it's marked or not, and a link doesn't.
const stamp_bit = 1 << 62

// The scan and the slide ask for the memory that's this many words ahead of them.
const lookahead = 4096

// And the scan may ask for what the lists in this many words point at.
const target_lookahead = 512

type Plan = ProofOnly<Collection>

// An object, by where its payload starts.
data Block { start: Int, shape: Int }

// What the scan has found so far.
data Scan {
  end: Int,      // The objects from here up have been scanned.
  floor: Int,    // No pointer has led below this position.
  fetched: Int,  // What the lists from here up point at has been asked for.
}

// Slides all that the results need to the bottom of the area, in order, and returns its size.
inline fn compact(edit area: [Int], base: Size, edit results: [Ref], plan: Plan) -> Size {
  proved require plan.starts_with(area, base, results)
  claim if plan.is_valid() { result <= area.size and plan.gives(area[..result], results) }
  claim never allocates

  var scan = mark_results(edit area, base, results, plan)
  top = scan.end
  scan.pass_top_run(edit area, base, plan)
  if scan.end == 0 {
    proof if plan.is_valid() { plan.needs_no_slide(area, scan.floor, base + top) }
    return top
  }

  run_start = scan.end
  proof if plan.is_valid() {
    plan.finds_gap(base + run_start, base + top)
    plan.starts_threading(area, scan.floor)
  }

  (lowest, kept) = scan.pass_rest(edit area, base, plan)

  mend_top_run(edit area, base, edit results, run_start, top, run_start - kept, plan)
  slide(edit area, base, edit results, lowest, run_start, plan)
  spec slid = area
  move_down(edit area, run_start, kept, top - run_start)
  proof if plan.is_valid() {
    plan.moves_top_run(slid, area[..kept + top - run_start], results)
  }

  kept + top - run_start
}

// Starts a scan at the end of the newest result.
inline fn mark_results(edit area: [Int], base: Size, results: [Ref], plan: Plan) -> Scan {
  proved require plan.starts_with(area, base, results)
  claim plan.is_marking(area, result.floor, base + result.end, base + result.end)
  claim plan.is_top_run(base + result.end, base + result.end)
  claim if plan.is_valid() and result.end > 0 { plan.is_kept(base + result.end - 1) }

  spec height = base + area.size
  var scan = Scan { end: 0, floor: area.size, fetched: area.size }
  proof if plan.is_valid() {
    plan.describe()
    plan.describe_results()
    plan.only_marks_objects(plan.places())
  }

  for index, object in reverse results {
    invariant plan.is_marking(area, scan.floor, height + index, height)
    invariant every passed in results[index..] { passed.address < base + scan.end }
    invariant 0 <= scan.end
    invariant if plan.is_valid() and scan.end > 0 { plan.is_kept(base + scan.end - 1) }
    invariant if plan.is_valid() {
      scan.end <= area.size and plan.heap.is_boundary(base + scan.end)
    }

    if object.address < base {
      proof if plan.is_valid() { plan.marks_none(height + index, height + index + 1) }
      continue
    }

    proof if plan.is_valid() {
      plan.marks_one(height + index)
      plan.describe_pointer(height + index)
      plan.describe_object(object.address)
    }

    scan.mark(edit area, object.address - base)
    scan.end = max(scan.end, object.address - base + trailer_size)
  }

  proof if plan.is_valid() { plan.starts_at_top(area, scan.floor, base + scan.end) }
  scan
}

inline fn Scan.mark(edit self, edit area: [Int], target: Int) {
  area[target] = marked(area[target])
  @floor = min(@floor, target)
}

inline fn marked(word: Int) -> Int {
  claim result == if word < 0 { word - sign_bit } else { word }

  word & ~sign_bit
}

inline fn unmarked(word: Int) -> Int {
  claim result == if word < 0 { word } else { word + sign_bit }

  word | sign_bit
}

// Only newer objects can point at one, so whether it's live is settled by the time that the scan
// gets to it.
inline fn Scan.pass_top_run(edit self, edit area: [Int], base: Size, plan: Plan) {
  spec top = base + old @end
  proved require base == plan.base
  proved require plan.is_marking(area, @floor, top, top) and plan.is_top_run(top, top)
  claim plan.is_marking(area, @floor, base + @end, base + @end)
    and plan.is_top_run(base + @end, top)
  claim if plan.is_valid() and @end > 0 { not plan.is_kept(base + @end - 1) }

  while @end > 0 {
    invariant plan.is_marking(area, @floor, base + @end, base + @end)
    invariant plan.is_top_run(base + @end, top)

    position = @end - trailer_size
    spec address = base + position
    proof if plan.is_valid() {
      plan.describe()
      plan.describe_object(address)
      plan.only_marks_objects(address + 2)
    }

    if is_stamp(area[position]) { break }
    fetch(area, position - lookahead)
    area[position] = unmarked(area[position])
    shape = area[position + 1]
    @end = position - layout.payload_size(shape)
    if layout.is_kind(shape, :list) {
      proof if plan.is_valid() { plan.marks_none(address, address + 2) }
      for slot in reverse @end..position {
        invariant plan.is_marking(area, @floor, base + slot, address)

        proof if plan.is_valid() { plan.only_marks_objects(base + slot + 1) }
        target = area[slot] - base
        if target < 0 {
          proof if plan.is_valid() { plan.marks_none(base + slot, base + slot + 1) }
          continue
        }

        if target < @end - lookahead { @fetched = fetch_targets(area, base, @end, @fetched) }
        proof if plan.is_valid() { plan.marks_one(base + slot) }
        @mark(edit area, target)
      }
    } else {
      proof if plan.is_valid() { plan.marks_none(base + @end, address + 2) }
    }

    proof if plan.is_valid() { plan.only_marks_objects(base + @end) }
  }
}

// Scans on from the first debris, threading each live list. Returns the lowest live object, and how
// many words are live below the top run.
inline fn Scan.pass_rest(edit self, edit area: [Int], base: Size, plan: Plan) -> (Block, Int) {
  proved require base == plan.base and plan.is_threading(area, plan.run_start(), plan.run_start())
  proved require if plan.is_valid() {
    plan.has_gap()
      and base + @end == plan.run_start()
      and @floor >= 0
      and plan.leads_above(base + @floor, base + @end)
  }

  claim plan.is_threading(area, 0, plan.next_kept(base))
  claim if plan.is_valid() {
    plan.is_next_block(result.0, base) and base + result.1 == plan.moved(plan.run_start())
  }

  var lowest = Block { start: @end, shape: 0 }, kept = 0  // Reaching the top run ends the slide.
  while @end > @floor {
    invariant plan.is_threading(area, base + @end, plan.next_kept(base + @end))
    invariant if plan.is_valid() {
      @floor >= 0
        and base <= base + @end <= plan.run_start()
        and plan.heap.is_boundary(base + @end)
        and plan.leads_above(base + @floor, base + @end)
        and plan.is_next_block(lowest, base + @end)
        and kept == plan.moved(plan.run_start()) - plan.moved(base + @end)
    }

    position = @end - trailer_size
    spec address = base + position
    spec trail_start = plan.next_kept(address + 2)
    proof if plan.is_valid() {
      plan.describe_object(address)
      plan.scans_object(address)
    }

    shape = area[position + 1]
    start = position - layout.payload_size(shape)
    fetch(area, position - lookahead)
    if not is_stamp(area[position]) {
      if layout.is_kind(shape, :list) {
        proof if plan.is_valid() { plan.threads_none(address, address + 2, trail_start) }
        for slot in reverse start..position {
          invariant plan.is_threading(area, base + slot, trail_start)
          invariant if plan.is_valid() {
            @floor >= 0 and plan.leads_above(base + @floor, base + slot)
          }

          proof if plan.is_valid() { plan.takes_turn(base + slot, trail_start) }
          target = area[slot] - base
          if target < 0 { continue }
          if target < start - lookahead { @fetched = fetch_targets(area, base, start, @fetched) }
          area[slot] = replace(edit area[target], slot)
          @floor = min(@floor, target)
        }
      } else {
        proof if plan.is_valid() { plan.threads_none(base + start, address + 2, trail_start) }
      }

      prove plan.is_threading(area, base + start, trail_start)
      proof if plan.is_valid() { plan.leaves_trail(address) }
      leave_trail(edit area, @end, lowest)
      lowest = Block { start, shape }
      kept += @end - start
    } else {
      proof if plan.is_valid() { plan.threads_none(base + start, address + 2, trail_start) }
    }

    @end = start
  }

  proof if plan.is_valid() { plan.stops_at_floor(base + @end) }
  (lowest, kept)
}

// Records the way up from the live object that ends at `end` to the next, so that the slide needn't
// look at debris. The next one's shape goes just below its payload. If there's debris in between,
// this one's last word says where that stops, and otherwise the second store replaces the first.
inline fn leave_trail(edit area: [Int], end: Int, next: Block) {
  area[end - 1] = -next.start
  area[next.start - 1] = next.shape
}

inline fn follow_trail(area: [Int], end: Int) -> Block {
  start = if area[end - 1] < 0 { -area[end - 1] } else { end }
  Block { start, shape: area[start - 1] }
}

// The top run moves as a whole, by `drop`, so that settles a pointer into it. One that leads below
// it joins its target's chain.
inline fn mend_top_run(
  edit area: [Int],
  base: Size,
  edit results: [Ref],
  run_start: Int,
  top: Int,
  drop: Int,
  plan: Plan,
) {
  spec lowest = plan.next_kept(base)
  proved require base == plan.base and results == plan.results
  proved require plan.is_threading(area, 0, lowest)
  proved require if plan.is_valid() {
    plan.has_gap()
      and base + run_start == plan.run_start()
      and base + top == plan.top()
      and base + run_start - drop == plan.moved(plan.run_start())
  }

  claim plan.is_threading(area, plan.last_turn(), lowest)
  claim plan.is_threading_results(results, plan.last_turn(), lowest)

  proof if plan.is_valid() {
    plan.describe()
    plan.starts_results(lowest)
  }

  for index in reverse 0..results.size {
    invariant plan.is_threading(area, index - plan.results.size, lowest)
    invariant plan.is_threading_results(results, index - plan.results.size, lowest)

    proof if plan.is_valid() { plan.takes_turn(plan.heap.size() + index, lowest) }
    address = results[index].address
    if address < base { continue }
    results[index].address = if address - base >= run_start {
      address - drop
    } else {
      replace(edit area[address - base], area.size + index)
    }
  }

  proof if plan.is_valid() { plan.skips_to_top(lowest) }
  spec first_turn = base - plan.places()
  var end = top
  while end > run_start {
    invariant plan.is_threading(area, first_turn + end, lowest)
    invariant plan.is_threading_results(results, first_turn + end, lowest)
    invariant if plan.is_valid() {
      run_start <= end <= top and plan.heap.is_boundary(base + end)
    }

    position = end - trailer_size
    proof if plan.is_valid() {
      plan.describe_object(base + position)
      plan.mends_object(base + position, lowest)
    }

    shape = area[position + 1]
    end = position - layout.payload_size(shape)
    if not layout.is_kind(shape, :list) {
      proof if plan.is_valid() {
        plan.threads_none(first_turn + end, first_turn + position + 2, lowest)
      }

      continue
    }

    proof if plan.is_valid() {
      plan.threads_none(first_turn + position, first_turn + position + 2, lowest)
    }

    for slot in reverse end..position {
      invariant plan.is_threading(area, first_turn + slot, lowest)
      invariant plan.is_threading_results(results, first_turn + slot, lowest)

      proof if plan.is_valid() { plan.takes_turn(base + slot, lowest) }
      address = area[slot]
      if address < base { continue }
      area[slot] = if address - base >= run_start {
        address - drop
      } else {
        replace(edit area[address - base], slot)
      }
    }
  }
}

// Follows the trail up to the top run, moving each live object and mending the pointers to it.
inline fn slide(
  edit area: [Int],
  base: Size,
  edit results: [Ref],
  lowest: Block,
  limit: Int,
  plan: Plan,
) {
  proved require base == plan.base
  proved require plan.is_threading(area, plan.last_turn(), plan.next_kept(base))
  proved require plan.is_threading_results(results, plan.last_turn(), plan.next_kept(base))
  proved require if plan.is_valid() {
    plan.has_gap() and base + limit == plan.run_start() and plan.is_next_block(lowest, base)
  }

  claim plan.has_slid(area, results, plan.run_start())

  proof if plan.is_valid() { plan.starts_sliding() }
  var kept = 0, block = lowest
  while block.start < limit {
    invariant plan.has_slid(area, results, base + block.start)
    invariant if plan.is_valid() {
      0 <= block.start <= limit
        and plan.heap.is_boundary(base + block.start)
        and plan.is_next_block(block, base + block.start)
        and base + kept == plan.moved(base + block.start)
    }

    proof if plan.is_valid() { plan.slides_object(base + block.start) }
    size = layout.payload_size(block.shape)
    position = block.start + size
    fetch(area, position + lookahead)
    next = follow_trail(area, position + trailer_size)
    proof if plan.is_valid() {
      plan.describe_object(base + position)
      plan.moves_together(base + block.start, base + position)
    }

    stamp = unthread(edit area, edit results, position, base + kept + size, plan)

    spec before = area
    move_down(edit area, block.start, kept, size)
    area[kept + size] = stamp
    area[kept + size + 1] = block.shape
    proof if plan.is_valid() { plan.moves_object(before, area, results, base + position) }
    kept += size + trailer_size
    block = next
  }
}

// Gives an object's new address to each pointer in its chain, and returns its stamp. Those pointers
// are in newer objects, which haven't moved yet.
inline fn unthread(
  edit area: [Int],
  edit results: [Ref],
  position: Int,
  new_address: Int,
  plan: Plan,
) -> Int {
  spec address = plan.base + position
  spec start = plan.heap.start(address)
  proved require plan.is_sliding(area, results, start, address, plan.last_turn())
  proved require if plan.is_valid() {
    plan.has_gap()
      and plan.heap.is_object(address)
      and 0 <= position
      and address + 2 <= plan.run_start()
      and plan.base <= 1 << 56
      and area[position] == plan.chain(address, plan.last_turn())
      and new_address == plan.moved(address)
  }

  claim plan.is_sliding(area, results, start, plan.next_kept(address + 2), plan.last_turn())
  claim if plan.is_valid() { result == plan.heap.word(address) }

  proof if plan.is_valid() {
    plan.describe_object(address)
    plan.keeps_order(start)
  }

  var link = area[position]
  spec var cursor = plan.last_turn()
  while is_link(link) {
    invariant plan.is_sliding(area, results, start, address, cursor)
    invariant if plan.is_valid() {
      plan.last_turn() <= cursor <= plan.run_start() and link == plan.chain(address, cursor)
    }

    proof if plan.is_valid() {
      plan.follows_chain(address, cursor)
      plan.tells_pointer(address, cursor)
    }

    spec cursor = plan.turn(plan.base + link) + 1
    link = if link < area.size {
      replace(edit area[link], new_address)
    } else {
      replace(edit results[link - area.size].address, new_address)
    }
  }

  proof if plan.is_valid() { plan.ends_chain(address, cursor) }
  unmarked(link)
}

inline fn is_link(word: Int) -> Bool {
  claim if word >= least_stamp { result == (0 <= word < stamp_bit) }

  (word & stamp_bit) == 0
}

// Asks for four lines of the cache, which is enough to cover a run of small objects.
inline fn fetch(area: [Int], position: Int) {
  if 0 <= position < area.size - 32 {
    for line in 0..4 { area.prefetch(position + 8 * line) }
  }
}

// Where one pointer leads far down, others probably do. This asks for what the next few lists below
// `end` point at, so that their cache misses overlap. It returns how far it got. It's only a hint,
// so it stays in range whatever the words hold.
fn fetch_targets(area: [Int], base: Size, end: Int, fetched: Int) -> Int {
  require 0 <= end <= area.size

  var next = min(end, fetched)
  while next >= max(end - target_lookahead, 0) + trailer_size {
    position = next - trailer_size
    next = max(position - layout.payload_size(area[position + 1]), 0)
    if not layout.is_kind(area[position + 1], :list) { continue }
    for address in area[next..position].first_items(target_lookahead) {
      if address >= base { area.prefetch(address - base) }
    }
  }

  next
}

// This stays on one core however much there is, since starting others could allocate.
inline fn move_down(edit area: [Int], from: Int, to: Int, count: Int) {
  claim if 0 <= to <= from and from + count <= area.size {
    every at, word in area {
      word == (old area)[if to <= at < to + count { at - to + from } else { at }]
    }
  }

  if from > to { area.copy_items(from, to, count) }
}
