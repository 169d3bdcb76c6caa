// The collector itself. It's only given the area above the starting point, so it can't touch the
// rest. Positions here are within that area, and a position plus `base` is an address.
//
// It needs no memory of its own, because the pointers to each live object are threaded into a
// chain, as in Jonkers' compactor. The object's stamp is replaced by a link to one pointer, which
// holds a link to the next, and the last holds the stamp. That does two jobs. An object is marked
// if it has a link for a stamp, and its chain leads to all that must be told its new address.
//
// A link is the position of a list's slot, or the area's size plus the index of a result.

part of onepass

// An object, by where its payload starts.
data Block { start: Size, shape: Int }

// Slides all that the results need to the bottom of the area, in order, and returns its size.
fn compact(edit area: [Int], base: Size, edit results: [Ref]) -> Size {
  claim never allocates

  lowest = scan_down(edit area, base, edit results)
  slide(edit area, base, edit results, lowest)
}

// Threads every pointer to a live object, and returns the lowest such object. Only newer objects
// can point at one, so whether it's live is settled by the time that the scan gets to it.
fn scan_down(edit area: [Int], base: Size, edit results: [Ref]) -> Block {
  var end = 0
  var pending = 0  // This counts the objects that are marked, and that the scan hasn't come to.
  for index in 0..results.size {
    target = results[index].address - base
    if target < 0 { continue }
    results[index].address = replace(edit area[target], area.size + index)
    pending += Int(is_stamp(results[index].address))
    end = max(end, target + trailer_size)
  }

  var lowest = Block { start: area.size, shape: 0 }  // One that starts at the top ends the slide.
  while pending > 0 {
    shape = area[end - 1]
    position = end - trailer_size
    start = position - layout.payload_size(shape)
    if not is_stamp(area[position]) {
      pending -= 1
      if layout.kind(shape) == :list { pending += thread_items(edit area, base, start, position) }
      leave_trail(edit area, end, lowest)
      lowest = Block { start, shape }
    }

    end = start
  }

  lowest
}

// Threads a live list's slots, and returns how many objects that newly marks.
fn thread_items(edit area: [Int], base: Size, start: Size, end: Size) -> Int {
  var marked = 0
  for slot in start..end {
    target = area[slot] - base
    if target < 0 { continue }
    link = replace(edit area[target], slot)
    area[slot] = link
    marked += Int(is_stamp(link))
  }

  marked
}

// Records the way up from the live object that ends at `end` to the next, so that the slide needn't
// look at debris. The next one's shape goes just below its payload. If there's debris in between,
// this one's last word says where that stops, and otherwise the second store replaces the first.
fn leave_trail(edit area: [Int], end: Size, next: Block) {
  area[end - 1] = -next.start
  area[next.start - 1] = next.shape
}

fn follow_trail(area: [Int], end: Size) -> Block {
  start = if area[end - 1] < 0 { -area[end - 1] } else { end }
  Block { start, shape: area[start - 1] }
}

// Follows the trail upward, mending each live object and the pointers to it. Neighbors move
// together, as one run. Returns the size of what's kept.
fn slide(edit area: [Int], base: Size, edit results: [Ref], lowest: Block) -> Size {
  var kept = 0, block = lowest, run_start = lowest.start
  while block.start < area.size {
    position = block.start + layout.payload_size(block.shape)
    end = position + trailer_size
    next = follow_trail(area, end)
    area[end - 1] = block.shape
    unthread(edit area, edit results, position, base + kept + (position - run_start))

    if next.start > end or end == area.size {
      if kept < run_start { area.copy_items(run_start, kept, end - run_start) }
      kept += end - run_start
      run_start = next.start
    }

    block = next
  }

  kept
}

// Gives an object's new address to each pointer in its chain, and puts its stamp back. Those
// pointers are in newer objects, which haven't moved yet.
fn unthread(edit area: [Int], edit results: [Ref], position: Size, new_address: Size) {
  var link = area[position]
  while not is_stamp(link) {
    link = if link < area.size {
      replace(edit area[link], new_address)
    } else {
      replace(edit results[link - area.size].address, new_address)
    }
  }

  area[position] = link
}
