// What claims mean by a well-formed run of objects. layout.stet describes how one object lies.

import ./layout { Kind, kind_in, least_stamp, size_in }

// The words that a stack's objects take.
pub spec data Heap { words: List<Int> }

pub spec fn Heap.size(self) -> Int { @words.size }

pub spec fn Heap.word(self, at: Int) -> Int {
  if 0 <= at < @words.size { @words[at] } else { 0 }
}

pub spec fn Heap.is_object(self, address: Int) -> Bool { @word(address) < 0 }

pub spec fn Heap.is_list(self, address: Int) -> Bool {
  kind_in(@word(address + 1)) == Int(Kind.list)
}

// Where an object's payload starts.
pub spec fn Heap.start(self, address: Int) -> Int { address - size_in(@word(address + 1)) }

// Whether a position is between two objects, or at either end.
pub spec fn Heap.is_boundary(self, at: Int) -> Bool { at == 0 or @is_object(at - 2) }

// The objects lie end to end, their stamps are the only negative words, and each of a list's items
// is an older object.
pub spec fn Heap.is_well_formed(self) -> Bool {
  opaque

  @is_boundary(@size()) and every address in 0..@size() {
    if @is_object(address) { @is_intact(address) }
  }
}

pub spec fn Heap.is_intact(self, address: Int) -> Bool {
  opaque

  start = @start(address)
  @word(address) >= least_stamp
    and address + 1 < @size()
    and @word(address + 1) >= 0
    and @is_boundary(start)
    and every at in start..address {
      @word(at) >= 0 and (not @is_list(address) or (@word(at) < start and @is_object(@word(at))))
    }
}

// The address of the object that a word is part of.
pub spec fn Heap.owner(self, at: Int) -> Int {
  opaque

  decreases @size() - at
  claim result >= at - 1

  if @is_object(at - 1) { return at - 1 }
  if at >= @size() or @is_object(at) { at } else { @owner(at + 1) }
}

// Whether a word is one of a list's items.
pub spec fn Heap.is_slot(self, at: Int) -> Bool { at < @owner(at) and @is_list(@owner(at)) }

// What a word of an object's payload stands for, wherever objects are. A list's item is its stamp.
pub spec fn Heap.value(self, address: Int, at: Int) -> Int {
  if @is_list(address) { @word(@word(at)) } else { @word(at) }
}

// Whether an object has the same stamp, shape and values as one in another heap.
pub spec fn Heap.is_copy(self, address: Int, other: Heap, original: Int) -> Bool {
  opaque

  @word(address) == other.word(original)
    and @word(address + 1) == other.word(original + 1)
    and every at in @start(address)..address {
      @value(address, at) == other.value(original, at - address + original)
    }
}

// All that the proofs need to know of one object.
pub proof fn Heap.describe(self, address: Int) {
  require @is_well_formed(), @is_object(address)

  spec start = @start(address)
  claim 0 <= start <= address and address + 2 <= @size() and @is_boundary(start)
  claim @word(address) >= least_stamp and @word(address + 1) >= 0
  claim every at in start..address + 2 { @owner(at) == address }
  claim every at in start..address { @word(at) >= 0 and not @is_object(at - 1) }
  claim if @is_list(address) {
    every at in start..address { @word(at) + 2 <= start and @is_object(@word(at)) }
  }
}

// A word below a boundary is part of an object that's wholly below it.
pub proof fn Heap.owned_below(self, at: Int, end: Int) {
  require @is_well_formed(), @is_boundary(end), 0 <= at < end
  decreases end
  claim @is_object(@owner(at)) and @start(@owner(at)) <= at and @owner(at) + 2 <= end

  if at < @start(end - 2) { @owned_below(at, @start(end - 2)) }
}

pub proof fn Heap.owned(self, at: Int) {
  require @is_well_formed(), 0 <= at < @size()
  claim @is_object(@owner(at)) and @start(@owner(at)) <= at
}

// No object straddles a boundary.
pub proof fn Heap.on_one_side(self, address: Int, boundary: Int) {
  require @is_well_formed(), @is_object(address), @is_boundary(boundary)
  claim address + 2 <= boundary or boundary <= @start(address)
}
