// What claims mean by "unchanged". A stack's history lists every object that it has ever held, as
// it was made. Only proofs have it, so it takes no time or memory.

import ./heap { Heap }
import ./layout { Kind, kind_in }

// The values are a number's value, a series' coefficients or the stamps of a list's items.
pub spec data Original { kind: Kind, values: List<Int> }

pub spec data History { originals: List<Original> = [] }

// Stamps count down from -1.
pub spec fn History.original(self, stamp: Int) -> Original {
  if 0 <= -1 - stamp < @originals.size {
    @originals[-1 - stamp]
  } else {
    Original { kind: :list, values: [] }
  }
}

pub spec fn History.with_object(self, original: Original) -> History {
  History { originals: @originals + [original] }
}

// The one thing that the proofs assume of the arithmetic. A negative word could pass for a stamp.
pub spec fn History.has_no_negative_coefficient(self) -> Bool {
  opaque

  every original in @originals { original.is_fit() }
}

pub spec fn Original.is_fit(self) -> Bool {
  @kind != :series or every value in @values { value >= 0 }
}

// The heap is well formed, and has each object as it was made, at most once, and in order.
pub spec fn History.describes(self, heap: Heap) -> Bool {
  opaque

  heap.is_well_formed() and every address in 0..heap.size() {
    if heap.is_object(address) {
      @has_original(heap, address) and every older in 0..address {
        if heap.is_object(older) { heap.word(older) > heap.word(address) }
      }
    }
  }
}

pub spec fn History.has_original(self, heap: Heap, address: Int) -> Bool {
  opaque

  original = @original(heap.word(address))
  start = heap.start(address)
  -@originals.size <= heap.word(address)
    and kind_in(heap.word(address + 1)) == Int(original.kind)
    and original.values.size == address - start
    and every index, value in original.values { heap.value(address, start + index) == value }
}
