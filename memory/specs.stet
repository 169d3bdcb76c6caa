// The terms in which claims talk about a stack and its objects. Those for marks are in marks.stet,
// and those for a collection are in collection.stet.

part of onepass

spec fn Stack.heap(self) -> Heap { Heap { words: @words[..@height] } }

// Whether the arithmetic has never given a negative coefficient. That it never does is only tested.
pub spec fn Stack.is_sound(self) -> Bool { @history.has_no_negative_coefficient() }

// What an object was made with. It stays the same after the object has been moved or freed.
pub spec fn Stack.original(self, object: Ref) -> Original { @history.original(object.stamp) }

pub spec fn Stack.holds(self, object: Ref) -> Bool {
  object.prime == @prime() and @heap().word(object.address) == object.stamp
}

// The Ref is good, and its object was made as one of this kind.
pub spec fn Stack.holds_kind(self, object: Ref, kind: Kind) -> Bool {
  @holds(object) and if @is_sound() { @original(object).kind == kind }
}

// The Ref is good, and its object was made as a list of nothing but series.
pub spec fn Stack.holds_series_list(self, list: Ref) -> Bool {
  @holds_kind(list, :list)
    and if @is_sound() {
      every stamp in @original(list).values { @history.original(stamp).kind == :series }
    }
}

// The Ref is good, and is to a new object.
pub spec fn Stack.has_added(self, before: Stack, object: Ref) -> Bool {
  @holds(object) and object.stamp < before.last_stamp
}

// Every word that was on the stack still is, where it was and unchanged, and so is every open mark.
spec fn Stack.only_adds_to(self, before: Stack) -> Bool {
  @frames == before.frames and @keeps_words(before, before.height)
}

spec fn Stack.keeps_words(self, before: Stack, count: Int) -> Bool {
  @height >= count
    and every address in 0..count { @words.get(address) == before.words.get(address) }
}

spec fn Stack.is_payload(self, kind: Kind, payload: [Int]) -> Bool {
  match kind {
    :number => every word in payload { word >= 0 }
    :list => every word in payload { @heap().is_object(word) }
    :series => true
  }
}

// The object that sealing the payload on top would make.
spec fn Stack.next_original(self, kind: Kind, size: Int) -> Original {
  require 0 <= size <= @words.size - @height

  payload = @words[@height..@height + size]
  Original {
    kind,
    values: if kind == :list { payload.map(address => @heap().word(address)) } else { payload },
  }
}
