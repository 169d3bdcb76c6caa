// Why a stack's history still describes it after each of the three ways in which its objects can
// change: one is added, the newest are discarded, or an area is collected.

part of onepass

proof fn discards_newest(history: History, heap: Heap, after: Heap) {
  require history.describes(heap), heap.is_boundary(after.size())
  require every at in 0..after.size() { after.word(at) == heap.word(at) }
  claim history.describes(after)
}

proof fn adds_object(history: History, heap: Heap, original: Original, after: Heap) {
  spec later = history.with_object(original)
  spec start = heap.size()
  spec address = start + original.values.size

  require history.describes(heap), after.size() == address + 2
  require every at in 0..start { after.word(at) == heap.word(at) }
  require after.word(address) == -later.originals.size, after.word(address) >= least_stamp
  require after.word(address + 1) >= 0, after.start(address) == start
  require kind_in(after.word(address + 1)) == Int(original.kind)
  require every at in start..address {
    after.word(at) >= 0
      and after.value(address, at) == original.values[at - start]
      and (original.kind != :list or heap.is_object(after.word(at)))
  }

  claim later.describes(after)
}

proof fn Collection.keeps_originals(self, after: Heap, history: History) {
  require @leaves(after), history.describes(@heap)
  claim history.describes(after)

  @stays_well_formed(after)
  prove every address in 0..after.size() {
    if after.is_object(address) {
      history.has_original(after, address) and every older in 0..address {
        if after.is_object(older) { after.word(older) > after.word(address) }
      }
    }
  } by {
    @traces_object(after, address)
    prove every older in 0..address {
      if after.is_object(older) { after.word(older) > after.word(address) }
    } by {
      @traces_object(after, older)
    }
  }
}

// Why sharing survives: a collection keeps each item's stamp, and a stamp has only one good Ref.
pub proof fn Stack.has_one_ref_for_each_object(self, a: Ref, b: Ref) {
  require @is_sound(), @holds(a), @holds(b)
  claim (a == b) == (a.stamp == b.stamp)
}
