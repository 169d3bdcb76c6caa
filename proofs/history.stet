// Why a stack's history still describes it after each of the three ways in which its objects can
// change: one is added, the newest are discarded, or an area is collected.

part of onepass

proof fn starts_empty() {
  spec heap = Heap { words: [] }
  claim History {}.describes(heap) and History {}.has_no_negative_coefficient()

  unfold History {}.has_no_negative_coefficient()
  unfold History {}.describes(heap)
  unfold heap.is_well_formed()
}

proof fn reads_original(history: History, heap: Heap, address: Int) {
  require history.describes(heap), heap.is_object(address)

  spec original = history.original(heap.word(address))
  spec start = heap.start(address)
  claim heap.is_well_formed() and history.has_original(heap, address)
  claim 0 <= start and address + 2 <= heap.size() and heap.word(address + 1) >= 0
  claim -history.originals.size <= heap.word(address)
  claim kind_in(heap.word(address + 1)) == Int(original.kind)
    and original.values.size == address - start
  claim every index, value in original.values { heap.value(address, start + index) == value }
  claim if heap.is_list(address) {
    every at in start..address { heap.is_object(heap.word(at)) }
  }

  unfold history.describes(heap)
  unfold history.has_original(heap, address)
  heap.describe(address)
}

// An object is the same in any heap that has the same words up to its end.
proof fn stays_original(history: History, heap: Heap, later: History, other: Heap, address: Int) {
  require history.describes(heap), heap.is_object(address), address + 2 <= other.size()
  require every at in 0..address + 2 { other.word(at) == heap.word(at) }
  require history.originals.is_prefix_of(later.originals)
  claim other.is_intact(address) and later.has_original(other, address)

  reads_original(history, heap, address)
  heap.describe(address)
  unfold other.is_intact(address)
  unfold later.has_original(other, address)
}

proof fn discards_newest(history: History, heap: Heap, after: Heap) {
  require history.describes(heap), heap.is_boundary(after.size())
  require every at in 0..after.size() { after.word(at) == heap.word(at) }
  claim history.describes(after)

  unfold history.describes(heap)
  prove every address in 0..after.size() {
    if after.is_object(address) {
      after.is_intact(address) and history.has_original(after, address)
    }
  } by {
    heap.on_one_side(address, after.size())
    stays_original(history, heap, history, after, address)
  }

  unfold after.is_well_formed()
  unfold history.describes(after)
}

proof fn adds_object(history: History, heap: Heap, original: Original, after: Heap) {
  spec later = history.with_object(original)
  spec start = heap.size()
  spec address = start + original.values.size

  require history.describes(heap), after.size() == address + 2
  require every at in 0..start { after.word(at) == heap.word(at) }
  require after.word(address) == -later.originals.size, after.word(address) >= least_stamp
  require after.word(address + 1) >= 0, after.start(address) == start
  require kind_in(after.word(address + 1)) == Int(original.kind)
  require every at in start..address {
    after.word(at) >= 0
      and after.value(address, at) == original.values[at - start]
      and (original.kind != :list or heap.is_object(after.word(at)))
  }

  claim later.describes(after)

  unfold history.describes(heap)
  unfold heap.is_well_formed()
  prove every older in 0..start {
    if heap.is_object(older) {
      after.is_intact(older)
        and later.has_original(after, older)
        and heap.word(older) > after.word(address)
    }
  } by {
    reads_original(history, heap, older)
    stays_original(history, heap, later, after, older)
  }

  prove after.is_intact(address) by { unfold after.is_intact(address) }
  prove later.has_original(after, address) by { unfold later.has_original(after, address) }
  unfold after.is_well_formed()
  unfold later.describes(after)
}

proof fn stays_fit(history: History, original: Original) {
  spec later = history.with_object(original)
  claim later.has_no_negative_coefficient()
    == (history.has_no_negative_coefficient() and original.is_fit())

  unfold later.has_no_negative_coefficient()
  unfold history.has_no_negative_coefficient()
  prove later.originals[history.originals.size] == original
  prove every index, earlier in history.originals { later.originals[index] == earlier }
}

proof fn Collection.keeps_originals(self, after: Heap, history: History) {
  require @leaves(after), history.describes(@heap)
  claim history.describes(after)

  @stays_well_formed(after)
  prove every address in 0..after.size() {
    if after.is_object(address) {
      history.has_original(after, address) and every older in 0..address {
        if after.is_object(older) { after.word(older) > after.word(address) }
      }
    }
  } by {
    source = @source(address, @heap.size())
    @traces_object(after, address)
    reads_original(history, @heap, source)
    unfold after.is_copy(address, @heap, source)
    unfold history.has_original(after, address)
    prove every older in 0..address {
      if after.is_object(older) { after.word(older) > after.word(address) }
    } by {
      @traces_object(after, older)
      @keeps_order(@source(older, @heap.size()))
      unfold history.describes(@heap)
    }
  }

  unfold history.describes(after)
}

// Why sharing survives: a collection keeps each item's stamp, and a stamp has only one good Ref.
pub proof fn Stack.has_one_ref_for_each_object(self, a: Ref, b: Ref) {
  require @is_sound(), @holds(a), @holds(b)
  claim (a == b) == (a.stamp == b.stamp)

  unfold @history.describes(@heap())
}
