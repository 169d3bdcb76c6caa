// Puts a new object on top of the stack in three steps: make room, write the payload, and seal it.

part of onepass

// The stack grows by this much more than it needs, so that most small objects find room.
const spare_words = 1024

// Adds a series. `fill` is lent the stack's arithmetic and the older objects' words. It has to set
// all of the payload, which may hold what a freed object left.
inline fn Stack.push_series(
  edit self,
  precision: Size,
  fill: fn(Field, edit Multiplier, [Int], edit [Int]),
) -> Ref {
  (start, address) = (@height, @make_room(precision))
  fill(@field, edit @multiplier, @words[..start], edit @words[start..address])
  @seal(:series, precision)
}

// Makes sure that an object of this size fits on top, and returns the address that it would have.
inline fn Stack.make_room(edit self, size: Size) -> Int {
  address = @height + size
  if address + trailer_size > @words.size { @grow(address + trailer_size) }
  address
}

// A stack that has far outgrown the scratch space for products has probably gone on to other work.
// Freeing that space only when the stack doubles means that it's seldom made again.
fn Stack.grow(edit self, size: Size) {
  has_doubled = (size + spare_words).bit_width() > @words.size.bit_width()
  if has_doubled and @words.size > 2 * @multiplier.scratch_size() { @multiplier.free_scratch() }
  @words.grow_to(size + spare_words, 0)
}

// Makes an object of the payload that has been written on top.
inline fn Stack.seal(edit self, kind: Kind, size: Size) -> Ref {
  proved require @height + size <= @words.size
  proved require if @is_sound() { @is_payload(kind, @words[@height..@height + size]) }
  claim @history == (old @history).with_object((old self).next_original(kind, size))
  claim @has_added(old self, result) and result.stamp == @last_stamp
  claim if kind != :series { @is_sound() == (old self).is_sound() }

  spec before = @heap()
  spec earlier = @history
  spec original = @next_original(kind, size)
  address = @height + size
  @history = proof_only(@history.with_object(original))
  @last_stamp -= 1
  @words[address] = @last_stamp
  @words[address + 1] = layout.shape(kind, size)
  @height = address + trailer_size
  @peak_height = max(@peak_height, @height)
  object = Ref { address, stamp: @last_stamp, prime: @prime() }
  proof if @history.has_no_negative_coefficient() {
    adds_object(earlier, before, original, Heap { words: @words[..@height] })
  }

  object
}

// Writes a list's payload, and checks each item's Ref.
inline fn point_at(items: [Ref], prime: Int, older: [Int], edit payload: [Int]) {
  proved require payload.size == items.size
  claim every at, item in items {
    payload[at] == item.address and item.prime == prime and has_matching_stamp(older, item)
  }

  for at, item in items {
    check_prime(prime, item)
    check_not_stale(older, item)
    payload[at] = item.address
  }
}
