// Checks a caller's Ref, and finds its object. A Ref that's stale, for another prime or to the
// wrong kind of object stops the program here.

part of onepass

// Where a payload is. Unlike a slice, it can be held while the stack grows.
data Span { start: Int, size: Size }

fn Span.of(self, words: [Int]) -> [Int] { words[@start..@start + @size] }

inline fn Stack.payload(self, object: Ref, kind: Kind) -> Span {
  claim @holds_kind(object, kind)

  shape = @checked_shape(object)
  if not layout.is_kind(shape, kind) { panic_for_kind(kind) }

  size = layout.payload_size(shape)
  Span { start: object.address - size, size }
}

// A series' precision. Unlike `size`, this stops the program for any other kind of object.
inline fn Stack.size_of_series(self, series: Ref) -> Size { @payload(series, :series).size }

inline fn Stack.checked_shape(self, object: Ref) -> Int {
  check_prime(@prime(), object)
  check_not_stale(@words[..@height], object)

  // Only stamps are negative, so a Ref that passes is at its own object, which is as it was made.
  prove if @is_sound() { @history.has_original(@heap(), object.address) }
  @words[object.address + 1]
}

// Whether the stamp at the Ref's address is still its own. This says nothing about its prime.
inline fn has_matching_stamp(words: [Int], object: Ref) -> Bool {
  object.address < words.size and words[object.address] == object.stamp
}

// Every stack counts its stamps from -1, so `check_not_stale` alone would often pass another
// stack's Ref.
inline fn check_prime(prime: Int, object: Ref) {
  if object.prime != prime { panic("wrong stack: that Ref is for another prime") }
}

inline fn check_not_stale(words: [Int], object: Ref) {
  if not has_matching_stamp(words, object) { panic("stale Ref: its object was moved or freed") }
}

// A panic's message is printed as it's written, so the kind's name can't be interpolated.
fn panic_for_kind(needed: Kind) -> never {
  match needed {
    :number => panic("wrong kind: that Ref isn't to a number")
    :list => panic("wrong kind: that Ref isn't to a list")
    :series => panic("wrong kind: that Ref isn't to a series")
  }
}
