// Immutable numbers, lists and power series modulo a prime, on one stack.
//
// An object can only point at older ones, so one downward scan finds all that a routine's results
// need. Those objects slide down to the routine's starting point, and the rest are freed.

pub module

part forms/basis, forms/hecke, forms/spaces
part memory/collection, memory/compaction, memory/marks
part series/canceling, series/linear, series/products
part proofs/history
part proofs/liveness
part proofs/marking
part proofs/outcome
part proofs/primes
part proofs/safety
part proofs/sliding
part proofs/threading

import ./memory/heap { Heap }
import ./memory/history { History }
import ./memory/layout { is_stamp, kind_in, least_stamp, trailer_size }
import ./memory/policy as policies
import ./modular/characteristic
import ./modular/echelon { Echelon, Fit, combine }
import ./modular/field { Field }
import ./modular/hecke { Operator }
import ./modular/product { Multiplier }
import ./modular/termwise

// The stack grows by this much more than it needs, so that most small objects find room.
const spare_words = 1024

pub type Kind = layout.Kind
pub type Policy = policies.Policy
pub type Factor = policies.Factor
pub type Index = hecke.Index
pub type Weight = hecke.Weight
pub type Level = hecke.Level
pub type Original = history.Original  // Only claims use this.

// Refers to an object. Two Refs are equal if they're to the same object. A stack for another prime
// refuses it, but one for the same prime can't tell, so use it only with the one that it came from.
pub type Ref { address: Int, stamp: Stamp, prime: Int }

type Stamp = Int where least_stamp <= it < 0

pub Ref is Equal

// A stack can be moved or lent, but not copied. A copy would go on to give out the same Refs and
// marks as the original, for different objects.
pub unique type Stack {
  field: Field,
  multiplier: Multiplier,
  pub readonly policy: Policy,
  words: List<Int> = [],  // Those from `height` on are free, and are kept for later objects.
  pub readonly height: Size = 0,  // How many words of 8 bytes the objects take.
  pub readonly peak_height: Size = 0,
  last_stamp: Int = 0,       // It counts down, since stamps are negative.
  frames: List<Frame> = [],  // There's one for each open mark, oldest first.
  marks_made: Int = 0,
  history: ProofOnly<History> = proof_only(History {}),
} where height <= words.size
  // Every object is as it was made, whatever has been collected since, and is there at most once.
  claim if @is_sound() { @history.describes(@heap()) }
  claim @history.originals.size == -@last_stamp
  // The open marks are in order, and each is between two objects.
  claim every depth, frame in @frames {
    frame.base <= @height and every earlier in 0..depth { @frames[earlier].base <= frame.base }
  }
  claim if @is_sound() {
    every frame in @frames { @heap().is_boundary(frame.base) }
  }
  claim every frame in @frames { frame.serial <= @marks_made }
  // A mark that has been closed never opens again.
  claim every method {
    @marks_made >= old @marks_made and every start: Mark {
      if (old self).is_closed(start) { @is_closed(start) }
    }
  }
  // What an object was made with is never rewritten.
  claim every method { (old @history).originals.is_prefix_of(@history.originals) }
  // No call changes the prime or the policy.
  claim every method { @prime() == (old self).prime() and @policy == old @policy }
  // A call that's given no mark only adds to the stack, even if it collects its own temporaries.
  claim every pub method except [mark, collect, collect_if_due, finish, finish_all, discard] {
    @only_adds_to(old self)
  }

pub data NotPrime { modulus: Int }

pub NotPrime is Shown {
  fn text(self) -> Text { "{@modulus} isn't a prime" }
}

// Makes an empty stack, whose numbers and coefficients are taken modulo the prime.
pub fn Stack.new(prime: Int, policy: Policy = Policy {}) -> Stack fails NotPrime {
  claim if succeeds { result.is_sound() and result.height == 0 }
  claim if succeeds { result.prime() == prime and result.policy == policy }

  field = Field.modulo(prime) else fail NotPrime { modulus: prime }
  Stack { field, multiplier: Multiplier.new(field), policy }
}

pub fn Stack.prime(self) -> Int { @field.prime }

// Makes a number, which is the value modulo the prime.
pub inline fn Stack.number(edit self, value: Int) -> Ref {
  claim @has_added(old self, result) and @is_sound() == (old self).is_sound()
  claim @original(result) == Original { kind: :number, values: [value.floor_mod(@prime())] }

  residue = @field.reduce(value)
  address = @make_room(1)
  @words[address - 1] = residue
  @seal(:number, 1)
}

// Makes a list that points at the items, and doesn't copy them.
pub inline fn Stack.list(edit self, items: [Ref]) -> Ref {
  claim @has_added(old self, result) and @is_sound() == (old self).is_sound()
  claim every item in items { (old self).holds(item) }
  claim @original(result) == Original { kind: :list, values: items.map(item => item.stamp) }

  (start, address) = (@height, @make_room(items.size))
  point_at(items, @prime(), @words[..start], edit @words[start..address])
  @seal(:list, items.size)
}

inline fn point_at(items: [Ref], prime: Int, older: [Int], edit payload: [Int]) {
  proved require payload.size == items.size
  claim every at, item in items {
    payload[at] == item.address and item.prime == prime and holds(older, item)
  }

  for at, item in items {
    check_prime(prime, item)
    check(older, item)
    payload[at] = item.address
  }
}

// Makes the series c[0] + c[1] q + c[2] q^2 + …, with each coefficient taken modulo the prime. How
// many there are is its precision: the later ones are unknown, and not zero.
pub fn Stack.series(edit self, coefficients: [Int]) -> Ref {
  claim @has_added(old self, result)

  @push_series(coefficients.size, (field, _, _, edit payload) => {
    termwise.share(edit payload, (start, edit piece) => {
      termwise.reduce(field, coefficients[start..start + piece.size], edit piece)
    })
  })
}

// Makes a series from a function that gives the coefficient for each exponent, in rising order.
pub fn Stack.series_by(edit self, precision: Size, coefficient: fn(Int) -> Int) -> Ref {
  claim @has_added(old self, result)

  @push_series(precision, (field, _, _, edit payload) => {
    termwise.generate(field, edit payload, coefficient)
  })
}

// Says whether a Ref is still good, which it is until its object is moved or freed.
pub fn Stack.has(self, object: Ref) -> Bool {
  claim result == @holds(object)

  object.prime == @prime() and holds(@words[..@height], object)
}

pub inline fn Stack.kind(self, object: Ref) -> Kind {
  claim @holds(object) and if @is_sound() { result == @original(object).kind }

  layout.kind(@shape(object))
}

// A list's length or a series' precision. For a number, it's 1.
pub inline fn Stack.size(self, object: Ref) -> Size {
  claim @holds(object) and if @is_sound() { result == @original(object).values.size }

  layout.payload_size(@shape(object))
}

// A number's value, which is from 0 up to the prime.
pub inline fn Stack.value(self, number: Ref) -> Int {
  claim @holds_kind(number, :number)
  claim if @is_sound() { @original(number).values.get(0) == result }

  @payload(number, :number).of(@words)[0]
}

pub inline fn Stack.item(self, list: Ref, index: Size) -> Ref {
  claim @holds_kind(list, :list)
  claim if @is_sound() {
    @original(list).values.get(index) == result.stamp and @holds(result)
  }

  address = @payload(list, :list).of(@words)[index]
  Ref { address, stamp: @words[address], prime: @prime() }
}

// Borrows a series' coefficients, each of which is from 0 up to the prime.
pub inline fn Stack.coefficients(self, series: Ref) -> [Int] {
  claim @holds_kind(series, :series)
  claim if @is_sound() { result == @original(series).values }

  @payload(series, :series).of(@words)
}

// Where a payload is. Unlike a slice, it can be held while the stack grows.
data Span { start: Int, size: Size }

fn Span.of(self, words: [Int]) -> [Int] { words[@start..@start + @size] }

inline fn Stack.payload(self, object: Ref, kind: Kind) -> Span {
  claim @holds_kind(object, kind)

  shape = @shape(object)
  if not layout.is_kind(shape, kind) { panic_for_kind(kind) }

  size = layout.payload_size(shape)
  Span { start: object.address - size, size }
}

// A series' precision. Unlike `size`, this stops the program for any other kind of object.
inline fn Stack.size_of_series(self, series: Ref) -> Size { @payload(series, :series).size }

inline fn Stack.shape(self, object: Ref) -> Int {
  check_prime(@prime(), object)
  check(@words[..@height], object)

  // Only stamps are negative, so a Ref that passes is at its own object, which is as it was made.
  prove if @is_sound() { @history.has_original(@heap(), object.address) }
  @words[object.address + 1]
}

inline fn holds(words: [Int], object: Ref) -> Bool {
  object.address < words.size and words[object.address] == object.stamp
}

// Every stack counts its stamps from -1, so `check` alone would often pass another stack's Ref.
inline fn check_prime(prime: Int, object: Ref) {
  if object.prime != prime { panic("wrong stack: that Ref is for another prime") }
}

inline fn check(words: [Int], object: Ref) {
  if not holds(words, object) { panic("stale Ref: its object was moved or freed") }
}

// A panic's message is printed as it's written, so the kind's name can't be interpolated.
fn panic_for_kind(needed: Kind) -> never {
  match needed {
    :number => panic("wrong kind: that Ref isn't to a number")
    :list => panic("wrong kind: that Ref isn't to a list")
    :series => panic("wrong kind: that Ref isn't to a series")
  }
}

// Adds a series. `fill` is lent the stack's arithmetic and the older objects' words. It has to set
// all of the payload, which may hold what a freed object left.
inline fn Stack.push_series(
  edit self,
  precision: Size,
  fill: fn(Field, edit Multiplier, [Int], edit [Int]),
) -> Ref {
  (start, address) = (@height, @make_room(precision))
  fill(@field, edit @multiplier, @words[..start], edit @words[start..address])
  @seal(:series, precision)
}

// Makes sure that an object of this size fits on top, and returns the address that it would have.
inline fn Stack.make_room(edit self, size: Size) -> Int {
  address = @height + size
  if address + trailer_size > @words.size { @grow(address + trailer_size) }
  address
}

// A stack that has far outgrown the scratch space for products has probably gone on to other work.
// Freeing that space only when the stack doubles means that it's seldom made again.
fn Stack.grow(edit self, size: Size) {
  has_doubled = (size + spare_words).bit_width() > @words.size.bit_width()
  if has_doubled and @words.size > 2 * @multiplier.scratch_size() { @multiplier.free_scratch() }
  @words.grow_to(size + spare_words, 0)
}

// Makes an object of the payload that has been written on top.
inline fn Stack.seal(edit self, kind: Kind, size: Size) -> Ref {
  proved require @height + size <= @words.size
  proved require if @is_sound() { @is_payload(kind, @words[@height..@height + size]) }
  claim @history == (old @history).with_object((old self).next_original(kind, size))
  claim @has_added(old self, result) and result.stamp == @last_stamp
  claim if kind != :series { @is_sound() == (old self).is_sound() }

  spec before = @heap()
  spec earlier = @history
  spec original = @next_original(kind, size)
  address = @height + size
  @history = proof_only(@history.with_object(original))
  @last_stamp -= 1
  @words[address] = @last_stamp
  @words[address + 1] = layout.shape(kind, size)
  @height = address + trailer_size
  @peak_height = max(@peak_height, @height)
  object = Ref { address, stamp: @last_stamp, prime: @prime() }
  proof if @history.has_no_negative_coefficient() {
    adds_object(earlier, before, original, Heap { words: @words[..@height] })
  }

  object
}

// Whether the arithmetic has never given a negative coefficient. That it never does is only tested.
pub spec fn Stack.is_sound(self) -> Bool { @history.has_no_negative_coefficient() }

// What an object was made with. It stays the same after the object has been moved or freed.
pub spec fn Stack.original(self, object: Ref) -> Original { @history.original(object.stamp) }

pub spec fn Stack.holds(self, object: Ref) -> Bool {
  object.prime == @prime() and @heap().word(object.address) == object.stamp
}

// The Ref is good, and its object was made as one of this kind.
pub spec fn Stack.holds_kind(self, object: Ref, kind: Kind) -> Bool {
  @holds(object) and if @is_sound() { @original(object).kind == kind }
}

// The Ref is good, and its object was made as a list of nothing but series.
pub spec fn Stack.holds_series_list(self, list: Ref) -> Bool {
  @holds_kind(list, :list)
    and if @is_sound() {
      every stamp in @original(list).values { @history.original(stamp).kind == :series }
    }
}

// The Ref is good, and is to a new object.
pub spec fn Stack.has_added(self, before: Stack, object: Ref) -> Bool {
  @holds(object) and object.stamp < before.last_stamp
}

spec fn Stack.is_payload(self, kind: Kind, payload: [Int]) -> Bool {
  match kind {
    :number => every word in payload { word >= 0 }
    :list => every word in payload { @heap().is_object(word) }
    :series => true
  }
}

// The object that sealing the payload on top would make.
spec fn Stack.next_original(self, kind: Kind, size: Int) -> Original {
  require 0 <= size <= @words.size - @height

  payload = @words[@height..@height + size]
  Original {
    kind,
    values: if kind == :list { payload.map(address => @heap().word(address)) } else { payload },
  }
}
