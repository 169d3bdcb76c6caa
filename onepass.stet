// Immutable numbers, lists and power series modulo a prime, on one stack.
//
// An object can only point at older ones, so one downward scan finds all that a routine's results
// need. Those objects slide down to the routine's starting point, and the rest are freed.

pub module

part failures
part forms/basis, forms/hecke, forms/rows, forms/spaces
part memory/allocation, memory/compaction, memory/marks, memory/refs
part memory/collection, memory/specs
part series/canceling, series/linear, series/products
part proofs/history
part proofs/liveness
part proofs/marking
part proofs/outcome
part proofs/primes
part proofs/safety
part proofs/sliding
part proofs/threading

import ./memory/heap { Heap }
import ./memory/history { History }
import ./memory/layout { is_stamp, kind_in, least_stamp, trailer_size }
import ./memory/policy as policies
import ./modular/characteristic
import ./modular/echelon { Echelon, Fit, sum_multiples }
import ./modular/field { Field }
import ./modular/hecke { Operator }
import ./modular/product { Multiplier }
import ./modular/termwise

pub type Kind = layout.Kind
pub type Policy = policies.Policy
pub type Factor = policies.Factor
pub type Index = hecke.Index
pub type Weight = hecke.Weight
pub type Level = hecke.Level
pub type Original = history.Original  // Only claims use this.

// Refers to an object. Two Refs are equal if they're to the same object. A stack for another prime
// refuses it, but one for the same prime can't tell, so use it only with the one that it came from.
pub type Ref { address: Int, stamp: Stamp, prime: Int }

type Stamp = Int where least_stamp <= it < 0

pub Ref is Equal

// A stack can be moved or lent, but not copied. A copy would go on to give out the same Refs and
// marks as the original, for different objects.
pub unique type Stack {
  field: Field,
  multiplier: Multiplier,
  pub readonly policy: Policy,
  words: List<Int> = [],  // Those from `height` on are free, and are kept for later objects.
  pub readonly height: Size = 0,  // How many words of 8 bytes the objects take.
  pub readonly peak_height: Size = 0,
  last_stamp: Int = 0,       // It counts down, since stamps are negative.
  frames: List<Frame> = [],  // There's one for each open mark, oldest first.
  marks_made: Int = 0,
  history: ProofOnly<History> = proof_only(History {}),
} where height <= words.size
  // Every object is as it was made, whatever has been collected since, and is there at most once.
  claim if @is_sound() { @history.describes(@heap()) }
  claim @history.originals.size == -@last_stamp
  // The open marks are in order, and each is between two objects.
  claim every depth, frame in @frames {
    frame.base <= @height and every earlier in 0..depth { @frames[earlier].base <= frame.base }
  }
  claim if @is_sound() {
    every frame in @frames { @heap().is_boundary(frame.base) }
  }
  claim every frame in @frames { frame.serial <= @marks_made }
  // A mark that has been closed never opens again.
  claim every method {
    @marks_made >= old @marks_made and every start: Mark {
      if (old self).is_closed(start) { @is_closed(start) }
    }
  }
  // What an object was made with is never rewritten.
  claim every method { (old @history).originals.is_prefix_of(@history.originals) }
  // No call changes the prime or the policy.
  claim every method { @prime() == (old self).prime() and @policy == old @policy }
  // A call that's given no mark only adds to the stack, even if it collects its own temporaries.
  claim every pub method except [mark, collect, collect_if_due, finish, finish_all, discard] {
    @only_adds_to(old self)
  }

// Makes an empty stack, whose numbers and coefficients are taken modulo the prime.
pub fn Stack.new(prime: Int, policy: Policy = Policy {}) -> Stack fails NotPrime {
  claim if succeeds { result.is_sound() and result.height == 0 }
  claim if succeeds { result.prime() == prime and result.policy == policy }

  field = Field.modulo(prime) else fail NotPrime { modulus: prime }
  Stack { field, multiplier: Multiplier.new(field), policy }
}

pub fn Stack.prime(self) -> Int { @field.prime }

// Makes a number, which is the value modulo the prime.
pub inline fn Stack.number(edit self, value: Int) -> Ref {
  claim @has_added(old self, result) and @is_sound() == (old self).is_sound()
  claim @original(result) == Original { kind: :number, values: [value.floor_mod(@prime())] }

  residue = @field.reduce(value)
  address = @make_room(1)
  @words[address - 1] = residue
  @seal(:number, 1)
}

// Makes a list that points at the items, and doesn't copy them.
pub inline fn Stack.list(edit self, items: [Ref]) -> Ref {
  claim @has_added(old self, result) and @is_sound() == (old self).is_sound()
  claim every item in items { (old self).holds(item) }
  claim @original(result) == Original { kind: :list, values: items.map(item => item.stamp) }

  (start, address) = (@height, @make_room(items.size))
  point_at(items, @prime(), @words[..start], edit @words[start..address])
  @seal(:list, items.size)
}

// Makes the series c[0] + c[1] q + c[2] q^2 + …, with each coefficient taken modulo the prime. How
// many there are is its precision: the later ones are unknown, and not zero.
pub fn Stack.series(edit self, coefficients: [Int]) -> Ref {
  claim @has_added(old self, result)

  @push_series(coefficients.size, (field, _, _, edit payload) => {
    termwise.share(edit payload, (start, edit piece) => {
      termwise.reduce(field, coefficients[start..start + piece.size], edit piece)
    })
  })
}

// Makes a series from a function that gives the coefficient for each exponent, in rising order.
pub fn Stack.series_by(edit self, precision: Size, coefficient: fn(Int) -> Int) -> Ref {
  claim @has_added(old self, result)

  @push_series(precision, (field, _, _, edit payload) => {
    termwise.generate(field, edit payload, coefficient)
  })
}

// Says whether a Ref is still good, which it is until its object is moved or freed.
pub fn Stack.has(self, object: Ref) -> Bool {
  claim result == @holds(object)

  object.prime == @prime() and has_matching_stamp(@words[..@height], object)
}

pub inline fn Stack.kind(self, object: Ref) -> Kind {
  claim @holds(object) and if @is_sound() { result == @original(object).kind }

  layout.kind(@checked_shape(object))
}

// A list's length or a series' precision. For a number, it's 1.
pub inline fn Stack.size(self, object: Ref) -> Size {
  claim @holds(object) and if @is_sound() { result == @original(object).values.size }

  layout.payload_size(@checked_shape(object))
}

// A number's value, which is from 0 up to the prime.
pub inline fn Stack.value(self, number: Ref) -> Int {
  claim @holds_kind(number, :number)
  claim if @is_sound() { @original(number).values.get(0) == result }

  @payload(number, :number).of(@words)[0]
}

pub inline fn Stack.item(self, list: Ref, index: Size) -> Ref {
  claim @holds_kind(list, :list)
  claim if @is_sound() {
    @original(list).values.get(index) == result.stamp and @holds(result)
  }

  address = @payload(list, :list).of(@words)[index]
  Ref { address, stamp: @words[address], prime: @prime() }
}

// Borrows a series' coefficients, each of which is from 0 up to the prime.
pub inline fn Stack.coefficients(self, series: Ref) -> [Int] {
  claim @holds_kind(series, :series)
  claim if @is_sound() { result == @original(series).values }

  @payload(series, :series).of(@words)
}
