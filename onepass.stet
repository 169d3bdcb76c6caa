// Immutable numbers, lists and power series modulo a prime, on one stack.
//
// An object can only point at older ones, so one downward scan finds all that a routine's results
// need. Those objects slide down to the routine's starting point, and the rest are freed.

pub module

part memory/compaction, memory/marks, series/linear, series/products

import ./memory/layout { is_stamp, trailer_size }
import ./memory/policy as policies
import ./modular/field { Field }
import ./modular/product { Multiplier }
import ./modular/termwise

// The stack grows by this much more than it needs, so that most small objects find room.
const spare_words = 1024

pub type Kind = layout.Kind
pub type Policy = policies.Policy
pub type Factor = policies.Factor

// Refers to an object. Two Refs are equal if they're to the same object. Nothing ties a Ref to its
// stack, so use it only with the one that it came from.
pub type Ref { address: Int, stamp: Int }

pub Ref is Equal

pub type Stack {
  field: Field,
  multiplier: Multiplier,
  pub readonly policy: Policy,
  words: List<Int> = [],  // Those from `height` on are free, and are kept for later objects.
  pub readonly height: Size = 0,  // How many words of 8 bytes the objects take.
  pub readonly peak_height: Size = 0,
  last_stamp: Int = 0,       // It counts down, since stamps are negative.
  frames: List<Frame> = [],  // There's one for each open mark, oldest first.
  marks_made: Int = 0,
} where height <= words.size

pub data NotPrime { modulus: Int }

pub NotPrime is Shown {
  fn text(self) -> Text { "{@modulus} isn't a prime" }
}

// Makes an empty stack, whose numbers and coefficients are taken modulo the prime.
pub fn Stack.new(prime: Int, policy: Policy = Policy {}) -> Stack fails NotPrime {
  field = Field.modulo(prime) else fail NotPrime { modulus: prime }
  Stack { field, multiplier: Multiplier.new(field), policy }
}

pub fn Stack.prime(self) -> Int { @field.prime }

// Makes a number, which is the value modulo the prime.
pub fn Stack.number(edit self, value: Int) -> Ref {
  residue = @field.reduce(value)
  @push(:number, 1, (_, edit payload) => { payload[0] = residue })
}

// Makes a list that points at the items, and doesn't copy them.
pub fn Stack.list(edit self, items: [Ref]) -> Ref {
  for item in items { @check(item) }
  @push(:list, items.size, (_, edit payload) => {
    for at, item in items { payload[at] = item.address }
  })
}

// Makes the series c[0] + c[1] q + c[2] q^2 + …, with each coefficient taken modulo the prime. How
// many there are is its precision: the later ones are unknown, and not zero.
pub fn Stack.series(edit self, coefficients: [Int]) -> Ref {
  field = @field
  @push(:series, coefficients.size, (_, edit payload) => {
    termwise.share(edit payload, (start, edit piece) => {
      termwise.reduce(field, coefficients[start..start + piece.size], edit piece)
    })
  })
}

// Makes a series from a function that gives the coefficient for each exponent, in rising order.
pub fn Stack.series_by(edit self, precision: Size, coefficient: fn(Int) -> Int) -> Ref {
  field = @field
  @push(
    :series,
    precision,
    (_, edit payload) => termwise.generate(field, edit payload, coefficient),
  )
}

// Says whether a Ref is still good, which it is until its object is moved or freed.
pub fn Stack.has(self, object: Ref) -> Bool {
  object.address < @height and @words[object.address] == object.stamp
}

pub fn Stack.kind(self, object: Ref) -> Kind { layout.kind(@shape(object)) }

// A list's length or a series' precision. For a number, it's 1.
pub fn Stack.size(self, object: Ref) -> Size { layout.payload_size(@shape(object)) }

// A number's value, which is from 0 up to the prime.
pub fn Stack.value(self, number: Ref) -> Int { @payload(number, :number).of(@words)[0] }

pub fn Stack.item(self, list: Ref, index: Size) -> Ref {
  address = @payload(list, :list).of(@words)[index]
  Ref { address, stamp: @words[address] }
}

// Borrows a series' coefficients, each of which is from 0 up to the prime.
pub fn Stack.coefficients(self, series: Ref) -> [Int] { @payload(series, :series).of(@words) }

// Where a payload is. Unlike a slice, it can be held while the stack grows.
data Span { start: Size, size: Size }

fn Span.of(self, words: [Int]) -> [Int] { words[@start..@start + @size] }

fn Stack.payload(self, object: Ref, kind: Kind) -> Span {
  require @kind(object) == kind

  size = @size(object)
  Span { start: object.address - size, size }
}

fn Stack.shape(self, object: Ref) -> Int {
  @check(object)
  @words[object.address + 1]
}

fn Stack.check(self, object: Ref) {
  if not @has(object) { panic("stale Ref: its object was moved or freed") }
}

// Adds an object. `fill` is given the older objects' words, and sets all of the payload.
inline fn Stack.push(edit self, kind: Kind, size: Size, fill: fn([Int], edit [Int])) -> Ref {
  start = @height
  object = @allocate(kind, size)
  fill(@words[..start], edit @words[start..object.address])
  object
}

// Adds an object whose payload the caller has to set, since it may hold what a freed object left.
fn Stack.allocate(edit self, kind: Kind, size: Size) -> Ref {
  address = @height + size
  end = address + trailer_size
  if end > @words.size { @words.grow_to(end + spare_words, 0) }

  @last_stamp -= 1
  @words[address] = @last_stamp
  @words[address + 1] = layout.shape(kind, size)
  @height = end
  @peak_height = max(@peak_height, end)
  Ref { address, stamp: @last_stamp }
}
