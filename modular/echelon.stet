// Linear algebra on rows of residues, which may be very long.
//
// The rows are never copied or changed. An Echelon only knows how to combine them into each member
// of their reduced echelon basis, so its size depends on how many they are, and not on how long.

import ./field { Field }
import ./termwise

// All the rows are added to a strip of this size before the next, so that it stays in the cache.
const strip_size = 1024

// Sets `out` to the terms from `offset` on of the sum of each row times its factor.
pub fn sum_multiples(field: Field, rows: [[Int]], factors: [Int], offset: Size, edit out: [Int]) {
  require factors.size == rows.size

  for start in 0..out.size by strip_size {
    edit strip = out[start..].first_items(strip_size)
    strip.fill(0)
    for at, row in rows {
      termwise.add_multiple(field, row[offset + start..][..strip.size], factors[at], edit strip)
    }
  }
}

// The reduced echelon basis of some independent rows. Its methods have to be given those rows, in
// the order in which they were added.
pub type Echelon { field: Field, pub readonly members: List<Member> = [] }

// The factors combine the rows into one whose first nonzero term is a 1 at the pivot, and which is
// zero at every other member's pivot. The members are in order of their pivots.
pub data Member { pivot: Size, factors: List<Int> }

// The one combination of the rows that matches a target at every pivot, and the first place where
// it doesn't match. No other can match through that place, since it would first differ from this
// one at a pivot.
pub data Fit { factors: List<Int>, mismatch: Mismatch? }

// The target's term less the combination's.
pub data Mismatch { at: Size, excess: Int }

pub fn Echelon.new(field: Field) -> Echelon { Echelon { field } }

// Only reads as many terms of each row as the target has.
pub fn Echelon.fit(self, rows: [[Int]], target: [Int]) -> Fit {
  claim result.factors.size == rows.size

  var factors = List.filled(rows.size, 0)
  for member in @members {
    termwise.add_multiple(@field, member.factors, target[member.pivot], edit factors)
  }

  mismatch = first_mismatch(@field, rows, factors, target)
  Fit { factors, mismatch }
}

fn first_mismatch(field: Field, rows: [[Int]], factors: [Int], target: [Int]) -> Mismatch? {
  var strip = [0; strip_size]
  for start in 0..target.size by strip_size {
    wanted = target[start..].first_items(strip_size)
    sum_multiples(field, rows, factors, start, edit strip[..wanted.size])
    for at, term in wanted {
      if term == strip[at] { continue }
      return Mismatch { at: start + at, excess: field.subtract(term, strip[at]) }
    }
  }

  none
}

// A row that's dependent on some others comes with the factors that combine them into it.
pub type Insertion = added | dependent(List<Int>)

// Adds a row to the others, unless it's a combination of them. Then nothing changes.
pub fn Echelon.add_if_independent(edit self, rows: [[Int]], row: [Int]) -> Insertion {
  Fit { factors, mismatch } = @fit(rows, row)
  Mismatch { at: pivot, excess } = mismatch else return :dependent(factors)

  // The new member is the row less its fit, over the excess.
  scale = @field.inverse(excess)
  added = factors.map(factor => @field.multiply(@field.subtract(0, factor), scale)) + [scale]

  column = rows.map(other => other[pivot])
  for edit member in @members {
    term = dot_product(@field, member.factors, column)
    member.factors.push(0)
    termwise.add_multiple(@field, added, @field.subtract(0, term), edit member.factors)
  }

  place = @members.count(member => member.pivot < pivot)
  @members.insert(place, Member { pivot, factors: added })
  :added
}

// Whether a row has the same term as the member at every pivot.
pub fn Echelon.has_pivots_of(self, member: Member, row: [Int]) -> Bool {
  row[member.pivot] == 1
    and @members.all(other => other.pivot == member.pivot or row[other.pivot] == 0)
}

fn dot_product(field: Field, left: [Int], right: [Int]) -> Int {
  require left.size == right.size

  var sum = 0
  for at, term in left { sum = field.add(sum, field.multiply(term, right[at])) }
  sum
}
