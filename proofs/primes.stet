// Residues modulo one prime mean nothing modulo another, so their stacks mustn't be mixed up.

part of onepass

// Every call that takes a Ref or a mark claims that it's good or open, or requires that.
pub proof fn Stack.shares_nothing_with(self, other: Stack, object: Ref, start: Mark) {
  require @prime() != other.prime()
  claim not (@holds(object) and other.holds(object))
  claim not (@is_open(start) and other.is_open(start))
}
