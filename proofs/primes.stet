// Residues modulo one prime mean nothing modulo another, so their stacks mustn't be mixed up.

part of onepass

// That's all it takes, since no call answers for a Ref that isn't good or a mark that isn't open.
pub proof fn Stack.shares_nothing_with(self, other: Stack, object: Ref, start: Mark) {
  require @prime() != other.prime()
  claim not (@holds(object) and other.holds(object))
  claim not (@is_open(start) and other.is_open(start))
}
