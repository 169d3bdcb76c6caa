// The failures that a caller can catch. Misuse isn't among them, since it stops the program.

part of onepass

pub data NotPrime { modulus: Int }

pub NotPrime is Shown {
  fn text(self) -> Text { "{@modulus} isn't a prime" }
}

pub data NotInvertible {}

pub NotInvertible is Shown {
  fn text(self) -> Text {
    "a series can't be inverted unless it has a nonzero constant term"
  }
}

// The order is how many places the dividend starts before the divisor.
pub data Pole { order: Size }

pub Pole is Shown {
  fn text(self) -> Text { "the quotient has a pole of order {@order}" }
}

// The precision is too low to settle the answer, or the series aren't independent at all.
pub data Undetermined {}

pub Undetermined is Shown {
  fn text(self) -> Text {
    "undetermined: too few terms are known, or the series aren't independent to this precision"
  }
}

// The exponent is the lowest e such that no combination matches through q^e.
pub data OutsideSpan { exponent: Size }

pub OutsideSpan is Shown {
  fn text(self) -> Text {
    "outside the span: no combination matches through q^{@exponent}"
  }
}
