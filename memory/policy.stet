// Decides when a loop has left enough debris to be worth a collection.

pub type Factor = Decimal(2) where it > 1

pub data Policy {
  // How many times larger an area has to be than its last collection left it.
  growth_factor: Factor = 2,

  // An area of fewer words is left alone. The default is 256 KB, which stays in a core's cache.
  min_words: Size = 32_768,
}

// Whether to collect an area of `size` words, which its last collection left with `kept`.
pub fn Policy.is_due(self, size: Size, kept: Size) -> Bool {
  spec hundredths = @growth_factor.units

  claim result == (size > 0 and size >= @min_words and size * 100 >= kept * hundredths)

  // A collection moves at most `size` words, and the new ones pay for that: at a factor of f, it's
  // no more than f / (f - 1) for each of them.
  claim if result {
    size > kept and size * (hundredths - 100) <= (size - kept) * hundredths
  }

  size >= @min_words and size > kept and i128(size) * 100 >= i128(kept) * @growth_factor.units
}
