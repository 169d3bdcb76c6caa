// How an object lies in the stack's words, from lower addresses to higher:
//
//     payload …, stamp, shape
//
// The payload is a number's value, a series' coefficients or the addresses of a list's items.
//
// The stamp tells the object from every other that its stack has ever held, and its position is the
// object's address. Stamps are the only negative words, so no payload can be mistaken for one.
//
// The shape holds the kind and the payload's size. It comes last, so that a scan can go downward.

pub type Kind = number | list | series

// The words that follow a payload.
pub const trailer_size = 2

// Stamps count down from -1 to this, so that the collector can tell them from its links.
pub const least_stamp = -(1 << 62)

pub fn is_stamp(word: Int) -> Bool { word < 0 }

// The size takes the top 56 bits, so whatever is read back from them is a Size.
pub fn shape(kind: Kind, payload_size: Size) -> Int {
  claim result >= 0 and size_in(result) == payload_size and kind_in(result) == Int(kind)

  payload_size * 256 + Int(kind)
}

pub fn payload_size(shape: Int) -> Size {
  claim if shape >= 0 { result == size_in(shape) }

  Int(u64.wrap(shape) >> 8)
}

pub fn kind(shape: Int) -> Kind {
  claim if shape >= 0 and kind_in(shape) < 3 { Int(result) == kind_in(shape) }

  match shape & 3 {
    0 => :number
    1 => :list
    else => :series
  }
}

pub fn is_kind(shape: Int, wanted: Kind) -> Bool {
  claim if shape >= 0 { result == (kind_in(shape) == Int(wanted)) }

  (shape & 3) == Int(wanted)
}

pub spec fn size_in(shape: Int) -> Int {
  opaque

  claim result >= 0

  max(shape, 0) / 256
}

pub spec fn kind_in(shape: Int) -> Int {
  opaque

  shape % 4
}
