// How an object lies in the stack's words, from lower addresses to higher:
//
//     payload …, stamp, shape
//
// The payload is a number's value, a series' coefficients or the addresses of a list's items.
//
// The stamp tells the object from every other that its stack has ever held, and its position is the
// object's address. Stamps are the only negative words, so no payload can be mistaken for one.
//
// The shape holds the kind and the payload's size. It comes last, so that a scan can go downward.

pub type Kind = number | list | series

// The words that follow a payload.
pub const trailer_size = 2

pub fn is_stamp(word: Int) -> Bool { word < 0 }

// The size takes the top 56 bits, so whatever is read back from them is a Size.
pub fn shape(kind: Kind, payload_size: Size) -> Int { payload_size * 256 + Int(kind) }

pub fn payload_size(shape: Int) -> Size { Int(u64.wrap(shape) >> 8) }

pub fn kind(shape: Int) -> Kind {
  match shape & 3 {
    0 => :number
    1 => :list
    else => :series
  }
}

pub fn is_kind(shape: Int, wanted: Kind) -> Bool { (shape & 3) == Int(wanted) }
