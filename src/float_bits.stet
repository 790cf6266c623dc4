// Whole numbers that are read straight from a float's bits.

// Numbers are in the same order as their keys, which sort faster. Adding 0 turns -0 into 0.
pub fn sort_key(number: F64) -> Int {
  bits = Int.wrap((number + 0.0).bits())
  if bits < 0 { bits ^ Int.max_value() } else { bits }
}

// This is 1 more for each doubling of a positive length.
pub fn exponent_of(length: F64) -> i16 { i16(length.bits() >> 52) }
