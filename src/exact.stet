// Adds floats without losing what rounding takes. Far along the value axis, that can be a dot's
// whole radius.

// The value is the two parts added together. Sums compare as their values do.
pub data Sum { rounded: F64, remainder: F64 }

pub Sum is Ordered

// This is Knuth's two-sum, so the order of the steps matters.
pub fn sum(a: F64, b: F64) -> Sum {
  rounded = a + b
  from_b = rounded - a
  Sum { rounded, remainder: (a - (rounded - from_b)) + (b - from_b) }
}

pub fn Sum.plus(self, other: F64) -> Sum {
  first = sum(@rounded, other)
  sum(first.rounded, first.remainder + @remainder)
}

pub fn Sum.minus(self, other: Sum) -> F64 {
  (@rounded - other.rounded) + (@remainder - other.remainder)
}
