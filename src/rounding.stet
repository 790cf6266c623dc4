// The three allowances for rounding. The packing uses up the first two, and the layout's tolerance
// has to cover both by the third, or the last check for overlaps would panic.

// A swarm that fits exactly, such as three dots of radius 0.1 in a width of 0.6, may seem too wide
// after rounding. A width is multiplied by this to forgive that.
pub const rounding_slack = 1.0 + 1e-12

// Lengths that differ by less than this fraction count as equal. Evenly spaced values give many
// exact fits and ties, which rounding would otherwise decide.
pub const closeness = 1e-10

// The layout's tolerance includes this fraction of the whole width.
pub const tolerance_per_width = 1e-9

pub fn is_shorter(length: F64, other: F64) -> Bool { length < other * (1.0 - closeness) }
