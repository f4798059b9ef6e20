// A direction with a local rate is two rules, each of which takes one sort of its matches.

// A match is local if a short enough path of bonds joins its two pieces.
pub type Sort = plain | local

pub data Locality { sort: Sort, max_bonds: Int }

// No path is this long.
pub const any_length = Int.max_value()
