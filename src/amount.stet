// Rates and times, which are written alike.

pub type Amount = F64 where it.is_finite() and it >= 0.0

// Minus zero passes for an amount, but would be printed with its sign.
pub fn without_minus_zero(given: Amount) -> Amount { given.abs() }
