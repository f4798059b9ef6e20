// A time in a run, with more digits than a float, so that a short wait counts however late it is.

// It's `nearest + remainder`, where the remainder is at most half of the way to the next float.
pub type Instant { nearest: F64, remainder: F64 = 0.0 }

pub fn Instant.new(time: F64) -> Instant { Instant { nearest: time } }

// This is Knuth's two-sum, which finds just what a sum lost in rounding.
pub fn Instant.plus(self, wait: F64) -> Instant {
  rest = @remainder + wait
  nearest = @nearest + rest
  added = nearest - @nearest
  Instant { nearest, remainder: (@nearest - (nearest - added)) + (rest - added) }
}

pub fn Instant.is_between_floats(self) -> Bool { @remainder.abs() > 0.0 }

// The first float that isn't earlier. So it's by a deadline just if the instant itself is.
pub fn Instant.rounded_up(self) -> F64 {
  if @remainder > 0.0 { @nearest.nextafter(F64.infinity()) } else { @nearest }
}

// The last float that isn't later.
pub fn Instant.rounded_down(self) -> F64 {
  claim if @nearest.is_nan() { result.is_nan() } else { result <= @rounded_up() }

  if @remainder < 0.0 { @nearest.nextafter(-F64.infinity()) } else { @nearest }
}
