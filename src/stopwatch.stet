// Keeps a run's time, and decides when to stop rounding it.
//
// At first, each firing's time is rounded to a float, which moves it by about 10^-16 of that time.
// As a share of the mean wait, that error grows with the time multiplied by the total activity. So
// rounding stops when their product reaches a limit. A seed's times depend on these limits.
import ./instant { Instant }

// The first limit allows an error of 10^-4 of the mean wait. The second allows only 10^-7, since
// the counts a given wait after a flash mustn't depend on when the flash was.
table Phase           | rounding_limit: F64 {
  before_timed_firing | 1e12
  after_timed_firing  | 1e9
}

// It stands at the time of the latest firing.
pub type Stopwatch { now: Instant = Instant(0.0), phase: Phase = :before_timed_firing }

pub fn Stopwatch.new() -> Stopwatch { Stopwatch {} }

pub fn Stopwatch.advance_to_drawn(edit self, time: Instant) { @now = time }

pub fn Stopwatch.advance_to_timed(edit self, time: F64) {
  @now = Instant(time)
  @phase = :after_timed_firing
}

// Returns the end of a wait that was drawn for this total activity.
pub fn Stopwatch.after(self, wait: F64, activity: F64) -> Instant {
  if @now.is_between_floats() or @now.rounded_up() * activity >= @phase.rounding_limit {
    @now.plus(wait)
  } else {
    Instant(@now.rounded_up() + wait)
  }
}
