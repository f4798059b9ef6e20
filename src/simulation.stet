// Fires a model's rules at random, by Gillespie's direct method, and at its set times.
import random { Rng }
import ./instant { Instant }
import ./locality { Locality, Sort }
import ./mixture { Mixture, Place }
import ./model { Model }
import ./pieces
import ./schedule { Due, Schedule }
import ./stopwatch { Stopwatch }
import ./tally { Tally, Tracked }
import ./tethers { Tether, Tethers }

// The time is rounded up to a float.
pub data Firing { time: F64, rule: Size, molecules: List<Size>, changed: List<Place> }

pub table Overflow | message: Str {
  matches          | "a rule has too many matches to count"
  rates            | "the rates times the matches add up to too large a number"
}

type Upcoming { time: Instant, rule: Size }

// The matches of its left side that a rule takes, if it only takes one sort.
type Share { sort: Sort, tether_id: Size }

// Whether a rule's share is of its own sort, and is counted for its own two pieces and its limit.
spec fn is_share_for(share: Share?, wanted: Locality?, left: Tracked, tethers: Tethers) -> Bool {
  Locality { sort, max_bonds } = wanted else return share is none
  some(taken) = share else return false
  [first, second] = left.pieces else return false
  tether = tethers.tether_at(taken.tether_id) else return false
  taken.sort == sort
    and tether.max_bonds == max_bonds
    and tether.forms[0] == first.form
    and tether.forms[1] == second.form
}

pub type Simulation {
  pub readonly model: Model,
  pub readonly mixture: Mixture,
  tally: Tally,
  tethers: Tethers,
  left_sides: List<Tracked>,
  shares: List<Share?>,
  shapes: List<Tracked>,
  counts: List<i128> = [],
  pub readonly schedule: Schedule,
  rng: Rng,
  stopwatch: Stopwatch = Stopwatch(),
  // This is drawn as soon as the last firing is done, so that pausing a run doesn't change it.
  upcoming: Upcoming? = none,
}
  claim @left_sides.size == @model.rules.size
    and every at, rule in @model.rules { @left_sides[at].whole == rule.left }
  claim @shares.size == @model.rules.size and every at, rule in @model.rules {
    is_share_for(@shares[at], rule.pairing?.locality, @left_sides[at], @tethers)
  }
  claim @shapes.size == @model.shapes.size
    and every at, shape in @model.shapes { @shapes[at].whole == shape.piece.form }
  claim every tracked in @left_sides + @shapes { @tally.tracks(tracked) }
  claim is_permutation(@schedule.statements, @model.timed)
  // No match and no count is ever out of date.
  claim @tally.is_current(@mixture) and @tally.are_fresh(@counts, @mixture)

pub fn Simulation.new(take model: Model, seed: u64) -> Simulation {
  claim if succeeds {
    identical(result.model, old model) and result.schedule.finished == 0
  }

  mixture = model.starting_mixture()
  var tally = Tally()
  left_sides = model.rules.map(rule => tally.track(rule.left, mixture))
  shapes = model.shapes.map(shape => tally.track(shape.piece.form, mixture))
  var tethers = Tethers(), shares = List<Share?>()
  for at, rule in model.rules {
    invariant shares.size == at and every done in 0..at {
      is_share_for(shares[done], model.rules[done].pairing?.locality, left_sides[done], tethers)
    }

    shares.push(rule.pairing.map(paired => {
      Locality { sort, max_bonds } = paired.locality
      tether = Tether { forms: [paired.pieces[0].form, paired.pieces[1].form], max_bonds }
      Share { sort, tether_id: tethers.track(tether, mixture) }
    }))
  }

  schedule = Schedule(model.timed)
  rng = random.new(seed)
  var created = Simulation {
    model,
    mixture,
    tally,
    tethers,
    left_sides,
    shares,
    shapes,
    schedule,
    rng,
  }

  created.plan_next()
  created
}

// Each match is found once for each symmetry.
fn distinct_count(found: i128, symmetry: i128) -> i128 {
  require found % symmetry == 0

  found / symmetry
}

pub fn Simulation.match_count(self, rule: Size) -> i128 {
  spec found = result * @model.rules[rule].symmetry
  claim if @model.rules[rule].pairing is none { found == @counts[@left_sides[rule].term_id] }

  // A match that isn't counted as local is counted as plain.
  claim if @shares[rule] is some(share) {
    local = @tethers.local_count(share.tether_id)
    if share.sort is :local {
      found == local
    } else {
      found + local == @counts[@left_sides[rule].term_id]
    }
  }

  claim if @left_sides[rule].pieces is [piece] { found == piece.form.fresh_count(@mixture) }
  claim if pieces.is_connected(@model.rules[rule].left) { @left_sides[rule].pieces is [_] }

  all = @counts[@left_sides[rule].term_id]
  taken: i128 = match @shares[rule] {
    none => all
    some(Share { sort: :local, tether_id }) => @tethers.local_count(tether_id)
    some(Share { sort: :plain, tether_id }) => all - @tethers.local_count(tether_id)
  }

  distinct_count(taken, @model.rules[rule].symmetry)
}

pub fn Simulation.shape_count(self, shape: Size) -> i128 {
  spec found = result * @model.shapes[shape].piece.symmetry
  claim if @shapes[shape].pieces is [piece] { found == piece.form.fresh_count(@mixture) }
  claim if pieces.is_connected(@model.shapes[shape].piece.form) { @shapes[shape].pieces is [_] }

  distinct_count(@counts[@shapes[shape].term_id], @model.shapes[shape].piece.symmetry)
}

// How often the rule would fire in a unit of time, if its matches stayed as they are.
pub fn Simulation.activity(self, rule: Size) -> F64 {
  @model.rules[rule].rate * F64(@match_count(rule))
}

// Draws the next firing by rate. After a timed firing, that replaces one that never happened, which
// biases nothing, since an exponential wait has no memory.
fn Simulation.plan_next(edit self) {
  @counts = @tally.counts() else fail Overflow.matches
  activities = List.filled_by(@model.rules.size, rule => @activity(rule))
  total = activities.sum()
  if not total.is_finite() { fail Overflow.rates }

  wait = -(1.0 - @rng.float()).ln() / total
  time = @stopwatch.after(wait, activity: total)
  @upcoming = @rng.weighted(activities).map(rule => Upcoming { time, rule })
}

// Whether the run is so late, for how fast it goes, that even a time's last digit matters.
pub fn Simulation.is_past_rounding(self) -> Bool {
  @upcoming is some(next) and next.time.is_between_floats()
}

// Moves on to the next timed firing, if it's due. In a tie with the upcoming firing, timed ones go
// first, so that nothing comes between them.
inline fn Simulation.advance_by_schedule(edit self, deadline: F64) -> Due? {
  if @schedule.next_time() is none { return none }

  limit = if @upcoming is some(next) { min(next.time.rounded_down(), deadline) } else { deadline }
  due = try @schedule.take_due(limit, @model.rules, @mixture, rule => {
    var matches = @tally.matches(@left_sides[rule], @mixture)
    matches.retain(molecules => @model.rules[rule].is_canonical(molecules))
    @rng.shuffle(edit matches)  // If matches compete, each is as likely to go first.
    matches
  })

  @stopwatch.advance_to_timed(due.time)
  due
}

// Moves on to the upcoming firing, if it's due.
inline fn Simulation.advance_by_rate(edit self, deadline: F64) -> Due? {
  next = try @upcoming
  (time, rule) = (next.time.rounded_up(), next.rule)
  if time > deadline { return none }

  @stopwatch.advance_to_drawn(next.time)
  left = @left_sides[rule]
  molecules = if @shares[rule] is some(share) {
    seconds = @tally.roots(left, piece: 1)
    left.match_at(
      @tethers.draw(share.tether_id, share.sort, seconds, @mixture, edit @rng),
      @mixture,
    )
  } else {
    @tally.draw(left, @mixture, edit @rng)
  }

  Due { time, rule, molecules }
}

// Fires the next rule, unless that would be after the deadline or no rule can fire.
pub fn Simulation.fire_by(edit self, deadline: F64) -> Firing? {
  require not deadline.is_nan()
  claim identical(@model, old @model)
  claim if succeeds and result is none { @mixture == old @mixture }

  // Unless a timed statement comes first, the firing that was drawn is neither skipped nor early.
  claim if succeeds
      and old @upcoming is some(next)
      and not (old @schedule).has_due(min(next.time.rounded_down(), deadline)) {
    if next.time.rounded_up() > deadline {
      result is none
    } else {
      result is some(firing) and firing.rule == next.rule
    }
  }

  // The run never passes a timed statement, and a firing is either the one that was drawn, or has
  // exactly the time and rule of the statement whose turn it is.
  claim @schedule.follows(old @schedule, deadline)
  claim if succeeds and result is none { not @schedule.has_due(deadline) }
  claim if succeeds and result is some(firing) {
    if old @upcoming is some(next) and not @schedule.has_due(next.time.rounded_down()) {
      identical(firing.time, next.time.rounded_up()) and firing.rule == next.rule
    } else {
      @schedule.is_at(firing.time, firing.rule) and firing.time <= deadline
    }
  }

  // No statement has its turn ahead of an earlier firing, not even to find that it has no match.
  claim if succeeds and result is some(firing) { @schedule.follows(old @schedule, firing.time) }
  claim if old @upcoming is some(next) {
    @schedule.follows(old @schedule, next.time.rounded_down())
  }

  claim if succeeds and old @upcoming is some(next) and next.time.rounded_up() <= deadline {
    result is some(firing) and firing.time <= next.time.rounded_up()
  }

  // A rule only fires on a match of its left side, leaves it as its right side says, and reports
  // every site that it changed.
  claim if succeeds and result is some(firing) {
    fired = @model.rules[firing.rule]
    fired.left.is_match(old @mixture, firing.molecules)
      and fired.has_rewritten(old @mixture, @mixture, firing.molecules)
      and @mixture.differs_only_at(old @mixture, firing.changed)
  }

  // The most that can happen to any other molecule is that it loses a bond to one of those.
  claim if succeeds and result is some(firing) {
    every place: Place {
      (was, now) = ((old @mixture).partner_at(place), @mixture.partner_at(place))
      is_freed = now is none and was is some(end) and firing.molecules.has(end.molecule)
      firing.molecules.has(place.molecule)
        or (@mixture.state_at(place) == (old @mixture).state_at(place) and (now == was or is_freed))
    }
  }

  Due { time, rule, molecules } =
    try (@advance_by_schedule(deadline) else @advance_by_rate(deadline))
  changed = @model.rules[rule].fire(edit @mixture, molecules)
  @tally.update(@mixture, changed)
  @tethers.update(@mixture, changed)
  @counts.clear()  // If counting again fails, the old counts mustn't be read.
  @plan_next()
  Firing { time, rule, molecules, changed }
}

pub fn Simulation.run_until(edit self, deadline: F64) {
  while @fire_by(deadline) is not none {}
}
