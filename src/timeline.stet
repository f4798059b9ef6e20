// Follows one slot through a run, to find which of its changes lasted.
//
// A change lasts until the slot next goes back to what it was just before that change.
import ./history { History }
import ./steps { Fact, Slot }

// A stretch of the run in which the slot held one fact. It starts with the first event to find it.
type Period { start: Size, fact: Fact }

pub type Timeline {
  periods: List<Period> = [],  // Elsewhere, a period is its position here.
  periods_of: Map<Fact, List<Size>> = Map(),
  sources: Map<Fact, Set<Fact>> = Map(),  // The facts that each one has ever replaced.
}

fn Timeline.add(edit self, period: Period) {
  if @periods.last() is some(previous) {
    if previous.fact == period.fact { return }
    @sources.get_or_insert(period.fact, Set()).add(previous.fact)
  }

  @periods_of.get_or_insert(period.fact, []).push(@periods.size)
  @periods.push(period)
}

pub fn Timeline.new(slot: Slot, history: History) -> Timeline {
  var timeline = Timeline {}
  timeline.add(Period { start: 0, fact: slot.fact_before(0, history) })
  for revision in history.revisions_of(slot.place()) {
    timeline.add(Period { start: revision.event + 1, fact: slot.fact_of(revision.site) })
  }

  timeline
}

fn Timeline.period_before(self, event: Size) -> Size {
  @periods.partition_point(period => period.start <= event) - 1
}

fn Timeline.maker_of(self, period: Size) -> Size { @periods[period].start - 1 }

fn Timeline.last_period_of(self, fact: Fact, up_to: Size) -> Size? {
  periods = @periods_of[fact]
  periods.get(periods.partition_point(period => period <= up_to) - 1)
}

// Returns the first event from `since` on to make this fact. There has to be one.
pub fn Timeline.first_maker(self, fact: Fact, since: Size) -> Size {
  periods = @periods_of[fact]
  @maker_of(periods[periods.partition_point(period => @periods[period].start <= since)])
}

// Returns how many different facts this one ever replaced. There has to be one.
pub fn Timeline.source_count(self, fact: Fact) -> Size { @sources[fact].size }

pub fn Timeline.has_lasted(self, maker: Size, user: Size) -> Bool {
  before = @period_before(maker)
  @last_period_of(@periods[before].fact, up_to: @period_before(user)) == before
}

// Returns the period that a change from `source` began, if that made the fact of period `needed`
// and lasted until then. Only the latest change from `source` can have lasted.
fn Timeline.lasting_change(self, source: Fact, needed: Size) -> Size? {
  begun = (try @last_period_of(source, up_to: needed)) + 1
  if @periods[begun].fact == @periods[needed].fact { begun } else { none }
}

// Returns the fewest events that take the slot from what it held before `since` to the other fact
// that it held before `user`, with each change lasting until the next, and the last until `user`.
pub fn Timeline.shortest_route(self, since: Size, user: Size) -> List<Size> {
  first = @period_before(since)

  // A breadth-first search from the end, which maps each event to the next on its route.
  var next_of = Map<Size, Size>.of_pairs([(user, user)]), at = 0
  loop {
    event = next_of.key_at(at)
    needed = @period_before(event)
    if @lasting_change(@periods[first].fact, needed) is some(begun) {
      var route: List<Size> = [@maker_of(begun)], next = event
      while next != user {
        route.push(next)
        next = next_of[next]
      }

      return route
    }

    for source in @sources[@periods[needed].fact] {
      if @lasting_change(source, needed) is some(begun) and begun > first {
        _ = next_of.get_or_insert(@maker_of(begun), event)
      }
    }

    at += 1
  }
}
