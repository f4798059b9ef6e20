// Follows one slot through a run, to find which of its changes lasted.
//
// A change lasts until the slot next goes back to what it was just before that change.
import ./history { History }
import ./maxima { Maxima, Progress }
import ./steps { Fact, Slot }

// A stretch of the run in which the slot held one fact. It starts with the first event to find it.
type Period { start: Size, fact_id: Size }

// When the slot held one fact, and the ids of the facts that it ever replaced.
type Occurrences { periods: List<Size> = [], sources: Set<Size> = Set() }

pub type Timeline {
  periods: List<Period> = [],             // Elsewhere, a period is its position here.
  facts: Map<Fact, Occurrences> = Map(),  // A fact's id is its position here.
  // For the id of each fact that a search has needed, the expiry of each of its periods.
  expiries: Map<Size, Maxima> = Map(),
}

fn Timeline.add(edit self, start: Size, fact: Fact) {
  fact_id = @facts.position(fact) else @facts.size
  if fact_id == @facts.size { @facts[fact] = Occurrences {} }

  edit occurrences = @facts.value_at(fact_id)
  if @periods.last() is some(previous) {
    if previous.fact_id == fact_id { return }
    occurrences.sources.add(previous.fact_id)
  }

  occurrences.periods.push(@periods.size)
  @periods.push(Period { start, fact_id })
}

pub fn Timeline.new(slot: Slot, history: History) -> Timeline {
  var timeline = Timeline {}
  timeline.add(start: 0, slot.fact_before(0, history))
  for revision in history.revisions_of(slot.place()) {
    timeline.add(start: revision.event + 1, slot.fact_of(revision.site))
  }

  timeline
}

fn Timeline.period_before(self, event: Size) -> Size {
  @periods.partition_point(period => period.start <= event) - 1
}

fn Timeline.maker_of(self, period: Size) -> Size { @periods[period].start - 1 }

fn Timeline.last_period_of(self, fact_id: Size, up_to: Size) -> Size? {
  periods = @facts.value_at(fact_id).periods
  periods.get(periods.partition_point(period => period <= up_to) - 1)
}

// Returns the first event from `since` on to make this fact. There has to be one.
pub fn Timeline.first_maker(self, fact: Fact, since: Size) -> Size {
  periods = @facts[fact].periods
  @maker_of(periods[periods.partition_point(period => @periods[period].start <= since)])
}

// Returns the last event before `user` to replace this fact. It has to have been replaced by then.
pub fn Timeline.last_replacer(self, fact: Fact, user: Size) -> Size {
  fact_id = @facts.position(fact) else panic("the slot held it")
  @maker_of((@last_period_of(fact_id, up_to: @period_before(user)) else panic("it came first")) + 1)
}

// Returns how many different facts this one ever replaced. There has to be one.
pub fn Timeline.source_count(self, fact: Fact) -> Size { @facts[fact].sources.size }

pub fn Timeline.has_lasted(self, maker: Size, user: Size) -> Bool {
  before = @period_before(maker)
  @last_period_of(@periods[before].fact_id, up_to: @period_before(user)) == before
}

// Returns the period that a change from this source began, if that made the fact of period `needed`
// and lasted until then. Only the latest change from a source can have lasted.
fn Timeline.direct_change(self, source_id: Size, needed: Size) -> Size? {
  begun = (try @last_period_of(source_id, up_to: needed)) + 1
  if @periods[begun].fact_id == @periods[needed].fact_id { begun } else { none }
}

// The first period that the change which began this one didn't last until.
fn Timeline.expiry(self, period: Size) -> Size {
  if period == 0 { return 0 }

  returns = @facts.value_at(@periods[period - 1].fact_id).periods
  returns.get(returns.partition_point(other => other < period)) else @periods.size
}

// How many periods before this one have this fact.
fn Timeline.count_before(self, period: Size, fact_id: Size) -> Size {
  @facts.value_at(fact_id).periods.partition_point(other => other < period)
}

// A breadth-first search for a route, which goes back from its end.
type Search {
  first: Size,                            // The period that the route starts from.
  user: Size,                             // The event that it leads to.
  next_of: Map<Size, Size> = Map(),       // For each event reached, the next on its route.
  progress: Map<Size, Progress> = Map(),  // Through the expiries of each fact, by its id.
}

// Returns the events of the route from this one, without the user at its end.
fn Search.route_from(self, event: Size) -> List<Size> {
  var route = List<Size>(), at = event
  while at != @user {
    route.push(at)
    at = @next_of[at]
  }

  route
}

// Returns the events that made the fact of period `needed`, and whose change lasted until then, if
// the search hasn't reached them yet. A free site has a source for each partner that it ever had,
// which may be too many to try each time, so this goes by their expiries.
fn Timeline.unreached_makers(edit self, needed: Size, edit search: Search) -> List<Size> {
  fact_id = @periods[needed].fact_id
  Occurrences { periods, sources } = @facts.value_at(fact_id)
  if not @expiries.has(fact_id) {
    @expiries[fact_id] = Maxima(periods.map(period => @expiry(period)))
  }

  found = @expiries[fact_id].more_above(
    needed,
    from: @count_before(search.first + 1, fact_id),
    to: @count_before(needed + 1, fact_id),
    edit search.progress.get_or_insert(fact_id, Progress()),
  )

  // Their order decides between routes of one length, so it shouldn't depend on how a Maxima is
  // laid out. No two have the same source, and the source that first led to this fact goes first.
  found
    .map(position => periods[position])
    .sorted_by(begun => sources.position(@periods[begun - 1].fact_id) else panic("it's a source"))
    .map(begun => @maker_of(begun))
}

// Returns the fewest events that take the slot from what it held before `since` to the other fact
// that it held before `user`, with each change lasting until the next, and the last until `user`.
// It only edits the timeline to add to the cache of expiries.
pub fn Timeline.shortest_route(edit self, since: Size, user: Size) -> List<Size> {
  var search = Search { first: @period_before(since), user }, event = user, at = 0
  loop {
    needed = @period_before(event)
    if @direct_change(@periods[search.first].fact_id, needed) is some(begun) {
      return [@maker_of(begun)] + search.route_from(event)
    }

    for maker in @unreached_makers(needed, edit search) { search.next_of[maker] = event }
    event = search.next_of.key_at(at)
    at += 1
  }
}
