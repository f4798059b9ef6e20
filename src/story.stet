// Picks out the events of a run that formed an assembly.
//
// Following every cause would drag in most of the run, through each molecule that was borrowed and
// given back. So this starts from the last event, and adds an earlier one only where a kept event
// needs a fact that the start and the kept events before it don't provide.
import ./detours
import ./history { Formation, History }
import ./rule { Rule }
import ./steps { Fact, Slot, Step }

// A kept event lacks a fact in this slot. `first_maker` is the earliest event that would provide
// it, and `maker` is one whose change lasted until it was needed.
type Gap { event: Size, slot: Slot, first_maker: Size, maker: Size }

// The events that left each fact in one slot, in order.
type Makers { slot: Slot, by_fact: Map<Fact, List<Size>> = Map() }

type Selection {
  kept: Map<Size, Step> = Map(),
  users: Map<Slot, List<Size>> = Map(),  // The kept events that use each slot, in order.
  gaps: Heap<Gap> = Heap(),
  makers: Map<Slot, Makers> = Map(),  // For the slots that have been searched.
}

// The fact that took longest to appear is provided first, since that often fills the other gaps.
// Where one event first made several facts, the earlier of their makers is likelier to make them
// all.
fn is_filled_before(one: Gap, other: Gap) -> Bool {
  (-one.first_maker, one.maker) < (-other.first_maker, other.maker)
}

fn Selection.keep(edit self, event: Size, take step: Step, history: History) {
  for slot, _ in step.uses {
    edit users = @users.get_or_insert(slot, [])
    at = users.partition_point(user => user < event)
    users.insert(at, event)

    // This event may lack a fact, and may have spoiled the one that the next user needs.
    for user in copy users[at..].first_items(2) {
      if @gap_at(slot, user, history) is some(gap) { @gaps.push(gap, is_filled_before) }
    }
  }

  @kept[event] = step
}

fn makers_of(slot: Slot, history: History) -> Makers {
  var makers = Makers { slot }
  for revision in history.revisions_of(slot.place()) {
    makers.by_fact.get_or_insert(slot.fact_of(revision.site), []).push(revision.event)
  }

  makers
}

fn Makers.first_from(self, fact: Fact, since: Size) -> Size? {
  events = try @by_fact.get(fact)
  events.get(events.partition_point(event => event < since))
}

// Returns the last event between these two that left the slot as it was just before the first.
fn Makers.last_undoer(self, maker: Size, user: Size, history: History) -> Size? {
  events = try @by_fact.get(@slot.fact_before(maker, history))
  last = try events.get(events.partition_point(event => event < user) - 1)
  if last > maker { last } else { none }
}

fn Selection.has_lasted(edit self, slot: Slot, maker: Size, user: Size, history: History) -> Bool {
  makers = @makers.get_or_insert_by(slot, () => makers_of(slot, history))
  makers.last_undoer(maker, user, history) is none
}

// Returns none if the event would find what it needs in the slot.
fn Selection.gap_at(edit self, slot: Slot, event: Size, history: History) -> Gap? {
  users = @users[slot]
  at = users.partition_point(user => user < event)
  since = if at == 0 { 0 } else { users[at - 1] + 1 }
  needed = slot.fact_before(event, history)
  if slot.fact_before(since, history) == needed { return none }

  makers = @makers.get_or_insert_by(slot, () => makers_of(slot, history))
  first_maker = makers.first_from(needed, since) else panic("something made the fact")

  // Start over each time that the slot went back. The very latest maker would last too, but may be
  // the end of an excursion, which the story would then have to tell.
  var maker = first_maker
  while makers.last_undoer(maker, event, history) is some(undoer) {
    maker = makers.first_from(needed, undoer) else panic("something made the fact again")
  }

  Gap { event, slot, first_maker, maker }
}

// Returns the steps in the order that they happened.
pub fn tell(formation: Formation, rules: [Rule]) -> List<Step> {
  last = formation.history.events.size - 1
  var selection = Selection {}
  selection.keep(last, steps.step_of(formation, rules, last), formation.history)
  while selection.gaps.pop(is_filled_before) is some(gap) {
    is_still_open = selection.gap_at(gap.slot, gap.event, formation.history) == gap
    if is_still_open {
      selection.keep(gap.maker, steps.step_of(formation, rules, gap.maker), formation.history)
    }
  }

  events = selection.kept.keys().sorted()
  story = events.map(event => selection.kept[event])
  detours.remove(story, (slot, maker, user) => {
    selection.has_lasted(slot, events[maker], events[user], formation.history)
  })
}
