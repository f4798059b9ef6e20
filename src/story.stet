// Picks out the events of a run that formed an assembly.
//
// Following every cause would drag in most of the run, through each molecule that was borrowed and
// given back. So this starts from the last event, and adds earlier ones only where a kept event
// needs a fact that the start and the kept events before it don't provide.
//
// Each event that's added has a change that lasted until the next kept event to use that slot. That
// stays true as others are added, since they can only bring that next user nearer.
import ./detours
import ./history { Formation, History }
import ./rule { Rule }
import ./steps { Slot, Step }
import ./timeline { Timeline }

// A kept event lacks a fact in this slot, which no other kept event uses from `since` until then.
type Gap { event: Size, slot: Slot, since: Size, first_maker: Size, source_count: Size }

type Selection {
  kept: Map<Size, Step> = Map(),
  users: Map<Slot, List<Size>> = Map(),  // The kept events that use each slot, in order.
  gaps: Heap<Gap> = Heap(),
  timelines: Map<Slot, Timeline> = Map(),  // For the slots that have been searched.
}

// The fact that took longest to appear comes first, since providing it often fills the other gaps.
// In a tie, it's the one that says more about how it was made. So a walker is traced by its foot,
// which knows where it came from, and not by a dock, which can't tell a step on from a step back.
fn is_filled_before(one: Gap, other: Gap) -> Bool {
  (one.first_maker, one.source_count) > (other.first_maker, other.source_count)
}

fn Selection.keep(edit self, event: Size, take step: Step, history: History) {
  for slot, _ in step.uses {
    edit users = @users.get_or_insert(slot, [])
    at = users.partition_point(user => user < event)
    users.insert(at, event)

    // This event may lack a fact, and may have spoiled the one that the next user needs.
    for user in copy users[at..].first_items(2) {
      if @gap_at(slot, user, history) is some(gap) { @gaps.push(gap, is_filled_before) }
    }
  }

  @kept[event] = step
}

// Returns none if the event would find what it needs in the slot.
fn Selection.gap_at(edit self, slot: Slot, event: Size, history: History) -> Gap? {
  users = @users[slot]
  at = users.partition_point(user => user < event)
  since = if at == 0 { 0 } else { users[at - 1] + 1 }
  needed = slot.fact_before(event, history)
  if slot.fact_before(since, history) == needed { return none }

  changes = @timelines.get_or_insert_by(slot, () => Timeline(slot, history))
  first_maker = changes.first_maker(needed, since)
  Gap { event, slot, since, first_maker, source_count: changes.source_count(needed) }
}

// Returns the steps in the order that they happened.
pub fn tell(formation: Formation, rules: [Rule]) -> List<Step> {
  history = formation.history
  last = history.events.size - 1
  var selection = Selection {}
  selection.keep(last, steps.step_of(formation, rules, last), history)
  while selection.gaps.pop(is_filled_before) is some(gap) {
    is_still_open = selection.gap_at(gap.slot, gap.event, history) == gap
    if not is_still_open { continue }
    for event in selection.timelines[gap.slot].shortest_route(gap.since, gap.event) {
      selection.keep(event, steps.step_of(formation, rules, event), history)
    }
  }

  events = selection.kept.keys().sorted()
  story = events.map(event => selection.kept[event])
  detours.remove(story, (slot, maker, user) => {
    changes = selection.timelines.get_or_insert_by(slot, () => Timeline(slot, history))
    changes.has_lasted(events[maker], events[user])
  })
}
