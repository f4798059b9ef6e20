// Picks out the events of a run that formed an assembly.
//
// Following every cause would drag in most of the run, through each molecule that was borrowed and
// given back. So this starts from the last event, and adds an earlier one only where a kept event
// needs a fact that the start and the kept events before it don't provide.
import ./history { Formation, History }
import ./rule { Rule }
import ./steps { Fact, Slot, Step }

type Selection {
  kept: Map<Size, Step> = Map(),
  users: Map<Slot, List<Size>> = Map(),  // The kept events that use each slot, in order.
  unchecked: List<(Slot, Size)> = [],  // Kept events that might not find what they need in a slot.
  // For the slots that have been searched, the events that left each fact there, in order.
  makers: Map<Slot, Map<Fact, List<Size>>> = Map(),
}

fn Selection.keep(edit self, event: Size, take step: Step) {
  for slot, _ in step.uses {
    edit users = @users.get_or_insert(slot, [])
    at = users.partition_point(user => user < event)
    if users.get(at) is some(next_user) { @unchecked.push((slot, next_user)) }
    users.insert(at, event)
    @unchecked.push((slot, event))
  }

  @kept[event] = step
}

fn makers_of(slot: Slot, history: History) -> Map<Fact, List<Size>> {
  var makers = Map<Fact, List<Size>>()
  for revision in history.revisions_of(slot.place()) {
    makers.get_or_insert(slot.fact_of(revision.site), []).push(revision.event)
  }

  makers
}

// Returns the event to add, if this one wouldn't find what it needs in the slot. Taking the
// earliest that will do skips the times that the fact was undone and made again.
fn Selection.missing_maker(edit self, slot: Slot, event: Size, history: History) -> Size? {
  users = @users[slot]
  at = users.partition_point(user => user < event)
  since = if at == 0 { 0 } else { users[at - 1] + 1 }
  needed = slot.fact_before(event, history)
  if slot.fact_before(since, history) == needed { return none }

  makers = @makers.get_or_insert_by(slot, () => makers_of(slot, history))[needed]
  makers[makers.partition_point(maker => maker < since)]
}

// Returns the steps in the order that they happened.
pub fn tell(formation: Formation, rules: [Rule]) -> List<Step> {
  last = formation.history.events.size - 1
  var selection = Selection {}
  selection.keep(last, steps.step_of(formation, rules, last))
  while selection.unchecked.pop() is some((slot, event)) {
    maker = selection.missing_maker(slot, event, formation.history) else continue
    selection.keep(maker, steps.step_of(formation, rules, maker))
  }

  selection.kept.keys().sorted().map(event => selection.kept[event])
}
