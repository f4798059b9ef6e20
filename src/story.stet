// Picks out the events of a run that formed an assembly.
//
// Following every cause would drag in most of the run, through each molecule that was borrowed and
// given back. So this starts from the last event, and adds an earlier one only where a kept event
// needs a fact that the start and the kept events before it don't provide.
import ./detours
import ./history { Formation, History }
import ./rule { Rule }
import ./steps { Fact, Slot, Step }

// A kept event lacks a fact in this slot, which `maker` would provide.
type Gap { event: Size, slot: Slot, maker: Size }

type Selection {
  kept: Map<Size, Step> = Map(),
  users: Map<Slot, List<Size>> = Map(),  // The kept events that use each slot, in order.
  gaps: Heap<Gap> = Heap(),
  // For the slots that have been searched, the events that left each fact there, in order.
  makers: Map<Slot, Map<Fact, List<Size>>> = Map(),
}

// The latest maker is kept first, since keeping it often shows that an earlier one wouldn't help.
fn has_later_maker(one: Gap, other: Gap) -> Bool { one.maker > other.maker }

fn Selection.keep(edit self, event: Size, take step: Step, history: History) {
  for slot, _ in step.uses {
    edit users = @users.get_or_insert(slot, [])
    at = users.partition_point(user => user < event)
    users.insert(at, event)

    // This event may lack a fact, and may have spoiled the one that the next user needs.
    for user in copy users[at..].first_items(2) {
      maker = @missing_maker(slot, user, history) else continue
      @gaps.push(Gap { event: user, slot, maker }, has_later_maker)
    }
  }

  @kept[event] = step
}

fn makers_of(slot: Slot, history: History) -> Map<Fact, List<Size>> {
  var makers = Map<Fact, List<Size>>()
  for revision in history.revisions_of(slot.place()) {
    makers.get_or_insert(slot.fact_of(revision.site), []).push(revision.event)
  }

  makers
}

// Returns the event to add, if this one wouldn't find what it needs in the slot. Taking the
// earliest that will do skips the times that the fact was undone and made again.
fn Selection.missing_maker(edit self, slot: Slot, event: Size, history: History) -> Size? {
  users = @users[slot]
  at = users.partition_point(user => user < event)
  since = if at == 0 { 0 } else { users[at - 1] + 1 }
  needed = slot.fact_before(event, history)
  if slot.fact_before(since, history) == needed { return none }

  makers = @makers.get_or_insert_by(slot, () => makers_of(slot, history))[needed]
  makers[makers.partition_point(maker => maker < since)]
}

// Returns the steps in the order that they happened.
pub fn tell(formation: Formation, rules: [Rule]) -> List<Step> {
  last = formation.history.events.size - 1
  var selection = Selection {}
  selection.keep(last, steps.step_of(formation, rules, last), formation.history)
  while selection.gaps.pop(has_later_maker) is some(gap) {
    is_still_open = selection.missing_maker(gap.slot, gap.event, formation.history) == gap.maker
    if is_still_open {
      selection.keep(gap.maker, steps.step_of(formation, rules, gap.maker), formation.history)
    }
  }

  detours.remove(selection.kept.keys().sorted().map(event => selection.kept[event]))
}
