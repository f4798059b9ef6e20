// Picks out the events of a run that formed an assembly.
//
// Following every cause would drag in most of the run, through each molecule that was borrowed and
// given back. So this starts from the last event, and adds earlier ones only where a kept event
// needs a fact that the start and the kept events before it don't provide.
//
// Each event that's added has a change that lasted until the next kept event to use that slot. That
// stays true as others are added, since they can only bring that next user nearer.
//
// A plain event also needs some bonds to be gone, which cuts.stet chooses.
import ./cuts { Cuts }
import ./detours
import ./history { Formation, History }
import ./mixture { Place }
import ./paths { Bond }
import ./rule { Rule }
import ./steps { Slot, Step }
import ./timeline { Timeline }

pub data Story {
  steps: List<Step>,                               // In the order that they happened.
  needed_releases: Map<Size, List<Bond>> = Map(),  // By the event of each plain step.
}

// Returns the bonds whose releases this step needs, so as not to be local.
pub fn Story.released_for(self, step: Step) -> [Bond] {
  if @needed_releases.get(step.event_id) is some(bonds) { bonds } else { [] }
}

// A kept event lacks a fact in this slot, which no other kept event uses from `since` until then.
type Gap { event: Size, slot: Slot, since: Size, first_maker: Size, source_count: Size }

type Selection {
  kept: Map<Size, Step> = Map(),
  users: Map<Slot, List<Size>> = Map(),  // The kept events that use each slot, in order.
  gaps: Heap<Gap> = Heap(),
  timelines: Map<Slot, Timeline> = Map(),  // For the slots that have been searched.
}

// The fact that took longest to appear comes first, since providing it often fills the other gaps.
// In a tie, it's the one that says more about how it was made. So a walker is traced by its foot,
// which knows where it came from, and not by a dock, which can't tell a step on from a step back.
fn is_filled_before(one: Gap, other: Gap) -> Bool {
  (one.first_maker, one.source_count) > (other.first_maker, other.source_count)
}

fn Selection.keep(edit self, event: Size, take step: Step, history: History) {
  for slot, _ in step.uses {
    edit users = @users.get_or_insert(slot, [])
    at = users.partition_point(user => user < event)
    users.insert(at, event)

    // This event may lack a fact, and may have spoiled the one that the next user needs.
    for user in copy users[at..].first_items(2) {
      if @gap_at(slot, user, history) is some(gap) { @gaps.push(gap, is_filled_before) }
    }
  }

  @kept[event] = step
}

// Returns the event that follows the last kept one to use this slot before `event`, or else 0.
fn Selection.unused_since(self, slot: Slot, event: Size) -> Size {
  users = @users.get(slot) else return 0
  at = users.partition_point(user => user < event)
  if at == 0 { 0 } else { users[at - 1] + 1 }
}

// Returns none if the event would find what it needs in the slot.
fn Selection.gap_at(edit self, slot: Slot, event: Size, history: History) -> Gap? {
  since = @unused_since(slot, event)
  needed = slot.fact_before(event, history)
  if slot.fact_before(since, history) == needed { return none }

  changes = @timelines.get_or_insert_by(slot, () => Timeline(slot, history))
  first_maker = changes.first_maker(needed, since)
  Gap { event, slot, since, first_maker, source_count: changes.source_count(needed) }
}

// Keeps an event, and the earlier ones that provide the facts that are then lacking.
fn Selection.keep_with_causes(edit self, event: Size, formation: Formation, rules: [Rule]) {
  history = formation.history
  @keep(event, steps.step_of(formation, rules, event), history)
  while @gaps.pop(is_filled_before) is some(gap) {
    is_still_open = @gap_at(gap.slot, gap.event, history) == gap
    if not is_still_open { continue }
    for cause in @timelines[gap.slot].shortest_route(gap.since, gap.event) {
      @keep(cause, steps.step_of(formation, rules, cause), history)
    }
  }
}

// What a site is bound to just before this event, if only the kept events happen.
fn Selection.partner_before(self, event: Size, place: Place, history: History) -> Place? {
  history.site_before(@unused_since(:bond(place), event), place).partner
}

// Keeps the last release of each bond that has to be gone before this event.
fn Selection.keep_releases(
  edit self,
  event: Size,
  edit chosen: Cuts,
  formation: Formation,
  rules: [Rule],
) {
  history = formation.history
  loop {
    cut = chosen.next_to_release(event, place => @partner_before(event, place, history)) else return
    slot = Slot.bond(cut.one)
    changes = @timelines.get_or_insert_by(slot, () => Timeline(slot, history))
    @keep_with_causes(changes.last_replacer(:bond(cut.one, cut.other), event), formation, rules)
  }
}

// Returns a story in which each plain step finds its cuts gone.
fn tell_with(edit chosen: Cuts, formation: Formation, rules: [Rule]) -> List<Step> {
  history = formation.history
  var selection = Selection {}, checked = 0
  selection.keep_with_causes(history.events.size - 1, formation, rules)

  // A release has causes of its own, which may be plain, or may make a cut bond again.
  while checked < selection.kept.size {
    checked = selection.kept.size
    var at = 0
    while at < selection.kept.size {
      selection.keep_releases(selection.kept.key_at(at), edit chosen, formation, rules)
      at += 1
    }
  }

  events = selection.kept.keys().sorted()
  story = events.map(event => selection.kept[event])
  detours.remove(
    story,
    step => chosen.of(step.event_id),
    (slot, maker, user) => {
      changes = selection.timelines.get_or_insert_by(slot, () => Timeline(slot, history))
      changes.has_lasted(events[maker], events[user])
    },
  )
}

pub fn tell(formation: Formation, rules: [Rule]) -> Story {
  var chosen = Cuts(formation.history, rules)
  loop {
    told = tell_with(edit chosen, formation, rules)
    if chosen.revise(told) { continue }
    return Story { needed_releases: chosen.needed_releases(told), steps: told }
  }
}
