// Describes an event by the facts that it relied on, and the facts that it left in their place.
import ./history { Event, Formation, History }
import ./mixture { Place, Site }
import ./paths { Bond }
import ./pattern { Pattern }
import ./rule { Rule }

// A site's state and its bond are apart, since a rule can rely on one and ignore the other.
pub type Slot = state(Place) | bond(Place)

// What one slot holds.
pub type Fact = state(Place, Size) | bond(Place, Place?)

// If the step only looked at the slot, the two facts are the same.
pub data Use { before: Fact, after: Fact }

pub data Step {
  event_id: Size,  // Its position in the history.
  event: Event,
  uses: Map<Slot, Use>,
}

// A bond's two ends both have the fact, so only the lesser returns it.
fn Fact.as_bond(self) -> Bond? {
  :bond(place, some(partner)) = self else return none
  if place < partner { Bond(place, partner) } else { none }
}

pub fn Step.broken_bonds(self) -> List<Bond> {
  @uses.filter_map((_, use) => if use.before == use.after { none } else { use.before.as_bond() })
}

pub fn Step.new_bonds(self) -> List<Bond> {
  @uses.filter_map((_, use) => if use.before == use.after { none } else { use.after.as_bond() })
}

pub fn Slot.place(self) -> Place {
  match self {
    :state(place) | :bond(place) => place
  }
}

pub fn Slot.fact_of(self, site: Site) -> Fact {
  match self {
    :state(place) => :state(place, site.state)
    :bond(place) => :bond(place, site.partner)
  }
}

pub fn Slot.fact_before(self, event: Size, history: History) -> Fact {
  @fact_of(history.site_before(event, @place()))
}

fn tested_slots(tested: Pattern, molecules: [Size]) -> List<Slot> {
  var slots = List<Slot>()
  for at, part in tested.parts {
    for test in part.tests {
      place = Place { molecule: molecules[at], site: test.site }
      if test.state is not none { slots.push(:state(place)) }
      if test.link is not none { slots.push(:bond(place)) }
    }
  }

  slots
}

// Returns the bonds of one path that made an event local, if it was. A site that never changed is
// left out, since no step could supply its bond or take it away, and paths can be long.
fn path_slots(history: History, fired: Rule, event: Size) -> List<Slot> {
  span = paths.span_of(fired, history.events[event].molecules, :local) else return []
  path = span.path(history.start, place => history.site_before(event, place).partner)
    else panic("a local match has a path")

  path.filter(bond => not history.revisions_of(bond.one).is_empty()).map(bond => :bond(bond.one))
}

// The last event also relies on the rest of the assembly that it completes.
pub fn step_of(formation: Formation, rules: [Rule], event: Size) -> Step {
  history = formation.history
  fired = history.events[event]
  var slots = tested_slots(rules[fired.rule].left, fired.molecules)
  if event == history.events.size - 1 { slots += tested_slots(formation.form, formation.molecules) }
  slots += path_slots(history, rules[fired.rule], event)

  // A rule needn't name the other end of a bond that it tests or breaks.
  other_ends = slots.filter_map(slot => {
    :bond(_, some(partner)) = slot.fact_before(event, history) else return none
    Slot.bond(partner)
  })

  uses = Map.of(slots + other_ends, slot => {
    (
      slot,
      Use { before: slot.fact_before(event, history), after: slot.fact_before(event + 1, history) },
    )
  })

  Step { event_id: event, event: fired, uses }
}
