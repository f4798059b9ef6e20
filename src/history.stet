// Records a run, so that any site can be looked up as it was before any firing.
import ./matching
import ./mixture { Mixture, Place, Site }
import ./pattern { Pattern }
import ./simulation { Firing, Simulation }

pub data Event { time: F64, rule: Size, molecules: List<Size> }

// What an event made of a site.
pub data Revision { event: Size, site: Site }

pub type History {
  pub readonly start: Mixture,
  pub readonly events: List<Event> = [],  // Elsewhere, an event is its position here.
  revisions: Map<Place, List<Revision>> = Map(),
}

// A match of a shape, and the history of the run, whose last event formed it.
pub data Formation { form: Pattern, molecules: List<Size>, history: History }

fn History.record(edit self, firing: Firing, after: Mixture) {
  for place in Set.of(firing.changed) {
    @revisions.get_or_insert(place, [])
      .push(Revision { event: @events.size, site: after.site(place) })
  }

  @events.push(Event { time: firing.time, rule: firing.rule, molecules: firing.molecules })
}

pub fn History.revisions_of(self, place: Place) -> [Revision] {
  if @revisions.get(place) is some(revisions) { revisions } else { [] }
}

pub fn History.site_before(self, event: Size, place: Place) -> Site {
  revisions = @revisions_of(place)
  earlier = revisions.partition_point(revision => revision.event < event)
  if earlier == 0 { @start.site(place) } else { revisions[earlier - 1].site }
}

fn History.matched_before(self, event: Size, form: Pattern, molecules: [Size]) -> Bool {
  for at, part in form.parts {
    for test in part.tests {
      site = @site_before(event, Place { molecule: molecules[at], site: test.site })
      if not matching.passes(test, site, molecules) { return false }
    }
  }

  true
}

// Returns a match that's there now, and wasn't before the last event changed these sites.
fn History.new_match(self, form: Pattern, now: Mixture, changed: [Place]) -> List<Size>? {
  for place in changed {
    for part in 0..form.parts.size {
      root = matching.possible_root(form, now, part, place.molecule) else continue
      molecules = matching.match_at(form, now, root) else continue
      if not @matched_before(@events.size - 1, form, molecules) { return molecules }
    }
  }

  none
}

// Runs the simulation until a firing between these two times forms a match of a connected form.
pub fn run_until_formed(edit run: Simulation, form: Pattern, after: F64, until: F64) -> Formation? {
  var history = History { start: run.mixture }
  while run.fire_by(until) is some(firing) {
    history.record(firing, run.mixture)
    if firing.time >= after
        and history.new_match(form, run.mixture, firing.changed) is some(molecules) {
      return Formation { form, molecules, history }
    }
  }

  none
}
