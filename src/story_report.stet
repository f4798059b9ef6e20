// Writes out a story for people to read.
import printf
import unicode
import ./history { Formation }
import ./kinds { Kind, SiteKind }
import ./mixture { Mixture, Place }
import ./model { Model }
import ./paths { Bond }
import ./steps { Slot, Step }
import ./story { Story }

const min_digits = 6
const exact_digits = 17  // Any float reads back exactly from this many significant digits.

// Molecules are numbered from 1, in the order that the model starts them.
type Names { kinds: [Kind], mixture: read Mixture }

fn Names.molecule(self, molecule: Size) -> Text {
  "{@kinds[@mixture.molecules[molecule].kind].name}#{molecule + 1}"
}

fn Names.site_kind(self, place: Place) -> read SiteKind {
  @kinds[@mixture.molecules[place.molecule].kind].sites[place.site]
}

fn Names.site(self, place: Place) -> Text { "{@molecule(place.molecule)}.{@site_kind(place).name}" }

fn Names.changes(self, step: Step) -> Text {
  var releases = List<Text>(), bindings = List<Text>(), states = List<Text>()
  var told = Set<Place>()  // A bond is described from whichever end comes first.
  for _, use in step.uses {
    if use.before == use.after { continue }
    if use.before is :bond(place, some(partner)) and not told.has(partner) {
      releases.push("{@site(place)} releases {@site(partner)}")
    }

    match use.after {
      :state(place, state) =>
        states.push("{@site(place)} becomes {@site_kind(place).states[state]}")
      :bond(place, new_partner) => {
        if new_partner is some(partner) and not told.has(partner) {
          bindings.push("{@site(place)} binds {@site(partner)}")
        }

        told.add(place)
      }
    }
  }

  (releases + bindings + states).join(", ")
}

fn time_text(time: F64, digits: Int) -> Text { printf.format_double(time, 'g', digits) }

fn fewest_digits(are_enough: fn(Int) -> Bool) -> Int {
  for digits in min_digits..exact_digits {
    if are_enough(digits) { return digits }
  }

  exact_digits
}

fn exact_time_text(time: F64) -> Text {
  time_text(time, fewest_digits(digits => time_text(time, digits).to_float() == time))
}

// The times are in order, so if any two look alike, two neighbors do.
fn digits_to_tell_apart(times: [F64]) -> Int {
  fewest_digits(digits => every at in 1..times.size {
    times[at - 1] == times[at] or time_text(times[at - 1], digits) != time_text(times[at], digits)
  })
}

fn step_table(story: Story, model: Model, names: Names) -> Text {
  var rows: List<List<Text>> = [["step", "time", "rule", "needs", "changes"]]
  var last_changed_by = Map<Slot, Int>(), last_released_by = Map<Bond, Int>()
  digits = digits_to_tell_apart(story.steps.map(step => step.event.time))
  for at, step in story.steps {
    var needs = Set.of(story.released_for(step).map(bond => last_released_by[bond]))
    for bond in step.broken_bonds() { last_released_by[bond] = at + 1 }
    for slot, use in step.uses {
      if last_changed_by.get(slot) is some(earlier) { needs.add(earlier) }
      if use.before != use.after { last_changed_by[slot] = at + 1 }
    }

    rows.push([
      "{at + 1}",
      time_text(step.event.time, digits),
      model.rules[step.event.rule].name,
      if needs.is_empty() { "-" } else { needs.keys().sorted().map(need => "{need}").join(",") },
      names.changes(step),
    ])
  }

  unicode.format_table(rows, [:right, :left, :left, :left, :left])
}

pub fn describe(shape_name: Str, formation: Formation, story: Story, model: Model) -> Text {
  names = Names { kinds: model.kinds, mixture: formation.history.start }
  events = formation.history.events
  time = exact_time_text(events[events.size - 1].time)
  members = formation.molecules.sorted().map(molecule => names.molecule(molecule)).join(", ")
  "{shape_name} formed at time {time}, on firing {events.size}, from {members}\n\n"
    + step_table(story, model, names)
}
