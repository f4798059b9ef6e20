// Follows the bonds as a story is replayed alone, to find the releases that keep a step plain.
import ./mixture { Mixture, Place }
import ./paths { Bond, Span }
import ./rule { Rule }
import ./steps { Step }

pub type Replay {
  start: read Mixture,
  partners: Map<Place, Place?> = Map(),      // For the sites whose bonds have changed.
  lost: Map<Size, Map<Bond, Size>> = Map(),  // Each molecule's old bonds, and their last releases.
  last_lost: Map<Place, Bond> = Map(),
}

fn Replay.partner(self, place: Place) -> Place? {
  if @partners.get(place) is some(partner) { partner } else { @start.site(place).partner }
}

fn Replay.advance(edit self, step: Step) {
  for _, use in step.uses {
    if use.after is :bond(place, partner) and use.before != use.after { @partners[place] = partner }
  }

  for bond in step.broken_bonds() {
    for end in bond.ends() {
      @lost.get_or_insert(end.molecule, Map())[bond] = step.event_id
      @last_lost[end] = bond
    }
  }
}

// Visits each plain step of a direction with a local rate, with the bonds as they are before it.
pub fn each_plain_step(
  story: [Step],
  start: Mixture,
  rules: [Rule],
  visit: fn(Step, Span, Replay),
) {
  if rules.all(fired => fired.locality is none) { return }

  var bonds = Replay { start }
  for step in story {
    if paths.span_of(rules[step.event.rule], step.event.molecules, :plain) is some(span) {
      visit(step, span, bonds)
    }

    bonds.advance(step)
  }
}

pub fn Replay.path(self, span: Span) -> List<Bond>? { span.path(@start, place => @partner(place)) }

// Returns the last event so far to release this bond.
pub fn Replay.release_of(self, bond: Bond) -> Size? { (try @lost.get(bond.one.molecule)).get(bond) }

// A step that tests a site already needs whatever last changed it.
fn is_tested(bond: Bond, step: Step) -> Bool { bond.ends().any(end => step.uses.has(:bond(end))) }

// A site's last release stands for its earlier ones, which it can't happen without.
fn Replay.latest_only(self, released: [Bond]) -> List<Bond> {
  in_order = released.sorted_by(bond => @release_of(bond) else panic("it was released"))
  var sites = Set<Place>(), latest = List<Bond>()
  for bond in reverse in_order {
    if not bond.ends().any(end => sites.has(end)) { latest.push(bond) }
    sites.extend(bond.ends())
  }

  latest
}

// Returns the released bonds that would each be enough to make this plain step local.
pub fn Replay.sole_cuts(self, step: Step, span: Span) -> List<Bond> {
  var sides = [span.from, span.to].map(
    from => paths.search(from, [], span.max_bonds - 1, @start, place => @partner(place))
  )

  // A foot may have lost far more bonds than a track, and either end finds the same ones.
  sides.sort_by(side => side.keys().sum(molecule => @lost.get(molecule)?.size else 0))
  var found = List<Bond>()
  for molecule, near in sides[0] {
    for bond, _ in @lost.get(molecule) else continue {
      far = sides[1].get(bond.across_from(molecule)) else continue
      if near.bonds + far.bonds < span.max_bonds and not is_tested(bond, step) { found.push(bond) }
    }
  }

  @latest_only(found)
}

// Returns the bond that a site last lost, if it could be put back as it was.
fn Replay.restorable(self, place: Place) -> Bond? {
  bond = try @last_lost.get(place)
  is_vacant = bond.ends().all(end => @partner(end) is none and @last_lost[end] == bond)
  if is_vacant { bond } else { none }
}

// Returns the bonds whose releases this plain step needs, which include those of its own cuts.
pub fn Replay.all_cuts(self, step: Step, span: Span) -> List<Bond> {
  var cuts = Set.of(step.cuts.filter(bond => @release_of(bond) is not none))
  cuts.extend(@sole_cuts(step, span))

  // A path that's broken in several places needs just one of those releases.
  loop {
    path = span.path(@start, place => {
      bond = @restorable(place) else return @partner(place)
      if cuts.has(bond) or is_tested(bond, step) { return none }
      if bond.one == place { bond.other } else { bond.one }
    }) else break

    cuts.add(path.first_where(bond => @partner(bond.one) is none) else panic("the step is plain"))
  }

  @latest_only(cuts.keys())
}
