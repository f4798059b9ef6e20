// Follows the bonds as a story is replayed alone, to find the releases that keep a step plain.
import ./mixture { Mixture, Place }
import ./paths { Bond, Span }
import ./rule { Rule }
import ./steps { Step }

pub type Replay {
  start: read Mixture,
  partners: Map<Place, Place?> = Map(),      // For the sites whose bonds have changed.
  lost: Map<Size, Map<Bond, Size>> = Map(),  // Each molecule's old bonds, and their last releases.
}

fn Replay.partner(self, place: Place) -> Place? {
  if @partners.get(place) is some(partner) { partner } else { @start.site(place).partner }
}

fn Replay.advance(edit self, step: Step) {
  for _, use in step.uses {
    if use.after is :bond(place, partner) and use.before != use.after { @partners[place] = partner }
  }

  for bond in step.broken_bonds() {
    for end in bond.ends() {
      @lost.get_or_insert(end.molecule, Map())[bond] = step.event_id
    }
  }
}

// Visits each plain step of a direction with a local rate, with the bonds as they are before it.
pub fn each_plain_step(
  story: [Step],
  start: Mixture,
  rules: [Rule],
  visit: fn(Step, Span, Replay),
) {
  if rules.all(fired => fired.locality is none) { return }

  var bonds = Replay { start }
  for step in story {
    if paths.span_of(rules[step.event.rule], step.event.molecules, :plain) is some(span) {
      visit(step, span, bonds)
    }

    bonds.advance(step)
  }
}

pub fn Replay.path(self, span: Span) -> List<Bond>? { span.path(@start, place => @partner(place)) }

pub fn Replay.has_released(self, bond: Bond) -> Bool {
  @lost.get(bond.one.molecule) is some(lost) and lost.has(bond)
}

// Returns the last event so far to release this bond. There has to be one.
fn Replay.release_of(self, bond: Bond) -> Size { @lost[bond.one.molecule][bond] }

// A step that tests a site already needs whatever last changed it.
fn is_tested(bond: Bond, step: Step) -> Bool { bond.ends().any(end => step.uses.has(:bond(end))) }

// A site's last release stands for its earlier ones, which it can't happen without.
fn Replay.latest_only(self, released: [Bond]) -> List<Bond> {
  in_order = released.sorted_by(bond => @release_of(bond))
  var sites = Set<Place>(), latest = List<Bond>()
  for bond in reverse in_order {
    if not bond.ends().any(end => sites.has(end)) { latest.push(bond) }
    sites.extend(bond.ends())
  }

  latest
}

// Returns the released bonds that would each be enough to make this plain step local.
pub fn Replay.sole_cuts(self, step: Step, span: Span) -> List<Bond> {
  var sides = [span.from, span.to].map(
    from => paths.search(from, [], span.max_bonds - 1, @start, place => @partner(place))
  )

  // A foot may have lost far more bonds than a track, and either end finds the same ones.
  sides.sort_by(side => side.keys().sum(molecule => @lost.get(molecule)?.size else 0))
  var found = List<Bond>()
  for molecule, near in sides[0] {
    for bond, _ in @lost.get(molecule) else continue {
      far = sides[1].get(bond.ends_from(molecule).1.molecule) else continue
      if near.bonds + far.bonds < span.max_bonds and not is_tested(bond, step) { found.push(bond) }
    }
  }

  @latest_only(found)
}

// Whether this released bond has to be gone, given that these are.
fn Replay.is_implied(self, bond: Bond, cuts: [Bond]) -> Bool {
  cuts.any(cut => {
    cut.ends().any(end => bond.ends().has(end)) and @release_of(cut) >= @release_of(bond)
  })
}

// The end of a path that may use released bonds, and the first of those that it used.
type Trail { molecule: Size, entry: Size? = none, length: Int = 0, released: Bond? = none }

// Returns a released bond of a path that these cuts would leave, if all other released bonds were
// put back. A site holds one bond, so a path can't leave a molecule where it came in.
fn Replay.missing_cut(self, step: Step, span: Span, cuts: [Bond]) -> Bond? {
  var trails = span.from.map(molecule => Trail { molecule }), entries = Set<Place>(), at = 0
  while trails.get(at) is some(trail) and trail.length < span.max_bonds {
    molecule = trail.molecule
    var exits = List<(Bond, Bond?)>()
    for site in 0..@start.molecules[molecule].sites.size {
      place = Place { molecule, site }
      if @partner(place) is some(partner) { exits.push((Bond(place, partner), none)) }
    }

    if @lost.get(molecule) is some(lost) {
      for bond in reverse lost.keys() {
        is_open = @partner(bond.one) != bond.other and not is_tested(bond, step)
        if is_open and not @is_implied(bond, cuts) { exits.push((bond, bond)) }
      }
    }

    for (bond, released) in exits {
      (near, far) = bond.ends_from(molecule)
      if near.site == trail.entry or span.from.has(far.molecule) or not entries.add(far) {
        continue
      }

      first = trail.released else released
      if span.to.has(far.molecule) { return first else panic("the step is plain") }
      trails.push(Trail {
        molecule: far.molecule,
        entry: far.site,
        length: trail.length + 1,
        released: first,
      })
    }

    at += 1
  }

  none
}

// Returns the bonds whose releases this plain step needs, which include those of its own cuts.
pub fn Replay.all_cuts(self, step: Step, span: Span) -> List<Bond> {
  var cuts = step.cuts.filter(bond => @has_released(bond)) + @sole_cuts(step, span)

  // A path that's broken in several places needs just one of those releases.
  certain = cuts.size
  while @missing_cut(step, span, cuts) is some(bond) { cuts.push(bond) }
  for at in reverse certain..cuts.size - 1 {
    if @missing_cut(step, span, cuts[..at] + cuts[at + 1..]) is none { _ = cuts.remove(at) }
  }

  @latest_only(cuts)
}
