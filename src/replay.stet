// Follows the bonds as a story is replayed alone, to find the releases that keep a step plain.
import ./mixture { Mixture, Place }
import ./paths { Arrival, Bond, Span }
import ./rule { Rule }
import ./steps { Step }
import ./trails { Trails }

pub type Replay {
  start: read Mixture,
  partners: Map<Place, Place?> = Map(),      // For the sites whose bonds have changed.
  lost: Map<Size, Map<Bond, Size>> = Map(),  // Each molecule's old bonds, and their last releases.
}

fn Replay.partner(self, place: Place) -> Place? {
  if @partners.get(place) is some(partner) { partner } else { @start.site(place).partner }
}

fn Replay.advance(edit self, step: Step) {
  for _, use in step.uses {
    if use.after is :bond(place, partner) and use.before != use.after { @partners[place] = partner }
  }

  for bond in step.broken_bonds() {
    for end in bond.ends() {
      @lost.get_or_insert(end.molecule, Map())[bond] = step.event_id
    }
  }
}

// Visits each plain step of a direction with a local rate, with the bonds as they are before it.
pub fn each_plain_step(
  story: [Step],
  start: Mixture,
  rules: [Rule],
  visit: fn(Step, Span, Replay),
) {
  if rules.all(fired => fired.locality is none) { return }

  var bonds = Replay { start }
  for step in story {
    if paths.span_of(rules[step.event.rule], step.event.molecules, :plain) is some(span) {
      visit(step, span, bonds)
    }

    bonds.advance(step)
  }
}

pub fn Replay.path(self, span: Span) -> List<Bond>? { span.path(@start, place => @partner(place)) }

pub fn Replay.has_released(self, bond: Bond) -> Bool {
  @lost.get(bond.one.molecule) is some(lost) and lost.has(bond)
}

// Returns the last event so far to release this bond. There has to be one.
fn Replay.release_of(self, bond: Bond) -> Size { @lost[bond.one.molecule][bond] }

// A step that tests a site already needs whatever last changed it.
fn is_tested(bond: Bond, step: Step) -> Bool { bond.ends().any(end => step.uses.has(:bond(end))) }

// A site's last release stands for its earlier ones, which it can't happen without.
fn Replay.latest_only(self, released: [Bond]) -> List<Bond> {
  in_order = released.sorted_by(bond => @release_of(bond))
  var sites = Set<Place>(), latest = List<Bond>()
  for bond in reverse in_order {
    if not bond.ends().any(end => sites.has(end)) { latest.push(bond) }
    sites.extend(bond.ends())
  }

  latest
}

// Returns the molecules near each piece. A foot may have lost far more bonds than a track, and a
// path can be cut from either end, so the side that has lost fewer comes first.
fn Replay.sides_of(self, span: Span) -> List<Map<Size, Arrival>> {
  var sides = [span.from, span.to].map(
    from => paths.search(from, [], span.max_bonds - 1, @start, place => @partner(place))
  )

  sides.sort_by(side => side.keys().sum(molecule => @lost.get(molecule)?.size else 0))
  sides
}

fn Replay.cuts_between(self, sides: [Map<Size, Arrival>], step: Step, span: Span) -> List<Bond> {
  var found = List<Bond>()
  for molecule, near in sides[0] {
    for bond, _ in @lost.get(molecule) else continue {
      far = sides[1].get(bond.ends_from(molecule).1.molecule) else continue
      if near.bonds + far.bonds < span.max_bonds and not is_tested(bond, step) { found.push(bond) }
    }
  }

  @latest_only(found)
}

// Returns the released bonds that would each be enough to make this plain step local.
pub fn Replay.sole_cuts(self, step: Step, span: Span) -> List<Bond> {
  @cuts_between(@sides_of(span), step, span)
}

// For some sites, an event that a step needs. The bonds that they had lost by then have to be gone.
type Cleared { until: Map<Place, Size> = Map() }

fn Cleared.add(edit self, places: [Place], event: Size) {
  for place in places { @until[place] = max(event, @until.get(place) else event) }
}

fn Cleared.has(self, bond: Bond, release: Size) -> Bool {
  bond.ends().any(end => @until.get(end) is some(event) and release <= event)
}

fn Replay.cleared_by(self, step: Step, cuts: [Bond]) -> Cleared {
  var cleared = Cleared {}
  for slot, _ in step.uses {
    if slot is :bond(place) { cleared.add([place], step.event_id) }
  }

  for cut in cuts { cleared.add(cut.ends(), @release_of(cut)) }
  cleared
}

// Returns what a site is bound to, and what it would be if a release that isn't needed were undone.
fn Replay.possible_partners(self, place: Place, cleared: Cleared) -> List<Place> {
  var found = List<Place>()
  if @partner(place) is some(partner) { found.push(partner) }
  for bond, release in @lost.get(place.molecule) else return found {
    if bond.ends().has(place) and not cleared.has(bond, release) {
      found.push(if bond.one == place { bond.other } else { bond.one })
    }
  }

  found
}

// A path that's broken in several places needs just one of those releases, and each such path has
// one at this side. So this puts the side's bonds back, latest first, and returns those it can't.
fn Replay.cuts_around(self, side: [Size], span: Span, take cleared: Cleared) -> List<Bond> {
  var withheld = Map<Bond, Size>()
  for molecule in side {
    for bond, release in @lost.get(molecule) else continue {
      if not cleared.has(bond, release) and @partner(bond.one) != bond.other {
        withheld[bond] = release
      }
    }
  }

  var trails = Trails(span, @start), cuts = List<Bond>()
  for entry in reverse withheld.entry_list().sorted_by(entry => entry.value) {
    (bond, release) = (entry.key, entry.value)
    if cleared.has(bond, release) { continue }

    is_cut = trails.would_join(bond, place => {
      @possible_partners(place, cleared).filter(partner => not withheld.has(Bond(place, partner)))
    })

    if is_cut {
      cuts.push(bond)
      cleared.add(bond.ends(), release)
    } else {
      _ = withheld.swap_remove(bond)
      trails.allow(bond)
    }
  }

  cuts
}

// Whether a path could go through either site of this bond, if the step only had these cuts.
fn Replay.is_needed_beside(self, bond: Bond, cuts: [Bond], step: Step, span: Span) -> Bool {
  cleared = @cleared_by(step, cuts)
  var trails = Trails(span, @start)
  bond.ends().any(end => @possible_partners(end, cleared).any(partner => {
    trails.would_join(Bond(end, partner), place => @possible_partners(place, cleared))
  }))
}

// Returns the bonds whose releases this plain step needs, which include those of its own cuts.
pub fn Replay.all_cuts(self, step: Step, span: Span, own: [Bond]) -> List<Bond> {
  sides = @sides_of(span)
  certain = own.filter(bond => @has_released(bond)) + @cuts_between(sides, step, span)
  chosen = @cuts_around(sides[0].keys(), span, @cleared_by(step, certain))

  // A cut stands for its sites' earlier releases too, and one of those may break another's path.
  var cuts = certain + chosen, trails = Trails(span, @start)
  cleared = @cleared_by(step, cuts)
  for bond in chosen {
    if trails.would_join(bond, place => @possible_partners(place, cleared)) { continue }
    others = cuts.filter(cut => cut != bond)
    if not @is_needed_beside(bond, others, step, span) { cuts = others }
  }

  @latest_only(cuts)
}
