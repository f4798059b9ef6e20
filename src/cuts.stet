// Chooses the releases that a story's plain steps need.
//
// A plain step could turn out local in a replay, through a bond whose release was left out. Such a
// bond becomes one of the step's cuts, which have to be gone before it. There are three stages.
// 1. As events are selected, `next_to_release` cuts each path that they leave.
// 2. Once detours are removed, `revise` corrects the cuts from a replay. Cuts and steps depend on
//    each other, so the story is told again until that changes nothing.
// 3. `needed_releases` lists what each step needs of the releases that the finished story has,
//    whether they're there for its cuts or for another reason.
import ./history { History }
import ./mixture { Place }
import ./paths { Arrival, Bond, Span }
import ./replay { Release, Replay }
import ./rule { Rule }
import ./steps { Step }
import ./trails { Trails }

pub type Cuts {
  history: read History,
  rules: [Rule],
  by_event: Map<Size, List<Bond>> = Map(),  // In the run, each was gone at the time of its event.
  dropped: Set<(Size, Bond)> = Set(),
  revised: Set<Size> = Set(),  // The plain events of the last story to be replayed.
}

pub fn Cuts.new(history: History, rules: [Rule]) -> Cuts { Cuts { history, rules } }

pub fn Cuts.of(self, event: Size) -> [Bond] {
  if @by_event.get(event) is some(bonds) { bonds } else { [] }
}

fn Cuts.was_gone(self, bond: Bond, event: Size) -> Bool {
  @history.site_before(event, bond.one).partner != bond.other
}

// Cuts a path that would have made this plain event local, and returns where.
fn Cuts.cut_path(edit self, event: Size, path: [Bond]) -> ignorable Bond {
  cut = path.first_where(bond => @was_gone(bond, event)) else panic("the event was plain")
  @by_event.get_or_insert(event, []).push(cut)
  cut
}

// Returns a cut of this event that the selected events don't yet release. `partner_of` gives the
// bonds that they leave just before it.
pub fn Cuts.next_to_release(edit self, event: Size, partner_of: fn(Place) -> Place?) -> Bond? {
  fired = @history.events[event]
  span = try paths.span_of(@rules[fired.rule], fired.molecules, :plain)
  if @of(event).first_where(cut => partner_of(cut.one) == cut.other) is some(cut) { return cut }

  // A replay has said which cuts it needs. Any path that's left may be made by a detour.
  if @revised.has(event) { return none }

  @cut_path(event, try span.path(@history.start, partner_of))
}

// A plain step gets the cuts that it turns out to rely on. It loses the others, but each only once,
// so that revising comes to an end.
fn Cuts.revise_step(edit self, plain: PlainStep) {
  event = plain.event
  if plain.bonds.path(plain.span) is some(path) {
    @cut_path(event, path)
    return
  }

  needed = plain.bridges().map(release => release.bond).filter(bond => @was_gone(bond, event))
  edit own = @by_event.get_or_insert(event, [])
  own.retain(cut => {
    needed.has(cut) or plain.bonds.release_of(cut) is none or not @dropped.add((event, cut))
  })

  for cut in needed { own.push_unique(cut) }
}

// Replays a story, and returns whether that changed any cuts.
pub fn Cuts.revise(edit self, story: [Step]) -> Bool {
  var has_changed = false
  @revised.clear()
  each_plain_step(story, @history, @rules, plain => {
    before = copy @of(plain.event)
    @revise_step(plain)
    if @of(plain.event) != before { has_changed = true }
    @revised.add(plain.event)
  })

  has_changed
}

// For the event of each plain step, returns the bonds whose releases it needs.
pub fn Cuts.needed_releases(self, story: [Step]) -> Map<Size, List<Bond>> {
  var found = Map<Size, List<Bond>>()
  each_plain_step(story, @history, @rules, plain => {
    found[plain.event] = plain.needed_releases(@of(plain.event)).map(release => release.bond)
  })

  found
}

// The releases that a step needs without listing them. A change to a site can't happen without that
// site's earlier releases, so it stands for them.
type Implied { until: Map<Place, Size> = Map() }

fn Implied.add(edit self, release: Release) {
  for end in release.bond.ends() {
    edit until = @until.get_or_insert(end, release.event)
    until = max(until, release.event)
  }
}

fn Implied.has(self, release: Release) -> Bool {
  release.bond.ends().any(end => @until.get(end) is some(until) and release.event <= until)
}

// Leaves out each release that another of these stands for.
fn without_implied(releases: [Release]) -> List<Release> {
  var implied = Implied {}, kept = List<Release>()
  for release in reverse releases.sorted_by(release => release.event) {
    if not implied.has(release) { kept.push(release) }
    implied.add(release)
  }

  kept
}

// A plain step of a direction with a local rate, as a replay is about to take it.
type PlainStep {
  event: Size,
  tested: List<Place>,  // The sites whose bonds it tests.
  span: read Span,
  bonds: read Replay,
  sides: List<Map<Size, Arrival>>,  // The molecules near each of its two pieces.
}

fn PlainStep.new(step: Step, span: Span, bonds: Replay) -> PlainStep {
  var sides = [span.from, span.to].map(
    from => paths.search(from, [], span.max_bonds - 1, bonds.start, place => bonds.partner(place))
  )

  // A foot may have lost far more bonds than a track, and a path can be cut from either end. So the
  // side that has lost fewer comes first, and is the one whose releases are looked through.
  sides.sort_by(side => side.keys().sum(molecule => bonds.release_count(molecule)))
  tested = step.uses.filter_map((slot, _) => if slot is :bond(place) { place } else { none })
  PlainStep { event: step.event_id, tested, span, bonds, sides }
}

fn each_plain_step(story: [Step], history: History, rules: [Rule], visit: fn(PlainStep)) {
  if rules.all(fired => fired.pairing is none) { return }

  var bonds = Replay(history.start)
  for step in story {
    if paths.span_of(rules[step.event.rule], step.event.molecules, :plain) is some(span) {
      visit(PlainStep(step, span, bonds))
    }

    bonds.advance(step)
  }
}

// What's implied if the step lists these. It already needs the last change to each site it tests.
fn PlainStep.implied_with(self, listed: [Release]) -> Implied {
  var implied = Implied { until: Map.of(@tested, place => (place, @event)) }
  for release in listed { implied.add(release) }
  implied
}

// A bridge is a released bond that ran from one side to the other, and would alone be enough to
// make the step local.
fn PlainStep.bridges(self) -> List<Release> {
  implied = @implied_with([])
  var found = List<Release>()
  for molecule, near in @sides[0] {
    @bonds.each_release(molecule, release => {
      far = @sides[1].get(release.bond.ends_from(molecule).1.molecule) else return
      if near.bonds + far.bonds < @span.max_bonds and not implied.has(release) {
        found.push(release)
      }
    })
  }

  without_implied(found)
}

// Returns what a site is bound to, and what it would be if a release that isn't needed were undone.
fn PlainStep.possible_partners(self, place: Place, implied: Implied) -> List<Place> {
  var found = List<Place>()
  if @bonds.partner(place) is some(partner) { found.push(partner) }
  @bonds.each_release(place.molecule, release => {
    bond = release.bond
    if bond.ends().has(place) and not implied.has(release) {
      found.push(if bond.one == place { bond.other } else { bond.one })
    }
  })

  found
}

// Chooses releases to break the paths that those listed leave. A path that's broken in several
// places needs just one, and has one at the first side. So this puts that side's bonds back, latest
// first, and returns those that it can't.
fn PlainStep.choose_for_other_paths(self, listed: [Release]) -> List<Release> {
  var implied = @implied_with(listed), withheld = Map<Bond, Release>()
  for molecule, _ in @sides[0] {
    @bonds.each_release(molecule, release => {
      bond = release.bond
      if not implied.has(release) and @bonds.partner(bond.one) != bond.other {
        withheld[bond] = release
      }
    })
  }

  var trails = Trails(@span, @bonds.start), chosen = List<Release>()
  for release in reverse withheld.values().sorted_by(release => release.event) {
    if implied.has(release) { continue }

    is_needed = trails.would_join(release.bond, place => {
      @possible_partners(place, implied).filter(partner => not withheld.has(Bond(place, partner)))
    })

    if is_needed {
      chosen.push(release)
      implied.add(release)
    } else {
      _ = withheld.swap_remove(release.bond)
      trails.allow(release.bond)
    }
  }

  chosen
}

// Whether a path could go through either site of this bond, if the step listed only these releases.
fn PlainStep.has_path_through(self, bond: Bond, listed: [Release]) -> Bool {
  implied = @implied_with(listed)
  var trails = Trails(@span, @bonds.start)
  bond.ends().any(end => @possible_partners(end, implied).any(partner => {
    trails.would_join(Bond(end, partner), place => @possible_partners(place, implied))
  }))
}

// Returns the releases of the step's cuts and bridges, and as many more as break every path.
fn PlainStep.needed_releases(self, cuts: [Bond]) -> List<Release> {
  certain = cuts.filter_map(cut => @bonds.release_of(cut)) + @bridges()
  chosen = @choose_for_other_paths(certain)

  // A choice may turn out to be spare, if a release that another implies breaks its path.
  var listed = certain + chosen, trails = Trails(@span, @bonds.start)
  implied = @implied_with(listed)
  for release in chosen {
    if trails.would_join(release.bond, place => @possible_partners(place, implied)) { continue }
    others = listed.filter(other => other != release)
    if not @has_path_through(release.bond, others) { listed = others }
  }

  without_implied(listed)
}
