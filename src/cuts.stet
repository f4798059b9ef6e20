// Chooses the bonds that have to be gone for a story's plain steps to be plain in a replay.
//
// Those depend on which steps the story has, and the steps depend on them. So a story is told again
// until a replay finds nothing to change.
import ./history { History }
import ./paths { Bond, Span }
import ./replay { Replay }
import ./rule { Rule }
import ./steps { Step }

pub type Cuts {
  by_event: Map<Size, List<Bond>> = Map(),  // In the run, each was gone at the time of its event.
  dropped: Set<(Size, Bond)> = Set(),
  pub readonly replayed: Set<Size> = Set(),  // The plain events of the last story to be replayed.
}

pub fn Cuts.new() -> Cuts { Cuts {} }

pub fn Cuts.of(self, event: Size) -> [Bond] {
  if @by_event.get(event) is some(bonds) { bonds } else { [] }
}

fn was_gone(bond: Bond, event: Size, history: History) -> Bool {
  history.site_before(event, bond.one).partner != bond.other
}

// Cuts a path that would have made this plain event local.
pub fn Cuts.add(edit self, event: Size, path: [Bond], history: History) {
  gone = path.first_where(bond => was_gone(bond, event, history)) else panic("the event was plain")
  @by_event.get_or_insert(event, []).push(gone)
}

// A plain step gets the cuts that it turns out to rely on. It loses the others, but each only once,
// so that revising comes to an end.
fn Cuts.revise_step(edit self, step: Step, span: Span, bonds: Replay, history: History) {
  event = step.event_id
  if bonds.path(span) is some(path) { return @add(event, path, history) }

  needed = bonds.sole_cuts(step, span).filter(bond => was_gone(bond, event, history))
  edit own = @by_event.get_or_insert(event, [])
  own.retain(cut => {
    needed.has(cut) or not bonds.has_released(cut) or not @dropped.add((event, cut))
  })

  for cut in needed { own.push_unique(cut) }
}

// Replays a story, and returns whether that changed any cuts.
pub fn Cuts.revise(edit self, story: [Step], history: History, rules: [Rule]) -> Bool {
  var has_changed = false
  @replayed.clear()
  replay.each_plain_step(story, history.start, rules, (step, span, bonds) => {
    before = copy @of(step.event_id)
    @revise_step(step, span, bonds, history)
    if @of(step.event_id) != before { has_changed = true }
    @replayed.add(step.event_id)
  })

  has_changed
}

// Returns all the releases that each plain step needs, including those that the story has anyway.
pub fn Cuts.needed_releases(
  self,
  story: [Step],
  history: History,
  rules: [Rule],
) -> Map<Size, List<Bond>> {
  var found = Map<Size, List<Bond>>()
  replay.each_plain_step(story, history.start, rules, (step, span, bonds) => {
    found[step.event_id] = bonds.all_cuts(step, span, @of(step.event_id))
  })

  found
}
