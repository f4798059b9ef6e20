import random
import ./mixture { Place }
import ./model
import ./simulation { Simulation }

// One site, whose state wanders over a ring with a shortcut.
const wanderer = """
  molecule W(s\{a, b, c, d, e})
  start 1 W()
  rule ab: W(s\{a}) <-> W(s\{b}) @ 1, 1
  rule bc: W(s\{b}) <-> W(s\{c}) @ 1, 1
  rule cd: W(s\{c}) <-> W(s\{d}) @ 1, 1
  rule de: W(s\{d}) <-> W(s\{e}) @ 1, 1
  rule ea: W(s\{e}) -> W(s\{a}) @ 1
  rule bd: W(s\{b}) -> W(s\{d}) @ 1
  rule rest: W() -> W() @ 1
  shape home: W(s\{a})
  """

// Returns the timeline of a run, and the fact that each of its events found.
fn wandering(seed: u64) -> (Timeline, List<Fact>) {
  parsed = model.parse(wanderer)
  var run = Simulation(parsed, seed)
  formation = history.run_until_formed(edit run, parsed.shapes[0].piece.form, 10.0, until: 1e6)
    else panic("it comes home")

  slot = Slot.state(Place { molecule: 0, site: 0 })
  found = List.filled_by(
    formation.history.events.size,
    event => slot.fact_before(event, formation.history),
  )
  (Timeline(slot, formation.history), found)
}

fn never_went_back(found: [Fact], maker: Size, user: Size) -> Bool {
  maker < user and not found[maker + 1..user + 1].has(found[maker])
}

test "a change has lasted until the slot goes back to what it replaced" (seed: u64) {
  (changes, found) = wandering(seed)
  for user in 0..found.size {
    for maker in 0..user {
      if found[maker] == found[maker + 1] { continue }
      expect changes.has_lasted(maker, user) == never_went_back(found, maker, user)
    }
  }
}

test "a route's changes follow on and last, and no such route is shorter" (seed: u64) {
  var (changes, found) = wandering(seed)
  var rng = random.new(seed)
  since = Size(rng.below(found.size))

  // The fewest changes that give each event its fact, found by trying every earlier event.
  var fewest = Map<Size, Int>()
  for user in since..found.size {
    if found[user] == found[since] {
      fewest[user] = 0
      continue
    }

    counts = fewest.filter_map((maker, count) => {
      is_provider = found[maker + 1] == found[user] and never_went_back(found, maker, user)
      if is_provider { count + 1 } else { none }
    })

    fewest[user] = counts.min() else panic("the latest change lasted")
    route = changes.shortest_route(since, user)
    expect route.size == fewest[user] and route[0] >= since and found[route[0]] == found[since]
    for at, maker in route {
      next = route.get(at + 1) else user
      expect found[maker + 1] == found[next] and never_went_back(found, maker, next)
    }
  }
}

type Visits = rising | falling | shuffled

// A foot takes a few steps and lets go. Then it holds and releases each of many partners, twice.
test "a short route is found in good time, however many partners follow it, and in any order" {
  set_time_limit(30s)
  var rng = random.new(1), held: List<Size?> = List.filled_by(each(2, 10), dock => some(Size(dock)))
  step_count = held.size
  held.push(none)
  for visits in [Visits.rising, each(Visits.all)] {
    var partners = List.filled_by(50_000, at => Size(step_count + at))
    if visits is :falling { partners.reverse() }
    if visits is :shuffled { rng.shuffle(edit partners) }
    for partner in partners { held.extend([some(partner), none]) }
  }

  var changes = Timeline {}
  foot = Place { molecule: 0, site: 1 }
  for event, partner in held {
    changes.add(start: event, :bond(foot, partner.map(molecule => Place { molecule, site: 0 })))
  }

  expect changes.shortest_route(since: 0, user: held.size - 1)
    == List.filled_by(step_count, event => Size(event))
}
