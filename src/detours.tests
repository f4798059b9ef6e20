import random
import ./history { Event }
import ./mixture { Place }
import ./paths { Bond }
import ./steps { Fact, Slot, Use }

// Each change is a site of one molecule, with its state before and after.
fn step_with(changes: [(Size, Size, Size)]) -> Step {
  uses = Map.of(changes, ((site, before, after)) => {
    place = Place { molecule: 0, site }
    (Slot.state(place), Use { before: :state(place, before), after: :state(place, after) })
  })

  Step { event_id: 0, event: Event { time: 0.0, rule: 0, molecules: [0] }, uses }
}

fn no_cuts(_step: Step) -> List<Bond> { [] }
fn always_lasts(_slot: Slot, _maker: Int, _user: Int) -> Bool { true }

test "a step that only served a later detour is removed with it" {
  fetch_tool = step_with([(0, 0, 1)])
  damage = step_with([(1, 0, 1)])
  repair = step_with([(0, 1, 1), (1, 1, 0)])
  finish = step_with([(1, 0, 2)])
  expect remove([fetch_tool, damage, repair, finish], no_cuts, always_lasts) == [finish]
}

// Site 0 is where a walker is, and site 1 is a counter that the walk never reads.
fn hop(from: Int, to: Int) -> Step { step_with([(0, Size(from), Size(to))]) }

fn excursion(home: Int, length: Int) -> List<Step> {
  List.filled_by(length, at => hop(home + at, home + at + 1))
    + List.filled_by(length, at => hop(home + length - at, home + length - at - 1))
}

test "a very long walk loses its excursions and dead ends in good time, whatever their size" {
  set_time_limit(30s)
  (spacing, length) = each((1, 0), (10, 1), (1000, 100), (100_000, 30_000))
  direct = List.filled_by(200_000, at => hop(at, at + 1))
  var story = List<Step>(), ticks: Size = 0
  for at, step in direct {
    if at % spacing == 0 {
      story.append(excursion(at, length))
      for _ in 0..length {
        story.push(step_with([(1, ticks, ticks + 1)]))
        ticks += 1
      }
    }

    story.push(step)
  }

  is_direct = remove(story, no_cuts, always_lasts) == direct
  expect is_direct
}

// Each step reads or changes one or two of six sites. Its time is its position.
fn random_story(edit rng: random.Rng) -> List<Step> {
  var states: [Size; 6] = [0; 6]
  List.filled_by(rng.between(1, 80), at => {
    sites = Set.of([Size(rng.below(6)), Size(rng.below(6))])
    var step = step_with(sites.map(site => {
      after = Size(rng.below(3))
      (site, replace(edit states[site], after), after)
    }))

    step.event.time = F64(at)
    step
  })
}

// Returns the steps that can happen, when each site starts in state 0.
fn replayed(story: [Step]) -> List<Step> {
  var facts = Map<Slot, Fact>()
  story.filter(step => {
    can_happen =
      step.uses.all((slot, use) => use.before == (facts.get(slot) else Fact.state(slot.place(), 0)))

    if can_happen {
      for slot, use in step.uses { facts[slot] = use.after }
    }

    can_happen
  })
}

test "a story that's too long to replay still happens, and has no short detour left" (seed: u64) {
  var rng = random.new(seed)
  story = random_story(edit rng)
  kept = remove(story, no_cuts, always_lasts, replay_up_to: 0)
  expect story.filter(step => kept.has(step)) == kept and kept.last() == story.last()
  expect replayed(kept) == kept
  for skipped in 0..kept.size - 1 {
    shorter = replayed(kept[..skipped] + kept[skipped + 1..])
    expect shorter.last() != kept.last() or kept.size - shorter.size > 20
  }
}

test "a detour stays if it's all that an earlier change lasted for" {
  story = [hop(0, 1), hop(1, 2), hop(2, 1), hop(1, 3)]
  replay_up_to: Size = each(0, 10)
  expect remove(story, no_cuts, (_, maker, user) => user == maker + 1, replay_up_to) == story
  expect remove(story, no_cuts, always_lasts, replay_up_to) == [hop(0, 1), hop(1, 3)]
}

fn lasted_in(run: [Step], slot: Slot, maker: Step, user: Step) -> Bool {
  not run.any(step => {
    maker.event.time < step.event.time < user.event.time
      and step.uses.get(slot)?.after == maker.uses[slot].before
  })
}

fn has_lasting_change(step: Step, later: [Step], run: [Step]) -> Bool {
  step.uses.any((slot, use) => {
    user = later.first_where(other => other.uses.has(slot)) else return false
    use.before != use.after and lasted_in(run, slot, step, user)
  })
}

test "each step keeps a change that lasted, however long the story is" (seed: u64) {
  var rng = random.new(seed), story = List<Step>()
  run = random_story(edit rng)
  for step in reverse run {
    is_needed = story.is_empty() or has_lasting_change(step, story, run)
    if is_needed { story.insert(0, step) }
  }

  kept = remove(
    story,
    no_cuts,
    (slot, maker, user) => lasted_in(run, slot, story[maker], story[user]),
    replay_up_to: each(0, 100),
  )

  expect replayed(kept) == kept and kept.last() == run.last()
  for at in 0..kept.size - 1 { expect has_lasting_change(kept[at], kept[at + 1..], run) }
}

test "removing a step that served a detour doesn't bring back what that step only looked at" {
  fetch_tool_while_shut = step_with([(0, 0, 1), (2, 0, 0)])
  open_and_load = step_with([(2, 0, 1), (3, 0, 1)])
  damage = step_with([(1, 0, 1)])
  repair = step_with([(0, 1, 1), (1, 1, 0)])
  shut = step_with([(2, 1, 0)])
  finish = step_with([(1, 0, 2), (2, 0, 0), (3, 1, 1)])
  story = [fetch_tool_while_shut, open_and_load, damage, repair, shut, finish]
  expect remove(story, no_cuts, always_lasts) == [open_and_load, shut, finish]
}

fn only_site(molecule: Size) -> Place { Place { molecule, site: 0 } }

// Makes or breaks a bond between molecule 1 and another.
fn bond_step(other: Size, binds: Bool) -> Step {
  var step = step_with([])
  for (place, partner) in [(only_site(1), only_site(other)), (only_site(other), only_site(1))] {
    (free, bound) = (Fact.bond(place, none), Fact.bond(place, partner))
    step.uses[:bond(place)] = if binds {
      Use { before: free, after: bound }
    } else {
      Use { before: bound, after: free }
    }
  }

  step
}

// The plain step needs the bond between molecules 1 and 2 to be gone.
fn remove_around(plain: Step, story: [Step], replay_up_to: Size) -> List<Step> {
  cut = Bond(only_site(1), only_site(2))
  remove(story, step => if step == plain { [cut] } else { [] }, always_lasts, replay_up_to)
}

test "a release that keeps a step plain stays, unless the bond needn't have been made" {
  replay_up_to: Size = each(0, 10)
  (bind, release) = (bond_step(2, binds: true), bond_step(2, binds: false))
  (plain, finish) = (hop(0, 1), hop(1, 2))
  expect remove_around(plain, [release, plain, bind, finish], replay_up_to)
    == [release, plain, finish]
  expect remove_around(plain, [bind, release, plain], replay_up_to) == [plain]

  // What the freed site does next is no part of that.
  expect remove_around(plain, [release, bond_step(3, binds: true), plain], replay_up_to)
    == [release, plain]
}
