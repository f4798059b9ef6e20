// Removes the steps that a story can do without, such as a step back and the step that repairs it.
import ./steps { Fact, Step }

// Replaying a story once for each step takes about 2 s at this length, and grows with its square.
const longest_to_replay = 20_000

// A longer story only loses detours of up to this many steps, once those inside them are gone.
const longest_local_detour = 20

// A step's use of a slot, with it and its facts numbered, since a story is replayed many times.
type Move { slot: Size, before: Size, after: Size }

fn number_of(fact: Fact, edit facts: Set<Fact>) -> Size {
  facts.add(fact)
  facts.position(fact) else panic("it was just added")
}

// Takes a step if all the facts that it needs hold, and returns whether it did.
fn try_step(moves: [Move], edit holds: [Bool]) -> Bool {
  if not moves.all(move => holds[move.before]) { return false }

  for move in moves {
    holds[move.before] = false
    holds[move.after] = true
  }

  true
}

// Tries the story without each step in turn, and without the later ones that then can't happen. If
// the last step still can, they weren't needed.
fn shortened(take kept: List<Int>, moves: [List<Move>], take holds: List<Bool>) -> List<Int> {
  var at = 0
  while at < kept.size - 1 {
    var trial = copy holds
    still_possible = kept[at + 1..].filter(step => try_step(moves[step], edit trial))
    if still_possible.last() == kept.last() {
      kept.truncate(at)
      kept.append(still_possible)
    } else {
      if not try_step(moves[kept[at]], edit holds) { panic("each step of a story can happen") }
      at += 1
    }
  }

  kept
}

// Returns this step and the later ones that can't happen without it, unless there are too many or
// the last is among them. `users` has the steps that use each slot, latest first.
fn local_detour(first: Int, last: Int, moves: [List<Move>], users: [List<Int>]) -> List<Int>? {
  var detour: List<Int> = [first], at = 0

  // What a slot is left with, if that's not what its next user needs.
  var stale = Map<Size, Size>()
  while detour.get(at) is some(step) {
    if step == last or detour.size > longest_local_detour { return none }

    for move in moves[step] {
      fact = stale.swap_remove(move.slot) else move.before
      if fact == move.after { continue }
      stale[move.slot] = fact
      later_count = users[move.slot].partition_point(user => user > step)
      if later_count > 0 { detour.push_unique(users[move.slot][later_count - 1]) }
    }

    at += 1
    detour[at..].sort()
  }

  detour
}

// Goes from the end, so that a long detour comes apart from the inside, a few steps at a time.
fn shortened_locally(kept: [Int], moves: [List<Move>], slot_count: Size) -> List<Int> {
  var users = List.filled(slot_count, List<Int>()), removed = Set<Int>()
  for first in reverse kept {
    for move in moves[first] { users[move.slot].push(first) }
    detour = local_detour(first, last: kept[kept.size - 1], moves, users) else continue
    for step in detour {
      removed.add(step)
      for move in moves[step] {
        _ = users[move.slot].remove(users[move.slot].partition_point(user => user > step))
      }
    }
  }

  kept.filter(step => not removed.has(step))
}

pub fn remove(story: [Step], replay_up_to: Size = longest_to_replay) -> List<Step> {
  var facts = Set<Fact>(), first_facts = Map<steps.Slot, Size>()
  moves = story.map(step => step.uses.map((slot, use) => {
    before = number_of(use.before, edit facts)
    if not first_facts.has(slot) { first_facts[slot] = before }
    position = first_facts.position(slot) else panic("it was just added")
    Move { slot: position, before, after: number_of(use.after, edit facts) }
  }))

  var holds_at_start = List.filled(facts.size, false)
  for _, fact in first_facts { holds_at_start[fact] = true }

  // Removing one step can leave an earlier one with no purpose.
  var kept = List.filled_by(story.size, step => step)
  loop {
    fewer = if kept.size <= replay_up_to {
      shortened(copy kept, moves, copy holds_at_start)
    } else {
      shortened_locally(kept, moves, slot_count: first_facts.size)
    }

    if fewer.size == kept.size { return kept.map(step => story[step]) }
    kept = fewer
  }
}
