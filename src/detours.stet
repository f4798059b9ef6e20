// Removes the steps that a story can do without, such as a step back and the step that repairs it.
import ./steps { Fact, Step }

// A step's use of a slot, with its facts numbered, since a long story is replayed many times.
type Move { before: Size, after: Size }

fn number_of(fact: Fact, edit facts: Set<Fact>) -> Size {
  facts.add(fact)
  facts.position(fact) else panic("it was just added")
}

// Takes a step if all the facts that it needs hold, and returns whether it did.
fn try_step(moves: [Move], edit holds: [Bool]) -> Bool {
  if not moves.all(move => holds[move.before]) { return false }

  for move in moves {
    holds[move.before] = false
    holds[move.after] = true
  }

  true
}

// Tries the story without each step in turn, and without the later ones that then can't happen. If
// the last step still can, they weren't needed.
fn shortened(take kept: List<Int>, moves: [List<Move>], take holds: List<Bool>) -> List<Int> {
  var at = 0
  while at < kept.size - 1 {
    var trial = copy holds
    still_possible = kept[at + 1..].filter(step => try_step(moves[step], edit trial))
    if still_possible.last() == kept.last() {
      kept.truncate(at)
      kept.append(still_possible)
    } else {
      if not try_step(moves[kept[at]], edit holds) { panic("each step of a story can happen") }
      at += 1
    }
  }

  kept
}

pub fn remove(story: [Step]) -> List<Step> {
  var facts = Set<Fact>(), first_facts = Map<steps.Slot, Size>()
  moves = story.map(step => step.uses.map((slot, use) => {
    before = number_of(use.before, edit facts)
    if not first_facts.has(slot) { first_facts[slot] = before }
    Move { before, after: number_of(use.after, edit facts) }
  }))

  var holds_at_start = List.filled(facts.size, false)
  for _, fact in first_facts { holds_at_start[fact] = true }

  // Removing one step can leave an earlier one with no purpose.
  var kept = List.filled_by(story.size, step => step)
  loop {
    fewer = shortened(copy kept, moves, copy holds_at_start)
    if fewer.size == kept.size { return kept.map(step => story[step]) }
    kept = fewer
  }
}
