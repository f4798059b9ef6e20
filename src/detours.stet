// Removes the steps that a story can do without, such as a step back and the step that repairs it.
// A detour stays if, without it, another step would have no change that lasted until it's needed.
import ./numbering { Move, Numbered }
import ./paths { Bond }
import ./steps { Slot, Step }

// Replaying a story once for each step takes about 2 s at this length, and grows with its square.
const longest_to_replay = 20_000

// A longer story only loses detours of up to this many steps, once those inside them are gone.
const longest_local_detour = 20

// The kept steps that use a move's subject just before it and just after it.
type Neighbors { earlier: Int? = none, later: Int? = none }

// A story that's being shortened. A step is its position in the story that was given.
type Draft {
  slots: List<Slot>,  // One for each subject.
  moves: List<List<Move>>,
  neighbors: List<List<Neighbors>>,  // One for each move.
}

fn Draft.new(take slots: List<Slot>, take moves: List<List<Move>>) -> Draft {
  var last_users = List<Int?>.filled(slots.size, none)
  var draft = Draft { slots, moves, neighbors: [] }
  for step in 0..draft.moves.size {
    draft.neighbors.push(draft.moves[step].map(move => Neighbors {
      earlier: replace(edit last_users[move.subject], step),
    }))

    draft.set_kept(step, true)
  }

  draft
}

fn Draft.move_on(self, subject: Size, step: Int) -> Size {
  @moves[step].find_where(move => move.subject == subject)
    else panic("neighbors use the same subject")
}

// A step that's taken out remembers its neighbors, so steps can be put back in the opposite order.
fn Draft.set_kept(edit self, step: Int, is_kept: Bool) {
  for at, move in @moves[step] {
    around = @neighbors[step][at]
    if around.earlier is some(earlier) {
      @neighbors[earlier][@move_on(move.subject, earlier)].later = if is_kept {
        step
      } else {
        around.later
      }
    }

    if around.later is some(later) {
      @neighbors[later][@move_on(move.subject, later)].earlier = if is_kept {
        step
      } else {
        around.earlier
      }
    }
  }
}

// Returns each slot that this step changes for a later one, with the first step to need it.
fn Draft.needed_changes(self, step: Int) -> List<(Slot, Int)> {
  var found = List<(Slot, Int)>()
  for at, move in @moves[step] {
    if move.before != move.after and @neighbors[step][at].later is some(user) {
      found.push((@slots[move.subject], user))
    }
  }

  found
}

// Takes out a detour and the steps that only served it, and returns them all. It changes nothing if
// that would leave a step with no change that lasted.
fn Draft.try_removing(
  edit self,
  detour: [Int],
  has_lasted: fn(Slot, Int, Int) -> Bool,
) -> Set<Int>? {
  var removed = Set.of(detour), affected = Set<Int>(), at = 0
  while at < removed.size {
    step = removed.key_at(at)
    @set_kept(step, false)
    for around in @neighbors[step] {
      earlier = around.earlier else continue
      if @needed_changes(earlier).is_empty() { removed.add(earlier) } else { affected.add(earlier) }
    }

    at += 1
  }

  all_lasted = affected.difference(removed).all(step => {
    @needed_changes(step).any(((slot, user)) => has_lasted(slot, step, user))
  })

  if all_lasted { return removed }

  for step in reverse removed.keys() { @set_kept(step, true) }
  none
}

// Takes a step if all the conditions that it needs hold, and returns whether it did.
fn try_step(moves: [Move], edit holds: [Bool]) -> Bool {
  if not moves.all(move => holds[move.before]) { return false }

  for move in moves {
    holds[move.before] = false
    holds[move.after] = true
  }

  true
}

// Takes back a step whose changes no later step has used.
fn undo_step(moves: [Move], edit holds: [Bool]) {
  for move in moves {
    if move.before == move.after { continue }  // What it only looked at may have changed since.
    holds[move.after] = false
    holds[move.before] = true
  }
}

// Marks the last step, and each that's the only source of a condition that a marked one needs.
fn Draft.essential_steps(self, kept: [Int], holds_at_start: [Bool]) -> List<Bool> {
  var makers = List.filled(holds_at_start.size, List<Int>())
  for step in kept {
    for move in @moves[step] {
      if move.before != move.after { makers[move.after].push(step) }
    }
  }

  var is_essential = List.filled(@moves.size, false)
  is_essential[kept[kept.size - 1]] = true
  for step in reverse kept {
    if not is_essential[step] { continue }
    for move in @moves[step] {
      sources = makers[move.before]
      if not holds_at_start[move.before] and sources.partition_point(maker => maker < step) == 1 {
        is_essential[sources[0]] = true
      }
    }
  }

  is_essential
}

// Returns the first of these steps and those that can't happen without it, unless one is essential.
fn Draft.detour_from(self, rest: [Int], holds: [Bool], is_essential: [Bool]) -> List<Int>? {
  if is_essential[rest[0]] { return none }

  var trial = copy holds, detour: List<Int> = [rest[0]]
  for step in rest[1..] {
    if try_step(@moves[step], edit trial) { continue }
    if is_essential[step] { return none }
    detour.push(step)
  }

  detour
}

// Tries the story without each step in turn, and without the later ones that then can't happen. If
// the last step still can, they weren't needed.
fn Draft.shorten(
  edit self,
  take kept: List<Int>,
  take holds: List<Bool>,
  has_lasted: fn(Slot, Int, Int) -> Bool,
) -> List<Int> {
  is_essential = @essential_steps(kept, holds)
  var at = 0
  while at < kept.size - 1 {
    if @detour_from(kept[at..], holds, is_essential) is some(detour)
        and @try_removing(detour, has_lasted) is some(removed) {
      // The steps that only served the detour may have been replayed already.
      for step in reverse kept[..at].filter(earlier => removed.has(earlier)) {
        undo_step(@moves[step], edit holds)
        at -= 1
      }

      kept.retain(step => not removed.has(step))
    } else {
      if not try_step(@moves[kept[at]], edit holds) { panic("each step of a story can happen") }
      at += 1
    }
  }

  kept
}

// Returns this step and the later ones that can't happen without it, unless there are too many or
// the last is among them.
fn Draft.local_detour(self, first: Int, last: Int) -> List<Int>? {
  var detour: List<Int> = [first], at = 0

  // What a subject is left with, if that's not what its next user needs.
  var stale = Map<Size, Size>()
  while detour.get(at) is some(step) {
    if step == last or detour.size > longest_local_detour { return none }

    for position, move in @moves[step] {
      condition = stale.swap_remove(move.subject) else move.before
      if condition == move.after { continue }
      stale[move.subject] = condition
      if @neighbors[step][position].later is some(user) { detour.push_unique(user) }
    }

    at += 1
    detour[at..].sort()
  }

  detour
}

// Goes from the end, so that a long detour comes apart from the inside, a few steps at a time.
fn Draft.shorten_locally(
  edit self,
  kept: [Int],
  has_lasted: fn(Slot, Int, Int) -> Bool,
) -> List<Int> {
  var removed = Set<Int>()
  for first in reverse kept {
    if removed.has(first) { continue }
    detour = @local_detour(first, last: kept[kept.size - 1]) else continue
    if @try_removing(detour, has_lasted) is some(more) { removed.add_all(more) }
  }

  kept.filter(step => not removed.has(step))
}

// `cuts_of` gives the bonds that have to be gone before a step. Their sites may hold anything else.
// `has_lasted(slot, maker, user)` says whether one step's change to a slot lasted until another
// step, where both are positions in `story`.
pub fn remove(
  story: [Step],
  cuts_of: fn(Step) -> List<Bond>,
  has_lasted: fn(Slot, Int, Int) -> Bool,
  replay_up_to: Size = longest_to_replay,
) -> List<Step> {
  Numbered { slots, moves, holds_at_start } = Numbered(story, cuts_of)

  // Removing one detour can show up another.
  var draft = Draft(slots, moves)
  var kept = List.filled_by(story.size, step => step)
  loop {
    fewer = if kept.size <= replay_up_to {
      draft.shorten(copy kept, copy holds_at_start, has_lasted)
    } else {
      draft.shorten_locally(kept, has_lasted)
    }

    if fewer.size == kept.size { return kept.map(step => story[step]) }
    kept = fewer
  }
}
