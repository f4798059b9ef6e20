import ./history { Event }
import ./mixture { Place }
import ./steps { Slot, Use }

// Each change is a site of one molecule, with its state before and after.
fn step_with(changes: [(Size, Size, Size)]) -> Step {
  uses = Map.of(changes, ((site, before, after)) => {
    place = Place { molecule: 0, site }
    (Slot.state(place), Use { before: :state(place, before), after: :state(place, after) })
  })

  Step { event: Event { time: 0.0, rule: 0, molecules: [0] }, uses }
}

test "a step that only served a later detour is removed with it" {
  fetch_tool = step_with([(0, 0, 1)])
  damage = step_with([(1, 0, 1)])
  repair = step_with([(0, 1, 1), (1, 1, 0)])
  finish = step_with([(1, 0, 2)])
  expect remove([fetch_tool, damage, repair, finish]) == [finish]
}
