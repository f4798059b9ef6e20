// Why a rule's actions turn a match of its left side into what its right side says.
part of rule

spec fn has_same_sites(before: Part, after: Part) -> Bool {
  before.tests.size == after.tests.size and every at, test in before.tests {
    other = after.tests[at]
    test.site == other.site
      and (other.link is some(:free) | some(:to(_)) or other.link == test.link)
  }
}

spec fn have_same_sites(left: Pattern, right: Pattern) -> Bool {
  left.parts.size == right.parts.size
    and every at, part in left.parts { has_same_sites(part, right.parts[at]) }
}

spec fn are_sides(left: Pattern, right: Pattern) -> Bool {
  left.is_well_formed() and right.is_well_formed() and have_same_sites(left, right)
}

spec fn Action.is_called_for(self, left: Pattern, right: Pattern) -> Bool {
  match self {
    :release(place) => left.test_at(place).link != right.test_at(place).link
    :bind(one, other) => right.test_at(other).link == :to(one)
    :set_state(place, state) => right.test_at(place).state == state
  }
}

// Whether the actions make each change of state and each release that this site needs.
spec fn clears(actions: [Action], place: Place, left: Pattern, right: Pattern) -> Bool {
  (before, after) = (left.test_at(place), right.test_at(place))
  (if after.state is some(state) {
    before.state == state or actions.has(:set_state(place, state))
  }) and (after.link == before.link or before.link == :free or actions.has(:release(place)))
}

spec fn new_partner(place: Place, left: Pattern, right: Pattern) -> Place? {
  some(:to(other)) = right.test_at(place).link else return none
  if left.test_at(place).link == :to(other) { none } else { other }
}

spec fn binds(actions: [Action], one: Place, other: Place) -> Bool {
  actions.has(:bind(one, other)) or actions.has(:bind(other, one))
}

// The actions do all that the two sides call for and nothing else, and the releases come first.
spec fn is_plan(actions: [Action], left: Pattern, right: Pattern) -> Bool {
  (every action in actions { action.is_called_for(left, right) })
    and (every at, action in actions {
      action is not :release(_) or every earlier in 0..at { actions[earlier] is :release(_) }
    })
    and every place: Place {
      clears(actions, place, left, right)
        and if new_partner(place, left, right) is some(other) { binds(actions, place, other) }
    }
}

// The same, for the sites that are done. A new bond's first end waits until its second is done.
spec fn is_plan_for(
  done: [Place],
  releases: [Action],
  others: [Action],
  first_ends: Set<Place>,
  left: Pattern,
  right: Pattern,
) -> Bool {
  (every action in releases { action is :release(_) and action.is_called_for(left, right) })
    and (every action in others {
      action is not :release(_) and action.is_called_for(left, right)
    })
    and every place in done {
      clears(releases + others, place, left, right)
        and if new_partner(place, left, right) is some(other) {
          binds(others, place, other) or (first_ends.has(place) and not done.has(other))
        }
    }
}

proof fn new_bonds_go_both_ways(left: Pattern, right: Pattern) {
  require are_sides(left, right)
  claim every place: Place {
    if new_partner(place, left, right) is some(other) {
      other != place and new_partner(other, left, right) == place
    }
  }

  pattern.bonds_go_both_ways(left)
  pattern.bonds_go_both_ways(right)
}

proof fn plan_is_complete(
  done: [Place],
  releases: [Action],
  others: [Action],
  first_ends: Set<Place>,
  left: Pattern,
  right: Pattern,
) {
  require are_sides(left, right), is_plan_for(done, releases, others, first_ends, left, right)
  require every named: Place {
    if left.names(named) { done.has(named) }
  }

  claim is_plan(releases + others, left, right)

  new_bonds_go_both_ways(left, right)
  prove every place: Place {
    done.has(place)
      or (left.test_at(place) == Test { site: place.site }
        and right.test_at(place) == Test { site: place.site })
  }
}

spec fn has_states_from(
  done: [Action],
  before: Mixture,
  after: Mixture,
  molecules: [Size],
) -> Bool {
  every place: Place {
    (every action in done {
      if action is :set_state(named, state) and is_at(named, molecules, place) {
        after.state_at(place) == state
      }
    })
      and (after.state_at(place) == before.state_at(place) or any action in done {
        action is :set_state(named, _) and is_at(named, molecules, place)
      })
  }
}

spec fn is_released(done: [Action], molecules: [Size], place: Place) -> Bool {
  any action in done { action is :release(named) and is_at(named, molecules, place) }
}

spec fn is_bound(done: [Action], molecules: [Size], place: Place) -> Bool {
  any action in done {
    action is :bind(one, other) and (is_at(one, molecules, place) or is_at(other, molecules, place))
  }
}

spec fn has_bonds_from(done: [Action], before: Mixture, after: Mixture, molecules: [Size]) -> Bool {
  (every action in done {
    if action is :bind(one, other) {
      one.molecule < molecules.size
        and after.partner_at(Place { ..one, molecule: molecules[one.molecule] }) is some(end)
        and is_at(other, molecules, end)
    }
  })
    and every place: Place {
      was = before.partner_at(place)
      is_freed = is_released(done, molecules, place)
        or (was is some(end) and is_released(done, molecules, end))
      is_bound(done, molecules, place)
        or after.partner_at(place) == if is_freed { none } else { was }
    }
}

proof fn plan_gives_right_side(rule: Rule, before: Mixture, after: Mixture, molecules: [Size]) {
  require rule.left.is_match(before, molecules)
  require has_states_from(rule.actions, before, after, molecules)
  require has_bonds_from(rule.actions, before, after, molecules)
  claim rule.has_rewritten(before, after, molecules)

  pattern.bonds_go_both_ways(rule.left)
  pattern.bonds_go_both_ways(rule.right)
  pattern.every_test_holds(rule.left, before, molecules)
}
