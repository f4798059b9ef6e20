// Matches the form of a connected piece to the mixture. It has at most one match at each root.
import ./mixture { Mixture, Place, Site }
import ./pattern { Pattern, Test, are_distinct }

pub fn passes(test: Test, site: Site, molecules: [Size]) -> Bool {
  if test.state is some(state) and state != site.state { return false }

  match test.link {
    none => true
    some(:free) => site.partner is none
    some(:bound) => site.partner is not none
    some(:to(other)) => site.partner == pattern.locate(other, molecules)
  }
}

// Returns a different molecule for each part of the form, starting with the root.
pub fn match_at(form: Pattern, mixture: Mixture, root: Size) -> List<Size>? {
  // What it finds is a match at this root.
  claim if form.is_well_formed() and result is some(found) {
    form.is_match(mixture, found) and found.first() == root
  }

  // It misses none.
  claim every other: List<Size> {
    if form.is_match(mixture, other) and other.first() == root { result == other }
  }

  var molecules: List<Size> = [root]
  for at, part in form.parts {
    invariant molecules.first() == root and are_distinct(molecules) and at <= molecules.size
    invariant if form.is_well_formed() { molecules.size <= form.parts.size }
    invariant every done in 0..at {
      mixture.kind_at(molecules[done]) == form.parts[done].kind
        and every test in form.parts[done].tests { test.holds(mixture, molecules[done], molecules) }
    }

    invariant every other: List<Size> {
      if form.is_match(mixture, other) and other.first() == root { molecules.is_prefix_of(other) }
    }

    molecule = mixture.molecules[molecules[at]]
    if molecule.kind != part.kind { return none }
    for tested, test in part.tests {
      invariant molecules.first() == root and are_distinct(molecules) and at < molecules.size
      invariant mixture.molecules.get(molecules[at]) == molecule
      invariant if form.is_well_formed() { molecules.size <= form.parts.size }
      invariant every done in 0..at {
        mixture.kind_at(molecules[done]) == form.parts[done].kind
          and every passed in form.parts[done].tests {
            passed.holds(mixture, molecules[done], molecules)
          }
      }

      invariant every passed in 0..tested {
        part.tests[passed].holds(mixture, molecules[at], molecules)
      }

      invariant every other: List<Size> {
        if form.is_match(mixture, other) and other.first() == root { molecules.is_prefix_of(other) }
      }

      site = molecule.sites[test.site]

      // The first bond to lead to a part decides which molecule that part is.
      if test.link is some(:to(other)) and other.molecule == molecules.size {
        reached = (try site.partner).molecule
        if molecules.has(reached) { return none }
        molecules.push(reached)
      }

      if not passes(test, site, molecules) { return none }
    }
  }

  molecules
}

// Returns a site of this part, and the earlier part that it's bound to.
fn step_toward_root(form: Pattern, part: Size) -> (Size, Size) {
  for test in form.parts[part].tests {
    if test.link is some(:to(other)) and other.molecule < part {
      return (test.site, other.molecule)
    }
  }

  panic("each part of a form but its root was reached from an earlier one")
}

// Returns the only root at which a match could have this molecule as this part, if there is one.
pub fn possible_root(form: Pattern, mixture: Mixture, part: Size, molecule: Size) -> Size? {
  var at = part, reached = molecule
  while at > 0 {
    if mixture.molecules[reached].kind != form.parts[at].kind { return none }
    (site, earlier) = step_toward_root(form, at)
    reached = (try mixture.site(Place { molecule: reached, site }).partner).molecule
    at = earlier
  }

  reached
}
