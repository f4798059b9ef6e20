// Matches the form of a connected piece to the mixture. It has at most one match at each root.
import ./mixture { Mixture, Place, Site }
import ./pattern { Pattern, Test, are_distinct }

pub fn passes(test: Test, site: Site, molecules: [Size]) -> Bool {
  if test.state is some(state) and state != site.state { return false }

  match test.link {
    none => true
    some(:free) => site.partner is none
    some(:bound) => site.partner is not none
    some(:to(other)) => site.partner == pattern.locate(other, molecules)
  }
}

// Unlike a form, this pattern may have its parts in any order.
pub fn is_match(wanted: Pattern, mixture: Mixture, molecules: [Size]) -> Bool {
  claim result == wanted.is_match(mixture, molecules)

  if molecules.size != wanted.parts.size { return false }

  for at, part in wanted.parts {
    molecule = mixture.molecules[molecules[at]]
    if molecule.kind != part.kind or molecules[..at].has(molecules[at]) { return false }
    for test in part.tests {
      if not passes(test, molecule.sites[test.site], molecules) { return false }
    }
  }

  true
}

// Returns a different molecule for each part of the form, starting with the root.
pub fn match_at(form: Pattern, mixture: Mixture, root: Size) -> List<Size>? {
  // What it finds is a match at this root.
  claim if form.is_well_formed() and result is some(found) {
    form.is_match(mixture, found) and found.first() == root
  }

  // It misses none.
  claim every other: List<Size> {
    if form.is_match(mixture, other) and other.first() == root { result == other }
  }

  var molecules: List<Size> = [root]
  for at, part in form.parts {
    invariant molecules.first() == root and are_distinct(molecules) and at <= molecules.size
    invariant if form.is_well_formed() { molecules.size <= form.parts.size }

    molecule = mixture.molecules[molecules[at]]
    if molecule.kind != part.kind { return none }
    for test in part.tests {
      invariant every other: List<Size> {
        if form.is_match(mixture, other) and other.first() == root { molecules.is_prefix_of(other) }
      }

      site = molecule.sites[test.site]

      // The first bond to lead to a part decides which molecule that part is.
      if test.link is some(:to(other)) and other.molecule == molecules.size {
        reached = (try site.partner).molecule
        if molecules.has(reached) { return none }
        molecules.push(reached)
      }

      if not passes(test, site, molecules) { return none }
    }
  }

  molecules
}

// Returns a site of this part, and the earlier part that it's bound to.
fn step_toward_root(form: Pattern, part: Size) -> (Size, Size) {
  claim result.1 < part and any test in form.parts[part].tests {
    test.site == result.0 and test.link is some(:to(other)) and other.molecule == result.1
  }

  for test in form.parts[part].tests {
    if test.link is some(:to(other)) and other.molecule < part {
      return (test.site, other.molecule)
    }
  }

  panic("each part of a form but its root was reached from an earlier one")
}

// Whether these molecules, up to this part, have the form's kinds and its bonds toward the root.
pub spec fn leads_to_root(form: Pattern, mixture: Mixture, molecules: [Size], part: Int) -> Bool {
  0 <= part < molecules.size and molecules.size == form.parts.size and every at in 0..=part {
    mixture.kind_at(molecules[at]) == form.parts[at].kind and every test in form.parts[at].tests {
      if test.link is some(:to(other)) and other.molecule < at {
        mixture.partner_at(Place { molecule: molecules[at], site: test.site })?.molecule
          == molecules[other.molecule]
      }
    }
  }
}

// Returns the only root at which a match could have this molecule as this part, if there is one.
pub fn possible_root(form: Pattern, mixture: Mixture, part: Size, molecule: Size) -> Size? {
  claim every molecules: List<Size> {
    if leads_to_root(form, mixture, molecules, part) and molecules[part] == molecule {
      result == molecules[0]
    }
  }

  var at = part, reached = molecule
  while at > 0 {
    invariant at <= part and every molecules: List<Size> {
      if leads_to_root(form, mixture, molecules, part) and molecules[part] == molecule {
        reached == molecules[at]
      }
    }

    if mixture.molecules[reached].kind != form.parts[at].kind { return none }
    (site, earlier) = step_toward_root(form, at)
    reached = (try mixture.site(Place { molecule: reached, site }).partner).molecule
    at = earlier
  }

  reached
}
