// A pattern describes some molecules, and mentions only the sites that matter.
part proofs/pattern

import ./kinds { Kind }
import ./mixture { Mixture, Place }

pub type Link =
  | free
  | bound  // to any site, inside or outside the pattern
  | to(Place)

// What a pattern asks of one site. It asks nothing about a field that's none.
pub data Test { site: Size, state: Size? = none, link: Link? = none }

// One molecule of a pattern. Its tests are in the order of their sites.
pub data Part { kind: Size, tests: List<Test> }

// As in a mixture, a bond is recorded at both ends.
pub data Pattern { parts: List<Part> = [] }

pub fn Part.test_of(self, site: Size) -> Test? { @tests.first_where(test => test.site == site) }

// Adds a test, or replaces the one for its site.
pub fn Part.put(edit self, test: Test) {
  @tests.retain(other => other.site != test.site)
  @tests.insert(@tests.partition_point(other => other.site < test.site), test)
}

fn Part.set_link(edit self, site: Size, link: Link) {
  @put(Test { ..(@test_of(site) else Test { site }), link })
}

pub fn Pattern.join(edit self, one: Place, other: Place) {
  @parts[one.molecule].set_link(one.site, :to(other))
  @parts[other.molecule].set_link(other.site, :to(one))
}

pub spec fn Pattern.names(self, place: Place) -> Bool {
  place.molecule < @parts.size
    and any test in @parts[place.molecule].tests { test.site == place.site }
}

// What the pattern asks of a site, which may be nothing.
pub spec fn Pattern.test_at(self, place: Place) -> Test {
  silent = Test { site: place.site }
  part = @parts.get(place.molecule) else return silent
  part.tests.first_where(test => test.site == place.site) else silent
}

// Whether a part of the pattern asks for this bond.
pub fn Pattern.joins(self, one: Place, other: Place) -> Bool {
  one.molecule < @parts.size
    and @parts[one.molecule].tests.any(test => test.site == one.site and test.link == :to(other))
}

// It has a part, it tests no site twice, and each bond joins two sites and is recorded at both.
pub fn Pattern.is_well_formed(self) -> Bool {
  @parts.size > 0 and every molecule, part in @parts {
    every at, test in part.tests {
      place = Place { molecule, site: test.site }
      (every earlier in 0..at { part.tests[earlier].site != test.site })
        and if test.link is some(:to(other)) {
          other != place and @joins(other, place)
        } else {
          true
        }
    }
  }
}

// Whether the site that `test` is about passes it, where `molecule` is one of `molecules`.
pub spec fn Test.holds(self, mixture: Mixture, molecule: Size, molecules: [Size]) -> Bool {
  place = Place { molecule, site: @site }
  partner = mixture.partner_at(place)
  (@state is none or mixture.state_at(place) == @state) and match @link {
    none => true
    some(:free) => partner is none
    some(:bound) => partner is not none
    some(:to(other)) => partner is some(end) and is_at(other, molecules, end)
  }
}

pub spec fn are_distinct(molecules: [Size]) -> Bool {
  every later in 0..molecules.size {
    every earlier in 0..later { molecules[earlier] != molecules[later] }
  }
}

// This is what every claim means by a match: for each part, a different molecule of its kind that
// passes its tests.
pub spec fn Pattern.is_match(self, mixture: Mixture, molecules: [Size]) -> Bool {
  molecules.size == @parts.size and are_distinct(molecules) and every at, part in @parts {
    mixture.kind_at(molecules[at]) == part.kind
      and every test in part.tests { test.holds(mixture, molecules[at], molecules) }
  }
}

// A match's root is the molecule that it has for the first part.
pub spec fn Pattern.has_match_at(self, mixture: Mixture, root: Int) -> Bool {
  any molecules: List<Size> {
    @is_match(mixture, molecules) and molecules.size > 0 and molecules[0] == root
  }
}

// Tries every molecule as the root. For a connected pattern, that's how many matches there are.
pub spec fn Pattern.fresh_count(self, mixture: Mixture) -> Int {
  range_list(0, mixture.molecules.size).count(root => @has_match_at(mixture, root))
}

// A match of a pattern is a list of molecules, with one for each part. This returns where a place
// in the pattern is in the mixture.
pub fn locate(place: Place, molecules: [Size]) -> Place {
  claim result.molecule == molecules[place.molecule] and result.site == place.site

  Place { ..place, molecule: molecules[place.molecule] }
}

// Whether a place in a pattern is this one in the mixture.
pub spec fn is_at(named: Place, molecules: [Size], place: Place) -> Bool {
  molecules.get(named.molecule) == place.molecule and named.site == place.site
}

// Adds the molecules that the pattern describes. Where it's silent, a site is free and in its first
// state.
pub fn Pattern.add_to(self, edit mixture: Mixture, kinds: [Kind]) {
  first = mixture.molecules.size
  for molecule, part in @parts {
    mixture.add(part.kind, kinds[part.kind].sites.size)
    for test in part.tests {
      place = Place { molecule: first + molecule, site: test.site }
      if test.state is some(state) { mixture.set_state(place, state) }
      some(:to(other)) = test.link else continue
      partner = Place { ..other, molecule: first + other.molecule }
      if partner < place { mixture.bind(partner, place) }
    }
  }
}
