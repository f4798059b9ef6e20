// Facts about looking up a site in a pattern.
part of pattern

pub proof fn each_test_is_found(whole: Pattern) {
  require whole.is_well_formed()
  claim every molecule, part in whole.parts {
    every test in part.tests { whole.test_at(Place { molecule, site: test.site }) == test }
  }
}

pub proof fn bonds_go_both_ways(whole: Pattern) {
  require whole.is_well_formed()
  claim every place: Place {
    if whole.test_at(place).link is some(:to(other)) {
      other != place and whole.test_at(other).link == :to(place)
    }
  }
}

pub proof fn every_test_holds(whole: Pattern, mixture: Mixture, molecules: [Size]) {
  require whole.is_match(mixture, molecules)
  claim every place: Place {
    if place.molecule < molecules.size {
      whole.test_at(place).holds(mixture, molecules[place.molecule], molecules)
    }
  }
}
