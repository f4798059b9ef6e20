const foot = Place { molecule: 0, site: 0 }
const hand = Place { molecule: 0, site: 1 }
const dock = Place { molecule: 1, site: 0 }

fn walker_and_track() -> Mixture {
  var mixture = Mixture()
  mixture.add(0, 2)
  mixture.add(1, 1)
  mixture
}

test "a bond is seen from both ends, and either end releases it" {
  var mixture = walker_and_track()
  mixture.bind(foot, dock)
  expect mixture.site(foot).partner == dock and mixture.site(dock).partner == foot

  mixture.release(each(foot, dock))
  expect mixture == walker_and_track()
}

test "a molecule can bind to itself" {
  var mixture = walker_and_track()
  mixture.bind(foot, hand)
  expect mixture.site(hand).partner == foot
}

test "a change of state keeps the bond" {
  var mixture = walker_and_track()
  mixture.bind(foot, dock)
  mixture.set_state(dock, 1)
  expect mixture.site(dock) == Site { state: 1, partner: foot }
}
