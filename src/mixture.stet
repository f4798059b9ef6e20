// The graph that rules rewrite: molecules, the states of their sites, and the bonds between them.

// One site of one molecule. In a pattern, `molecule` is a position in that pattern.
pub data Place { molecule: Size, site: Size }

Place is Ordered

// A site has room for one partner, so it can't hold two bonds.
pub data Site { state: Size = 0, partner: Place? = none }

pub data Molecule { kind: Size, sites: List<Site> }

pub type Mixture { pub readonly molecules: List<Molecule> = [] }
  // Every bond joins two different sites, and is recorded at both.
  claim every place: Place {
    if partner_in(@molecules, place) is some(other) {
      other != place and partner_in(@molecules, other) == place
    }
  }

spec fn site_in(molecules: [Molecule], place: Place) -> Site? {
  (try molecules.get(place.molecule)).sites.get(place.site)
}

spec fn partner_in(molecules: [Molecule], place: Place) -> Place? {
  (try site_in(molecules, place)).partner
}

// These three are none for a place or a molecule that the mixture doesn't have.
pub spec fn Mixture.state_at(self, place: Place) -> Size? { site_in(@molecules, place)?.state }
pub spec fn Mixture.partner_at(self, place: Place) -> Place? { partner_in(@molecules, place) }
pub spec fn Mixture.kind_at(self, molecule: Size) -> Size? { @molecules.get(molecule)?.kind }

pub spec fn Mixture.has_molecules_of(self, other: Mixture) -> Bool {
  @molecules.size == other.molecules.size
    and every i in 0..@molecules.size { @molecules[i].kind == other.molecules[i].kind }
}

pub spec fn Mixture.differs_only_at(self, other: Mixture, changed: [Place]) -> Bool {
  @has_molecules_of(other) and every place: Place {
    changed.has(place)
      or (@state_at(place) == other.state_at(place)
        and @partner_at(place) == other.partner_at(place))
  }
}

pub fn Mixture.new() -> Mixture { Mixture {} }

pub fn Mixture.site(self, place: Place) -> Site { @molecules[place.molecule].sites[place.site] }

// Adds a molecule whose sites are all free and in their first state.
pub fn Mixture.add(edit self, kind: Size, site_count: Size) {
  @molecules.push(Molecule { kind, sites: List.filled(site_count, Site {}) })
}

pub fn Mixture.bind(edit self, one: Place, other: Place) {
  require one != other
  require @site(one).partner is none and @site(other).partner is none
  claim @has_molecules_of(old self)
  claim every place: Place { @state_at(place) == (old self).state_at(place) }
  claim @partner_at(one) == other
  claim every place: Place {
    place == one or place == other or @partner_at(place) == (old self).partner_at(place)
  }

  @molecules[one.molecule].sites[one.site].partner = other
  @molecules[other.molecule].sites[other.site].partner = one
}

// Frees both ends of a site's bond, if it has one.
pub fn Mixture.release(edit self, one: Place) {
  claim @has_molecules_of(old self)
  claim every place: Place { @state_at(place) == (old self).state_at(place) }
  claim every place: Place {
    before = (old self).partner_at(place)
    @partner_at(place) == if place == one or before == one { none } else { before }
  }

  other = @site(one).partner else return
  @molecules[one.molecule].sites[one.site].partner = none
  @molecules[other.molecule].sites[other.site].partner = none
}

pub fn Mixture.set_state(edit self, one: Place, state: Size) {
  claim @has_molecules_of(old self)
  claim @state_at(one) == state
  claim every place: Place {
    place == one or @state_at(place) == (old self).state_at(place)
  }

  claim every place: Place { @partner_at(place) == (old self).partner_at(place) }

  @molecules[one.molecule].sites[one.site].state = state
}
