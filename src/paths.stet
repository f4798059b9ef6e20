// Finds a path of bonds between the two pieces of a match, as they were in a run or in a replay.
import ./locality { Sort }
import ./mixture { Mixture, Place }
import ./rule { Rule }

// The lesser end comes first, so that a bond is the same from either.
pub type Bond { pub readonly one: Place, pub readonly other: Place }

pub fn Bond.new(one: Place, other: Place) -> Bond {
  if one < other { Bond { one, other } } else { Bond { one: other, other: one } }
}

pub fn Bond.ends(self) -> [Place; 2] { [@one, @other] }

// The end that's on this molecule comes first.
pub fn Bond.ends_from(self, molecule: Size) -> (Place, Place) {
  if @one.molecule == molecule { (@one, @other) } else { (@other, @one) }
}

// The molecules of a match's two pieces, and how many bonds a path between them may have.
pub data Span { from: List<Size>, to: List<Size>, max_bonds: Int }

// Returns none unless the rule takes just this sort of match.
pub fn span_of(fired: Rule, molecules: [Size], sort: Sort) -> Span? {
  paired = try fired.pairing
  if paired.locality.sort != sort { return none }

  [from, to] = paired.pieces
  Span {
    from: from.members.map(part => molecules[part]),
    to: to.members.map(part => molecules[part]),
    max_bonds: paired.locality.max_bonds,
  }
}

// How a search reached a molecule: by this many bonds, of which this was the last.
pub data Arrival { bonds: Int, last: Bond? }

// A breadth-first search, which stops early if it reaches one of `goals`. The mixture only says
// which sites there are, and `partner_of` gives their bonds.
pub fn search(
  from: [Size],
  goals: [Size],
  max_bonds: Int,
  mixture: Mixture,
  partner_of: fn(Place) -> Place?,
) -> Map<Size, Arrival> {
  var reached = Map.of(from, molecule => (molecule, Arrival { bonds: 0, last: none })), at = 0
  while at < reached.size and reached.value_at(at).bonds < max_bonds {
    (molecule, bonds) = (reached.key_at(at), reached.value_at(at).bonds + 1)
    for site in 0..mixture.molecules[molecule].sites.size {
      place = Place { molecule, site }
      partner = partner_of(place) else continue
      _ = reached.get_or_insert(partner.molecule, Arrival { bonds, last: Bond(place, partner) })
      if goals.has(partner.molecule) { return reached }
    }

    at += 1
  }

  reached
}

// Returns the bonds of a shortest path, unless none is short enough.
pub fn Span.path(self, mixture: Mixture, partner_of: fn(Place) -> Place?) -> List<Bond>? {
  reached = search(@from, @to, @max_bonds, mixture, partner_of)
  var molecule = try @to.first_where(goal => reached.has(goal)), path = List<Bond>()
  while reached[molecule].last is some(bond) {
    path.push(bond)
    molecule = bond.ends_from(molecule).1.molecule
  }

  path
}
