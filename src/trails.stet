// Tells whether one more bond would join two pieces, as more and more bonds are allowed.
//
// The bonds may be from different times, so a site may have several. But it holds one at a time, so
// a trail can't leave a molecule where it came in. A search from each piece is kept from one
// question to the next, and only goes as far as it has to.
import ./mixture { Mixture, Place }
import ./paths { Bond, Span }

type Search {
  lengths: Map<Place, Int> = Map(),  // Of the shortest trail so far that could leave by each site.
  pending: Deque<Place> = Deque(),   // The sites whose bonds it has yet to follow.
}

fn Search.reach(edit self, exit: Place, length: Int) {
  if @lengths.get(exit) is some(known) and known <= length { return }

  @lengths[exit] = length
  @pending.push_back(exit)
}

pub type Trails {
  mixture: read Mixture,  // This only says which sites there are.
  max_bonds: Int,
  searches: [Search; 2],
}

pub fn Trails.new(span: Span, mixture: Mixture) -> Trails {
  var searches = [Search {}, Search {}]
  for piece, molecules in [span.from, span.to] {
    for molecule in molecules {
      for site in 0..mixture.molecules[molecule].sites.size {
        searches[piece].reach(Place { molecule, site }, length: 0)
      }
    }
  }

  Trails { mixture, max_bonds: span.max_bonds, searches }
}

// Extends the trail from one piece that could leave by this site, if there is one.
fn Trails.follow(edit self, piece: Size, exit: Place, entry: Place) {
  var length = @searches[piece].lengths.get(exit) else return

  // If no path could be too long, every length stays 0, so that no site is searched twice.
  if @max_bonds < @mixture.molecules.size { length += 1 }
  if length >= @max_bonds { return }

  for site in 0..@mixture.molecules[entry.molecule].sites.size {
    if site != entry.site { @searches[piece].reach(Place { ..entry, site }, length) }
  }
}

fn Trails.meet_across(self, one: Place, other: Place) -> Bool {
  @searches[0].lengths.get(one) is some(before)
    and @searches[1].lengths.get(other) is some(after)
    and before + after < @max_bonds
}

// `partners_of` gives the other end of each bond that's allowed at a site.
pub fn Trails.would_join(edit self, bond: Bond, partners_of: fn(Place) -> List<Place>) -> Bool {
  while not @meet_across(bond.one, bond.other) and not @meet_across(bond.other, bond.one) {
    if @searches.all(search => search.pending.is_empty()) { return false }

    for piece in 0..2 {
      exit = @searches[piece].pending.pop_front() else continue
      for entry in partners_of(exit) { @follow(piece, exit, entry) }
    }
  }

  true
}

// Takes in a bond that `partners_of` has left out until now.
pub fn Trails.allow(edit self, bond: Bond) {
  for piece in 0..2 {
    @follow(piece, bond.one, bond.other)
    @follow(piece, bond.other, bond.one)
  }
}
