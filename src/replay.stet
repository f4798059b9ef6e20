// Follows the bonds as a story is replayed alone, and remembers when each was released.
import ./mixture { Mixture, Place }
import ./paths { Bond, Span }
import ./steps { Step }

// A bond, and the last event so far to release it. It may have been made again since.
pub data Release { bond: Bond, event: Size }

pub type Replay {
  pub readonly start: read Mixture,
  partners: Map<Place, Place?> = Map(),      // For the sites whose bonds have changed.
  lost: Map<Size, Map<Bond, Size>> = Map(),  // Each molecule's old bonds, and their last releases.
}

pub fn Replay.new(start: Mixture) -> Replay { Replay { start } }

pub fn Replay.advance(edit self, step: Step) {
  for _, use in step.uses {
    if use.after is :bond(place, partner) and use.before != use.after { @partners[place] = partner }
  }

  for bond in step.broken_bonds() {
    for end in bond.ends() {
      @lost.get_or_insert(end.molecule, Map())[bond] = step.event_id
    }
  }
}

pub fn Replay.partner(self, place: Place) -> Place? {
  if @partners.get(place) is some(partner) { partner } else { @start.site(place).partner }
}

pub fn Replay.path(self, span: Span) -> List<Bond>? { span.path(@start, place => @partner(place)) }

pub fn Replay.release_of(self, bond: Bond) -> Release? {
  Release { bond, event: try (try @lost.get(bond.one.molecule)).get(bond) }
}

pub fn Replay.release_count(self, molecule: Size) -> Size { @lost.get(molecule)?.size else 0 }

pub fn Replay.each_release(self, molecule: Size, visit: fn(Release)) {
  for bond, event in @lost.get(molecule) else return { visit(Release { bond, event }) }
}
