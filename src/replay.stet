// Follows the bonds as a story is replayed alone.
import ./mixture { Mixture, Place }
import ./paths { Bond, Span }
import ./steps { Step }

pub type Replay {
  start: read Mixture,
  partners: Map<Place, Place?> = Map(),  // For the sites whose bonds have changed.
}

pub fn Replay.new(start: Mixture) -> Replay { Replay { start } }

fn Replay.partner(self, place: Place) -> Place? {
  if @partners.get(place) is some(partner) { partner } else { @start.site(place).partner }
}

pub fn Replay.advance(edit self, step: Step) {
  for _, use in step.uses {
    if use.after is :bond(place, partner) and use.before != use.after { @partners[place] = partner }
  }
}

pub fn Replay.path(self, span: Span) -> List<Bond>? { span.path(@start, place => @partner(place)) }
