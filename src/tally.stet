// Counts and draws the matches of whole patterns, which may have several pieces.
//
// There are too many such matches to list. But a pattern's count is the count of one piece, times
// the count of the rest, less the pairs that share a molecule. Those pairs are the matches of other
// patterns, which have fewer pieces. So every count follows exactly from the census.
import random { Rng }
import ./census { Census }
import ./matching
import ./mixture { Mixture, Place }
import ./overlaps
import ./pattern { Pattern }
import ./pieces { Piece }

// How to count one pattern. `rest` and `overlaps` are the ids of earlier terms.
type Term { form_id: Size, rest: Size? = none, overlaps: List<Size> = [] }

pub type Tally {
  census: Census = Census(),
  terms: Map<List<Size>, Term> = Map(),  // The key is the pieces' form ids. The position is an id.
}

// A pattern that a Tally tracks.
pub type Tracked {
  pub readonly whole: Pattern,
  pub readonly term_id: Size,
  pieces: List<Piece>,
  form_ids: List<Size>,
}
  claim pieces.is_split(@pieces, @whole) and every piece in @pieces { piece.form.is_well_formed() }

pub fn Tally.new() -> Tally { Tally {} }

fn side_by_side(found: [Piece]) -> Pattern {
  var whole = Pattern {}
  for piece in found {
    first = whole.parts.size
    whole.parts.extend(piece.form.parts)
    for edit part in whole.parts[first..] {
      for edit test in part.tests {
        if edit test.link is some(:to(other)) { other.molecule += first }
      }
    }
  }

  whole
}

pub fn Tally.track(edit self, whole: Pattern, mixture: Mixture) -> Tracked {
  require whole.is_well_formed()
  claim result.whole == whole

  found = pieces.split(whole)
  var form_ids = List<Size>()
  for piece in found { form_ids.push(@census.track(piece.form, mixture)) }

  if @terms.position(form_ids) is some(term_id) {
    return Tracked { whole, term_id, pieces: found, form_ids }
  }

  var term = Term { form_id: form_ids[0] }
  if found.size > 1 {
    rest = side_by_side(found[1..])
    term.rest = @track(rest, mixture).term_id
    for overlap in overlaps.between(rest, found[0].form) {
      term.overlaps.push(@track(overlap, mixture).term_id)
    }
  }

  @terms[form_ids] = term
  Tracked { whole, term_id: @terms.size - 1, pieces: found, form_ids }
}

pub fn Tally.update(edit self, mixture: Mixture, changed: [Place]) {
  @census.update(mixture, changed)
}

// Returns the number of matches for each term id, counting symmetric ones separately. It's none if
// there are too many to count.
pub fn Tally.counts(self) -> List<i128>? {
  var counts = List<i128>()
  for _, term in @terms {
    var count = i128(@census.roots[term.form_id].size)
    if term.rest is some(rest) { count = try count.checked_mul(counts[rest]) }
    for overlap in term.overlaps { count -= counts[overlap] }
    counts.push(count)
  }

  counts
}

// Returns one match, each as likely as any other. The pattern's count has to be above 0, since this
// draws a match for each piece until no two of them share a molecule.
pub fn Tally.draw(self, tracked: Tracked, mixture: Mixture, edit rng: Rng) -> List<Size> {
  claim tracked.whole.is_match(mixture, result)

  var molecules = List.filled(tracked.whole.parts.size, Size(0))
  loop {
    for at, piece in tracked.pieces {
      invariant every done in 0..at { tracked.pieces[done].is_matched_in(mixture, molecules) }

      roots = @census.roots[tracked.form_ids[at]]
      root = roots.key_at(rng.below(roots.size))
      found = matching.match_at(piece.form, mixture, root) else panic("the census is up to date")
      spec before = molecules
      for part, molecule in found {
        invariant every done in 0..part { molecules.get(piece.members[done]) == found[done] }
        invariant every other: Size {
          piece.members.has(other) or molecules.get(other) == before.get(other)
        }

        molecules[piece.members[part]] = molecule
      }
    }

    if molecules.all(molecule => molecules.count(other => other == molecule) == 1) {
      proof pieces.pieces_make_a_match(tracked.pieces, tracked.whole, mixture, molecules)
      return molecules
    }
  }
}
