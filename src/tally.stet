// Counts and draws the matches of whole patterns, which may have several pieces.
//
// There are too many such matches to list. So the census keeps the matches of each piece, which is
// enough to draw one. A pattern is counted in one of two ways.
// - Usually, a Formula works it out from the census. It's the count of one piece, times the count
//   of the rest, less the pairs that share a molecule. Those pairs are the matches of other
//   patterns, which have fewer pieces.
// - If there would be too many of those other patterns, a Disjoint keeps the count by itself.
import random { Rng }
import ./census { Census }
import ./disjoint { Disjoint }
import ./matching
import ./mixture { Mixture, Place }
import ./overlaps
import ./pattern { Pattern }
import ./pieces { Piece }

// `rest` and `overlaps` are the ids of earlier terms.
type Formula { form_id: Size, rest: Size? = none, overlaps: List<Size> = [] }

// It's none if there are too many to count.
fn Formula.count(self, census: Census, earlier: [i128]) -> i128? {
  var count = i128(census.count(@form_id))
  if @rest is some(rest) { count = try count.checked_mul(earlier[rest]) }
  spec pairs = count
  for at, overlap in @overlaps {
    invariant count == pairs - @overlaps[..at].sum(done => count_of(done, earlier))

    count -= earlier[overlap]
  }

  count
}

// How to count one pattern.
type Term = formula(Formula) | disjoint(position: Size)

pub type Tally {
  census: Census = Census(),
  terms: Map<List<Size>, Term> = Map(),  // The key is the pieces' form ids. The position is an id.
  disjoints: List<Disjoint> = [],
}
  claim every form_ids, term in @terms {
    if form_ids is [form_id] { term == :formula(Formula { form_id }) }
  }

// A pattern that a Tally tracks.
pub type Tracked {
  pub readonly whole: Pattern,
  pub readonly term_id: Size,
  pub readonly pieces: List<Piece>,
  form_ids: List<Size>,
}
  claim pieces.is_split(@pieces, @whole) and every piece in @pieces { piece.form.is_well_formed() }
  claim @pieces == pieces.split(@whole)
  claim if pieces.is_connected(@whole) { @pieces.size == 1 }

pub spec fn Tally.is_current(self, mixture: Mixture) -> Bool { @census.is_current(mixture) }

// What a term comes to, if a formula's first piece is counted afresh and not from the census's
// roots. A Disjoint's count is taken as it is.
spec fn Tally.fresh_count(self, term: Term, earlier: [i128], mixture: Mixture) -> Int? {
  formula = match term {
    :formula(known) => known
    :disjoint(position) => return Int(try (try @disjoints.get(position)).count())
  }

  form = try @census.form_at(formula.form_id)
  first = form.fresh_count(mixture)
  pairs = if formula.rest is some(rest) { first * count_of(rest, earlier) } else { first }
  pairs - formula.overlaps.sum(overlap => count_of(overlap, earlier))
}

spec fn count_of(term_id: Size, counts: [i128]) -> Int { counts.get(term_id) else 0 }

pub spec fn Tally.are_fresh(self, counts: [i128], mixture: Mixture) -> Bool {
  counts.size <= @terms.size and every term_id, count in counts {
    @fresh_count(@terms.value_at(term_id), counts[..term_id], mixture) is some(fresh)
      and count == fresh
  }
}

spec fn Tally.has_forms(self, form_ids: [Size], found: [Piece]) -> Bool {
  form_ids.size == found.size
    and every at, piece in found { @census.form_at(form_ids[at]) == piece.form }
}

// Whether the census has each of the pattern's pieces under that piece's id, and the pattern's term
// is just the count of its piece, if it only has one.
pub spec fn Tally.tracks(self, tracked: Tracked) -> Bool {
  if not @has_forms(tracked.form_ids, tracked.pieces) { return false }

  [piece] = tracked.pieces else return true
  some([form_id]) = @terms.keys().get(tracked.term_id) else return false
  @census.form_at(form_id) == piece.form
}

pub fn Tally.new() -> Tally { Tally {} }

fn side_by_side(found: [Piece]) -> Pattern {
  var whole = Pattern {}
  for piece in found {
    first = whole.parts.size
    whole.parts.extend(piece.form.parts)
    for edit part in whole.parts[first..] {
      for edit test in part.tests {
        if edit test.link is some(:to(other)) { other.molecule += first }
      }
    }
  }

  whole
}

// Whether it still has all that it had before, and is as up to date.
pub spec fn Tally.extends(self, before: Tally, mixture: Mixture) -> Bool {
  (every other: Tracked {
    if before.tracks(other) { @tracks(other) }
  })
    and (if before.is_current(mixture) { @is_current(mixture) })
    and every form_id: Size {
      if before.census.form_at(form_id) is some(kept) { @census.form_at(form_id) == kept }
    }
}

pub fn Tally.track(edit self, whole: Pattern, mixture: Mixture) -> Tracked {
  require whole.is_well_formed()
  claim result.whole == whole and @tracks(result)
  claim @extends(old self, mixture)

  found = pieces.split(whole)
  form_ids = @track_pieces(found, mixture)
  if not @terms.has(form_ids) {
    term = @new_term(found, form_ids, mixture)
    @terms[form_ids] = term
  }

  term_id = @terms.position(form_ids) else panic("it has a term by now")
  Tracked { whole, term_id, pieces: found, form_ids }
}

// Adds the pieces to the census, and returns their form ids.
fn Tally.track_pieces(edit self, found: [Piece], mixture: Mixture) -> List<Size> {
  claim @has_forms(result, found) and @extends(old self, mixture)

  var form_ids = List<Size>()
  for at, piece in found {
    // Each id so far is that of its own piece, which is what `has_forms` asks for.
    invariant every done in 0..at { @census.form_at(form_ids[done]) == found[done].form }
    invariant form_ids.size == at and @extends(old self, mixture)

    form_ids.push(@census.track(piece.form, mixture))
  }

  form_ids
}

// Chooses how to count these pieces together.
fn Tally.new_term(edit self, found: [Piece], form_ids: [Size], mixture: Mixture) -> Term {
  claim @extends(old self, mixture)
  claim if found.size == 1 and form_ids is [form_id] { result == :formula(Formula { form_id }) }

  if disjoint.suits(found) {
    @disjoints.push(Disjoint(found.map(piece => piece.form), mixture))
    :disjoint(@disjoints.size - 1)
  } else {
    :formula(@new_formula(found, form_ids[0], mixture))
  }
}

// This tracks the other patterns that the formula needs. The id is that of the first piece.
fn Tally.new_formula(edit self, found: [Piece], form_id: Size, mixture: Mixture) -> Formula {
  claim @extends(old self, mixture)
  claim if found.size == 1 { result == Formula { form_id } }

  var formula = Formula { form_id }
  if found.size == 1 { return formula }

  rest = side_by_side(found[1..])
  formula.rest = @track(rest, mixture).term_id
  for overlap in overlaps.between(rest, found[0].form) {
    formula.overlaps.push(@track(overlap, mixture).term_id)
  }

  formula
}

pub fn Tally.update(edit self, mixture: Mixture, changed: [Place]) {
  claim every other: Tracked {
    if (old self).tracks(other) { @tracks(other) }
  }

  claim every before: Mixture {
    if (old self).is_current(before) and mixture.differs_only_at(before, changed) {
      @is_current(mixture)
    }
  }

  @census.update(mixture, changed)
  for edit kept in @disjoints { kept.update(mixture, changed) }
}

// Returns the number of matches for each term id, counting symmetric ones separately. It's none if
// there are too many to count.
pub inline fn Tally.counts(self) -> List<i128>? {
  claim every mixture: Mixture {
    if @is_current(mixture) and result is some(found) { @are_fresh(found, mixture) }
  }

  var counts = List<i128>()
  for term_id in 0..@terms.size {
    invariant counts.size == term_id

    count = match @terms.value_at(term_id) {
      :formula(formula) => formula.count(@census, counts)
      :disjoint(position) => @disjoints[position].count()
    }

    counts.push(try count)
  }

  counts
}

// Where one of a pattern's pieces matches.
pub fn Tally.roots(self, tracked: Tracked, piece: Size) -> read Set<Size> {
  @census.roots[tracked.form_ids[piece]]
}

// Writes in the match of each piece at its root, and returns whether no two share a molecule.
fn Tracked.fill(self, edit molecules: [Size], mixture: Mixture, root_of: fn(Size) -> Size) -> Bool {
  proved require molecules.size == @whole.parts.size
  claim if result { @whole.is_match(mixture, molecules) }

  for at, piece in @pieces {
    invariant every done in 0..at { @pieces[done].is_matched_in(mixture, molecules) }

    found =
      matching.match_at(piece.form, mixture, root_of(at)) else panic("the roots are up to date")
    spec before = molecules
    for part, molecule in found {
      invariant every done in 0..part { molecules.get(piece.members[done]) == found[done] }
      invariant every other: Size {
        piece.members.has(other) or molecules.get(other) == before.get(other)
      }

      molecules[piece.members[part]] = molecule
    }
  }

  if not molecules.all(molecule => molecules.count(other => other == molecule) == 1) {
    return false
  }

  proof pieces.pieces_make_a_match(@pieces, @whole, mixture, molecules)
  true
}

// Returns the match that has its pieces at these roots. There has to be one.
pub fn Tracked.match_at(self, roots: [Size], mixture: Mixture) -> List<Size> {
  claim @whole.is_match(mixture, result)

  var molecules = List.filled(@whole.parts.size, Size(0))
  if not @fill(edit molecules, mixture, piece => roots[piece]) { panic("the pieces don't clash") }
  molecules
}

// Lists the matches of a pattern that's one piece, counting symmetric ones separately.
pub fn Tally.matches(self, tracked: Tracked, mixture: Mixture) -> List<List<Size>> {
  require tracked.pieces.size == 1

  @roots(tracked, piece: 0).map(root => tracked.match_at([root], mixture))
}

// Returns one match, each as likely as any other. The pattern's count has to be above 0, since this
// draws a match for each piece until no two of them share a molecule.
pub fn Tally.draw(self, tracked: Tracked, mixture: Mixture, edit rng: Rng) -> List<Size> {
  claim tracked.whole.is_match(mixture, result)

  var molecules = List.filled(tracked.whole.parts.size, Size(0))
  loop {
    is_match = tracked.fill(edit molecules, mixture, piece => {
      roots = @roots(tracked, piece)
      roots.key_at(rng.below(roots.size))
    })

    if is_match { return molecules }
  }
}
