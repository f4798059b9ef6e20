// Splits a pattern into its connected pieces, and counts its symmetries.
//
// A site has a name and at most one bond, so choosing where one part of a piece goes decides where
// all of them go. Comparing two pieces therefore takes no search, only a choice of the first part.
import ./mixture { Place }
import ./pattern { Pattern, Test }

pub data Piece {
  // Equal for any two pieces that differ only in how they were written. Its first part is the root,
  // and the others are in the order in which a breadth-first walk from the root meets them.
  form: Pattern,
  members: List<Size>,  // Where each part of the form is in the whole pattern.
  symmetry: Size = 1,   // How many of its parts could be the root of the same form.
}

fn test_key(test: Test) -> List<Int> {
  (link, molecule, site) = match test.link {
    none => (0, 0, 0)
    some(:free) => (1, 0, 0)
    some(:bound) => (2, 0, 0)
    some(:to(other)) => (3, other.molecule, other.site)
  }

  [test.site, test.state else -1, link, molecule, site]
}

// Any order will do, as long as different forms have different keys.
fn sort_key(form: Pattern) -> List<(Size, List<Int>)> {
  form.parts.map(part => (part.kind, part.tests.flat_map(test_key)))
}

fn walk_from(whole: Pattern, root: Size) -> Piece {
  var members = Set.of([root]), form = Pattern {}
  while form.parts.size < members.size {
    var part = whole.parts[members.key_at(form.parts.size)]
    for edit test in part.tests {
      some(:to(other)) = test.link else continue
      members.add(other.molecule)
      molecule = members.position(other.molecule) else panic("it was just added")
      test.link = :to(Place { ..other, molecule })
    }

    form.parts.push(part)
  }

  Piece { form, members: members.into_list() }
}

// Tries each part of the piece as its root, and keeps the least form.
fn piece_around(whole: Pattern, member: Size) -> Piece {
  first = walk_from(whole, member)
  var least = first
  for root in first.members[1..] {
    other = walk_from(whole, root)
    if other.form == least.form { least.symmetry += 1 }
    if sort_key(other.form) < sort_key(least.form) { least = other }
  }

  least
}

// Returns the pieces in the order of their forms.
pub fn split(whole: Pattern) -> List<Piece> {
  var found = List<Piece>(), seen = Set<Size>()
  for member in 0..whole.parts.size {
    if seen.has(member) { continue }
    piece = piece_around(whole, member)
    seen.extend(piece.members)
    found.push(piece)
  }

  found.sort_by(piece => sort_key(piece.form))
  found
}

// Counts the ways to reorder a pattern's parts that leave it the same, or returns none if there
// are too many to count.
pub fn symmetry(whole: Pattern) -> i128? {
  var total: i128 = 1, copies = Map<Pattern, Int>()
  for piece in split(whole) {
    copies.increment(piece.form)
    total = try total.checked_mul(i128(piece.symmetry) * copies[piece.form])
  }

  total
}
