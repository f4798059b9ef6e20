// Splits a pattern into its connected pieces, and counts its symmetries.
//
// A site has a name and at most one bond, so choosing where one part of a piece goes decides where
// all of them go. Comparing two pieces therefore takes no search, only a choice of the first part.
part proofs/pieces

import ./mixture { Mixture, Place }
import ./pattern { Part, Pattern, Test, are_distinct, is_at }

pub data Piece {
  // Equal for any two pieces that differ only in how they were written. Its first part is the root,
  // and the others are in the order in which a breadth-first walk from the root meets them.
  form: Pattern,
  members: List<Size>,  // Where each part of the form is in the whole pattern.
  symmetry: Size = 1,   // How many of its parts could be the root of the same form.
}

// Whether a part of a form asks the same as this part of the whole pattern.
spec fn is_same_part(part: Part, original: Part, members: [Size]) -> Bool {
  part.kind == original.kind
    and part.tests.size == original.tests.size
    and every at, test in part.tests { is_same_test(test, original.tests[at], members) }
}

spec fn is_same_test(test: Test, original: Test, members: [Size]) -> Bool {
  test.site == original.site and test.state == original.state and match original.link {
    some(:to(end)) => test.link is some(:to(other)) and is_at(other, members, end)
    else => test.link == original.link
  }
}

spec fn Piece.is_from(self, whole: Pattern) -> Bool {
  @members.size == @form.parts.size and are_distinct(@members) and every at, member in @members {
    member < whole.parts.size and is_same_part(@form.parts[at], whole.parts[member], @members)
  }
}

spec fn are_apart(found: [Piece]) -> Bool {
  every one in 0..found.size {
    every other in 0..found.size {
      one == other or every member in found[one].members { not found[other].members.has(member) }
    }
  }
}

// Whether each part of the pattern is in just one piece, with its tests and all that it's bound to.
pub spec fn is_split(found: [Piece], whole: Pattern) -> Bool {
  are_apart(found) and (every piece in found { piece.is_from(whole) }) and every member: Size {
    member >= whole.parts.size or any piece in found { piece.members.has(member) }
  }
}

// Whether bonds join every part of the pattern to its first.
pub spec fn is_connected(whole: Pattern) -> Bool {
  every group: List<Size> {
    if is_closed(group, whole) {
      every member: Size {
        member >= whole.parts.size or group.has(member) == group.has(0)
      }
    }
  }
}

fn test_key(test: Test) -> List<Int> {
  (link, molecule, site) = match test.link {
    none => (0, 0, 0)
    some(:free) => (1, 0, 0)
    some(:bound) => (2, 0, 0)
    some(:to(other)) => (3, other.molecule, other.site)
  }

  [test.site, test.state else -1, link, molecule, site]
}

// Any order will do, as long as different forms have different keys.
fn sort_key(form: Pattern) -> List<(Size, List<Int>)> {
  form.parts.map(part => (part.kind, part.tests.flat_map(test_key)))
}

fn walk_from(whole: Pattern, root: Size) -> Piece {
  claim result.is_from(whole) and result.members.first() == root
  claim if whole.is_well_formed() { are_joined_to(root, result.members, whole) }

  var members = Set.of([root]), form = Pattern {}
  while form.parts.size < members.size {
    invariant members.keys().first() == root and form.parts.size <= members.size
    invariant is_begun(form, members.keys(), whole)
    invariant if whole.is_well_formed() { are_joined_to(root, members.keys(), whole) }

    var part = whole.parts[members.key_at(form.parts.size)]
    spec (original, known) = (part, members.keys())
    for at, edit test in part.tests {
      invariant known.is_prefix_of(members.keys())
      invariant part.kind == original.kind and part.tests.size == original.tests.size
      invariant every done in 0..at {
        is_same_test(part.tests[done], original.tests[done], members.keys())
      }

      invariant every later in at..part.tests.size { part.tests[later] == original.tests[later] }
      invariant if whole.is_well_formed() { are_joined_to(root, members.keys(), whole) }

      some(:to(other)) = test.link else continue
      members.add(other.molecule)
      molecule = members.position(other.molecule) else panic("it was just added")
      test.link = :to(Place { ..other, molecule })
    }

    form.parts.push(part)
  }

  Piece { form, members: members.into_list() }
}

// Tries each part of the piece as its root, and keeps the least form.
fn piece_around(whole: Pattern, member: Size) -> Piece {
  claim result.is_from(whole)
  claim if whole.is_well_formed() {
    result.members.has(member) and are_joined_to(member, result.members, whole)
  }

  first = walk_from(whole, member)
  var least = first
  for root in first.members[1..] {
    invariant least.is_from(whole)

    other = walk_from(whole, root)
    proof no_bond_leaves(other, whole)
    if other.form == least.form { least.symmetry += 1 }
    if sort_key(other.form) < sort_key(least.form) { least = other }
  }

  least
}

// Returns the pieces in the order of their forms.
pub fn split(whole: Pattern) -> List<Piece> {
  claim if whole.is_well_formed() { is_split(result, whole) }
  claim if whole.is_well_formed() and is_connected(whole) { result.size == 1 }
  claim if whole.is_well_formed() {
    every piece in result { is_connected(piece.form) }
  }

  var found = List<Piece>(), seen = Set<Size>()
  for member in 0..whole.parts.size {
    invariant every piece in found { piece.is_from(whole) }
    invariant if whole.is_well_formed() {
      every piece in found { piece.members.size > 0 and is_connected(piece.form) }
    }

    invariant every known: Size {
      seen.has(known) == any piece in found { piece.members.has(known) }
    }

    invariant if whole.is_well_formed() {
      are_apart(found) and every done: Size { done >= member or seen.has(done) }
    }

    if seen.has(member) { continue }
    piece = piece_around(whole, member)
    proof no_bond_leaves(piece, whole)
    proof joined_piece_is_connected(piece, member, whole)
    seen.extend(piece.members)
    found.push(piece)
  }

  found.sort_by(piece => sort_key(piece.form))
  prove if whole.is_well_formed() and is_connected(whole) { found.size == 1 } by {
    connected_pattern_is_one_piece(found, whole)
  }

  found
}

pub fn is_one_piece(whole: Pattern) -> Bool { walk_from(whole, 0).members.size == whole.parts.size }

// Returns the other parts from which a connected pattern looks the same as it does from its first.
pub fn twins_of_first(whole: Pattern) -> List<Size> {
  first = walk_from(whole, 0)
  first.members[1..].filter(part => walk_from(whole, part).form == first.form)
}

// Counts the ways to reorder a pattern's parts that leave it the same, or returns none if there
// are too many to count.
pub fn symmetry(whole: Pattern) -> i128? {
  var total: i128 = 1, copies = Map<Pattern, Int>()
  for piece in split(whole) {
    copies.increment(piece.form)
    total = try total.checked_mul(i128(piece.symmetry) * copies[piece.form])
  }

  total
}
