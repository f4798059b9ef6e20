// Why a pattern's pieces cover it without overlapping.
part of pieces

// Whether no bond leads out of these parts.
spec fn is_closed(members: [Size], whole: Pattern) -> Bool {
  every member in members {
    member < whole.parts.size and every test in whole.parts[member].tests {
      if test.link is some(:to(other)) { members.has(other.molecule) }
    }
  }
}

// Two parts are joined if there's no way to separate them without cutting a bond.
spec fn are_joined_to(root: Size, members: [Size], whole: Pattern) -> Bool {
  every group: List<Size> {
    if is_closed(group, whole) {
      every member in members { group.has(member) == group.has(root) }
    }
  }
}

// Whether the form has the first of these members.
spec fn is_begun(form: Pattern, members: [Size], whole: Pattern) -> Bool {
  form.parts.size <= members.size and every at, part in form.parts {
    members[at] < whole.parts.size and is_same_part(part, whole.parts[members[at]], members)
  }
}

proof fn no_bond_leaves(piece: Piece, whole: Pattern) {
  require piece.is_from(whole)
  claim is_closed(piece.members, whole)
}

// No bond leaves the piece with the first part, so it has them all, and none is left for another.
proof fn connected_pattern_is_one_piece(found: [Piece], whole: Pattern) {
  require is_split(found, whole), is_connected(whole), whole.parts.size > 0
  require every piece in found { piece.members.size > 0 }
  claim found.size == 1
}

// A way to separate the parts of the form would also separate its members in the whole pattern.
proof fn joined_piece_is_connected(piece: Piece, root: Size, whole: Pattern) {
  require piece.is_from(whole)
  claim if are_joined_to(root, piece.members, whole) { is_connected(piece.form) }

  prove every group: List<Size> {
    if are_joined_to(root, piece.members, whole) and is_closed(group, piece.form) {
      every part: Size {
        part >= piece.members.size or group.has(part) == group.has(0)
      }
    }
  } by {
    group_has_all_or_none(piece, root, whole, group)
  }
}

proof fn group_has_all_or_none(piece: Piece, root: Size, whole: Pattern, group: List<Size>) {
  require piece.is_from(whole), are_joined_to(root, piece.members, whole)
  require is_closed(group, piece.form)
  claim every part: Size {
    part >= piece.members.size or group.has(part) == group.has(0)
  }

  members = piece.members.filter(member => any part in group { piece.members.get(part) == member })
  prove every part: Size {
    part >= piece.members.size or members.has(piece.members[part]) == group.has(part)
  }

  prove is_closed(members, whole)
}

// Whether `molecules` has a match of this piece, at the positions of its members.
pub spec fn Piece.is_matched_in(self, mixture: Mixture, molecules: [Size]) -> Bool {
  any found: List<Size> {
    @form.is_match(mixture, found)
      and every at, member in @members { molecules.get(member) == found.get(at) }
  }
}

pub proof fn pieces_make_a_match(
  found: [Piece],
  whole: Pattern,
  mixture: Mixture,
  molecules: [Size],
) {
  require is_split(found, whole), molecules.size == whole.parts.size
  require every molecule in molecules { molecules.count(other => other == molecule) == 1 }
  require every piece in found { piece.is_matched_in(mixture, molecules) }
  claim whole.is_match(mixture, molecules)
}
