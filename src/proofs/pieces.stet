// Why a pattern's pieces cover it without overlapping.
part of pieces

// Whether no bond leads out of these parts.
spec fn is_closed(members: [Size], whole: Pattern) -> Bool {
  every member in members {
    member < whole.parts.size and every test in whole.parts[member].tests {
      if test.link is some(:to(other)) { members.has(other.molecule) }
    }
  }
}

// Two parts are joined if there's no way to separate them without cutting a bond.
spec fn are_joined_to(root: Size, members: [Size], whole: Pattern) -> Bool {
  every group: List<Size> {
    if is_closed(group, whole) {
      every member in members { group.has(member) == group.has(root) }
    }
  }
}

// Whether the form has the first of these members.
spec fn is_begun(form: Pattern, members: [Size], whole: Pattern) -> Bool {
  form.parts.size <= members.size and every at, part in form.parts {
    members[at] < whole.parts.size and is_same_part(part, whole.parts[members[at]], members)
  }
}

proof fn no_bond_leaves(piece: Piece, whole: Pattern) {
  require piece.is_from(whole)
  claim is_closed(piece.members, whole)
}

// Whether `molecules` has a match of this piece, at the positions of its members.
pub spec fn Piece.is_matched_in(self, mixture: Mixture, molecules: [Size]) -> Bool {
  any found: List<Size> {
    @form.is_match(mixture, found)
      and every at, member in @members { molecules.get(member) == found.get(at) }
  }
}

pub proof fn pieces_make_a_match(
  found: [Piece],
  whole: Pattern,
  mixture: Mixture,
  molecules: [Size],
) {
  require is_split(found, whole), molecules.size == whole.parts.size
  require every molecule in molecules { molecules.count(other => other == molecule) == 1 }
  require every piece in found { piece.is_matched_in(mixture, molecules) }
  claim whole.is_match(mixture, molecules)
}
