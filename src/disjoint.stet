// Counts the ways to choose a match for each of a few pieces, so that no two share a molecule.
//
// This keeps each piece's matches. When one comes or goes, so do the choices for the other pieces
// that avoid it. Those follow from the matches that it really shares a molecule with, so it doesn't
// matter in how many ways the pieces could overlap.
import ./matching
import ./mixture { Mixture, Place }
import ./overlaps
import ./pattern { Pattern }
import ./pieces { Piece }

// A Disjoint keeps a count for every subset of its pieces, even if most of them never overlap.
const max_pieces = 6

// Whether to count these pieces here, and not by taking off each way that they could overlap.
pub fn suits(found: [Piece]) -> Bool {
  found.size <= max_pieces and any later in 1..found.size {
    found[..later].any(earlier => overlaps.are_many(found[later].form, earlier.form))
  }
}

// The pieces that have one form, and its matches.
type Group {
  form: Pattern,
  copies: Size,
  unit: Size,                              // What one of these pieces adds to a subset's number.
  matches: Map<Size, List<Size>> = Map(),  // By their roots.
  holders: Map<Size, List<Size>> = Map(),  // The roots of the matches that have each molecule.
}

// A subset of the pieces is a number, with a digit for how many it has from each group.
fn Group.copies_in(self, subset: Size) -> Size { subset / @unit % (@copies + 1) }

type Match { group_id: Size, root: Size }

pub type Disjoint {
  groups: List<Group>,  // A group's id is its position here.
  counts: List<i128>,   // For each subset.
  has_overflowed: Bool = false,
}

pub fn Disjoint.new(forms: [Pattern], mixture: Mixture) -> Disjoint {
  var groups = List<Group>(), subsets: Size = 1
  for form in Set.of(forms) {
    copies = forms.count(other => other == form)
    groups.push(Group { form, copies, unit: subsets })
    subsets *= copies + 1
  }

  var created = Disjoint { groups, counts: List.filled(subsets, i128(0)) }
  created.counts[0] = 1
  for group_id in 0..created.groups.size {
    for root in 0..mixture.molecules.size { created.refresh(Match { group_id, root }, mixture) }
  }

  created
}

// This counts symmetric choices separately. It's none once there have been too many to count.
pub fn Disjoint.count(self) -> i128? {
  if @has_overflowed { none } else { @counts.last() }
}

// Counts the choices for a subset that have none of these molecules, and none of these matches.
fn Disjoint.count_avoiding(self, subset: Size, molecules: [Size], matches: [Match]) -> i128 {
  var count = @counts[subset]
  if subset == 0 or count == 0 { return count }

  var avoided = Set.of(matches.filter(other => @groups[other.group_id].copies_in(subset) > 0))
  for group_id, group in @groups {
    if group.copies_in(subset) == 0 { continue }
    for molecule in molecules {
      for root in group.holders.get(molecule) else continue {
        avoided.add(Match { group_id, root })
      }
    }
  }

  // Each choice that has any of those is taken off once, for the first that it has.
  in_order = avoided.into_list()
  for at, first in in_order {
    group = @groups[first.group_id]
    count -= group.copies_in(subset)
      * @count_avoiding(subset - group.unit, group.matches[first.root], in_order[..at])
  }

  count
}

// Counts the choices for a subset that would have a match of this group, which isn't kept.
fn Disjoint.count_with(self, subset: Size, group_id: Size, molecules: [Size]) -> i128? {
  copies = @groups[group_id].copies_in(subset)
  if copies == 0 { return 0 }

  @count_avoiding(subset - @groups[group_id].unit, molecules, []).checked_mul(copies)
}

// Larger subsets go first, since they need the counts that smaller ones had without the match.
fn Disjoint.add(edit self, added: Match, take molecules: List<Size>) {
  for subset in reverse 0..@counts.size {
    gained = @count_with(subset, added.group_id, molecules)
    @counts[subset] = gained?.checked_add(@counts[subset]) else {
      @has_overflowed = true
      return
    }
  }

  edit group = @groups[added.group_id]
  for molecule in molecules { group.holders.get_or_insert(molecule, []).push(added.root) }
  group.matches[added.root] = molecules
}

fn Disjoint.remove(edit self, removed: Match) {
  edit group = @groups[removed.group_id]
  molecules = group.matches.swap_remove(removed.root) else return
  for molecule in molecules { group.holders[molecule].retain(root => root != removed.root) }
  for subset in 0..@counts.size {
    @counts[subset] -= @count_with(subset, removed.group_id, molecules)
      else panic("they were counted")
  }
}

// Brings what's kept at one root up to date.
fn Disjoint.refresh(edit self, kept: Match, mixture: Mixture) {
  found = matching.match_at(@groups[kept.group_id].form, mixture, kept.root)
  if @has_overflowed or found == @groups[kept.group_id].matches.get(kept.root) { return }

  @remove(kept)
  if found is some(molecules) { @add(kept, molecules) }
}

// Takes the mixture as it is after the change, and looks at the same roots as a census does.
pub fn Disjoint.update(edit self, mixture: Mixture, changed: [Place]) {
  var touched = List<Match>()
  for group_id, group in @groups {
    for at, part in group.form.parts {
      for place in changed {
        if part.test_of(place.site) is none { continue }
        root = matching.possible_root(group.form, mixture, at, place.molecule) else continue
        touched.push(Match { group_id, root })
      }
    }
  }

  for kept in touched { @refresh(kept, mixture) }
}
