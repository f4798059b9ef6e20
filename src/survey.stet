// Sorts the pairs of a match of each of two pieces, within one assembly.
//
// There may be too many pairs to list. So this searches around each match of the rarer piece, which
// is called an anchor, and takes the matches of the other piece that it doesn't meet to be far off.
import graph { Graph }
import ./assembly { Assembly }
import ./locality { Sort }
import ./matching
import ./mixture { Mixture }
import ./pattern { Pattern }
import ./sums { Counts }

pub type Survey {
  assembly: read Assembly,
  max_bonds: Int,
  pub readonly roots: [List<Size>; 2],  // Where each piece matches.
  anchor_piece: Size,
  anchors: List<List<Size>>,
  holders: Graph,  // From each member to the matches of the other piece that have it.
  is_seen: List<Bool>,
}

fn matches_in(found: Assembly, form: Pattern, mixture: Mixture) -> List<List<Size>> {
  found.molecules.filter_map(root => {
    if mixture.molecules[root].kind != form.parts[0].kind { return none }
    matching.match_at(form, mixture, root)
  })
}

pub fn Survey.new(
  found: Assembly,
  forms: [Pattern; 2],
  max_bonds: Int,
  mixture: Mixture,
) -> Survey {
  matches = [matches_in(found, forms[0], mixture), matches_in(found, forms[1], mixture)]
  anchor_piece: Size = if matches[0].size <= matches[1].size { 0 } else { 1 }
  var held = List<(Int, Int)>()
  for other, molecules in matches[1 - anchor_piece] {
    for molecule in molecules { held.push((found.member(molecule), other)) }
  }

  Survey {
    assembly: found,
    max_bonds,
    roots: [matches[0].map(molecules => molecules[0]), matches[1].map(molecules => molecules[0])],
    anchor_piece,
    anchors: matches[anchor_piece],
    holders: Graph.from_edges(found.molecules.size, held) else panic("each edge is from a member"),
    is_seen: List.filled(found.molecules.size, false),
  }
}

fn Survey.other_count(self) -> Size { @roots[1 - @anchor_piece].size }

// Returns the matches of the other piece that are at most this far from an anchor. Those that share
// a molecule with it come first.
fn Survey.others_near(edit self, anchor: Size, max_bonds: Int) -> List<u32> {
  from = @anchors[anchor].map(molecule => u32(@assembly.member(molecule)))
  var others = List<u32>()
  for member in @assembly.near(from, max_bonds, edit @is_seen) {
    for other in @holders.successors(member) {
      if not replace(edit @is_seen[other], true) { others.push(other) }
    }
  }

  for other in others { @is_seen[other] = false }
  others
}

// Returns how many matches of the other piece clash with an anchor, and how many are local to it.
fn Survey.counts_around(edit self, anchor: Size) -> (Int, Int) {
  clashes = @others_near(anchor, max_bonds: 0).size
  near = if @max_bonds >= @assembly.molecules.size {
    @other_count()
  } else {
    @others_near(anchor, @max_bonds).size
  }

  (clashes, near - clashes)
}

pub fn Survey.counts(edit self) -> Counts {
  var counts = Counts { firsts: @roots[0].size }
  for anchor in 0..@anchors.size {
    (clashes, local) = @counts_around(anchor)
    counts.clashes += clashes
    counts.local += local
  }

  counts
}

// Numbers the assembly's pairs of one sort from 0, and returns the two roots of this one.
pub fn Survey.pair_at(edit self, sort: Sort, index: Int) -> [Size; 2] {
  var rest = index
  for anchor in 0..@anchors.size {
    (clashes, local) = @counts_around(anchor)
    count = if sort is :local { local } else { @other_count() - clashes - local }
    if rest >= count {
      rest -= count
      continue
    }

    near = @others_near(anchor, @max_bonds).map(other => Int(other))
    other = if sort is :local { near[clashes + rest] } else { nth_except(rest, near) }
    return if @anchor_piece == 0 {
      [@roots[0][anchor], @roots[1][other]]
    } else {
      [@roots[0][other], @roots[1][anchor]]
    }
  }

  panic("the assembly has that many pairs")
}

// Counts from 0, leaving out these numbers, which are all different.
pub fn nth_except(position: Int, skipped: [Int]) -> Int {
  var number = position
  for gap in skipped.sorted() {
    if gap <= number { number += 1 }
  }

  number
}
