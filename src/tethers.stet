// Counts the local matches of patterns with two pieces, and draws matches of either sort.
//
// A firing can only change a match's sort in an assembly that it touched, so just those are counted
// again. A draw goes straight to one assembly, and never has to try again, however rare its sort.
import random { Rng }
import ./assembly { Assembly }
import ./locality { Sort }
import ./mixture { Mixture, Place }
import ./pattern { Pattern }
import ./sums { Counts, Sums }
import ./survey { Survey, nth_except }

// The forms of two pieces, and how long a path between them may be.
pub data Tether { forms: [Pattern; 2], max_bonds: Int }

// A tether's id is its position here. Its sums have a leaf for each molecule, and an assembly's
// counts are at any one of its molecules.
pub type Tethers { sums: Map<Tether, Sums> = Map() }

pub spec fn Tethers.tether_at(self, id: Size) -> Tether? { @sums.keys().get(id) }

pub fn Tethers.new() -> Tethers { Tethers {} }

fn Tether.survey_of(self, found: Assembly, mixture: Mixture) -> Survey {
  Survey(found, @forms, @max_bonds, mixture)
}

fn Tether.recount(self, found: Assembly, mixture: Mixture, edit sums: Sums) {
  var pairs = @survey_of(found, mixture)
  sums.set(found.molecules.key_at(0), pairs.counts())
  for member in 1..found.molecules.size { sums.set(found.molecules.key_at(member), Counts {}) }
}

// Starts to track a tether, unless it's tracked already, and returns its id.
pub fn Tethers.track(edit self, tether: Tether, mixture: Mixture) -> Size {
  claim @tether_at(result) == tether
  claim every id: Size {
    if (old self).tether_at(id) is some(kept) { @tether_at(id) == kept }
  }

  if @sums.position(tether) is some(known) { return known }

  var sums = Sums(mixture.molecules.size)
  everything = List.filled_by(mixture.molecules.size, molecule => Size(molecule))
  assembly.each_around(mixture, everything, found => tether.recount(found, mixture, edit sums))
  @sums[tether] = sums
  @sums.size - 1
}

// Takes the mixture as it is after the change. If an assembly came apart, each part of it has one
// of the changed sites.
pub fn Tethers.update(edit self, mixture: Mixture, changed: [Place]) {
  claim every id: Size { @tether_at(id) == (old self).tether_at(id) }

  if @sums.is_empty() { return }

  assembly.each_around(mixture, changed.map(place => place.molecule), found => {
    for tether, edit sums in @sums { tether.recount(found, mixture, edit sums) }
  })
}

// This counts symmetric matches separately.
pub fn Tethers.local_count(self, id: Size) -> Int { @sums.value_at(id).total().local }

// Counts the matches of one sort whose first piece is in these assemblies.
fn weight(counts: Counts, sort: Sort, second_count: Size) -> Int {
  match sort {
    :local => counts.local
    :plain => counts.firsts * second_count - counts.local - counts.clashes
  }
}

// Numbers the matches of one sort from 0, and returns the two roots of this one.
fn Tethers.pair_at(
  self,
  id: Size,
  sort: Sort,
  index: Int,
  seconds: Set<Size>,
  mixture: Mixture,
) -> [Size; 2] {
  (molecule, rest) = @sums.value_at(id).find(index, counts => weight(counts, sort, seconds.size))
  found = Assembly(mixture, molecule)
  var pairs = @sums.key_at(id).survey_of(found, mixture)
  if sort is :local { return pairs.pair_at(sort, rest) }

  // The plain matches whose second piece is in another assembly come first.
  outside = seconds.size - pairs.roots[1].size
  across = pairs.roots[0].size * outside
  if rest >= across { return pairs.pair_at(sort, rest - across) }

  inside = pairs.roots[1].map(root => seconds.position(root) else panic("it has every root"))
  [pairs.roots[0][rest / outside], seconds.key_at(nth_except(rest % outside, inside))]
}

// Returns the two roots of a match of this sort, each as likely as any other. There has to be one.
// `seconds` has the roots of the second piece in the whole mixture.
pub fn Tethers.draw(
  self,
  id: Size,
  sort: Sort,
  seconds: Set<Size>,
  mixture: Mixture,
  edit rng: Rng,
) -> [Size; 2] {
  index = rng.below(weight(@sums.value_at(id).total(), sort, seconds.size))
  @pair_at(id, sort, index, seconds, mixture)
}
