// The molecules that paths of bonds join to one another.
import graph { Graph }
import ./mixture { Mixture }

// A member is a molecule's position in its assembly, so that a search can use short lists.
pub type Assembly {
  pub readonly molecules: Set<Size>,
  bonds: Graph,  // From each member to those that it's bound to.
}

spec fn has_partners(molecules: Set<Size>, mixture: Mixture, molecule: Size) -> Bool {
  mixture.molecules.get(molecule) is some(found) and every site in found.sites {
    if site.partner is some(end) { molecules.has(end.molecule) }
  }
}

// Finds the assembly that has this molecule, which becomes its first member.
pub fn Assembly.new(mixture: Mixture, first: Size) -> Assembly {
  claim result.molecules.keys().first() == first
  claim every molecule in result.molecules { has_partners(result.molecules, mixture, molecule) }

  var molecules = Set.of([first]), bonds = Graph()
  while bonds.node_count < molecules.size {
    invariant molecules.keys().first() == first and bonds.node_count <= molecules.size
    invariant every done in molecules.keys()[..bonds.node_count] {
      has_partners(molecules, mixture, done)
    }

    spec known = molecules.keys()
    sites = mixture.molecules[molecules.key_at(bonds.node_count)].sites
    for at, site in sites {
      invariant known.is_prefix_of(molecules.keys())
      invariant every done in sites[..at] {
        if done.partner is some(end) { molecules.has(end.molecule) }
      }

      partner = site.partner else continue
      molecules.add(partner.molecule)
      bonds.add(molecules.position(partner.molecule) else panic("it was just added"))
    }

    bonds.end_node()
  }

  Assembly { molecules, bonds }
}

// Visits each assembly that has any of these molecules, once.
pub fn each_around(mixture: Mixture, molecules: [Size], visit: fn(Assembly)) {
  var unvisited = Set.of(molecules)
  while not unvisited.is_empty() {
    found = Assembly(mixture, unvisited.key_at(0))
    for molecule in found.molecules { unvisited.swap_remove(molecule) }
    visit(found)
  }
}

pub fn Assembly.member(self, molecule: Size) -> Size {
  @molecules.position(molecule) else panic("the molecule is in this assembly")
}

// Returns these members, and then the others that a path of at most `max_bonds` joins to any of
// them. `is_seen` has room to mark each member, and is left as it's given, with no marks.
pub fn Assembly.near(self, from: [u32], max_bonds: Int, edit is_seen: [Bool]) -> List<u32> {
  var found = copy from, done = 0, bonds = 0
  for member in from { is_seen[member] = true }
  while done < found.size and bonds < max_bonds {
    frontier_end = found.size
    for at in done..frontier_end {
      for next in @bonds.successors(found[at]) {
        if not replace(edit is_seen[next], true) { found.push(next) }
      }
    }

    done = frontier_end
    bonds += 1
  }

  for member in found { is_seen[member] = false }
  found
}
