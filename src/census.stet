// Keeps the matches of connected pieces up to date, by looking only around the sites that change.
import ./matching
import ./mixture { Mixture, Place }
import ./pattern { Pattern }

// A part of a tracked form.
type Reader { form_id: Size, part: Size }

pub type Census {
  forms: Set<Pattern> = Set(),               // A form's id is its position here.
  pub readonly roots: List<Set<Size>> = [],  // For each form, where it matches.
  // For a kind and a site, the parts that test it.
  readers: Map<(Size, Size), List<Reader>> = Map(),
}

pub fn Census.new() -> Census { Census {} }

pub fn Census.form(self, form_id: Size) -> read Pattern { @forms.key_at(form_id) }

// Starts to track a form, unless it's tracked already, and returns its id.
pub fn Census.track(edit self, form: Pattern, mixture: Mixture) -> Size {
  if @forms.position(form) is some(known) { return known }

  form_id = @forms.size
  @forms.add(form)
  for part, described in form.parts {
    for test in described.tests {
      @readers.get_or_insert((described.kind, test.site), []).push(Reader { form_id, part })
    }
  }

  var roots = Set<Size>()
  for root in 0..mixture.molecules.size {
    if matching.match_at(form, mixture, root) is not none { roots.add(root) }
  }

  @roots.push(roots)
  form_id
}

// Takes the mixture as it is after the change. That's enough to find a match that was lost, too:
// of its changed sites, the one nearest the root still has all the bonds that lead there.
pub fn Census.update(edit self, mixture: Mixture, changed: [Place]) {
  for place in changed {
    readers = @readers.get((mixture.molecules[place.molecule].kind, place.site)) else continue
    for reader in readers {
      form = @forms.key_at(reader.form_id)
      root = matching.possible_root(form, mixture, reader.part, place.molecule) else continue
      if matching.match_at(form, mixture, root) is none {
        @roots[reader.form_id].swap_remove(root)
      } else {
        @roots[reader.form_id].add(root)
      }
    }
  }
}
