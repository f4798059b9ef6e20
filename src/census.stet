// Keeps the matches of connected pieces up to date, by looking only around the sites that change.
part proofs/census

import ./matching
import ./mixture { Mixture, Place }
import ./pattern { Part, Pattern }

// A part of a tracked form.
type Reader { form_id: Size, part: Size }

// For a kind and a site, the parts that test it.
type Readers = Map<(Size, Size), List<Reader>>

pub type Census {
  forms: Set<Pattern> = Set(),               // A form's id is its position here.
  pub readonly roots: List<Set<Size>> = [],  // For each form, where it matches.
  readers: Readers = Map(),
}
  claim @roots.size == @forms.size
  claim every form_id, form in @forms.keys() {
    form.is_well_formed() and is_indexed(@readers, form_id, form.parts)
  }

spec fn Census.is_right_at(self, mixture: Mixture, form_id: Int, root: Size) -> Bool {
  roots = @roots.get(form_id) else return false
  form = @forms.keys().get(form_id) else return false
  roots.has(root) == form.has_match_at(mixture, root)
}

// Whether each form's roots are just the molecules at which it has a match.
pub spec fn Census.is_current(self, mixture: Mixture) -> Bool {
  every form_id in 0..@roots.size {
    every root: Size { @is_right_at(mixture, form_id, root) }
  }
}

pub spec fn Census.form_at(self, form_id: Size) -> Pattern? { @forms.keys().get(form_id) }

pub fn Census.new() -> Census { Census {} }

pub fn Census.form(self, form_id: Size) -> read Pattern { @forms.key_at(form_id) }

pub fn Census.count(self, form_id: Size) -> Size {
  claim every mixture: Mixture {
    if @is_current(mixture) {
      @form_at(form_id) is some(form) and result == form.fresh_count(mixture)
    }
  } by {
    roots_are_counted(@roots[form_id], @forms.key_at(form_id), mixture)
  }

  @roots[form_id].size
}

fn add_readers(edit readers: Readers, form_id: Size, form: Pattern) {
  claim lists_all_of(readers, old readers) and is_indexed(readers, form_id, form.parts)

  for part, described in form.parts {
    invariant lists_all_of(readers, old readers)
    invariant is_indexed(readers, form_id, form.parts[..part])

    for at, test in described.tests {
      invariant lists_all_of(readers, old readers)
      invariant is_indexed(readers, form_id, form.parts[..part])
      invariant every done in described.tests[..at] {
        is_listed(readers, (described.kind, done.site), form_id, part)
      }

      readers.get_or_insert((described.kind, test.site), []).push(Reader { form_id, part })
    }
  }
}

// Starts to track a form, unless it's tracked already, and returns its id.
pub fn Census.track(edit self, form: Pattern, mixture: Mixture) -> Size {
  require form.is_well_formed()
  claim if (old self).is_current(mixture) { @is_current(mixture) }
  claim @form_at(result) == form
  claim every other: Size {
    if (old self).form_at(other) is some(kept) { @form_at(other) == kept }
  }

  if @forms.position(form) is some(known) { return known }

  form_id = @forms.size
  @forms.add(form)
  add_readers(edit @readers, form_id, form)

  var roots = Set<Size>()
  for root in 0..mixture.molecules.size {
    invariant every other: Size {
      roots.has(other) == (other < root and form.has_match_at(mixture, other))
    }

    if matching.match_at(form, mixture, root) is not none { roots.add(root) }
  }

  @roots.push(roots)
  form_id
}

// Takes the mixture as it is after the change. That's enough to find a match that was lost, too:
// of its changed sites, the one nearest the root still has all the bonds that lead there.
pub fn Census.update(edit self, mixture: Mixture, changed: [Place]) {
  claim every form_id: Size { @form_at(form_id) == (old self).form_at(form_id) }
  claim every before: Mixture {
    if (old self).is_current(before) and mixture.differs_only_at(before, changed) {
      @is_current(mixture)
    }
  }

  for at, place in changed {
    invariant @roots.size == @forms.size
    invariant @only_corrects(old self, mixture) and @is_right_around(mixture, changed[..at])

    readers = @readers.get((mixture.molecules[place.molecule].kind, place.site)) else continue
    for position, reader in readers {
      invariant @only_corrects(old self, mixture) and @is_right_around(mixture, changed[..at])
      invariant every done in readers[..position] {
        @is_right_through(mixture, place, done.form_id, done.part)
      }

      form = @forms.key_at(reader.form_id)
      root = matching.possible_root(form, mixture, reader.part, place.molecule) else continue
      if matching.match_at(form, mixture, root) is none {
        @roots[reader.form_id].swap_remove(root)
      } else {
        @roots[reader.form_id].add(root)
      }
    }
  }

  proof looking_around_is_enough(old self, self, mixture, changed)
}
