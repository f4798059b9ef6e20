// Why looking only around the changed sites finds every match that was made or lost.
part of census

// Whether this part of a form is listed under a kind and a site.
spec fn is_listed(readers: Readers, key: (Size, Size), form_id: Int, part: Int) -> Bool {
  readers.get(key) is some(listed)
    and any reader in listed { reader.form_id == form_id and reader.part == part }
}

// Whether a form's first parts are listed under each site that they test.
spec fn is_indexed(readers: Readers, form_id: Int, parts: [Part]) -> Bool {
  every at, part in parts {
    every test in part.tests { is_listed(readers, (part.kind, test.site), form_id, at) }
  }
}

spec fn lists_all_of(readers: Readers, earlier: Readers) -> Bool {
  every key: (Size, Size) {
    every reader: Reader {
      if is_listed(earlier, key, reader.form_id, reader.part) {
        is_listed(readers, key, reader.form_id, reader.part)
      }
    }
  }
}

// Whether this part tests the site, and the mixture's bonds lead from there to this root.
spec fn is_traceable(form: Pattern, now: Mixture, place: Place, part: Int, root: Int) -> Bool {
  any molecules: List<Size> {
    matching.leads_to_root(form, now, molecules, part)
      and molecules[part] == place.molecule
      and molecules[0] == root
      and any test in form.parts[part].tests { test.site == place.site }
  }
}

spec fn is_visited(form: Pattern, now: Mixture, changed: [Place], root: Int) -> Bool {
  any place in changed {
    any part in 0..form.parts.size { is_traceable(form, now, place, part, root) }
  }
}

// Whether the root that one reader of a site leads to is right.
spec fn Census.is_right_through(self, now: Mixture, place: Place, form_id: Int, part: Int) -> Bool {
  every root: Size {
    if 0 <= form_id < @forms.size and is_traceable(@forms.key_at(form_id), now, place, part, root) {
      @is_right_at(now, form_id, root)
    }
  }
}

spec fn Census.is_right_around(self, now: Mixture, places: [Place]) -> Bool {
  every place in places {
    every form_id in 0..@forms.size {
      every part: Size { @is_right_through(now, place, form_id, part) }
    }
  }
}

spec fn Census.only_corrects(self, earlier: Census, now: Mixture) -> Bool {
  identical(@forms, earlier.forms) and every form_id in 0..@forms.size {
    every root: Size {
      @is_right_at(now, form_id, root)
        or @roots[form_id].has(root) == earlier.roots[form_id].has(root)
    }
  }
}

spec fn is_touched(form: Pattern, molecules: [Size], part: Int, changed: [Place]) -> Bool {
  0 <= part < min(molecules.size, form.parts.size) and any test in form.parts[part].tests {
    changed.has(Place { molecule: molecules[part], site: test.site })
  }
}

// Each bond on the way to the root has an end in an earlier part, which no change touched.
proof fn first_touched_part_leads_to_root(
  form: Pattern,
  before: Mixture,
  now: Mixture,
  changed: [Place],
  molecules: List<Size>,
  part: Int,
) {
  require form.is_well_formed(), now.differs_only_at(before, changed)
  require form.is_match(before, molecules) or form.is_match(now, molecules)
  require 0 <= part < molecules.size
  require every earlier in 0..part { not is_touched(form, molecules, earlier, changed) }
  claim matching.leads_to_root(form, now, molecules, part)
}

proof fn changed_match_is_visited(
  form: Pattern,
  before: Mixture,
  now: Mixture,
  changed: [Place],
  molecules: List<Size>,
) {
  require form.is_well_formed(), now.differs_only_at(before, changed)
  require form.is_match(before, molecules) != form.is_match(now, molecules)
  claim is_visited(form, now, changed, molecules[0])

  parts = range_list(0, molecules.size)
  if parts.find_where(part => is_touched(form, molecules, part, changed)) is some(first) {
    first_touched_part_leads_to_root(form, before, now, changed, molecules, first)
  }
}

proof fn changed_roots_are_visited(form: Pattern, before: Mixture, now: Mixture, changed: [Place]) {
  require form.is_well_formed(), now.differs_only_at(before, changed)
  claim every root: Size {
    form.has_match_at(before, root) == form.has_match_at(now, root)
      or is_visited(form, now, changed, root)
  }

  prove every molecules: List<Size> {
    if form.is_match(before, molecules) != form.is_match(now, molecules) {
      is_visited(form, now, changed, molecules[0])
    }
  } by {
    changed_match_is_visited(form, before, now, changed, molecules)
  }
}

proof fn looking_around_is_enough(
  earlier: Census,
  updated: Census,
  now: Mixture,
  changed: [Place],
) {
  require updated.only_corrects(earlier, now), updated.is_right_around(now, changed)
  claim every before: Mixture {
    if earlier.is_current(before) and now.differs_only_at(before, changed) {
      updated.is_current(now)
    }
  } by {
    prove every form_id in 0..updated.forms.size {
      every root: Size { updated.is_right_at(now, form_id, root) }
    } by {
      changed_roots_are_visited(updated.forms.key_at(form_id), before, now, changed)
    }
  }
}

proof fn roots_are_counted(roots: Set<Size>, form: Pattern, now: Mixture) {
  require every root: Size { roots.has(root) == form.has_match_at(now, root) }
  claim roots.size == form.fresh_count(now)

  fresh = range_list(0, now.molecules.size).filter(root => form.has_match_at(now, root))
  kept = roots.keys().map(root => Int(root))
  prove every later in 0..kept.size {
    every earlier in 0..later { kept[earlier] != kept[later] }
  }

  prove every root in kept {
    0 <= root < now.molecules.size and form.has_match_at(now, root)
  }

  prove every root in kept { fresh.has(root) } by {
    prove range_list(0, now.molecules.size)[root] == root
  }

  prove every root in fresh { kept.has(root) }
  pigeonhole(kept, root => root, fresh)
  pigeonhole(fresh, root => root, kept)
}
