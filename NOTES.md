# Notes

## Open questions
- **Should a rule be able to make or destroy a molecule?** The spec lists binding, release and
  changes of state, and destroying a molecule would alter sites that the rule doesn't name. So
  today it can't, and fuel is used up by changing its state.
- **Do symmetric matches count once or once each?** The spec only asks for consistency. Today they
  count once, in rules and in shapes alike. A rate taken from a tool that counts each of them has to
  be multiplied by the rule's symmetry.
- **How is an assembly selected, and which steps "formed" it?** Today the user names a shape, and
  gets the first assembly of that shape to form after a given time. Its story leaves out detours,
  so it's not the full history of those molecules.
- **Should a rule match where it would both keep and break one bond?** Today
  `A(x[_]), B(x[_]) -> A(x[.]), B(x[_])` matches an A and a B that hold each other, and frees both,
  though its right side shows B as bound. The other choice is to leave such pairs out of its count.
- **Should a story give the firing whose effect lasted?** Today it gives the earliest that will do,
  so a chain that forms at time 1,000 may list a bond from time 37, though that one soon broke. The
  other choice gives the true times, and longer stories.
- **Are six digits enough for a story's times?** Today fast steps after a long wait all show the
  same time, and a printed time that's given to `--after` or `--until` may be on either side of its
  firing. The other choice is to print up to 17 digits.
- **Do very large rules and shapes have to be fast?** Today they aren't. A rule with two chains of
  80 takes 13 s to load, a shape of 3,000 molecules over 20 s for 3,000 firings, and a rule with 24
  like pieces over 10 s to fire on the last 24 molecules. The first two need another way to count,
  and mending the third would change the runs that saved seeds give.

## Rules that must always hold
1. A site holds at most one bond, and every bond is recorded at both ends.
2. A rule never alters anything beyond the sites it names and their bonds.
3. After each firing, every match count equals a fresh count.
4. Symmetric matches count once, however the rule or the shape is written.
5. A rule fires in proportion to its rate and its matches, and each match is as likely as another.
6. A story has only steps that really happened, and those steps alone form the assembly.
7. The same model and seed give the same run, whatever is reported about it.
8. A rule only fires on a match of its left side, and leaves it as its right side says, apart from
   the `[_]` in the last open question.

## Other rules that a user would notice
- A match uses a different molecule for each one that the pattern lists. Molecules that a rule
  doesn't join may still be in the same assembly, and the rate is the same either way.
- A shape counts matches, and not assemblies, so one assembly can add more than 1.
- A site with neither a state nor a bond, as in `A(x)`, is refused, since other languages disagree
  about what it means.
- A line, and so a comment, ends at LF, CR LF or CR.
- A rate may be 0. When nothing can fire, the remaining rows repeat the last counts.
- A row includes every firing up to its time. There are 100 samples unless `--samples` says
  otherwise.
- A story's assembly may form at exactly `--after` or exactly `--until`.
- For each state or bond that a step tests, `needs` lists the latest earlier step to change it. The
  last step also tests the whole shape.
- Molecules are numbered from 1, in the order of the `start` statements.
- An assembly that's there at the start has no story, unless it comes apart and forms again.
- Where something was done, undone and done again, a story keeps the earliest time that will do. So
  a step may be credited to an earlier firing than the one whose effect lasted. A story isn't always
  the shortest possible, and it keeps the partner that a `[_]` really had.
- A story of more than 20,000 steps may keep a detour that can't be taken out 20 steps at a time.
- Counts are exact. A run stops with exit code 1 if counting would pass about 10^38, or if the total
  activity is too large for a float.
- Only memory limits a model's size, at 150 to 500 bytes a molecule, with the most for a story about
  one long chain. A rule with many separate pieces that could match the same molecules takes time
  that grows exponentially with their number.
