# Notes

## Open questions
None.

## Rules that must always hold
1. A site holds at most one bond, and every bond is recorded at both ends.
2. A rule never alters anything beyond the sites it names and their bonds.
3. After each firing, every match count equals a fresh count.
4. Symmetric matches count once, however the rule or the shape is written.
5. Apart from timed statements, a rule fires in proportion to its rate and its matches. Each match
   is as likely as another.
6. A story has only steps that really happened. Replayed alone, they form the assembly, and each is
   of the sort that it names, local or plain.
7. The same model and seed give the same run, whatever is reported about it.
8. A rule only fires on a match of its left side, and leaves it as its right side says, except that
   a `[_]` that's kept on the right is only a condition, so the same rule may free it from its other
   end.
9. Every step of a story but the last made a change that lasted until a step that needs it, however
   long the story is. A change to a site's state or bond lasted if, in the whole run between those
   two firings, that state or bond never went back to what it was just before the change.
10. After each firing, each match of a direction with a local rate is counted once, as the sort that
    a fresh look at the bonds gives it. For rule 5, each sort is a rule of its own.
11. A model with no local rate pays nothing for them: each seed gives the output that it gave before
    there were any, and as fast.
12. A timed statement takes effect at exactly its time, even if nothing else could fire before it.
13. From then on, rules fire at the rates that the changed mixture gives them.
14. Before its first timed statement, a run is the same for each seed as it is without any. A model
    with none gives the output that it gave before there were any, and as fast.
15. Rules fire at their rates however late in a run it is. Moving a flash later, in a mixture where
    nothing else has happened, doesn't change the counts a given wait after it.
16. For each seed, `check` and `run` keep their output and their speed, and a story selects the same
    assembly. Rule 15 outranks this, and the old output in rules 11 and 14, but only once a run's
    time, multiplied by its total activity, has reached 10^9.

## Other rules that a user would notice
- No rule makes or destroys a molecule. Fuel is used up by changing its state.
- Symmetric matches count once in rules and in shapes alike, so a rate from a tool that counts each
  of them has to be multiplied by the rule's symmetry.
- A match depends on the left side alone. So `A(x[_]), B(x[_]) -> A(x[.]), B(x[_])` matches an A and
  a B that hold each other, and frees both.
- A match uses a different molecule for each one that the pattern lists. Molecules that a rule
  doesn't join may still be in the same assembly. Only a local rate tells those matches apart.
- A local rate needs a left side of exactly two pieces. A `[_]` doesn't join two molecules into one
  piece, but the bond that it matches can be part of a path.
- `within` takes a whole number of 1 or more, however large, so `2.0` and `1e3` are refused.
- With a local rate, a firing may take longer in a larger assembly, but not much longer because
  there are more assemblies, or because one sort of match is rare.
- A shape counts matches, and not assemblies, so one assembly can add more than 1.
- A site with neither a state nor a bond, as in `A(x)`, is refused, since other languages disagree
  about what it means.
- A line, and so a comment, ends at LF, CR LF or CR.
- A rate may be 0. While nothing can fire, the rows repeat the last counts.
- Minus zero is accepted as a rate or a time, and prints as `0`.
- Timed statements come before a firing by rate that has exactly their time, so none comes between
  their firings.
- A timed statement that finds no match leaves the run as it would have been without it.
- A timed firing counts as one firing, and takes about as long as any other. A match that's skipped
  doesn't count. A story may select an assembly that the next firing at the same time takes apart.
- A row includes every firing up to its time. There are 100 samples unless `--samples` says
  otherwise.
- A row shows its time to 12 digits. If that rounds it up to or past a timed statement's time, the
  row includes every firing up to that statement's, even if that's just after `--until`.
- A run stops rounding each time to a float when its time, multiplied by its total activity, reaches
  10^9 if it has had a timed firing, and 10^12 if it hasn't.
- From then on, a row that only rounding puts past the time that it shows, as 3300.0000000000005 is
  past 3300, stops at the time shown. The last row is at `--until` itself.
- From then on too, a story gives a firing the first time that can be written and isn't earlier, and
  compares that with `--after` and `--until`. It's the first time at which `run` counts the firing.
- An assembly is selected by its shape and a time: it's the first of that shape to form from
  `--after` on. It may form at exactly `--after` or exactly `--until`.
- A story's heading gives the time with the fewest significant digits, six or more, that read back
  as exactly that time. Given as both `--after` and `--until`, it selects the same assembly.
- A story's table uses one number of significant digits for all its rows: the fewest, six or more,
  at which no two steps with different times look alike. No time has trailing zeros.
- For each state or bond that a step tests, `needs` lists the latest earlier step to change it. The
  last step also tests the whole shape.
- A local step also tests the bonds of one path that really joined its pieces, within its limit.
- A plain step of a direction with a local rate also needs the releases that keep it from being
  local when the story is replayed alone. It needs only that those bonds are gone, so `needs` lists
  the release, and not a later step that used the same site. But a site's last needed release stands
  for its earlier ones, and for a site that the step tests, the latest change stands for them all.
- Where several paths or releases would do, a story may use any. These needs count for rule 9 and
  for detours, as others do, so a story may keep a step that another choice would have spared.
- Molecules are numbered from 1, in the order of the `start` statements.
- An assembly that's there at the start has no story, unless it comes apart and forms again.
- A story leaves out detours, except where that would break rule 9. Once a change has lasted until
  one step that needs it, undoing and redoing it is still a detour.
- A story isn't always the shortest possible, and where several keep these rules, any will do. But a
  walker's slips and steps back don't lengthen it, if its direct steps all lasted.
- Steps that lasted matter more than a short story. So a two-footed walker that backs up, or one
  that's only a state of the track, may keep some of its steps back.
- A story keeps the partner that a `[_]` really had.
- A story of more than 20,000 steps may keep a detour that can't be taken out 20 steps at a time.
- Counts are exact. A run stops with exit code 1 if counting would pass about 10^38, or if the total
  activity is too large for a float.
- Only memory limits a model's size, at 150 to 500 bytes a molecule, with the most for a story about
  one long chain, and more for local rates or a rule with separate chains. A rule with many separate
  pieces that could match the same molecules takes time that grows exponentially with their number.
- Very large rules and shapes needn't be fast. A rule that joins a row of eight tiles to a column of
  eight isn't very large, whether or not the mixture's rows and columns share tiles.
- A short story takes a few times as long as its run, however many partners a site has had. One of a
  network of a few hundred molecules takes seconds, even if its local rates have no `within`.
