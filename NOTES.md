# Notes

## Rules that must always hold
1. A site holds at most one bond, and every bond is recorded at both ends.
2. A rule never alters anything beyond the sites it names and their bonds.
3. A rule only fires on a match of its left side, and leaves it as its right side says. But a `[_]`
   that's kept on the right is only a condition, so `A(x[_]), B(x[_]) -> A(x[.]), B(x[_])` matches
   an A and a B that hold each other, and frees both.
4. After each firing, every match count equals a fresh count. With a local rate, each match is
   counted once, as the sort that a fresh look at the bonds gives it.
5. Symmetric matches count once, however the rule or the shape is written.
6. Apart from timed statements, a rule fires in proportion to its rate and its matches, and each
   match is as likely as another. With a local rate, each sort is a rule of its own.
7. Rules fire at their rates however late in a run it is. Moving a flash later, in a mixture where
   nothing else has happened, doesn't change the counts a given wait after it.
8. A timed statement takes effect at exactly its time, even if nothing else could fire before it.
   From then on, rules fire at the rates that the changed mixture gives them.
9. Before its first timed statement, a run is the same for each seed as it is without any.
10. The same model and seed give the same run, whatever is reported about it.
11. A model pays nothing in speed for local rates or timed statements if it has none.
12. A story has only steps that really happened. Replayed alone, they form the assembly, and each is
    of the sort that it names, local or plain.
13. Every step of a story but the last made a change that lasted until a step that needs it, however
    long the story is. A change to a site's state or bond lasted if, in the whole run between those
    two firings, that state or bond never went back to what it was just before the change.

## Other rules that a user would notice
These are the ones that neither SPEC.md nor README.md gives.

### Models
- A line, and so a comment, ends at LF, CR LF or CR.
- A site with neither a state nor a bond, as in `A(x)`, is refused, since other languages disagree
  about what it means.
- A match uses a different molecule for each one that the pattern lists. Molecules that a rule
  doesn't join may still be in the same assembly. Only a local rate tells those matches apart.
- A shape counts matches, and not assemblies, so one assembly can add more than 1.
- A rate from a tool that counts each symmetric match has to be multiplied by the rule's symmetry.
- A `[_]` doesn't join two molecules into one piece, but the bond that it matches can be part of a
  path.
- `within` takes a whole number of 1 or more, however large, so `2.0` and `1e3` are refused.
- Minus zero is accepted as a rate or a time, and prints as `0`.

### Runs
- There are 100 samples unless `--samples` says otherwise. While nothing can fire, the rows repeat
  the last counts.
- A row includes every firing up to its time, which it shows to 12 digits. If that rounds it up to
  or past a timed statement's time, the row includes every firing up to that statement's, even if
  that's just after `--until`.
- A run rounds each firing's time to a float until its time, multiplied by its total activity,
  reaches 10^9 if it has had a timed firing, and 10^12 if it hasn't. Rule 7 allows for that much
  rounding. From then on the run keeps a finer time, and:
  - A row that only rounding puts past the time that it shows, as 3300.0000000000005 is past 3300,
    stops at the time shown. The last row is at `--until` itself.
  - A story gives a firing the first time that can be written and isn't earlier, and compares that
    with `--after` and `--until`. It's the first time at which `run` counts the firing.
- Timed statements come before a firing by rate that has exactly their time, so none comes between
  their firings.
- A timed statement that finds no match leaves the run as it would have been without it. A match
  that it skips doesn't count as a firing.
- Counts are exact. A run stops with exit code 1 if counting would pass about 10^38, or if the total
  activity is too large for a float.

### Stories
- The selected assembly may form at exactly `--after` or exactly `--until`, and the next firing at
  the same time may take it apart. One that's there at the start has no story, unless it comes apart
  and forms again.
- Molecules are numbered from 1, in the order of the `start` statements.
- Times have the fewest significant digits that will do, six or more, and no trailing zeros. The
  heading has enough to read back as exactly its time. The table uses one number of digits for all
  its rows, at which no two steps with different times look alike.
- For each state or bond that a step tests, `needs` lists the latest earlier step to change it. The
  last step also tests the whole shape, and a local step the bonds of one path that really joined
  its pieces, within its limit. A `[_]` keeps the partner that it really had.
- Of the bonds that would make it local, a plain step needs only that they're gone. So `needs` lists
  the release, and not a later step that used the same site. But a site's last needed release stands
  for its earlier ones, and for a site that the step tests, the latest change stands for them all.
- Where several paths or releases would do, a story may use any. These needs count for rule 13 and
  for detours, as others do, so a story may keep a step that another choice would have spared.
- A story leaves out detours, except where that would break rule 13. It isn't always the shortest
  possible, and where several keep these rules, any will do.
  - Once a change has lasted until one step that needs it, undoing and redoing it is still a detour.
  - A walker's slips and steps back are left out if its direct steps all lasted. Otherwise some may
    stay, as they may for a walker that's only a state of the track.
  - A story of more than 20,000 steps may keep a detour that can't be taken out 20 steps at a time.

### Size and speed
- Only memory limits a model's size, at 150 to 500 bytes a molecule, with the most for a story about
  one long chain, and more for local rates or a rule with separate chains.
- Very large rules and shapes needn't be fast. A rule with many separate pieces that could match the
  same molecules takes time that grows exponentially with their number. But one that joins a row of
  eight tiles to a column of eight isn't very large, whether or not the mixture's rows and columns
  share tiles.
- With a local rate, a firing doesn't take much longer because there are more assemblies, or because
  one sort of match is rare.
- A short story takes a few times as long as its run, however many partners a site has had. One of a
  network of a few hundred molecules takes seconds, even if its local rates have no `within`.
