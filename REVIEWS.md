# Reviews
The four bugs below have since been fixed. The owner has settled each of the questions as the
program behaved then.

## 2027-01-08, at 5ced096
Two bugs, worst first.

### 1. Fast rules fire too fast after a late timed statement, and the run may never end

    molecule Dye(s{ground, excited, relaxed})
    start 100000 Dye()
    rule flash: Dye(s{ground}) -> Dye(s{excited}) @ 0
    rule relax: Dye(s{excited}) -> Dye(s{relaxed}) @ 1e9
    at 3600 fire flash
    shape excited: Dye(s{excited})

That's a flash an hour into an experiment, on a dye with a lifetime of a nanosecond. Run it with
`run MODEL --until 3600 --samples 1 --seed 1`.

**Right answer:** 100,000 are excited at time 3600, since the row includes the flash and no time has
passed for any to relax. A nanosecond later, about 36,800 (1/e) are left, by NOTES.md's rules 5 and
13. When the flash comes should make no difference.

**What it did:** it printed these counts of `excited`, with exit code 0 and no warning.

| Flash at | `--until` that time | `--until` a nanosecond later, as in 3600.000000001 |
|-|-|-|
| 1 | 100,000 | 36,624 |
| 600 | 99,795 | |
| 3600 | **41,851** | **3,343** |
| 86400 | **896** | |

With `relax` made reversible (`<->`, `@ 1e9, 1e9`), and both the flash and `--until` at 86400, it
hadn't printed its last row when I stopped it after two minutes. With both at 1, it ends at once.

### 2. A story of a small network takes minutes if its local rates have no `within`

    molecule A(l, r, u, d)
    start 300 A()
    rule join: A(r[.]), A(l[.]) <-> A(r[1]), A(l[1]) @ 0.01 local 0.01, 1
    rule cross: A(u[.], r[_]), A(d[.]) -> A(u[1], r[_]), A(d[1]) @ 0.01 local 0.01
    rule part: A(u[1], l[.]), A(d[1]) -> A(u[.], l[.]), A(d[.]) @ 1
    shape x: A(l[_], r[_], u[_], d[_])

Run it with `story MODEL x --after 30 --until 1000 --seed 1`.

**Right answer:** a story in seconds. There are 300 molecules and about 14,000 firings, and the
rules and the shape are small. README.md warns that large assemblies slow the firings down, but
`run` does these same firings in 2 s.

**What it did:** it had printed nothing when I stopped it after eight minutes.

| Time | `run --until` it | `story --after` it |
|-|-|-|
| 3 | 0.3 s | 0.4 s, for 480 steps |
| 10 | 0.9 s | **56 s**, for 3,118 steps (35 s and 61 s with seeds 2 and 3) |
| 30 | 2.1 s | **over 480 s** |

With `within 4` on both local rates, the last story takes 4 s. Walkers meet a milder form: without
its `within 3`, examples/tethered.rules runs to time 1000 in 17 s, and its story of `two_along` from
then takes 134 s.

### For the owner to decide
README.md or NOTES.md allows each of these, but they could hurt a user. I tried each.
- **Should a flash be fast in a model with a local rate?** A timed rule that opens each dock of one
  track of 20,000 takes 35 s, against 0.2 s if the model's other rule has no local rate. It changes
  no bond. Twice the docks take four times as long.
- **Should skipped matches be reported?** For 1,000 dimers and a timed rule that marks one half of
  an unmarked dimer, `check` shows 2,000 matches. Only 1,000 fire, since they compete, and nothing
  says so. This is NOTES.md's open question.
- **Should a story select an assembly that no row can show?** After `at 1 fire add` and
  `at 1 fire add.reverse`, `story` says that the shape formed at time 1, and `run` counts 0.
- **Should `run` go past `--until`?** With `at 1 fire add` and `--until 0.9999999999999`, `run`
  counts the fuel in a row for time 1, and `story` exits with 4.
- **Should a rule free a site that its right side shows as bound?** On an A and a B that hold each
  other, `A(x[_]), B(x[_]) -> A(x[.]), B(x[_])` takes the count of `B(x[_])` to 0.
- **Are very large patterns fast enough?** A rule with two chains of 80 took 41 s. I stopped a rule
  of 24 like pieces, and a flash under a shape of 3,000 molecules, after a minute each.

### What else I tried, and found right
- About 35,000 random models of up to 7 molecules, with symmetries, `[_]`, local rates and timed
  statements, against a separate brute-force checker. It checked 570,000 firings, the counts after
  a fifth of them, which matches each timed statement fired on, and every row. It also checked that
  7,000 stories select the first assembly, happened, and replay with steps of the right sorts. It
  didn't check `needs`, that steps lasted, or the odds of the random choices.
- About 12,000 stories from random models of up to 40 molecules. None panicked or took over 20 s.
- Odd times and rule names after `at`, and a comment that isn't ASCII.
- A model that's empty, cut short, given twice over, not UTF-8, a folder, a link or a pipe, and a
  full disk for the output.
- A flash on a chain of two million with its story, and a story of 48,000 steps.

## 2027-01-08, again, at daea723
This looked where the review above didn't. It found two more bugs, worst first. Both are minutes of
work where seconds would do, and I saw no wrong answer. The two above are still open.

### 3. A rule that joins a row of seven tiles to a column of seven takes minutes

    molecule Tile(w, e, n, s, dock)
    start 100 Tile() * 7 by e to w
    start 100 Tile() * 7 by s to n
    rule cross: Tile(dock[.], e[1]), Tile(w[1]) * 6 by e to w,
                Tile(dock[.], s[2]), Tile(n[2]) * 6 by s to n
            <-> Tile(dock[3], e[1]), Tile(w[1]) * 6 by e to w,
                Tile(dock[3], s[2]), Tile(n[2]) * 6 by s to n @ 0.01, 1
    shape crossed: Tile(dock[1]), Tile(dock[1])

Run it with `run MODEL --until 100 --samples 1 --seed 1`.

**Right answer:** the counts in a second or so, since there are 1,400 molecules and about 7,500
firings. README.md says that a rule with two separate chains of one kind gets slow at 40 in each,
and then only to load. NOTES.md excuses many pieces, but this has two. If both of the rule's chains
go from `e` to `w`, the run takes 0.04 s.

**What it did:** it took six minutes. Each extra tile in the chains costs ten times as much or more.

| Tiles in each chain | `check` | `run` |
|-|-|-|
| 5 | 0.04 s | 1.5 s |
| 6 | 0.6 s | 15 s |
| 7 | 4.5 s | **359 s** |
| 8 | **78 s and 5.9 GB** | not tried |

### 4. A story of 12 steps takes minutes if the walker has since had many partners

    molecule Walker(foot)
    molecule Track(prev, next, dock)
    molecule Probe(x{whole, cut})
    start 1 Walker(foot[1]), Track(dock[1], next[2]), Track(prev[2]) * 9 by next to prev
    start 200000 Probe()
    rule step: Walker(foot[1]), Track(dock[1], next[2]), Track(prev[2], dock[.])
            -> Walker(foot[1]), Track(dock[.], next[2]), Track(prev[2], dock[1]) @ 1
    rule leave: Walker(foot[1]), Track(dock[1], next[.])
             -> Walker(foot[.]), Track(dock[.], next[.]) @ 1
    rule bind: Walker(foot[.]), Probe(x{whole}[.]) -> Walker(foot[1]), Probe(x{whole}[1]) @ 1
    rule cut: Walker(foot[1]), Probe(x{whole}[1]) -> Walker(foot[.]), Probe(x{cut}[.]) @ 1
    shape done: Probe(x{cut})

That's a walker that leaves a track of ten docks, and then cuts probes one at a time. Run it with
`story MODEL done --after 180000 --until 1e6 --seed 1`.

**Right answer:** a story in about a second. It has 12 steps, and `run` does the same firings in
0.2 s. Unlike bug 2, there's no local rate and no large assembly.

**What it did:** it printed the 12 steps after nine minutes.

| Time | Firings | `run --until` it | `story --after` it |
|-|-|-|-|
| 30000 | 60,000 | 0.1 s | 13 s |
| 100000 | 199,000 | 0.2 s | **122 s** |
| 180000 | 360,000 | 0.2 s | **558 s** |

### For the owner to decide
README.md or NOTES.md allows each of these, but they could hurt a user. I tried each.
- **Should a story credit fuel that was washed out?** Add fuel at time 10 (`stock` to `fresh`), wash
  it at 20 (to `gone`), refill it at 30 (to `fresh`) and burn it at 40. The story lists only `add`
  and `burn`, and says that the burn needs the add at 10, though it couldn't have happened without
  the refill. By rule 9 the add lasted, since the fuel never went back to `stock`.
- **Should `story` fill memory while it waits for a shape that never forms?** With 2,100 molecules
  and a shape that no rule could form, it took 3 GB in 14 s before it exited with 4. That grows with
  `--until`, so a generous one could use up a laptop's memory in a minute or two.
- **Should `@ 1,000` be accepted after `<->`?** It's read as the two rates 1 and 0. So someone who
  means a thousand, and forgets the reverse rate, gets no error.

### What else I tried, and found right
- About 79,000 stories from random models of up to 9 molecules, with `[_]`, local rates and timed
  statements, against a separate checker. It got each run's firings from a scratch build that prints
  them, and whose stories were the same. It checked `needs`, `changes`, that every step lasted, and
  that each step replays as its own sort with only the steps that it needs, and those that they
  need. It didn't check that no step or release could be spared.
- The odds of the random choices, in 207 random models of 3 or 4 molecules, 119 of them with local
  rates and none with timed statements. Over 1,500 consecutive seeds each, the counts at one time
  agreed with their exact probabilities.
- Stories of walkers that wander, queue, hop between tracks and carry cargo, and of growing chains,
  from runs of up to 2.6 million firings. None took more than about 3 s longer than its run.
- Models with 2,000 rules, or with 200 local rates, which each ran in 2 s or less.
- Odd counts, rates, seeds and values of `--until`, a ring of one, and a chain too long for memory.
