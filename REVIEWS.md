# Reviews

## 2027-01-08, at 5ced096
Two bugs, worst first.

### 1. Fast rules fire too fast after a late timed statement, and the run may never end

    molecule Dye(s{ground, excited, relaxed})
    start 100000 Dye()
    rule flash: Dye(s{ground}) -> Dye(s{excited}) @ 0
    rule relax: Dye(s{excited}) -> Dye(s{relaxed}) @ 1e9
    at 3600 fire flash
    shape excited: Dye(s{excited})

That's a flash an hour into an experiment, on a dye with a lifetime of a nanosecond. Run it with
`run MODEL --until 3600 --samples 1 --seed 1`.

**Right answer:** 100,000 are excited at time 3600, since the row includes the flash and no time has
passed for any to relax. A nanosecond later, about 36,800 (1/e) are left, by NOTES.md's rules 5 and
13. When the flash comes should make no difference.

**What it did:** it printed these counts of `excited`, with exit code 0 and no warning.

| Flash at | `--until` that time | `--until` a nanosecond later, as in 3600.000000001 |
|-|-|-|
| 1 | 100,000 | 36,624 |
| 600 | 99,795 | |
| 3600 | **41,851** | **3,343** |
| 86400 | **896** | |

With `relax` made reversible (`<->`, `@ 1e9, 1e9`), and both the flash and `--until` at 86400, it
hadn't printed its last row when I stopped it after two minutes. With both at 1, it ends at once.

### 2. A story of a small network takes minutes if its local rates have no `within`

    molecule A(l, r, u, d)
    start 300 A()
    rule join: A(r[.]), A(l[.]) <-> A(r[1]), A(l[1]) @ 0.01 local 0.01, 1
    rule cross: A(u[.], r[_]), A(d[.]) -> A(u[1], r[_]), A(d[1]) @ 0.01 local 0.01
    rule part: A(u[1], l[.]), A(d[1]) -> A(u[.], l[.]), A(d[.]) @ 1
    shape x: A(l[_], r[_], u[_], d[_])

Run it with `story MODEL x --after 30 --until 1000 --seed 1`.

**Right answer:** a story in seconds. There are 300 molecules and about 14,000 firings, and the
rules and the shape are small. README.md warns that large assemblies slow the firings down, but
`run` does these same firings in 2 s.

**What it did:** it had printed nothing when I stopped it after eight minutes.

| Time | `run --until` it | `story --after` it |
|-|-|-|
| 3 | 0.3 s | 0.4 s, for 480 steps |
| 10 | 0.9 s | **56 s**, for 3,118 steps (35 s and 61 s with seeds 2 and 3) |
| 30 | 2.1 s | **over 480 s** |

With `within 4` on both local rates, the last story takes 4 s. Walkers meet a milder form: without
its `within 3`, examples/tethered.rules runs to time 1000 in 17 s, and its story of `two_along` from
then takes 134 s.

### For the owner to decide
README.md or NOTES.md allows each of these, but they could hurt a user. I tried each.
- **Should a flash be fast in a model with a local rate?** A timed rule that opens each dock of one
  track of 20,000 takes 35 s, against 0.2 s if the model's other rule has no local rate. It changes
  no bond. Twice the docks take four times as long.
- **Should skipped matches be reported?** For 1,000 dimers and a timed rule that marks one half of
  an unmarked dimer, `check` shows 2,000 matches. Only 1,000 fire, since they compete, and nothing
  says so. This is NOTES.md's open question.
- **Should a story select an assembly that no row can show?** After `at 1 fire add` and
  `at 1 fire add.reverse`, `story` says that the shape formed at time 1, and `run` counts 0.
- **Should `run` go past `--until`?** With `at 1 fire add` and `--until 0.9999999999999`, `run`
  counts the fuel in a row for time 1, and `story` exits with 4.
- **Should a rule free a site that its right side shows as bound?** On an A and a B that hold each
  other, `A(x[_]), B(x[_]) -> A(x[.]), B(x[_])` takes the count of `B(x[_])` to 0.
- **Are very large patterns fast enough?** A rule with two chains of 80 took 41 s. I stopped a rule
  of 24 like pieces, and a flash under a shape of 3,000 molecules, after a minute each.

### What else I tried, and found right
- About 35,000 random models of up to 7 molecules, with symmetries, `[_]`, local rates and timed
  statements, against a separate brute-force checker. It checked 570,000 firings, the counts after
  a fifth of them, which matches each timed statement fired on, and every row. It also checked that
  7,000 stories select the first assembly, happened, and replay with steps of the right sorts. It
  didn't check `needs`, that steps lasted, or the odds of the random choices.
- About 12,000 stories from random models of up to 40 molecules. None panicked or took over 20 s.
- Odd times and rule names after `at`, and a comment that isn't ASCII.
- A model that's empty, cut short, given twice over, not UTF-8, a folder, a link or a pipe, and a
  full disk for the output.
- A flash on a chain of two million with its story, and a story of 48,000 steps.
