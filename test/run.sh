#!/bin/sh
# Runs large models through the built program, $PROGRAM. It starts in an empty folder.
set -eu

# A million molecules have half a trillion pairs to choose from, and all but one find a partner.
cat > dimers.rules <<'END'
molecule A(x)
start 1000001 A()
rule pair: A(x[.]), A(x[.]) -> A(x[1]), A(x[1]) @ 1
shape single: A(x[.])
shape dimer: A(x[1]), A(x[1])
END
"$PROGRAM" run dimers.rules --until 100 --samples 1 --seed 1 > counts
printf 'time,single,dimer\n0,1000001,0\n100,1,500000\n' | diff - counts

# A story of 10,000 hops, picked out of a run in which the walker also slips back and fuel is shared.
cat > hopper.rules <<'END'
molecule Walker(foot)
molecule Track(prev, next, dock)
molecule Fuel(charge{fresh, spent})
start 10 Walker(foot[1]), Track(dock[1], next[2]), Track(prev[2]) * 10000 by next to prev
start 500000 Fuel()
rule hop: Walker(foot[1]), Track(dock[1], next[2]), Track(prev[2], dock[.]), Fuel(charge{fresh})
       -> Walker(foot[1]), Track(dock[.], next[2]), Track(prev[2], dock[1]), Fuel(charge{spent}) @ 1e-5
rule slip: Walker(foot[1]), Track(dock[1], prev[2]), Track(next[2], dock[.])
        -> Walker(foot[1]), Track(dock[.], prev[2]), Track(next[2], dock[1]) @ 1
shape arrived: Track(dock[_], next[.])
END
"$PROGRAM" story hopper.rules arrived --until 1e5 --seed 1 > story
test "$(grep -c ' hop ' story)" -eq 10000
test "$(wc -l < story)" -eq 10003
