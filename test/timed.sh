#!/bin/sh
# Runs large models with timed statements through the built program, $PROGRAM, in an empty folder.
set -eu

# A million molecules of fuel are added and washed out, and a story needs just one of those firings.
cat > fuel.rules <<'END'
molecule W(foot{down, up})
molecule Fuel(charge{stock, fresh, spent, gone})
start 1 W()
start 1000000 Fuel()
rule add: Fuel(charge{stock}) -> Fuel(charge{fresh}) @ 0
rule wash: Fuel(charge{fresh}) -> Fuel(charge{gone}) @ 0
rule lift: W(foot{down}), Fuel(charge{fresh}) -> W(foot{up}), Fuel(charge{spent}) @ 1
at 1 fire add
at 2 fire wash
shape fresh: Fuel(charge{fresh})
shape gone: Fuel(charge{gone})
shape up: W(foot{up})
END
timeout 30 "$PROGRAM" run fuel.rules --until 2 --samples 2 --seed 1 > counts
printf 'time,fresh,gone,up\n0,0,0,0\n1,1000000,0,0\n2,0,999999,1\n' | diff - counts
timeout 30 "$PROGRAM" story fuel.rules up --until 2 --seed 1 > story
grep -q 'on firing 1000001,' story
test "$(awk 'NR > 3 { printf "%s %s ", $3, $4 }' story)" = 'add - lift 1 '

# 100,000 statements, written latest first, each move one walker along a track of as many docks.
{
  cat <<'END'
molecule W(foot)
molecule T(prev, next, dock)
start 1 W(foot[1]), T(dock[1], next[2]), T(prev[2]) * 100000 by next to prev
rule step: W(foot[1]), T(dock[1], next[2]), T(prev[2], dock[.])
        -> W(foot[1]), T(dock[.], next[2]), T(prev[2], dock[1]) @ 0
shape arrived: T(next[.], dock[_])
END
  seq 100000 -1 1 | sed 's/.*/at & fire step/'
} > pulses.rules
timeout 30 "$PROGRAM" story pulses.rules arrived --until 1e5 --seed 1 > story
test "$(awk '$3 == "step" && $1 == $2' story | wc -l)" -eq 100000
