#!/bin/sh
# Runs large models with local rates through the built program, $PROGRAM, in an empty folder.
set -eu

# 1,000 walkers each visit all 100 docks of their own track, in 99,000 firings. At most one match in
# a thousand is local, and in the end there are 100,000 plain ones for each walker, and no others.
for limit in '' 'within 1' 'within 99'; do
  cat > tracks.rules <<END
molecule W(foot)
molecule T(prev, next, dock{fresh, used})
start 1000 W(foot[1]), T(dock{used}[1], next[2]), T(prev[2]) * 99 by next to prev
start 1000 T() * 100 by next to prev
rule hop: W(foot[1]), T(dock[1]), T(dock{fresh}[.])
       -> W(foot[1]), T(dock[.]), T(dock{used}[1]) @ 0 local 1 $limit
shape used: T(dock{used})
END
  timeout 30 "$PROGRAM" run tracks.rules --until 1000 --samples 1 --seed 1 > counts
  printf 'time,used\n0,1000\n1000,100000\n' | diff - counts
done

# One match in a thousand is plain, and it fires about 10,000 times.
cat > lamps.rules <<'END'
molecule Head(tail)
molecule Link(prev, next, lamp{off, on})
start 1 Head(tail[1]), Link(prev[1]) * 999 by next to prev
start 1 Link()
rule light: Head(), Link(lamp{off}) -> Head(), Link(lamp{on}) @ 1 local 0
rule fade: Link(lamp{on}) -> Link(lamp{off}) @ 1
shape loose: Link(prev[.], lamp{on})
shape tethered: Link(prev[_], lamp{on})
END
timeout 30 "$PROGRAM" run lamps.rules --until 20000 --samples 1000 --seed 1 > counts
test "$(sed 1d counts | cut -d, -f2,3 | sort -u | tr '\n' ' ')" = '0,0 1,0 '

# After each step, a walker has to cut the track behind it, or its signal would be local. So each of
# the story's 1,999 releases is only found from the plain step that follows it.
cat > ratchet.rules <<'END'
molecule W(foot, s{ready, waiting})
molecule T(prev, next, dock, s{new, left})
start 1 W(foot[1]), T(dock[1], next[2]), T(prev[2]) * 2000 by next to prev
rule hop: W(foot[1], s{ready}), T(dock[1], next[2], s{new}), T(prev[2], dock[.])
       -> W(foot[1], s{waiting}), T(dock[.], next[2], s{left}), T(prev[2], dock[1]) @ 1
rule snap: T(dock[_], prev[_]) -> T(dock[_], prev[.]) @ 1
rule signal: W(s{waiting}), T(s{left}) -> W(s{ready}), T(s{new}) @ 1 local 0
shape arrived: T(dock[_], next[.])
END
timeout 30 "$PROGRAM" story ratchet.rules arrived --until 1e6 --seed 1 > story
test "$(awk '$3 == "signal" && $4 == ($1 - 2) "," ($1 - 1)' story | wc -l)" -eq 1999
test "$(wc -l < story)" -eq 6001
