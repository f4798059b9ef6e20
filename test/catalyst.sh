#!/bin/sh
# Asks the built program, $PROGRAM, for short stories of a walker that has had very many partners.
set -eu

# The walker leaves its track, and then cuts probes one at a time.
cat > cutter.rules <<'END'
molecule Walker(foot)
molecule Track(prev, next, dock)
molecule Probe(x{whole, cut})
start 1 Walker(foot[1]), Track(dock[1], next[2]), Track(prev[2]) * 9 by next to prev
start 200000 Probe()
rule step: Walker(foot[1]), Track(dock[1], next[2]), Track(prev[2], dock[.])
        -> Walker(foot[1]), Track(dock[.], next[2]), Track(prev[2], dock[1]) @ 1
rule leave: Walker(foot[1]), Track(dock[1], next[.])
         -> Walker(foot[.]), Track(dock[.], next[.]) @ 1
rule bind: Walker(foot[.]), Probe(x{whole}[.]) -> Walker(foot[1]), Probe(x{whole}[1]) @ 1
rule cut: Walker(foot[1]), Probe(x{whole}[1]) -> Walker(foot[.]), Probe(x{cut}[.]) @ 1
shape done: Probe(x{cut})
END
timeout 20 "$PROGRAM" story cutter.rules done --after 100000 --until 1e6 --seed 1 > story
diff - story <<'END'
done formed at time 100001.08088633468, on firing 198884, from Probe#143869

step  time     rule   needs  changes
   1  1.21376  step   -      Walker#1.foot releases Track#2.dock, Walker#1.foot binds Track#3.dock
   2  1.71024  step   1      Walker#1.foot releases Track#3.dock, Walker#1.foot binds Track#4.dock
   3  1.78393  step   2      Walker#1.foot releases Track#4.dock, Walker#1.foot binds Track#5.dock
   4  2.58625  step   3      Walker#1.foot releases Track#5.dock, Walker#1.foot binds Track#6.dock
   5  5.28592  step   4      Walker#1.foot releases Track#6.dock, Walker#1.foot binds Track#7.dock
   6  7.49814  step   5      Walker#1.foot releases Track#7.dock, Walker#1.foot binds Track#8.dock
   7  7.54504  step   6      Walker#1.foot releases Track#8.dock, Walker#1.foot binds Track#9.dock
   8  8.23116  step   7      Walker#1.foot releases Track#9.dock, Walker#1.foot binds Track#10.dock
   9  8.74942  step   8      Walker#1.foot releases Track#10.dock, Walker#1.foot binds Track#11.dock
  10  10.6765  leave  9      Walker#1.foot releases Track#11.dock
  11  99997.2  bind   10     Walker#1.foot binds Probe#143869.x
  12  100001   cut    11     Walker#1.foot releases Probe#143869.x, Probe#143869.x becomes cut
END

timeout 20 "$PROGRAM" story cutter.rules done --after 180000 --until 1e6 --seed 1 > story
test "$(awk 'NR > 3 { print $3 }' story | uniq -c | tr -s ' \n' ' ')" = ' 9 step 1 leave 1 bind 1 cut '
