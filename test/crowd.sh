#!/bin/sh
# Asks the built program, $PROGRAM, for a very long story. It starts in an empty folder.
set -eu

# 300 walkers share a ring of 900 docks, so one can only get far if those ahead of it move too.
{
  cat <<'END'
molecule Walker(foot)
molecule Track(prev, next, dock, mark{plain, goal})
rule hop: Walker(foot[1]), Track(dock[1], next[2]), Track(prev[2], dock[.])
      <-> Walker(foot[1]), Track(dock[.], next[2]), Track(prev[2], dock[1]) @ 1, 0.1
shape arrived: Track(mark{goal}, dock[_])
END
  lead='start 1' mark=goal
  for bond in $(seq 0 3 897); do
    echo "$lead Walker(foot[$bond]),"
    echo "  Track(mark{$mark}, dock[$bond], prev[$((bond + 1))], next[$((bond + 2))]),"
    echo "  Track(prev[$((bond + 2))], next[$(((bond + 4) % 900))]) * 2 by next to prev"
    lead=, mark=plain
  done
} > ring.rules

timeout 30 "$PROGRAM" story ring.rules arrived --after 1000 --until 2000 --seed 1 > story
test "$(grep -c ' hop ' story)" -eq 92100
test "$(wc -l < story)" -eq 92103

# No two of its steps show the same time.
test "$(awk '$3 == "hop" { print $2 }' story | uniq | wc -l)" -eq 92100
