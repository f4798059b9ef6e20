#!/bin/sh
# Asks the built program, $PROGRAM, for stories of networks with local rates, in an empty folder.
set -eu

cat > network.rules <<'END'
molecule A(l, r, u, d)
start 300 A()
rule join: A(r[.]), A(l[.]) <-> A(r[1]), A(l[1]) @ 0.01 local 0.01, 1
rule cross: A(u[.], r[_]), A(d[.]) -> A(u[1], r[_]), A(d[1]) @ 0.01 local 0.01
rule part: A(u[1], l[.]), A(d[1]) -> A(u[.], l[.]), A(d[.]) @ 1
shape x: A(l[_], r[_], u[_], d[_])
END
timeout 30 "$PROGRAM" run network.rules --until 30 --samples 3 --seed 1 > counts
printf 'time,x\n0,0\n10,55\n20,40\n30,37\n' | diff - counts

timeout 30 "$PROGRAM" story network.rules x --after 30 --until 1000 --seed 1 > story
grep -qx 'x formed at time 30.015408275133918, on firing 14378, from A#172' story

# A story takes seconds, however many old bonds could join a plain step's pieces. These networks
# have a loose limit, one that rules out nothing, many small rings, and fewer bonds.
tell() {
  cat > mesh.rules <<END
molecule A(l, r, u)
start 150 A()
rule join: A(r[.]), A(l[.]) <-> A(r[1]), A(l[1]) @ $1, 1
rule cross: A(u[.], r[_]), A(u[.], l[_]) <-> A(u[1], r[_]), A(u[1], l[_]) @ $1, 1
shape x: A(u[_]) * 3 by r to l
END
  timeout 30 "$PROGRAM" story mesh.rules x --after 45 --until 1000 --seed 1 > story
  test "$(wc -l < story)" -gt 1000
}

tell '0.03 local 0.03 within 12'
tell '0.03 local 0.03 within 1000'
tell '0.03 local 1'
tell '0.01 local 0.1'
