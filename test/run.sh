#!/bin/sh
# Runs large models through the built program, $PROGRAM. It starts in an empty folder.
set -eu

# A million molecules have half a trillion pairs to choose from, and all but one find a partner.
cat > dimers.rules <<'END'
molecule A(x)
start 1000001 A()
rule pair: A(x[.]), A(x[.]) -> A(x[1]), A(x[1]) @ 1
shape single: A(x[.])
shape dimer: A(x[1]), A(x[1])
END
"$PROGRAM" run dimers.rules --until 100 --samples 1 --seed 1 > counts
printf 'time,single,dimer\n0,1000001,0\n100,1,500000\n' | diff - counts
