#!/bin/sh
# Runs rules with crossing chains on a large sheet, through the built program, $PROGRAM.
set -eu

for length in 8 40; do
  row="Tile(w[1]) * $((length - 1)) by e to w"
  column="Tile(n[2]) * $((length - 1)) by s to n"
  cat > sheet.rules <<END
molecule Tile(w, e, n, s, dock)
rule cross: Tile(dock[.], e[1]), $row, Tile(dock[.], s[2]), $column
        <-> Tile(dock[3], e[1]), $row, Tile(dock[3], s[2]), $column @ 1e-4, 0
shape crossed: Tile(dock[1]), Tile(dock[1])
END
  awk 'BEGIN {
    for (at = 0; at < 10000; at++) {
      printf "%s Tile(dock[.]", at ? "," : "start 1"
      if (at % 100 > 0) printf ", w[%d]", 2 * (at - 1)
      if (at % 100 < 99) printf ", e[%d]", 2 * at
      if (at >= 100) printf ", n[%d]", 2 * (at - 100) + 1
      if (at < 9900) printf ", s[%d]", 2 * at + 1
      print ")"
    }
  }' >> sheet.rules

  # In a sheet of 100 by 100, a row and a column are a match unless they cross.
  starts=$((101 - length))
  timeout 30 "$PROGRAM" check sheet.rules > table
  test "$(awk '$1 == "cross" { print $3 }' table)" -eq $((starts * starts * (10000 - length * length)))

  timeout 30 "$PROGRAM" run sheet.rules --until 1 --samples 1 --seed 1 > counts
  test "$(tail -1 counts | cut -d, -f2)" -gt 1000
done
