#!/bin/sh
# Routes the largest input that the limits allow: 1000 stages, 50 outlets, 100,000 hydrograph rows
# and a table row for each second of a week. The pond fills, spills and then drains.
set -eu

awk 'BEGIN {
  for (i = 0; i < 999; i++) print "stage", i * 11 - 1000, i * 100000
  print "stage 10000 100000000"
  for (i = 0; i < 25; i++) {
    print "orifice o" i, i * 400 - 1000, 20000, 0.6
    print "weir w" i, 9900 + i, 0.001, 1.7
  }
}' > pond

# A line can be any length, so the storm begins with a comment of 20 MB.
{
  printf '#'
  head -c 20000000 /dev/zero
  awk 'BEGIN { print ""; for (i = 0; i < 100000; i++) print i * 6, i % 2 * 1000000 }'
} > storm

"$PROGRAM" --step 1 --tail 4806 pond storm > out

# Without their points, volumes are whole mL, and small enough for awk to add exactly.
tr -d . < out | awk '
  function check(holds, what) { if (!holds) { print what ": " $0; failed = 1; exit 1 } }
  $1 == "row" {
    check($2 == rows++, "a row is missing")
    check(storage + $5 == $6 + $7 + $4, "a row does not balance")
    storage = $4; total["inflow"] += $5; total["outflow"] += $6; total["spill"] += $7
  }
  $1 in total { check($2 == total[$1] && $2 > 0, "a total differs from its rows") }
  $1 == "end_storage" { check($2 == storage, "the end storage differs from the last row") }
  $1 == "outlet" && $3 != "never" { flowing++ }
  END { if (!failed) check(rows == 604801 && flowing == 50, "rows or outlets are missing") }
'

grep -qx 'inflow 299997000.000000' out  # 599,994 s at a mean of 500 m³/s
grep -q '^peak_level 10000.000000 ' out

# A storm of half the size, raised by 100%, is the same one, right up to the limit on flows.
awk 'BEGIN { for (i = 0; i < 100000; i++) print i * 6, i % 2 * 500000 }' > half
"$PROGRAM" --step 1 --tail 4806 --uplift 100 pond half | cmp out -
