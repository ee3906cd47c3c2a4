#!/bin/sh
# Checks the largest plan: 100 storms and 100 limits, in a pond with 1000 stages. One storm has
# 100,000 rows, and another is still draining at the end of the week. The rest share one file,
# each with its own allowance.
set -eu

awk 'BEGIN { for (i = 0; i < 1000; i++) print "stage", i, i * 1000; print "orifice o 0 100 0.6" }' > pond
awk 'BEGIN { for (i = 0; i < 100000; i++) print i * 6, i % 2 * 2 }' > long
printf '0 0\n60 20\n120 0\n' > short
printf '0 0\n60 100000\n120 0\n' > flood

awk 'BEGIN {
  print "storm long small long"
  print "storm flood large flood"
  for (i = 0; i < 98; i++) print "storm s" i, "small short", 2 * i
  for (i = 0; i < 99; i++) print "drain small", 1 + i, 0
  print "drain large 1 604800"
}' > plan

code=0
"$PROGRAM" --check plan pond > out || code=$?
[ $code = 1 ]
[ "$(wc -l < out)" -eq 201 ]
[ "$(grep -c '^pass drain small .* 0 0 long$' out)" -eq 99 ]
grep -qx 'fail drain large 1.000000 604800 never flood' out
grep -qx 'verdict fail' out

# expect_figures NAME PEAK_INFLOW ARGUMENTS...
expect_figures() {
  name=$1 peak=$2
  shift 2
  alone=$("$PROGRAM" pond "$@" | awk '{ value[$1] = $2 }
    END { print value["peak_outflow"], value["peak_level"], value["spill"] }')
  grep -qx "storm $name $peak $alone" out
}

expect_figures long 2.000 long
expect_figures flood 100000.000 flood
expect_figures s0 20.000 short
expect_figures s97 58.800 short --uplift 194
