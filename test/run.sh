#!/bin/bash
# Tries the built program, $PROGRAM, on what a simulated machine can't show.
set -eu

# expect_failure CODE MESSAGE ARGUMENTS...
expect_failure() {
  local expected="$1 pondroute: $2" code=0
  shift 2
  "$PROGRAM" "$@" > out 2> err || code=$?
  if [ "$code $(cat err)" != "$expected" ] || [ -s out ]; then
    echo "$*: expected '$expected' and no output, but got '$code $(cat err)'"
    exit 1
  fi
}

printf 'stage 0 0\nstage 1 1\nweir w 0.99 1 1\n' > pond
printf '0 1200\n1 1200\n' > storm
cat > expected <<'END'
peak_level 1.000000 1
peak_outflow 200.000 1
start_storage 0.000000
inflow 1.200000
outflow 0.001000
spill 0.199000
end_storage 1.000000
outlet w 1 1.000
END

expect_summary() {
  "$PROGRAM" "$@" > out
  diff expected out
}

# Files, pipes and odd names all work as inputs.
cp pond ./-p
ln -s storm link
expect_summary pond storm
expect_summary -p link
expect_summary "$PWD/pond" - < storm
cat storm | expect_summary pond -
expect_summary <(cat pond) <(cat storm)

mkdir folder
expect_failure 3 'missing: folder' folder storm
expect_failure 3 'missing: ' '' storm
expect_failure 3 'missing: -' pond - < folder
forms='pondroute [--step N] [--tail N] [--uplift PERCENT] POND HYDRO, or pondroute --check PLAN POND'
expect_failure 2 "usage: unknown or repeated option --help ($forms)" --help

code=0
"$PROGRAM" pond storm > /dev/full 2> err || code=$?
[ "$code $(cat err)" = '5 pondroute: write: standard output' ]

# A plan's storms may be anywhere, by any name, and a pipe is read once.
mkdir -p jobs/a
ln -s jobs/a job
cp storm jobs/up
cp storm job/$'\xff'
cp storm job/-
long=$(printf './%.0s' {1..511})/-  # 1024 bytes
for path in ../up ../../link "$PWD/storm" $'\xff' - "$long" /dev/fd/3; do
  printf 'storm s e %s\nrelease e 200\n' "$path" > job/plan
  code=0
  "$PROGRAM" --check job/plan pond > out 2>&1 < /dev/null 3< <(cat storm) || code=$?
  [ $code = 1 ]
  diff - out <<'END'
storm s 1200.000 200.000 1.000000 0.199000
pass release e 200.000 200.000 s
verdict fail
END
done

printf 'storm s e ../a\nrelease e 200\n' > job/plan
expect_failure 3 'missing: ../a' --check job/plan pond
expect_failure 3 'missing: job' --check job pond

# Storms with one PATH get the same hydrograph, whatever happens to the file after it's been read.
expect_one_hydrograph() {
  printf 'storm a e %s\nstorm slow e %s\nstorm b e %s 40\nfreeboard e 0\n' "$1" "$2" "$1" > plan
  timeout 20 "$PROGRAM" --check plan pond > out
  grep '^storm [ab] ' out | cut -d ' ' -f 3 | diff <(printf '100.000\n140.000\n') -
}

printf '0 100\n1 100\n' | tee small > replaced
printf '0 10\n1 10\n' > smaller
mkfifo pipe

timeout 20 sh -c '{ mv smaller replaced; cat small; } > pipe' &
expect_one_hydrograph replaced pipe
wait $!

timeout 20 sh -c 'cat small > pipe' &
expect_one_hydrograph pipe small
wait $!

printf 'stage 100 0\nstage 101 300\nstage 102 800\n' > site
printf 'orifice low 100.05 7854 0.61\nweir spillway 101.5 3 1.7\n' >> site
printf 'storm b e /dev/stdin 40\nstorm a e /dev/stdin\nrelease e 22\n' > plan
code=0
printf '0 0\n600 400\n1800 0\n' | "$PROGRAM" --check plan site > out || code=$?
[ $code = 1 ]
diff - out <<'END'
storm b 560.000 24.184 101.349191 0.000000
storm a 400.000 21.426 101.069794 0.000000
fail release e 22.000 24.184 b
verdict fail
END
