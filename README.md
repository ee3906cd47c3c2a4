# pondroute

Routes a storm's inflow hydrograph through a detention pond, a second at a time and in exact
integers, and prints the peak level, the peak outflow and the water balance. It also checks a design
against all its storms. SPEC.md gives the file formats, the rules and the failures.

## Running it

Build it with `stet build -o tmp/pondroute`.

    pondroute [--step N] [--tail N] [--uplift PERCENT] POND HYDRO

`--step N` prints a table with a row every N seconds, and `--tail N` runs on for N seconds after the
storm. `--uplift PERCENT` raises the storm by a climate allowance. HYDRO may be `-`, for standard
input. Any input may start with a UTF-8 byte-order mark.

    $ printf 'stage 0 0\nstage 1 1\nweir crest 0.5 1 1\nstart 0.4\n' > tmp/pond.txt
    $ printf '0 146\n1 76\n2 0\n' | tmp/pondroute --step 2 --tail 1 tmp/pond.txt -
    row 0 0.400000 0.400000 0.000000 0.000000 0.000000
    row 2 0.540000 0.540000 0.149000 0.009000 0.000000
    row 3 0.533789 0.533789 0.000000 0.006211 0.000000
    peak_level 0.540000 2
    peak_outflow 8.000 2
    start_storage 0.400000
    inflow 0.149000
    outflow 0.015211
    spill 0.000000
    end_storage 0.533789
    outlet crest 1 8.000

A week with 50 outlets takes a few seconds and about 12 MB, and the slowest pond that was tried took
30 s. Comments, blanks and leading zeros take no memory, however long they are. A number's other
digits are held, so one that's far out of range needs a few times its size before it's refused.

## Checking a design

    pondroute --check PLAN POND

PLAN lists each event's storms, and its `release`, `freeboard`, `dry` and `drain` limits. The check
prints each storm's figures, each limit's worst storm, and a verdict. It exits with 0 for `pass` and
1 for `fail`.

    $ printf '0 146\n1 76\n2 0\n' > tmp/short.txt
    $ printf 'storm short y10 short.txt\nrelease y10 5\ndrain y10 0.534 60\n' > tmp/plan.txt
    $ tmp/pondroute --check tmp/plan.txt tmp/pond.txt
    storm short 146.000 8.000 0.540000 0.000000
    fail release y10 5.000 8.000 short
    pass drain y10 0.534000 60 1 short
    verdict fail

Every storm's event needs at least one limit, or the storm is `unknown`. For a storm that need only
avoid spilling, write `freeboard EVENT 0`.

A storm whose last row has a flow above 0 and no line end may have been cut short, so a check refuses
it as `incomplete`. These cuts still go unseen, if what's left is valid:
- in a storm's file, a cut just after a line end, or in a comment or the blanks that begin a line
- one that leaves a last flow of 0, as when `600 0.5` becomes `600 0`
- any cut in POND, in PLAN (an allowance of 40 can become 4), or in a single run's HYDRO

A storm's path starts from PLAN's folder, and may lead to any file that you can read. Each storm
takes about as long as routing it alone until it has drained. They're all read first, so 100 storms
of 100,000 rows take up to 290 MB, and routing each for a week with 50 outlets took 4.5 minutes in
all.

Storms whose PATH is written the same, byte for byte, get the same contents, even from a pipe.
Nothing is promised for two spellings, such as `h` and `./h`.

## Climate allowances

An allowance raises a storm's flows by a whole percentage from 0 to 200, to the nearest 0.001 L/s. A
single run takes it as `--uplift PERCENT`, and a plan's storm as a last field, so one file can serve
several storms.

    $ printf 'storm today y10 short.txt\nstorm future y10 short.txt 40\nrelease y10 20\n' > tmp/plan.txt
    $ tmp/pondroute --check tmp/plan.txt tmp/pond.txt
    storm today 146.000 8.000 0.540000 0.000000
    storm future 204.400 21.508 0.577340 0.000000
    fail release y10 20.000 21.508 future
    verdict fail

A row that lies exactly on the line between its neighbours stays on it, and isn't rounded by itself
(R25). So there the flow may differ from a spreadsheet's, by less than 0.001 L/s. With an allowance
on every storm, the largest plan takes 320 MB.

## What's proved

The proofs start from the pond, the storms, the limits and the options as the program has read them,
and end at the bytes given to standard output. They hold for every input that it accepts. Reading is
only tested: that valid input is accepted, and that each number, allowances included, is the one
written in the right file or option. Numbers such as R24 and P7 name SPEC.md's rules and promises.

**The output**
- A single storm's run that exits with 0 has printed exactly the table and the summary that the
  spec's rules give, byte for byte. So the summary doesn't depend on `--step` (half of P7).
- Nothing goes to standard output until every file has been accepted. After that, nothing can
  overflow or crash, and the only exit codes are 0, 1 for `verdict fail`, and 5 if the output can't
  be written.
- A run that exits with 0 or 1 writes nothing to standard error. Any other writes one message there.
- The program uses only its arguments, files that it reads, and the standard streams. The compiler
  checks that.

**An allowance**
- Each row keeps its time, and its flow is raised to the nearest 0.001 L/s, halves up, and never
  lowered (R24). The exception is a row partway along a straight rise or fall, which is left out so
  that it isn't rounded by itself (R25).
- Leaving those rows out never shortens the storm or cuts off its peak.
- With an allowance of 0, the rows are routed exactly as they were read (P11).
- Each storm is raised by the allowance that was read for it, in the same way in a single run and in
  a check.

**The storm**, as it's been raised
- The total inflow up to each second is exactly R9's. It never falls, and nothing arrives in the tail.
- A second brings no less than the lower of the two hydrograph rows around it, and no more than the
  higher. By each row, the total is the area under the hydrograph, less at most half a mL.

**Each second**
- Storage, outflow and spill are never negative, and add up to exactly the water that was available
  (P1).
- The pond keeps as much as it can while leaving enough for the outlets' rated flow at that level,
  and never more than its capacity (P2).
- Water spills exactly when there's more than a full pond and its outlets can take (P3), and only
  from a full pond.
- Below capacity, the outflow is between the rated flows at the storage and at one mL more (P4). So
  water leaves only when the pond is above an outlet, or one more mL would put it there.
- Levels and rated flows are exactly those of the spec's formulas (R3, R5 to R8).

**A whole run**
- It starts with the least volume that reaches the `start` level (P5), or empty if POND has no
  `start`. It ends at the last hydrograph time plus the tail.
- At every second, the storage and the totals of inflow, outflow and spill are those of R9 to R11
  and R15, and they balance.
- The peaks and their times, and each outlet's FIRST and RATED, are those of R12 to R14.
- The water never stood above `peak_level`, and if anything spilled, that level is a full pond.
- An outlet is `never` exactly when `peak_level` isn't above it. Like `dry`, this goes by the level
  alone, so a trickle may still have left by that outlet.
- The outflow and spill together are at most `peak_outflow` times the length of the run.
- Finding the starting volume and routing up to a given time always finish. That a whole table or
  check finishes is only tested.

**A check**
- One that exits with 0 or 1 has printed exactly the lines of R21 to R23, for every storm and limit
  that was read. Each line's worst storm is the first in the plan that has the worst value.
- The verdict is `pass`, and the exit code 0, exactly when every storm meets every limit of its
  event and none spills (P8).
- There's a verdict only if every storm's event has at least one limit (P12).
- Each storm starts from the pond's start, and its figures are those of routing it alone with the
  same allowance, whatever the tail (P9).
- No PATH is read twice, and each storm is what its PATH gave, raised by its own allowance. So
  storms with the same PATH have the same rows before they're raised (P13).
- A drain time is the one that routing to second 604800 gives, though the program stops sooner when
  the water has drained or stands still.
- Adding rows of zero flow to the end of a storm that ends at zero changes nothing in the output, at
  any allowance, as long as the file stays within the limits on rows and time (P10).

The claims state the spec's rules as `spec fn`s: the seconds, peaks and drain times in
src/scenario.stet, the limits and the verdict in src/design.stet, the text in src/expected.stet and
src/expected_check.stet, and the formulas beside their code. That those say what SPEC.md says is a
matter of reading them, and of the tests against the models. The same goes for the one-line helpers
that the claims share with the code, such as `Stages.capacity`, and the limits in src/units.stet.

## What's only tested

- **Reading the command line and the files:** that the numbers which are routed are the ones that
  were written, that valid input is accepted, that a flow raised past the limit is refused on its
  line, and which failure is reported, with its message and exit code. Generated files are laid out
  in the ways that the spec allows. They're also damaged, a CR or a byte-order mark is put at every
  place in small ones, and storms are cut at every byte (R26). The failure is compared with a model's
  (src/refusal_model.tests). The command line, unreadable files, storms' paths and the limits on
  counts have examples.
- That a byte-order mark at the start of a generated input, good or bad, changes no result (P14).
- **That the claims are the spec.** The whole output is compared with that of a slow model, which
  shares no code with them (src/model.tests). It's run on generated storms of up to 18 seconds, in
  small ponds and out to the limits on stage rows, outlets, levels, volumes and flows. In an
  ordinary pond, it's run on two storms of hours and one of 3000 rows. R9 alone is compared over
  segments of days. A check is compared with src/check_model.tests, on generated plans of up to 4
  short storms and 5 limits in small ponds. Draining at the very end of the week has examples. The
  generated storms come with and without allowances, and some share a file.
- The summary and the rows balance when they're read back from the text (P6), and a redundant
  hydrograph row doesn't change the summary, with or without an allowance (the other half of P7).
- That a megabyte of comment, blanks, leading zeros or junk is read under a memory limit of 300 KB.
- The largest single storm, a plan of 100 storms and 100 limits, pipes, a file that's replaced
  during a check and a full disk, by the scripts in test/.

## What's checked at run time

While the input is read, any arithmetic or index that the compiler can't prove safe is checked, and
so are the conditions that the proofs start from, such as that stages and times rise. So a bug there
would stop the program, and not wrap a number. The proofs assume that memory doesn't run out.
