# pondroute

Routes a storm's inflow hydrograph through a detention pond, a second at a time and in exact
integers, and prints the peak level, the peak outflow and the water balance. SPEC.md gives the file
formats, the rules and the failures.

## Running it

Build it with `stet build -o tmp/pondroute`.

    pondroute [--step N] [--tail N] POND HYDRO

`--step N` prints a table with a row every N seconds, and `--tail N` runs on for N seconds after the
storm. HYDRO may be `-`, for standard input.

    $ printf 'stage 0 0\nstage 1 1\nweir crest 0.5 1 1\nstart 0.4\n' > tmp/pond.txt
    $ printf '0 146\n1 76\n2 0\n' | tmp/pondroute --step 2 --tail 1 tmp/pond.txt -
    row 0 0.400000 0.400000 0.000000 0.000000 0.000000
    row 2 0.540000 0.540000 0.149000 0.009000 0.000000
    row 3 0.533789 0.533789 0.000000 0.006211 0.000000
    peak_level 0.540000 2
    peak_outflow 8.000 2
    start_storage 0.400000
    inflow 0.149000
    outflow 0.015211
    spill 0.000000
    end_storage 0.533789
    outlet crest 1 8.000

A week with 50 outlets takes a few seconds and about 12 MB, and the slowest pond that was tried took
30 s. Comments, blanks and leading zeros take no memory, however long they are. A number's other
digits are held, so one that's far out of range needs a few times its size before it's refused.

## What's proved

The proofs start from the pond, the storm and the step that were read, and end at the bytes given to
standard output. They hold for every input within the spec's limits.

**The output**
- A run that exits with 0 has printed exactly the table and the summary that the spec's rules give,
  byte for byte. So the summary doesn't depend on `--step` (half of P7).
- Nothing goes to standard output until both files have been accepted. After that, nothing can
  overflow or crash, and the run exits with 0, or with 5 if the output can't be written.
- A run that succeeds writes nothing to standard error, and one that fails reports just once.
- The program uses only its arguments, files that it reads, and the standard streams. The compiler
  checks that.

**The storm**
- The inflow by each second is exactly R9's. It never falls, and nothing arrives in the tail.
- A second brings no less than the lower of the two hydrograph rows around it, and no more than the
  higher. By each row, the total is the area under the hydrograph, less at most half a mL.

**Each second**
- Storage, outflow and spill are never negative, and add up to exactly the water that was available
  (P1).
- The storage is the greatest that the water supports, and never passes capacity (P2).
- Water spills exactly when there's more than a full pond and its outlets can take (P3), and only
  from a full pond.
- Below capacity, the outflow is between the rated flows at the storage and at one mL more (P4). So
  no water leaves a pond that one more mL wouldn't lift above an outlet.
- Levels and rated flows are exactly those of the spec's formulas (R3, R5 to R8).

**A whole run**
- It starts with the least volume that reaches the start level (P5), or empty if there's none, and
  ends the tail's length after the last hydrograph row.
- At every second, the storage and the totals of inflow, outflow and spill are those of R9 to R11
  and R15, and they balance.
- The peaks and their times, and each outlet's FIRST and RATED, are those of R12 to R14.
- The water never stood above `peak_level`, and an outlet is `never` exactly when that level isn't
  above it. If anything spilled, the peak is a full pond. No more left than `peak_outflow` would
  carry in the length of the run.
- Finding the starting volume and routing up to any time always finish.

The claims state the spec's rules as `spec fn`s: the seconds and peaks in src/scenario.stet, the text
in src/expected.stet, and the formulas beside their code. That those say what SPEC.md says is a
matter of reading them, and of the tests against the model. The same goes for the one-line helpers
that the claims share with the code, such as `Stages.capacity`, and the limits in src/units.stet.

## What's only tested

- **Reading the command line and the files:** that the numbers which are routed are the ones that
  were written, that valid input is accepted, and which failure is reported, with its message and
  exit code. Generated files are laid out in the ways that the spec allows. They're also damaged,
  and the failure is compared with a model's (src/refusal_model.tests). The command line, unreadable
  files and the limits on counts have examples.
- **That the claims are the spec.** The whole output is compared with that of a slow model, which
  shares no code with them (src/model.tests). It's run on generated storms of up to 18 seconds, in
  small ponds and out to the limits on stage rows, outlets, levels, volumes and flows. In an
  ordinary pond, it's run on two storms of hours and one of 3000 rows. R9 alone is compared over
  segments of days.
- The summary and the rows balance when they're read back from the text (P6), and a redundant
  hydrograph row doesn't change the summary (the other half of P7).
- That a megabyte of comment, blanks, leading zeros or junk is read under a memory limit of 300 KB.
- The largest input, pipes and a full disk, by the scripts in test/.

## What's checked at run time

While the input is read, any arithmetic or index that the compiler can't prove safe is checked, and
so are the conditions that the proofs start from, such as that stages and times rise. So a bug there
would stop the program, and not wrap a number. The proofs assume that memory doesn't run out.
