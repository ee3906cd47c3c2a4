# pondroute

Routes a storm's inflow hydrograph through a detention pond, a second at a time and in exact
integers, and prints the peak level, the peak outflow and the water balance. SPEC.md gives the file
formats, the rules and the failures.

## Running it

Build it with `stet build -o tmp/pondroute`.

    pondroute [--step N] [--tail N] POND HYDRO

`--step N` prints a table with a row every N seconds, and `--tail N` runs on for N seconds after the
storm. HYDRO may be `-`, for standard input.

    $ printf 'stage 0 0\nstage 1 1\nweir crest 0.5 1 1\nstart 0.4\n' > tmp/pond.txt
    $ printf '0 146\n1 76\n2 0\n' | tmp/pondroute --step 2 --tail 1 tmp/pond.txt -
    row 0 0.400000 0.400000 0.000000 0.000000 0.000000
    row 2 0.540000 0.540000 0.149000 0.009000 0.000000
    row 3 0.533789 0.533789 0.000000 0.006211 0.000000
    peak_level 0.540000 2
    peak_outflow 8.000 2
    start_storage 0.400000
    inflow 0.149000
    outflow 0.015211
    spill 0.000000
    end_storage 0.533789
    outlet crest 1 8.000

A week with 50 outlets takes a few seconds and about 12 MB, and the slowest pond that was tried took
16 s. Input is held a line at a time, so a very long line needs a few times its size in memory.

## What's proved

For every pond within the spec's limits, and any amount of water:

- A second's storage, outflow and spill are never negative, and add up to exactly the water that was
  available (P1).
- The storage is the greatest that the water supports, and never passes capacity (P2).
- Water spills exactly when there's more than a full pond and its outlets can take (P3), and only
  from a full pond.
- Below capacity, the outflow is between the rated flows at the storage and at one mL more (P4). So
  no water leaves a pond that one more mL wouldn't lift above an outlet.
- The starting volume is the least that reaches the start level (P5).
- Levels and rated flows are exactly those of the spec's formulas (R3, R5 to R8). Settling a second
  and finding the starting volume always finish, with no overflow.
- A run's totals balance: start storage plus inflow equals outflow plus spill plus storage. Printing
  them is only tested.

## What's only tested

- Reading the command line and the files, and which failure is reported.
- The inflow of each second (R9), the peaks, each outlet's first time, and the printed text. On
  generated ponds and storms, the whole output is compared with a slow model's (src/model.tests).
- The printed summary and rows balance (P6), and neither `--step` nor a redundant hydrograph row
  changes the summary (P7).
- The largest input, pipes and a full disk, by the scripts in test/.

Outside settling and the starting volume, any arithmetic or index that the compiler can't prove safe
is checked at run time. So a bug there would stop the program, and not wrap a number.
