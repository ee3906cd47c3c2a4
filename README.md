# pondroute

A detention pond holds back a storm's runoff and lets it out slowly. `pondroute` is for the drainage
engineer who designs one. Given the pond and a storm's inflow, it works out how high the water rises
and how fast it leaves. This is called routing the storm. It can also check a design against all of
its storms and limits at once.

It works a second at a time in exact whole numbers, so no water is gained or lost by rounding.
SPEC.md gives the full rules, the limits on the input and the error messages.

## Routing a storm

Build the program, and go to the folder where the examples below are run.

    stet build -o tmp/pondroute
    cd tmp

First describe the pond.

    cat > pond.txt <<END
    stage 100 0
    stage 101 300
    stage 102 800
    orifice low 100.05 7854 0.61
    weir spillway 101.5 3 1.7
    END

- Each `stage` line gives a water level in m, and the volume in m³ that the pond holds up to it. This
  pond's floor is at 100 m, and it holds 800 m³ at the top of its bank, which is at 102 m.
- An `orifice` line gives a name, the level of its centre in m, its area in mm² and its discharge
  coefficient. This one is a hole 100 mm across.
- A `weir` line gives a name, the level of its crest in m, its length in m and its coefficient in
  m^0.5/s.
- The pond starts empty, unless a line such as `start 100.5` gives its starting level in m.

Then write the storm's hydrograph. Each row is a time in seconds and an inflow in L/s, and the flow
runs in a straight line from one row to the next. This storm peaks at 400 L/s after ten minutes, and
is over in half an hour.

    cat > storm.txt <<END
    0 0
    600 400
    1800 0
    END

In any input file, blank lines and lines that start with `#` are skipped, and so is a UTF-8
byte-order mark at its start.

Now route the storm. `--step 900` asks for a table with a row every 900 seconds, and `--tail 1000`
carries on for 1000 seconds after the storm. Both are optional. To read the storm from standard
input, give `-` as its file.

    $ ./pondroute --step 900 --tail 1000 pond.txt storm.txt
    row 0 100.000000 0.000000 0.000000 0.000000 0.000000
    row 900 100.725206 217.561994 225.000000 7.438006 0.000000
    row 1800 101.068418 334.209106 135.000000 18.352888 0.000000
    row 2700 101.030242 315.121198 0.000000 19.087908 0.000000
    row 2800 101.026045 313.022828 0.000000 2.098370 0.000000
    peak_level 101.069794 1736
    peak_outflow 21.426 1724
    start_storage 0.000000
    inflow 360.000000
    outflow 46.977172
    spill 0.000000
    end_storage 313.022828
    outlet low 213 21.426
    outlet spillway never 0.000

So the pond rises to 101.07 m, and cuts the storm's 400 L/s down to 21.4 L/s.

- A `row` gives the time in seconds, the level in m and the volume stored in m³. Then come the
  inflow, the outflow and the spill since the row before, all in m³. Outflow leaves by the outlets,
  and spill goes over the bank.
- `peak_level` is the highest level in m, and `peak_outflow` is the greatest flow out in L/s,
  including any spill. Each is followed by the second at which it peaked.
- The next five lines are the water balance in m³. What the pond started with and what came in add
  up to the outflow, the spill and what's left.
- An `outlet` line gives the first second at which the water was above that outlet, or `never`, and
  then the outlet's flow in L/s at the peak level.

## Checking a design

A plan lists the storms of each design event, such as the 100-year flood, and the limits that the
pond has to meet in all of that event's storms.

    cat > plan.txt <<END
    storm today y100 storm.txt
    storm future y100 storm.txt 40
    release y100 22
    freeboard y100 0.3
    dry y100 spillway
    drain y100 100.051 86400
    END

A `storm` line gives a name, an event and the path of a hydrograph. It may end with a climate
allowance, which is a whole percentage from 0 to 200. That raises each flow, to the nearest
0.001 L/s, so one file can serve several storms. To raise the storm in a single run, use an option
such as `--uplift 40`.

Each limit names its event, and there are four kinds.

- `release` is the greatest peak outflow that's allowed, in L/s.
- `freeboard` is the least height, in m, that has to be left between the peak level and the bank.
- `dry` names an outlet that the water mustn't rise above.
- `drain` gives a level in m, and the most seconds that the water may take, from its peak, to fall
  to that level and stay there.

Now run the check.

    $ ./pondroute --check plan.txt pond.txt
    storm today 400.000 21.426 101.069794 0.000000
    storm future 560.000 24.184 101.349191 0.000000
    fail release y100 22.000 24.184 future
    pass freeboard y100 0.300000 0.650809 future
    pass dry y100 spillway 0.150809 future
    pass drain y100 100.051000 86400 34482 future
    verdict fail

A `storm` line gives the peak inflow and the peak outflow in L/s, the peak level in m and the spill
in m³. Each limit is then repeated after `pass` or `fail`, with its worst value and the storm that
gave it. For `dry`, that value is how far the water stayed below the outlet, in m. This pond fails,
because the raised storm releases 24.184 L/s where 22 are allowed.

The verdict is `pass` only if every limit passes and no storm spills. The exit code is 0 for `pass`
and 1 for `fail`. A higher code means an error, which is given in one line on standard error.

## What to watch for

**Levels and draining**
- Water may stop just above an outlet, so set a `drain` level 1 mm higher than the outlet, as the
  plan above does. A pond whose only outlet is a weir at 101.5 m can give `never` for
  `drain y100 101.5 604800`, though it reaches 101.501 m within two hours.
- `drain` counts from the highest peak, even if an earlier one was above its level. So a storm with
  a larger second burst can get a shorter time.
- For `drain`, `never` means not by second 604800, a week after the hydrograph's time 0. That's so
  even for a storm that comes late in the week, and has little time left to drain.
- `dry`, `drain` and an outlet's `never` go by the level alone. A trickle may still leave by an
  outlet that the water only just reaches.

**Plans and their storms**
- Every storm's event needs at least one limit, or the storm is refused as `unknown`. For a storm
  that need only avoid spilling, write `freeboard EVENT 0`.
- A storm's path can't hold a space: `h 10` is the file `h` with an allowance of 10%.
- A storm's path starts from the plan's folder, and may lead to any file that you can read.
- Storms whose paths are written the same, byte for byte, get the same contents, even from a pipe.
  Nothing is promised for two spellings, such as `h` and `./h`.
- When a storm is raised, a row that lies exactly on the line between its neighbours stays on that
  line, and isn't rounded by itself. So there the flow may differ from a spreadsheet's, by less than
  0.001 L/s.

**Files that were cut short**

A storm whose last row has a flow above 0 and no line end may have been cut short, so a check
refuses it as `incomplete`. Other cuts go unseen, if what's left is valid.
- A storm's file may be cut just after a line end, or in a comment or the blanks that begin a line.
- A cut may leave a last flow of 0, as when `600 0.5` becomes `600 0`.
- No cut is looked for in a pond, in a single run's storm, or in a plan, where an allowance of 40
  can become 4.

## Time and memory

Routing a week with 50 outlets takes a few seconds and about 12 MB, and the slowest pond that was
tried took 30 seconds.

In a check, each storm takes about as long as routing it alone until it has drained. All the storms
are read first, so the largest plan, of 100 storms with 100,000 rows each, takes up to 290 MB, or
320 MB with an allowance on every storm. Routing each of those for a week with 50 outlets took
4.5 minutes in all.

Comments, blanks and leading zeros take no memory, however long they are. A number's other digits
are held, so one that's far out of range needs a few times its own size before it's refused.

## What's proved

The program is written in Stet, whose compiler proves claims about the code for every input. The
proofs here start from the pond, the storms, the limits and the options as the program has read
them, and end at the bytes that it prints. Reading itself is only tested.

**Routing a storm**
- A run that succeeds has printed exactly the table and the summary that SPEC.md's rules give. That
  covers every level, volume, flow, peak and time. So the summary doesn't depend on `--step`.
- The pond starts with the least water that reaches its `start` level, or empty if it has none. The
  run ends at the storm's last row, plus the tail.
- Each second's inflow lies between the flows of the two rows around it, and nothing arrives in the
  tail. By each row, the total is the area under the hydrograph, less at most half a mL. With
  an allowance, these are the rows as they've been raised.
- No water is gained or lost, in any second or over the whole run, and no volume is negative.
- Each second, the pond keeps as much as it can while leaving enough for what its outlets pass at
  that level. Unless it's full, the outflow is between what their formulas give for the water that's
  stored and for one mL more.
- The pond never holds more than its capacity. Water spills exactly when there's more than a full
  pond and its outlets can take.
- The water never stood above `peak_level`, and an outlet is `never` exactly when that level isn't
  above it. All that left is at most `peak_outflow` times the length of the run.

**A climate allowance**
- Each row keeps its time, and its flow is raised to the nearest 0.001 L/s, with halves going up.
  The exception is a row partway along a straight rise or fall, which is left out so that it isn't
  rounded by itself. That never shortens the storm or cuts off its peak.
- An allowance never lowers a row's flow, and one of 0 leaves the rows exactly as they were read.

**Checking a design**
- A check that gives a verdict has printed exactly the lines that SPEC.md's rules give, for every
  storm and limit that was read. If storms tie for the worst, the first in the plan is named.
- The verdict is `pass`, and the exit code 0, exactly when every storm meets every limit of its
  event and none spills. There's no verdict unless every storm's event has a limit.
- Each storm's figures are those of routing it alone with the same allowance, whatever the tail.
- No storm's path is read twice, so storms that share one have the same rows before they're raised.
- A drain time is the one that routing for the whole week gives, though the program stops sooner
  when the water has drained or stands still.
- Adding rows of zero flow to a storm that ends at zero changes nothing in the output, at any
  allowance, as long as the file stays within the limits on rows and time.

**Errors**
- Nothing is printed on standard output until every file has been accepted.
- Once the input has been read and its storms raised, nothing can overflow or crash. The only error
  that's left is output that can't be written.
- A run that gives its results writes nothing to standard error, and any other writes one message.
- The program uses only its arguments, files that it reads, and the standard streams.

While the input is read, anything that the compiler can't prove safe is checked as it runs. So are
the conditions that the proofs start from, such as that stages and times rise. A bug there would
stop the program, and not wrap a number. The proofs assume that memory doesn't run out.

## What's only tested

- **Reading the command line and the files is only tested.** That includes that valid input is
  accepted, that the numbers which are routed are the ones that were written, and which error is
  reported. Generated files are laid out in the ways that SPEC.md allows, damaged, cut at every
  byte, and given stray carriage returns and byte-order marks. Each error is compared with that of a
  separate model. The command line, unreadable files, storms' paths and the limits on counts are
  tested by examples.
- **That the claims say what SPEC.md says is a matter of reading them, and of tests.** They restate
  its rules in src/scenario.stet, src/design.stet, src/expected.stet and src/expected_check.stet,
  and beside the code of each formula. They share the limits in src/units.stet with the code, and a
  few one-line helpers, such as the pond's capacity. So the whole output is also compared with slow
  models that share no code with the program. Those are run on short generated storms in ponds up
  to the largest allowed, on a few storms that last for hours, and on plans of up to 4 storms and
  5 limits in small ponds.
- Finding the starting volume and routing up to a given time are proved to finish. That a whole
  table or check finishes is only tested.
- Tests show that the printed figures balance when they're read back, that an extra row on the line
  between its neighbours doesn't change the summary, and that a byte-order mark at the start of a
  file changes no result.
- Tests read a megabyte of comment, blanks, leading zeros or junk within 300 KB of memory.
- The scripts in test/ try the built program on the largest single storm, a plan of 100 storms and
  100 limits, pipes, a file that's replaced during a check, and a full disk.

To check all of this, run `stet prove --thorough` and then `stet test --thorough --scripts`. Each
module's tests are beside it in src/, and those of the whole command are in src/end_to_end/.
