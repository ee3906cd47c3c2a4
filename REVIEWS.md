# Reviews

## 2027-01-06, at 6d2e85a
**No bug was found.**

### What was tried
- About 21,000 generated single runs and checks, against a model written for this review from
  SPEC.md. They had allowances, ties, rows on a line, values of every size, CRLF, over 1000 leading
  zeros and damaged lines. The output, the exit code and the failure's line always agreed.
- Paths with links, `..`, `/./`, odd bytes and 1024 or 1025 characters, and odd `--uplift` values.
- Pipes that stall for 75 s or don't block, closed streams, signals, and the program piped into itself.
- The largest single storm at 200%, with a row each second (3 s). A plan of 100 day-long storms and
  100 drain limits (15 s). A file with 220 MB of leading zeros (13 MB of memory).

### For the owner to decide
SPEC.md or NOTES.md allows each of these, but each could hurt a user. The worst is first. Below, `/`
separates a file's lines, and the storm is `0 0 / 600 400 / 1800 0` unless another is given.

1. **A storm whose EVENT is mistyped is held to no limit.** Take the pond `stage 100 0 /
   stage 101 300 / stage 102 800 / orifice low 100.05 7854 0.61 / weir spillway 101.5 3 1.7`, and the
   plan `storm a y100 h / storm b Y100 h 200 / release y100 22`. Storm b releases 692.077 L/s, and the
   verdict is `pass`. The same slip in a limit is `unknown`. Should an event with no limit be refused?
2. **A storm file that's cut short can turn `fail` into `pass`.** With the pond `stage 100 0 /
   stage 101 200 / orifice low 100.05 7854 0.61` and `release e 25`, the storm spills 132 m³ and fails.
   Cut to `0 0 / 600 4`, it passes with no warning, since a last line needn't have its end, and a storm
   needn't end at zero. Should a check insist on either?
3. **A plan reached through a link takes its storms from beside the link.** With that pond and limit,
   `job/plan` names `h` and fails. A link to it from a folder that has another, smaller `h` passes, and
   the output doesn't say which file was read. Should PLAN's folder be that of the real file?
4. **Draining to an outlet's own level can be `never`, for a few mL.** A rated flow under 1 mL/s is 0,
   so the water stops just above the outlet. With the pond `stage 0 0 / stage 1 10 /
   orifice o 0 314 0.61` and the storm `0 0 / 600 4 / 1800 0`, `drain e 0 604800` fails with `never`,
   because 19 mL stay. To 0.001 it takes 12378 s, and with 400 mm² it reaches 0 in 10126 s. Draining to
   the crest of a 3 m weir is `never` too. Should README.md advise a LEVEL 1 mm above the outlet?
5. **R25 departs from the ticket's words, and the owner hasn't agreed to it yet.** At 10%,
   `0 0 / 1000 0.005 / 2000 0.010` brings 11 L, where rounding every row would bring 11.5 L. The flow
   differs by less than 0.001 L/s. This is the open question in NOTES.md.
6. **A named pipe that two storms share makes a check wait without a word,** for a second writer. With
   `storm a e pipe / storm b e pipe 40` and one writer, it was still waiting when it was stopped. An
   unnamed pipe gives `incomplete`. Should a file be read just once?
7. **`dry` can pass while water leaves by that outlet.** With the pond `stage 0 0 / stage 1 1 /
   orifice o 0.5 100000000 1 / start 0.5` and the storm `0 100 / 100 100`, all 10 m³ leave by `o`, and
   `dry e o` passes. It takes an outlet that's absurdly large for more than a trickle to do so. The
   owner accepted this for FIRST. Does that go for `dry` too?
8. **A file with a byte-order mark, as spreadsheets often save, is `malformed` on line 1,** which looks
   right in an editor. Should the mark be skipped?

## 2027-01-06, second review, at 4a17d69
**No bug was found.**

### What was tried
- 600 large runs, each also as a check with `drain` limits met to the second, against a new model
  written from SPEC.md. They had up to 1000 stage rows, 50 outlets and 100,000 hydrograph rows, and
  lasted from 2000 s to a week, with and without allowances. The output always agreed.
- Standard input as a terminal, a socket, a folder and a file that was already partly read. A
  terminal that hangs up, or a socket that's reset, partway through a storm is `missing`.
- CRLF across the edges of read buffers, input a byte at a time, numbers of about 1024 bytes, times
  of 3000 digits, a bad line after 2.2 billion blank ones, and each file given twice over.
- One row, outlet, storm or limit too many, on a line with a second fault. Unicode, NUL and `-` in
  paths, odd `--step` and `--tail` values, and low limits on open files, file size and memory.
- The largest plan, of 100 week-long storms with allowances and 100 drain limits. It took 24 s with
  2 outlets and 206 s with 50, in 320 MB, which is in line with README.md.

### For the owner to decide
These are new, so the numbers go on from the first review's. SPEC.md or NOTES.md allows each, and the
worst is first. The pond is that of 1, and `h` is `0 0 / 600 400 / 1800 0`.

9. **A worse storm can pass a `drain` limit that a milder one fails.** R20 counts from the highest
   peak, so the time before a later, higher peak is left out. With `drain e 100.1 36000`, the storm
   `0 0 / 600 400 / 1800 0 / 20000 0 / 20600 300 / 21800 0` fails at 41381 s. With 400 in place of
   300, the pond is fuller and drains later, but it passes at 25421 s. Is that meant for storms with
   two peaks?
10. **A plan or a pond that's cut short can turn `fail` into `pass`,** as a storm can (2). The plan
    `release e 22 / storm a e h 40` fails, and without its last digit it passes, at 4%. No line of the
    output shows the allowance. At 0%, the pond fails that limit if it ends with `start 101`, and
    passes if that line is lost. Should the output show each storm's allowance, and the start?
11. **A PATH that ends in a space and a number is read as another file with an allowance.** Beside
    files named `h` and `h 10`, `storm a e h 10` routes `h` at 10%, and passes `release e 23`, though
    `h 10` (`0 0 / 600 4000 / 1800 0`) would spill 858 m³. Should README.md warn of spaces in names?
12. **A comment that ends in a bare CR hides the next line.** Add `# wet pond`, a CR and `start 101` to
    the pond. Many editors show two lines, but the pond starts empty, and `h` passes `release e 22`
    where it would release 117.951 L/s. Should a bare CR be `malformed` in a comment too?
13. **A file that's replaced during a check can give two storms different versions.** With
    `storm a e h` and `storm b e h 40`, and `h` replaced between their reads by one a tenth the size,
    b's peak inflow was 56 beside a's 400, and `release e 22` passed. It took a slow pipe between
    them to show this. Reading each file once (6) would settle it too.
14. **`never` can mean only that the week ran out.** `h` meets `drain e 100.1 86400` in under 7 hours.
    The same storm starting at second 600,000 of a week's record fails it with `never`. Should the
    output tell that from a pond that can't drain?

## The owner's answers
1, 2, 6, 8, 12 and 13 are mended, and README.md says which cuts (2) still go unseen. The others stand
as built.
