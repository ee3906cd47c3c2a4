# Notes

## Rules that must always hold
1. No water is gained or lost: what was in the pond plus what came in equals what left plus what
   remains, in every second, every table row and the summary.
2. A run starts with the least water that reaches the `start` level.
3. Each second ends at the highest storage that its water can support, up to the bank. Water goes
   over the bank only when the pond is full and the outlets can't carry the rest.
4. The outlets pass what their formulas give at the pond's level, exactly, however large the pond.
5. Results depend on the pond and the storm, and not on how they're written. At any allowance, a
   summary doesn't change with `--step` or with a row on the line between its neighbours, and a
   check doesn't change with rows of zero flow after a storm that ends at zero, within the limits on
   a hydrograph. Putting a byte-order mark at the start of an input that has none changes no result.
6. A check gives a verdict only if every storm is held to at least one limit. The verdict is `pass`
   exactly when every storm meets every limit of its event and none spills.
7. Each storm's figures are those of routing its hydrograph alone with its own allowance, whatever
   else the plan holds. Storms with the same PATH have the same hydrograph.
8. Bad input gives no results: only one line, naming the first failure in the spec's order.
9. A valid file is never too large for memory, however long its lines are.

## Other rules
- A failure's DETAIL is just `PATH` or `PATH:LINE`, with control characters other than tab
  escaped so that it stays one line. So are bytes that aren't UTF-8. For `usage` it's the reason and
  the synopsis, which is the check's alone if any argument is `--check`. For `write` it's
  `standard output`.
- A bad line is reported only once its file has been read to the end, since `missing` comes first.
  So a pipe that never ends gets no answer.
- A reader that closes the output pipe early causes a `write` failure, whatever a check's verdict.
- A storm's PATH may hold a bare CR or a byte-order mark. In any other field they're `malformed`,
  even as the last bytes of the file.
- PLAN's folder is the one in the argument, even if PLAN is a link to somewhere else.
- A well-formed number is never `malformed` for its length, and one that's too large is `range`.
- `-0` is a valid level, and is 0. A DEPTH isn't a level, so it can't start with `-`.
- A drain LEVEL outside −1000 to 10000 m is a bad line, so it's reported before `incomplete` or
  `unknown`.
