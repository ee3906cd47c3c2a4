# Notes

## Open questions about the spec
None.

## Rules that must always hold
1. No water is gained or lost: what was in the pond plus what came in equals what left plus what
   remains, in every second, every table row and the summary.
2. Each second ends at the highest storage that its water can support, and never above the bank.
3. Water goes over the bank only when the pond is full and the outlets can't carry the rest.
4. The outlets pass what their formulas give at the pond's level, exactly, however large the pond.
5. A run starts with the least water that reaches the `start` level.
6. The summary depends on the storm and the pond, and not on `--step` or on redundant rows, at any
   allowance.
7. Bad input gives no results: only one line, naming the first failure in the spec's order.
8. A valid file is never too large for memory, however long its lines are.
9. A check's verdict is `pass` exactly when every storm meets every limit of its event and none
   spills.
10. Each storm's figures are those that routing it alone with the same allowance gives, whatever else
    the plan holds.
11. Within the limits on a hydrograph, adding rows of zero flow after one that ends at zero changes
    nothing in the check.
12. An allowance of 0, or none, changes no result.
13. A check gives a verdict only if every storm is held to at least one limit.
14. Storms with the same PATH are the same hydrograph, each raised by its own allowance.
15. Putting a byte-order mark at the start of an input that has none changes no result.

## Other rules
- A failure's DETAIL is just `PATH` or `PATH:LINE`, with control characters other than tab
  escaped so that it stays one line. So are bytes that aren't UTF-8. For `usage` it's the reason and
  the synopsis, which is the check's alone if any argument is `--check`. For `write` it's
  `standard output`.
- A bad line is reported only once its file has been read to the end, since `missing` comes first.
  So a pipe that never ends gets no answer.
- A CR ends a line only before an LF. Anywhere else outside a storm's PATH it's `malformed`, even
  as the file's last byte.
- A byte-order mark past the very start of an input is `malformed`, except in a comment or a PATH.
- A name of more than 32 characters is `malformed`. A well-formed number is never `malformed` for its
  length, and one that's too large is `range`.
- `-0` is a valid level, and is 0. Any other number that starts with `-` is `malformed`.
- `--`, `--help` and `--step=N` are unknown options. An argument with one dash, such as `-p`, is a path.
- A reader that closes the output pipe early causes a `write` failure, whatever a check's verdict.
- A storm's PATH may hold any bytes but spaces and tabs, and may leave PLAN's folder by `..` or a
  link. PLAN's folder is the one in the argument, even if PLAN is a link to somewhere else.
- A drain LEVEL outside −1000 to 10000 m is a bad line, so it's reported before `incomplete` or
  `unknown`. A DEPTH isn't a level, so it can't start with `-`.
- `dry` and `drain` go by the level alone, as FIRST does, even if a trickle leaves.
