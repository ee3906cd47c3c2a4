# Notes

## Open questions about the spec
- **Is a hydrograph time above 604800 a bad line?** The Limits bound only the end time, which is
  checked last. So it isn't: the failure is `range: HYDRO` with no line number, and a bad line further
  down is reported first. Times of any length are still compared exactly for `order`.
- **Can water leave through an outlet that is reported as `never`?** Yes, by R10 and R11. If one more
  mL would lift the level over an outlet whose rated flow is more than the water left over, the pond
  stays level with the outlet and that water counts as outflow. The program follows the rules as
  written, so `outflow` can be above 0 while FIRST is `never` and RATED is 0. It can be
  a lot: a day of 2 L/s through `stage 0 0`, `stage 2 5000` and `orifice low 0 1000000 0.6` gives
  `outflow 172.797501` and `outlet low never 0.000`. The alternative is for FIRST to count a second
  in which water left and one more mL would have been above the outlet.

## Rules that must always hold
1. No water is gained or lost: what was in the pond plus what came in equals what left plus what
   remains, in every second, every table row and the summary.
2. Each second ends at the highest storage that its water can support, and never above the bank.
3. Water goes over the bank only when the pond is full and the outlets can't carry the rest.
4. The outlets pass what their formulas give at the pond's level, exactly, however large the pond.
5. A run starts with the least water that reaches the `start` level.
6. The summary depends on the storm and the pond, and not on `--step` or on redundant rows.
7. Bad input gives no results: only one line, naming the first failure in the spec's order.
8. A valid file is never too large for memory, however long its lines are.

## Other rules
- A failure's DETAIL is just `PATH` or `PATH:LINE`, with control characters other than tab
  escaped so that it stays one line. So are bytes that aren't UTF-8. For `usage` it's the reason and
  the synopsis, and for `write` it's `standard output`.
- A bad line is reported only once its file has been read to the end, since `missing` comes first.
  So a pipe that never ends gets no answer.
- A CR ends a line only before an LF. Anywhere else outside a comment it's `malformed`, even as the
  file's last byte. So is a byte-order mark.
- A name of more than 32 characters is `malformed`. A well-formed number is never `malformed` for its
  length, and one that's too large is `range`.
- `-0` is a valid level, and is 0. Any other number that starts with `-` is `malformed`.
- `--`, `--help` and `--step=N` are unknown options. An argument with one dash, such as `-p`, is a path.
- A reader that closes the output pipe early causes a `write` failure.
