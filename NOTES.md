# Notes

## Open questions about the spec

None.

## Rules that must always hold

In all of these, naming a counter also names its whole chain of bases, in that window. A window is all
of the exports together, and its totals are the sums of theirs.

1. My release passes only when I gave at least one metric, and every metric passes. Each is judged by
   its own formula, on the windows that it names, and at the confidence that I asked for.
2. A metric passes exactly when both of its rounded bounds lie within its tolerance band. Rounding
   never helps it: each bound moves outward, to the nearest whole basis point.
3. A window with zero requests gives its metrics no data, never a pass.
4. If I name a counter that any export lacks, I'm told which, and nothing is computed.
5. An export that doesn't end its last line never passes a release.
6. A named counter, in a window that has requests, never passes a release on a sum of squares that's
   one-sided, is impossibly small, or leaves out part of its total.
7. A named share that's larger than its base, in any export or in their sums, never passes a release.
8. A named total never passes a release if an export has it without requests, or has an amount without
   its base.
9. A total that's larger than its window's requests never passes a metric on fewer than 100 requests.
10. An amount never passes a metric on fewer than 100 items, on a total of 0, or with neither a
    `spread` nor its squares.
11. The order in which I name the exports never changes the report or the exit code.
12. An interval is the formula's range over the values whose squared distances add up to no more than
    z², and so is a divisor's. Where just one thing varies, its own limits give the interval.
13. Thin evidence gives a wide interval: no errors in ten requests doesn't show a low error rate.
14. No limit is an impossible value. A count's low limit is never below 0, and a share that's measured
    as one has no bound outside 0 to 1 in its ratio to its base.
15. Changing an amount's unit moves neither bound of its canary-to-baseline ratio by more than a basis
    point, unless that bound is above a billion.
16. Splitting an undeclared count of events into counters that my formula adds up doesn't move its
    interval, beyond the search's own error. A count of events is no more than its window's requests,
    and has no squares that widen it.

## Other rules

Reading the input:

- If `--confidence` is given twice, the last one applies.
- Lines end with LF or CR LF. A lone CR between two lines is refused in either file. So is any other
  line break that Unicode has, such as U+2028, inside a line of the metrics file.
- An export with nothing in it is refused as one that may have been cut short. So is either file if
  it ends in the middle of a character.
- A name that's used twice in either file is refused, but a metric may have the name of a declared
  counter.
- A metrics file with no metrics is refused, even if it has declarations.
- A name in the metrics file has ASCII letters, digits, `_`, `.` and `:`, and its case matters.
- A formula that's nested about 1,000 deep is refused.
- A band whose ends aren't whole basis points, or are in the wrong order, is refused.
- A declaration is malformed if its NAME or BASE starts with `canary.` or `baseline.`, or if its spread
  is too large for a float.
- An amount as BASE is refused at the line that uses it as one, and a loop at one of its own lines.
- The export's columns may come in any order, and extra columns are ignored.
- A total may have a fraction or an exponent. One that's negative or not finite is refused.
- Totals are read as 64-bit floats, which keep about 15 digits. A sum of squares that only falls
  short of its 99% limit in later digits is accepted, and so is a share that only exceeds its base
  there.

Checking and adding the counters:

- An undeclared BASE only has to be in the export where a formula names it.
- A share's broken squares refuse a run, though they don't affect its interval.
- A share that's measured as if it were undeclared is still checked as a share, and names its bases.
- A broken sum of squares is named once, however many formulas need it. The other window's squares
  make a missing one one-sided even if that window has no requests.
- Each total is added as the shortest decimal that reads as its float, and the sum is rounded once. So
  0.1 and 0.2 make the same total as a written 0.3.
- A sum that's too large is refused even if no formula names its counter, and each such sum is named.

Messages and the report:

- A repeated export is reported first, then the metrics file, then the first export that can't be read
  or is malformed, then sums that are too large, then the unknown or broken counters of every export,
  and then those of the sums.
- Shares that are larger than their bases, broken squares, and totals without requests or a base are
  named in one refusal, in that order. A counter with several of those faults is named for each.
- A message about an export's unknown or broken counters starts with that export's name only if there
  are several exports.
- If both windows give the same kind of reason for no data, the canary is the one that's named.
- The confidence is 95% by default, two-sided, for each metric by itself.
- A divisor "could be zero" if its interval gets within a millionth of its own width of zero.
- The estimate is rounded to the nearest basis point, and plays no part in the verdict.
- The same input always gives the same interval, though a later version may widen it by searching
  better. The search's starts go by the names of a formula's counters, and not by the order of its
  terms and factors.
