# Notes

## Open questions about the spec

- **How noisy is a total?** Totals alone don't say. A count is taken to be of independent events.
  A total that's larger than the window's requests, such as a latency sum, is taken to vary from
  request to request by as much as its mean. Real latency can vary more, and the interval is then
  too narrow, so an export may add a sum of squares. Should that be required?
- **Which metrics does an empty window affect?** An empty baseline gives no data to the metrics that
  name it. An empty canary gives no data to every metric, so that an idle canary is never widened.
- **A basis point of what?** It's 0.0001 of the formula's value, whatever the formula's unit is.
- **Which confidence?** The spec names none. It's 95%, two-sided, for each metric by itself.
- **Should there be a way to say that counters overlap?** If the same 100 failures are both errors
  and timeouts, their sum's high bound is 231 where it should be 243.

## Rules that must always hold

1. My release passes only when I gave at least one metric, and every metric passes.
2. A metric passes exactly when both of its rounded bounds lie within its tolerance band.
3. Rounding never helps a metric: each bound moves outward, to the nearest whole basis point.
4. A window with zero requests gives its metrics no data, never a pass.
5. If I name a counter that the export lacks, I'm told which, and nothing is computed.
6. Thin evidence gives a wide interval: no errors in ten requests doesn't show a low error rate.
7. Every metric in my file is judged, by its own formula, on the windows that it names, and at the
   confidence that I asked for.
8. An export that doesn't end its last line never passes a release.
9. Nor does one with a one-sided or impossibly small sum of squares for a counter that I name, in a
   window that has requests.
10. A total that's larger than its window's requests never passes a metric on fewer than 100 requests.

## Other rules

- A band whose ends aren't whole basis points, or are in the wrong order, is refused.
- A metrics file with no metrics is refused, and so is a name that's used twice in either file.
- Lines end with LF or CR LF. A lone CR between two lines is refused in either file. So is
  any other line break that Unicode has, such as U+2028, inside a line of the metrics file.
- An export with nothing in it is refused as one that may have been cut short. So is either file if
  it ends in the middle of a character.
- A total may have a fraction or an exponent. One that's negative or not finite is refused.
- Totals are read as 64-bit floats, which keep about 15 digits. A sum of squares that only falls
  short of its 99% limit in later digits is accepted.
- A broken sum of squares is named once, however many formulas need it. The other window's squares
  make a missing one one-sided even if that window has no requests.
- The export's columns may come in any order, and extra columns are ignored.
- A name in the metrics file has ASCII letters, digits, `_`, `.` and `:`, and its case matters.
- A formula that's nested about 1,000 deep is refused.
- Of the reasons for no data, a window with no requests is reported first, then one with too few, and
  then a divisor. If both windows have the same reason, the canary is named.
- A metric whose numbers overflow a 64-bit float has no data.
- A divisor "could be zero" if its interval gets within a millionth of its own width of zero.
- The estimate is rounded to the nearest basis point, and plays no part in the verdict.
- If `--confidence` is given twice, the last one applies.
- The same input always gives the same interval.
