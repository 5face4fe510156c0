# Notes

## Open questions about the spec

- **May the search be changed, though that would widen some reports?** It can miss a narrow dip, and
  so pass a release that should be held. With all three counts at 0 in 1,000 requests,
  `(3 - canary.a) * baseline.a * baseline.b` gets its low bound of -0.6522, but
  `baseline.a * (3 - canary.a) * baseline.b` gets 0, and passes a band from 0. Raising
  `scattered_starts` to 32 mends that one, but not most orders of the same formula with 3.5, whose
  low bound is -0.1140. It's left as it is, since you asked that other reports stay the same.
- **Should an export have to show that it's whole,** say by a last row? If it's cut just after a line
  break and loses only its `ms_squares` row, it's accepted with too narrow an interval.

## Rules that must always hold

1. My release passes only when I gave at least one metric, and every metric passes.
2. A metric passes exactly when both of its rounded bounds lie within its tolerance band.
3. Rounding never helps a metric: each bound moves outward, to the nearest whole basis point.
4. A window with zero requests gives its metrics no data, never a pass.
5. If I name a counter that the export lacks, I'm told which, and nothing is computed.
6. Thin evidence gives a wide interval: no errors in ten requests doesn't show a low error rate.
7. Every metric in my file is judged, by its own formula, on the windows that it names, and at the
   confidence that I asked for.
8. An export that doesn't end its last line never passes a release.
9. Nor does one with a one-sided or impossibly small sum of squares for a counter that I name, in a
   window that has requests.
10. A total that's larger than its window's requests never passes a metric on fewer than 100 requests.

## Other rules

- A sum of squares is optional.
- An empty canary gives no data to every metric, so that an idle canary is never widened. An empty
  baseline gives no data to the metrics that name it.
- A basis point is 0.0001 of the formula's value, whatever the formula's unit is.
- The confidence is 95% by default, two-sided, for each metric by itself.
- Counters are taken not to overlap.
- A band whose ends aren't whole basis points, or are in the wrong order, is refused.
- A metrics file with no metrics is refused, and so is a name that's used twice in either file.
- Lines end with LF or CR LF. A lone CR between two lines is refused in either file. So is
  any other line break that Unicode has, such as U+2028, inside a line of the metrics file.
- An export with nothing in it is refused as one that may have been cut short. So is either file if
  it ends in the middle of a character.
- A total may have a fraction or an exponent. One that's negative or not finite is refused.
- Totals are read as 64-bit floats, which keep about 15 digits. A sum of squares that only falls
  short of its 99% limit in later digits is accepted.
- A broken sum of squares is named once, however many formulas need it. The other window's squares
  make a missing one one-sided even if that window has no requests.
- The export's columns may come in any order, and extra columns are ignored.
- A name in the metrics file has ASCII letters, digits, `_`, `.` and `:`, and its case matters.
- A formula that's nested about 1,000 deep is refused.
- Of the reasons for no data, a window with no requests is reported first, then one with too few, and
  then a divisor. If both windows have the same reason, the canary is named.
- A metric whose numbers overflow a 64-bit float has no data.
- A divisor "could be zero" if its interval gets within a millionth of its own width of zero.
- The estimate is rounded to the nearest basis point, and plays no part in the verdict.
- If `--confidence` is given twice, the last one applies.
- The same input always gives the same interval.
