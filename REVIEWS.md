# Reviews

## 2027-01-07, of 8538859

I ran the built program on odd CSV and numbers, repeated and linked exports, its own output, lost
output, and formulas of up to 3,000 counters. I also compared 16,000 random formulas with a separate
model and search, and split a quarter of their exports into three, in shuffled orders. Nothing
crashed, and no split or order changed a report. One interval, of a contrived formula, was 0.008 too
narrow at one end, which is the search's known gap.

### Bugs, worst first

**1. A release passes on squares that leave out one region's total.** That happens if the region has a
total, but 0 for its squares and for its base or requests.

    amount ms per calls
    mean_ms = canary.ms / canary.calls within 0 to 110

    eu.csv                              us.csv
    counter,canary,baseline             counter,canary,baseline
    requests,20000,400000               requests,500,400000
    calls,20000,400000                  calls,0,400000
    ms,2000000,40000000                 ms,100000,40000000
    ms_squares,400000000,8000000000     ms_squares,0,8000000000

- Right: exit 2, naming us.csv and `canary.ms_squares`. The window has requests and calls, and squares
  of 0 are impossible for a total of 100,000. Rules 9 and 18 in NOTES.md say that this never passes.
- Seen: `103.5548 to 106.4654`, PASS, exit 0. With that cell empty, or with `calls` at 1, it's refused.
  With squares of 1e10, as from one slow call, it's `95.5671 to 115.3639` and HOLD.
- An undeclared `canary.ms / canary.requests` passes in the same way if us.csv has 0 canary requests.

**2. A wide formula takes minutes in one unit, and seconds in another.**

    awk 'BEGIN { printf "lost = "; for (i = 0; i < 240; i++)
      printf "%scanary.failed_%d * canary.bytes_%d / canary.jobs_%d", i ? " + " : "", i, i, i
      print " within 0 to 100000000000" }' > metrics.txt
    awk 'BEGIN { print "counter,canary,baseline\nrequests,100000,950000"; for (i = 0; i < 240; i++)
      print "failed_" i ",0,0\njobs_" i ",400,3800\nbytes_" i ",4e11,4e12" }' > counters.csv

- Right: a report in a few seconds. It takes 3.5 s with the bytes in GB (400 and 4000), and 2.7 s in
  bytes with 250 shards in place of 240.
- Seen: 165 s, and then a sound report. 200 shards take 103 s, and 100 take 17 s.

**3. A total that's very near 0 can get a negative bound, which holds a good release.** An exporter's
float residue or decayed average can be such a total.

    errors_per_1000 = 1000 * canary.errors / canary.requests within 0 to 2

    counter,canary,baseline
    requests,50000,950000
    errors,2.7e-17,990

- Right: `0.0000 to 0.0769` and PASS, as for 0 or 2.8e-17. A count's score interval is never below 0,
  and NOTES.md allows a total with an exponent.
- Seen: `-0.0001 to 0.0769`, HOLD, exit 1. So do 4.2e-22 and 2.964393875e-314, and about 1 in 40 of
  the random totals that I tried below 1e-16.

### Known gaps that could hurt, for the owner to decide

I saw each of these pass. README.md gives the rule or the limit behind each.

- **One file under two names counts twice,** also through a link, or as `-` and `/dev/stdin`. An export
  of 60 requests and 7,100 ms has no data alone, but `eu.csv ./eu.csv` passes a mean of 0 to 160.
- **A region with no requests still adds its totals.** An undeclared `ok` of 18,000 in 20,000 passes a
  band of 0.97 to 1.1 once another region adds 2,000 in 0 requests. Declared as a share, it's refused.
- **A cut just before the squares' row isn't seen** for an undeclared counter. A mean of `95.5671 to
  115.3639` becomes `103.5548 to 106.4654`, and passes a band of 0 to 110.
- **The search can miss a peak.** README.md's example passes a band from 0, with a true low of -0.6522.
- **Counters that overlap** get too narrow an interval. README.md's example passes a band up to 235.
- **A mean from 100 requests** is above its 95% high bound 3.1% of the time, and not 2.5%.
- **One request can pass a latency that's undeclared and in seconds.** A total of 0.1 gets `0.0024 to
  4.0390`, and passes a band of 0 to 5. In milliseconds it has no data.

## 2027-01-07, of b77c63c

The last review compared the program with a model of its method, so I compared its intervals with the
true values of simulated traffic. I also timed 400 formulas of everyday shapes and ten exports of
100,000 rows, tried rules 12 and 13 on 2,100 random cases, and tried rules 15 and 17 on 1,500 against
builds of the earlier commits. I tried odd headers, pipes, file names and confidences too. Nothing
crashed, none of those four rules broke, and the slowest run took 25 s. Bugs 1 to 3 are still open.

### Bugs

**4. A sum of small counts gets too high a low bound, and passes a release that should be held.**

    awk 'BEGIN { printf "orders_per_1000 = 1000 * ("; for (i = 0; i < 50; i++)
      printf "%scanary.orders_%d", i ? " + " : "", i
      print ") / canary.requests within 8.8 to 20" }' > metrics.txt
    awk 'BEGIN { print "counter,canary,baseline\nrequests,10000,190000"
      for (i = 0; i < 50; i++) print "orders_" i ",2,38" }' > counters.csv

- Right: a low bound near 8.2, HOLD, exit 1. These are 100 separate events, and as one counter they get
  `8.2227 to 12.1615` and are held. Counting them by store adds no evidence about their sum.
- Seen: `8.9736 to 13.7428`, PASS, exit 0.
- That isn't the confidence that was asked for (rule 7), though the counts meet every assumption in
  README.md. This is how often the true rate was below the low bound, in 2,000 runs of independent
  Poisson counts. It should be 2.5% at 95%, and 0.5% at 99%.

  | Counts               | At 95% | As one counter | At 99% | As one counter |
  |----------------------|--------|----------------|--------|----------------|
  | 5 with a mean of 4   | 7.9%   | 3.7%           | 3.7%   | 1.0%           |
  | 20 with a mean of 5  | 7.0%   | 2.4%           | 4.0%   | 0.6%           |
  | 50 with a mean of 2  | 11.5%  | 2.5%           | 8.9%   | 0.4%           |
  | 100 with a mean of 1 | 15.5%  | 2.7%           | 12.7%  | 0.9%           |

- The program does follow the method that README.md describes, and test/large.sh expects such a bound.
  So a fix would change reports that rule 15 keeps as they were, which the owner should know.

### Known gaps that could hurt, for the owner to decide

The first two follow the method that the ticket on shares asked for. README.md warns of none of these
in so many words.

- **Two shares of one base get too narrow an interval, even if they don't overlap.** Take 500 `hits`
  and 500 `misses` in 1,000 requests, each declared as a share of `requests`. `canary.hits /
  (canary.hits + canary.misses)` gets `0.4781 to 0.5219`, and passes a band of 0.475 to 1. Undeclared,
  or written as `canary.hits / canary.requests`, it gets `0.4690 to 0.5310` and is held. The narrow one
  took in the true rate in 85% of 4,000 runs, and not 95%.
- **A share's items are taken to be independent, even within one request.** With `share hits of
  lookups`, 90,000 hits in 100,000 lookups from 1,000 requests get `0.8981 to 0.9019`, and pass a band of
  0.89 to 1. If each request's 100 lookups hit or miss together, the right interval is about 0.88 to
  0.92, and the program's took in the true rate in 12% of 4,000 runs. `hits_squares` doesn't widen it.
- **A sum of many ratios or squares is biased, and its interval doesn't allow for that.** Take the mean
  of `canary.orders_N / baseline.orders_N` over 100 stores, with about 20 orders each in both windows.
  The truth is 1, but the low bound was above 1 in 29% of 300 runs, so it passes a band that starts
  above the truth.
