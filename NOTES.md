# Notes

## Open questions
- **Whose is the `1:10` in the spec's example?** After `67, 8, 9, missed` it suits both the 200 m jog and the next 400. It goes to the 400, since runners time efforts far more often than jogs. A runner who means the jog writes `jog 1:10`.
- **What is the allowed pace range?** The spec doesn't say. It's 7% either side of the coach's target, stretched to take in 7% either side of the runner's last time for the same step. The caller can change the percentage.
- **Does `missed` mean that the effort wasn't run, or only that it wasn't timed?** It's taken as not timed. Distance totals are those of the plan, and the distance that has times is given beside them.

## Rules that must always hold
1. Each time that I report is used at most once, and my times stay in the order I sent them. None vanishes: one that has no step is handed back.
2. Digits that I left out are filled in only when exactly one reading fits the allowed pace range.
3. A time that I wrote in full is never changed.
4. The distance totals are exactly what the coach wrote, in meters.
5. A time that's missing never counts as zero, so it never makes me look faster.
