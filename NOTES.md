# Notes

## Open questions
- **What do the shoes really send?** SPEC.md gives no format, so README.md defines one.
- **How good are the shoes?** We assume that any two clocks run within 100 parts per million of each other, and that a sensor times a touchdown or a liftoff to within 0.5 ms. Worse hardware needs larger numbers, or a stride could be called airborne wrongly.
- **Which leg is responsible?** We take it to be the one that pushed off, and not the one that landed late.
- **When does an athlete start to leave the ground?** We say when one measured stride in ten is airborne, however short the flight. A judge's eye misses flights that this counts.

## Rules that must always hold
1. A stride is called airborne only when its gap exceeds the uncertainty between the two clocks.
2. A lost report never counts as time in the air.
3. Every stride is counted exactly once, as grounded, airborne or undecided.
4. Reports that come late, twice or out of order give the same answer as reports that come in order.
5. A report that the collector has acknowledged is kept until the coach deletes its walk.
6. A leg is never blamed for a difference that the clocks could explain.
