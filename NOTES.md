# Notes

## Open questions
- **What do the shoes really send?** SPEC.md gives no format, so README.md defines one.
- **How good are the shoes?** We assume that any two clocks run within 100 parts per million of each other, and that a sensor times a touchdown or a liftoff to within 0.5 ms. Worse hardware needs larger numbers, or a stride could be called airborne wrongly.
- **Which leg is responsible?** We take it to be the one that pushed off, and not the one that landed late.
- **When does an athlete start to leave the ground?** We say when one measured stride in ten is airborne, however short the flight. A judge's eye misses flights that this counts.
- **Is the track's network trusted?** We assume so. Anyone who can reach the shoes' port can begin walks until the quota or the disk is full, and anyone who overhears a shoe can add to its walk.
- **Should the coach's pages be in Spanish?** They're in English, as SPEC.md is.

## Rules that must always hold
1. A stride is called airborne only when its gap exceeds the uncertainty between the two clocks.
2. A lost report never counts as time in the air.
3. Every stride is counted exactly once, as grounded, airborne or undecided.
4. Reports that come late, twice or out of order give the same answer as reports that come in order.
5. A report that the collector has acknowledged is kept until the coach deletes its walk.
6. A leg is never blamed for a difference that the clocks could explain.

## Other rules
- A gap's uncertainty covers both shoes' round trips to the collector, the drift since those checks, and both sensors.
- Two clock checks are compared only if the collector didn't restart or sleep between them. Where checks contradict each other, strides within about four checks of each shoe are undecided.
- A contact that overlaps another of the same foot isn't used.
- A grounded stride takes two reports and an airborne one takes four, so reports that are lost for good make the airborne share read low. Close calls do too.
- A group's gap is halfway between its two legs' median gaps.
- A stride has the average pace of its lap. If both shoes report a lap, the left one's is used, and the right one's needs the clocks to have been compared. A lap ends early if another begins.
- A lost stride is placed evenly between its foot's known contacts. With none on one side, it's in no lap and is listed last.
- Paces are grouped in bands of 5 seconds a kilometer. Lifting starts at the slowest band that lifts along with all faster ones.
- A pace or a leg needs 20 decided strides to count in a finding. A leg is named only if its lead is also more than twice what chance would typically give.
- Fatigue compares the first and second halves of the laps' distance, at the paces that both have. A change of under 1 ms counts as none.
- A datagram that's too long, or isn't of this protocol, gets no reply.
- A deleted walk begins again if its shoes are still sending. Deleting the largest walk delays other shoes' acknowledgments by about two seconds.
- A coach's connection is closed after 30 idle minutes.
