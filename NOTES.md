# Notes

## Open questions
None.

## Rules that must always hold
1. A stride is called airborne only when its gap exceeds the uncertainty between the two clocks. With a limit, it's called visible only if its flight really was longer than the limit, and unseen only if its gap really wasn't, for any clocks that fit the checks.
2. A lost report never counts as time in the air or as time stopped, and no run reaches across one. A stride that lacks one of its four reports never counts in a share, or in a finding on pace, leg or fatigue.
3. Every stride is counted exactly once, as grounded, airborne or undecided, and is in at most one run. That holds at any limit too, and raising the limit never makes another stride visible.
4. Reports that come late, twice or out of order give the same answer as reports that come in order.
5. A report that the collector has acknowledged is kept until the coach deletes its walk.
6. A leg is never blamed for a difference that the clocks could explain.
7. A leg that `Balance:` names has the greater gap in the table, by 5 ms or more, and wins more than half of the pairs. The line reads the same at every limit as with none.
8. Standing for longer in a reported stop never changes a lap's pace, with two exceptions that can move it by a second. The longer stop may take the other foot's contact past 2 seconds, so that all of that becomes a stop. And the right shoe's uncertainty may tip a pace that's on a rounding edge.
9. The pace that a finding names as having no lifting seen is never one that could be made lifting by its close calls, and its strides that are out of step by no more than the clocks could explain.
10. No pace faster than 2:30 /km is ever shown.
11. No stride is decided across a jump that a shoe's own checks reveal, with one exception. A clock that goes back while its own checks are lost can still give false verdicts, if its contacts don't show the jump either.
12. With honest shoes, slow checks and lost reports never give fatigue to an athlete whose legs each keep one gap.

## Other rules
- Any two clocks are taken to run within 100 parts per million of each other, and a sensor to time a touchdown or a liftoff to within 0.5 ms.
- The leg that's responsible for a stride is the one that pushed off.
- An athlete is lifting when one complete stride in ten is airborne, however short the flight.
- The coach's pages are in English.
- A gap's uncertainty covers both shoes' round trips to the collector, the drift since those checks, and both sensors.
- A left check and a right one are compared only if the collector didn't restart or sleep between them, and no jump lies between them. So after a jump, both shoes have to check again. A check that's made between the two that reveal a jump isn't used.
- A shoe's checks **reveal a jump** where drift of 1,000 parts per million can't explain two of them, taken in the order of their numbers. They're compared by the collector's clock, or by the other shoe's if the collector restarted between them. The jump may lie anywhere between the two. A right contact that lasts from one side of it to the other isn't used.
- Where comparing the two shoes shows more drift than 100 parts per million, the strides between those checks and within about four checks of each shoe are undecided. So are those at times that a clock may have shown twice. A check that's far off can do the same to the start or the end of the walk.
- A contact isn't used if it begins before its foot's last trusted one has ended, or ends after the next one that has arrived has begun. That next one isn't used either, unless the first also ends after a third has begun, which shows that the first is the wild one.
- Nor is a contact used if it ends after more than 8 of the next 16 that have arrived have begun. So up to 8 in a row that are far too late cost only their own strides.
- A long contact makes no stop and decides no stride if its foot is reported to have landed again during it, even when the reports in between are lost or wild.
- A group's gap is halfway between its two legs' median gaps, so a row that covers both legs has none unless each has a complete stride in it.
- A stride has the average pace of its lap. If both shoes report a lap, the left one's is used, and the right one's needs the clocks to have been compared, and to be trusted at both of its ends, as for a stride. A lap ends early if another begins.
- A lap has no pace if a revealed jump may lie in it, or if it has times that a clock may have shown twice.
- Time stopped is measured on the left shoe's clock, and so is the rest of a lap that has any. The right shoe's part in it is only as exact as the clock checks. `LAPS` shows it in whole seconds, with halves rounded up.
- A lost stride is placed evenly between its foot's known contacts. With none on one side, it's in no lap and is listed last.
- Paces are grouped in bands of 5 seconds a kilometer. Lifting starts at the slowest band that lifts along with all faster ones.
- A pace, or a leg in `Leg:`, needs 20 strides that are complete and decided to count in a finding. `Leg:` names a leg only if its lead is also more than twice what chance would typically give. To keep rule 6, a stride that's out of step by no more than the clocks could explain counts against that lead as a close call does.
- To keep rule 6, `Balance:` names a leg only if its median gap is still the longer with each of its gaps as short as the uncertainty allows, and each of the other leg's as long. There, a stride that's out of step by no more than the clocks could explain may have any gap, and one whose gap is measured to a contact that may have ended may have any longer gap.
- Fatigue compares the first and second halves of the laps' distance, taken in the order of their numbers, at the paces that both have.
- To keep rule 12, fatigue goes by **matched** strides alone, and a pace needs 20 of them in each half. A complete stride is matched with the next one if that's the other leg's and is within 2 seconds. One is passed over if the clocks leave in doubt which contact its gap is measured to. Both gaps in a match are timed as the left one was, so `Fatigue:` can differ from the gaps in `PACES`.
- A line gets `ERR bad limit` only if a good limit would make it a command, so `STRIDES w airborne OVER 0` closes the connection. A limit may have leading zeros, and no sign.
- A datagram gets no reply if it's too long, or is neither a clock check nor a batch with a serial below 2^63.
- A deleted walk begins again if its shoes are still sending. Deleting the largest walk delays other shoes' acknowledgments by about two seconds.
- A coach's connection is closed after 30 idle minutes.
