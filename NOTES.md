# Notes

## Open questions
None.

## Rules that must always hold
1. A stride is called airborne only when its gap exceeds the uncertainty between the two clocks. With a limit, it's called visible only if its flight really was longer than the limit, and unseen only if its gap really wasn't, for any clocks that fit the checks.
2. A lost report never counts as time in the air or as time stopped, and no run reaches across one. A stride that lacks one of its four reports never counts in a share, or in a finding on pace, leg or fatigue.
3. Every stride is counted exactly once, as grounded, airborne or undecided, and is in at most one run. That holds at any limit too, and raising the limit never makes another stride visible.
4. Reports that come late, twice or out of order give the same answer as reports that come in order.
5. A report that the collector has acknowledged is kept until the coach deletes its walk.
6. A leg is never blamed for a difference that the clocks could explain.
7. A leg that `Balance:` names has the greater gap in the table, by 5 ms or more, and wins more than half of the pairs. The line reads the same at every limit as with none.
8. Standing for longer in a reported stop never changes a lap's pace, with two exceptions that can move it by a second. The longer stop may take the other foot's contact past 2 seconds, so that all of that becomes a stop. And the right shoe's uncertainty may tip a pace that's on a rounding edge.
9. The pace that a finding names as having no lifting seen is never one that could be made lifting by its close calls, and its strides that are out of step by no more than the clocks could explain.
10. No pace faster than 2:30 /km is ever shown.
11. No stride is decided across a jump that a shoe's own checks reveal, with one exception. A clock that goes back while its own checks are lost can still give false verdicts, if its contacts don't show the jump either.
12. With honest shoes, slow checks and lost reports never give fatigue to an athlete whose legs each keep one gap.

## Other rules

### Clocks
- A gap's uncertainty covers both shoes' round trips to the collector, drift of 100 parts per million since those checks, and 0.5 ms for each sensor.
- A shoe's checks **reveal a jump** where drift of 1,000 parts per million can't explain two of them, taken in the order of their numbers. They're compared by the collector's clock, or by the other shoe's if the collector restarted between them. The jump may lie anywhere between the two, so the strides there are "no clock", a check that's made there isn't used, and nor is a right contact that lasts from one side to the other.
- A left check and a right one are compared only if the collector didn't restart or sleep between them, and no jump lies between them. A stride goes only by the checks on its own side of a jump, so after one, both shoes have to check again.
- Where comparing the two shoes shows more drift than 100 parts per million, the strides between those checks and within about four checks of each shoe are undecided. So are those at times that a clock may have shown twice. A check that's far off can do the same to the start or the end of the walk.

### Contacts and strides
- A contact isn't used if it begins before its foot's last trusted one has ended, or ends after the next one that has arrived has begun. That next one isn't used either, unless the first also ends after a third has begun, which shows that the first is the wild one.
- Nor is a contact used if it ends after more than 8 of the next 16 that have arrived have begun. So up to 8 in a row that are far too late cost only their own strides.
- A long contact makes no stop and decides no stride if its foot is reported to have landed again during it, even when the reports in between are lost or wild.
- A complete stride's four contacts are its own, its foot's next, the one that its gap is measured to, and the one before that.
- A lost stride is placed evenly between its foot's known contacts. With none on one side, it's in no lap and is listed last.
- A stride stays too close at any limit if the clocks are so uncertain that the contact its gap is measured to may have ended before the liftoff. Otherwise it's visible if its gap minus its uncertainty is more than the limit, unseen if its gap plus its uncertainty is at most the limit, and else too close. One with no gap stays undecided for the same reason as before.

### Laps and stops
- A stride has the average pace of its lap. A lap ends early if another begins.
- If both shoes report a lap, the left one's is used. The right one's isn't listed unless the clocks have been compared, and are trusted at both of its ends, as for a stride.
- A stop is the whole of a trusted contact that lasts more than 2 seconds by its own shoe's times. Time when both feet stand counts once.
- Time stopped is measured on the left shoe's clock, and so is the rest of a lap that has any. The right shoe's part in it is only as exact as the clock checks. `LAPS` shows it in whole seconds, with halves rounded up.
- A pace is rounded to the nearest second before it's compared with 2:30. A lap also has none if a revealed jump may lie in it, or if it has times that a clock may have shown twice.
- A lap with no pace shows `-` and is in no row of `PACES`. It keeps its strides, and its meters count toward the halves.

### Findings
- Shares are rounded down, and a group with no complete stride shows `-`. `Timing:` and `Undecided:` take in incomplete strides too.
- A group's gap is halfway between its two legs' median gaps, so a row that covers both legs has none unless each has a complete stride in it.
- A pace, or a leg in `Leg:`, needs 20 strides that are complete and decided to count in a finding.
- At worst, close calls count as decided. So does a stride that's out of step by no more than the clocks could explain, if its four reports have arrived, and it counts as airborne too.
- Where a finding would say that lifting isn't seen at a pace that's lifting at worst, it says "too close to call" instead. It then gives the share as a range, from the usual one to the one at worst.
- `Leg:` names a leg only if its lead is more than twice what chance would typically give. To keep rule 6, close calls count against that lead, and so does a stride that's out of step by no more than the clocks could explain.
- `Balance:` finds too few strides if either leg has fewer than 20 complete ones, close calls included. It compares the table's gaps before rounding, and the longer is the one further toward flight. It gives the difference to the nearest tenth, with halves rounded up.
- A **pair** is a complete left stride and the next stride in the walk, if that's a complete right one. A leg **wins** a pair if its gap is the longer by more than the two strides' uncertainties together. For `Balance:` to name it, its wins must outnumber all the other pairs by more than twice the square root of the number of pairs, so it takes 61 of 100.
- To keep rule 6, `Balance:` names a leg only if its median gap is still the longer with each of its gaps as short as the uncertainty allows, and each of the other leg's as long. There, a stride that's out of step by no more than the clocks could explain may have any gap, and one whose gap is measured to a contact that may have ended may have any longer gap.
- Fatigue compares the first and second halves of the laps' distance, taken in the order of their numbers, at the paces that both have.
- To keep rule 12, fatigue goes by **matched** strides alone, and a pace needs 20 of them in each half. A complete stride is matched with the next one if that's the other leg's and is within 2 seconds. One is passed over if the clocks leave in doubt which contact its gap is measured to. Both gaps in a match are timed as the left one was, so `Fatigue:` can differ from the gaps in `PACES`, and can find a change that's smaller than the uncertainty.
- A flight doesn't carry on a run if it pushes off from a stop. Nor does it if the stride between it and the last flight does, or has no gap.
- `RUNS` lists each run once, in the order walked, even if it crosses laps. Its time, lap and pace are its first flight's. The longest run is the one with most flights, or the earliest on a tie.

### Protocols
- The coach's pages are in English.
- A line gets `ERR bad limit` only if a good limit would make it a command, so `STRIDES w airborne OVER 0` closes the connection. A limit may have leading zeros, and no sign.
- A datagram gets no reply if it's too long, or is neither a clock check nor a batch with a serial below 2^63.
- A deleted walk begins again if its shoes are still sending. Deleting the largest walk delays other shoes' acknowledgments by about two seconds.
