# Notes

## Open questions
- **Should a rest that's reported as a lap need some least time walked to have a pace?** Only a lap with no time left has none. A 400 m split that's all rest but for one second shows 0:03. It has too few strides to count in a finding, but with about five seconds of walking it would be the fastest band.

## Rules that must always hold
1. A stride is called airborne only when its gap exceeds the uncertainty between the two clocks.
2. A lost report never counts as time in the air.
3. Every stride is counted exactly once, as grounded, airborne or undecided.
4. Reports that come late, twice or out of order give the same answer as reports that come in order.
5. A report that the collector has acknowledged is kept until the coach deletes its walk.
6. A leg is never blamed for a difference that the clocks could explain.
7. Standing for longer in a reported stop never changes a lap's pace.
8. A lost report never counts as time stopped.

## Other rules
- Any two clocks are taken to run within 100 parts per million of each other, and a sensor to time a touchdown or a liftoff to within 0.5 ms.
- The leg that's responsible for a stride is the one that pushed off.
- An athlete is lifting when one measured stride in ten is airborne, however short the flight.
- The coach's pages are in English.
- A gap's uncertainty covers both shoes' round trips to the collector, the drift since those checks, and both sensors.
- Two clock checks are compared only if the collector didn't restart or sleep between them. Where checks contradict each other, the strides between them and within about four checks of each shoe are undecided. So are those at times that the checks say a clock showed twice.
- A contact isn't used if it begins before its foot's last trusted one has ended, or ends after the next one that has arrived has begun. That next one isn't used either, unless the first also ends after a third has begun, which shows that the first is the wild one.
- Nor is a contact used if it ends after more than 8 of the next 16 that have arrived have begun. So up to 8 in a row that are far too late cost only their own strides.
- A long contact makes no stop and decides no stride if its foot is reported to have landed again during it, even when the reports in between are lost or wild.
- A grounded stride takes two reports and an airborne one takes four, so reports that are lost for good make the airborne share read low. Close calls do too.
- A group's gap is halfway between its two legs' median gaps.
- A stride has the average pace of its lap. If both shoes report a lap, the left one's is used, and the right one's needs the clocks to have been compared. A lap ends early if another begins.
- Time stopped is measured on the left shoe's clock, and so is the rest of a lap that has any. The right shoe's part in it is only as exact as the clock checks. `LAPS` shows it in whole seconds, with halves rounded up.
- A lost stride is placed evenly between its foot's known contacts. With none on one side, it's in no lap and is listed last.
- Paces are grouped in bands of 5 seconds a kilometer. Lifting starts at the slowest band that lifts along with all faster ones.
- A pace or a leg needs 20 decided strides to count in a finding. A leg is named only if its lead is also more than twice what chance would typically give.
- Fatigue compares the first and second halves of the laps' distance, at the paces that both have. A change of under 1 ms counts as none.
- A datagram gets no reply if it's too long, or is neither a clock check nor a batch with a serial below 2^63.
- A deleted walk begins again if its shoes are still sending. Deleting the largest walk delays other shoes' acknowledgments by about two seconds.
- A coach's connection is closed after 30 idle minutes.
