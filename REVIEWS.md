# Reviews

## 2027-01-08, at 4143254
Two bugs, both seen on the built collector. Each takes a shoe's clock that jumps. I found none with honest shoes.

Unless a case says otherwise, the walk is this one. All clocks show the true time. The feet take turns from 20 s, left first, with a touchdown every 250 ms. **Every gap is -20 ms, so she never leaves the ground.** Each shoe checks its clock every 10 s from 10 s, taking 1 ms each way. The left shoe reports a 400 m lap every 100 s.

### Bug 1: a jump that a shoe's own checks reveal has a grounded walker called airborne
**Input.** Send these two datagrams, and ask `STRIDES w`. The right shoe's checks 2 and 3 take 2 ms each, and are 10.0 s apart by the collector but 10.1 s apart by the shoe. So its clock jumped by 100 ms. The left shoe has no check in that run.

    BFG1 REPORTS 1 w L 1
    CLOCK 1 10000000 1 10001000 10002000
    STEP 1 45000000 45270000
    STEP 2 45500000 45770000

    BFG1 REPORTS 1 w R 2
    CLOCK 1 10000000 1 10001000 10002000
    CLOCK 2 30000000 2 5001000 30002000
    CLOCK 3 40100000 2 15001000 40102000
    STEP 1 44850000 45120000
    STEP 2 45350000 45620000

**Right answer.** L1, whose true gap is -20 ms, is `undecided (no clock)`. SPEC.md allows a flight only when its gap exceeds the uncertainty between the clocks. NOTES.md says that where checks contradict each other, the strides between them and within about four checks are undecided. README.md's limits don't cover it, since the jump is forward and the checks reveal it.

**What it did.** `L1  0:00.1  -  +80.001  6.540  airborne`.

Whole walks go wrong in the same way, and three of these four have no restart. In those three, `LAPS` gives the lap with the jump no pace, and still counts its flights.

| Input | What it did |
|-|-|
| A walk of 300 s. The collector restarts just after 60 s, and the left shoe's later checks are lost. The right clock jumps +100 ms at 105 s | 429 airborne, "Lifting at every pace", "The left leg pushes off into flight more often", and "The left leg's gaps are 200.0 ms longer than the right's". `RUNS w OVER 40` lists L171 to L599. No stride is "no clock". Lap 1 keeps its pace, which README.md also rules out |
| A walk of 800 s. The left shoe's checks after 60 s are lost. The right clock jumps +100 ms at 665 s | 300 airborne, in two runs of 150, from `R1140 +21.997 14.009`. Without the jump there are none |
| A walk of 300 s, with nothing lost. The left shoe's checks take 50 ms each way. The right clock jumps +90 ms at 165 s | 140 airborne, in two runs of 70 |
| A walk of 300 s, with nothing lost or slow. Both clocks jump +100 ms, the left at 151 s and the right at 159 s | 16 airborne at +80 ms, which `RUNS w OVER 40` lists, and "The right leg pushes off into flight more often" |

### Bug 2: when the left clock goes far back, the first lap is reported as the second half
**Input.** A walk of 600 s, with every gap +20 ms. The left clock starts 5,000 s ahead, and goes back by an hour at 155.4 s. The shoe leaves out lap 2, which would end before it began.

**Right answer.** Lap 1 is in the first half, and laps 5 and 6 are in the second. NOTES.md says that the halves are the first and second halves of the laps' distance, and the laps are numbered.

**What it did.** `LAPS` lists the laps as 3, 4, 5, 6, 1, and `PACES` counts lap 1's strides under `2nd`. Only lap 1 has decided strides, yet `REPORT` says:

    1st half:  No pace has enough decided strides yet.
    2nd half:  Lifting at every pace, even 4:10-4:14 /km (100% airborne).

So the coach reads that an athlete who lifted from the start did so when tired. If the right clock makes the same jump, the halves are right.

### For the owner to decide
Each of these follows a rule or a limit in README.md or NOTES.md. I tried each, and it could mislead a coach.

- **Should the rest of a walk be lost when the left clock goes far back?** In bug 2's walk, 2,098 of 2,400 strides are "no clock", against 443 if it's the right clock. Nine contacts in a row that are an hour late also cost the rest of the walk. README.md says that a gross fault doesn't cost the whole walk.
- **Should strides since a shoe's latest check be trusted without end?** If both shoes' checks stop at 200 s and the right clock jumps +100 ms at 205 s, there are 229 false flights and the left leg is blamed. Nothing tells the coach that the checks stopped.
- **A clock that goes back while its checks are lost** gets a leg blamed. The right one going back 60.1 s at 300 s, with no checks between 290 and 500 s, gives 8 false flights.
- **Should `Fatigue:` allow for chance?** It reported a change for 13 of 40 two-lap walks by an athlete who doesn't tire, whose gaps have a standard deviation of 10 ms.
- **Should `Balance:`?** With both legs' gaps alternating between +10 and +40 ms, changing two strides of 1,200 gives "The right leg's gaps are 30.0 ms longer than the left's", and 30.0 ms of fatigue.
- **Should a limp that the clocks could explain have its own sentence,** as NOTES.md asks? With checks of 4 ms each way, a real limp of 15 ms reads "Neither leg's gaps stand out", above a table that shows +35.0 and +20.0.
- **Should `Leg:` say when it has too few strides?** With 18 of 18 airborne from the left and none of 19 from the right, it says "Neither stands out by more than the clocks or chance could explain."
- **Is a long contact a stop if the other foot keeps stepping?** A left sensor that sticks for 10 s turns a 4:10 lap into 3:44, and grounds 20 real flights. And a left clock that jumps +60 s during a contact shows 60 s stopped, though the checks reveal the jump and the lap has no pace.
- **Paces can be false without warning.** Losing the two contacts of a 30 s stop turns a 4:10 lap into 5:25. A 70 s rest that's reported as 400 m becomes "not seen at the faster 2:55-2:59 /km".
- **Lost reports hide runs.** With every flight 60 ms and one left report in four lost, `REPORT w OVER 40` says `Runs: none`.
- **A clock fault can blank a whole walk.** A shoe that's 200 parts per million off leaves no verdicts, and `Timing:` then asks for contacts and checks that have arrived. A collector that's 1,500 off leaves no paces, and nor does a right clock that jumps +200 s during a restart halfway through six laps.
- **Anyone who can reach the shoes' port can take a foot first,** and the real shoe then gets `ERR shoe`.

### What else I tried, and found right
- 400 random honest walks against their true gaps, with and without a limit. They had drift, lopsided checks of up to 600 ms each way, restarts, shuffled reports and up to 30% lost. No verdict or pace was false, no stride was missing or doubled, no leg was wrongly named, and no limit changed `Balance:`.
- Empty, oversized, malformed and conflicting datagrams, the edges of the numbers, the collector's own replies sent back to it, odd walk names, a `DELETE` that's cut short, and HTTP on the coach's port.
- The largest walk, with good, noisy and random checks. Every page took about half a second or less, and `DELETE` took 2 s. Walk 10,001 gets `full`.
- Killing the collector five times while eight shoes were sending, which lost none of 51,040 acknowledged reports.
- A second collector on the same data, and data reached through a link, removed while in use, or cut short. Only a damaged journal lost reports, and the log said so.

## 2027-01-08, at b0c19b1
Three bugs, all seen on the built collector, and all with honest shoes. The last review checked each stride's verdict, so this one checked the report's findings and the reasons for undecided strides. That review's two bugs aren't mended yet.

Unless a case says otherwise, the walk is the one described above, and lasts 400 s. The checks go on until 10 s after its end.

### Bug 3: a slow network gives an athlete who doesn't tire 100 ms of fatigue
**Input.** A walk of 800 s, with every gap -20 ms and nothing lost. From 500 s, the answers to the right shoe's checks take 400 ms to reach it. Ask `REPORT w`.

**Right answer.** `Fatigue:` reports no change, or says that it can't tell. Every stride is the same, and all 2,040 that are decided show -20 ms. SPEC.md has the collector allow for timing uncertainty, and README.md lets the network be "as slow and lopsided as it likes". Its warning about chance doesn't apply, since nothing here is random.

**What it did.**

    Fatigue:   At the same pace, gaps move 99.7 ms toward flight in the 2nd half.
    Timing:    A typical gap is known to within 3.4 ms.

`LAPS` gives laps 7 and 8 a gap of +179.5, though neither has a decided stride. Answers that take 260 ms give 64.7 ms of fatigue, and 240 ms gives none. Nor does a delay that's the same both ways, or for both shoes.

I also tried 2,400 random walks by athletes who don't tire, each with one spell of slow or missing checks, and delays of up to about 500 ms. Of those, 124 reported 20 ms or more, in one direction or the other. In some, a single check was slow, and that shoe's next ones were lost.

Lost reports can do it too, on a quick network. Make the left's gaps +30 ms and the right's -20 ms throughout. After 220 s, lose the left's contacts whose numbers divide by 3, and the right's that leave 2. `Fatigue:` says "25.0 ms toward flight", and the 2nd half is "100% airborne" against the 1st half's 50%. With nothing lost, it reports no change.

### Bug 4: a slow network clears an athlete who lifts on every left stride, even "at worst"
**Input.** The left's gaps are +50 ms, and the right's are +25 ms. The right foot lands 275 ms after the left, and the left 225 ms after the right. The right shoe's checks take 235 ms to reach the collector, and 1 ms to come back. Nothing is lost. Ask `REPORT w OVER 40`.

**Right answer.** The pace is too close to call, or has too few decided strides. With quick checks, the same walk has "Lifting at every pace" and a run of 798 visible strides. A slower network should make the report less sure, and not reverse it. README.md sends the coach to `At worst:` for what the uncertainty could hide. Rule 10 holds to the letter, since these strides aren't listed as close calls, but only the clocks' uncertainty left them undecided.

**What it did.** It called 798 of the left's 800 strides "out of step", and cleared her on the right's alone. Both halves say the same.

    Pace:      No lifting seen, even at 4:10-4:14 /km (0% visible).
    At worst:  No lifting seen, even at 4:10-4:14 /km (0% visible).

With no limit, gaps of +15 and -10 ms do the same. That takes a delay from about 225 to 245 ms, so it's much rarer than bug 3. At 220 ms she's lifting, and at 250 ms no pace has enough decided strides.

### Bug 5: one lost report is counted as 801 strides with "no report"
**Input.** None of the right shoe's checks arrive, and its contact 1 is lost. Ask `REPORT w` and `STRIDES w`.

**Right answer.** All but the first few strides are "no clock", as all 1,600 are when contact 1 arrives. README.md keeps "no report" for when a contact that would decide the stride hasn't arrived.

**What it did.** `Undecided: 801 no report, 799 no clock`. L400 is `undecided (no report)`, though every contact within three minutes of it has arrived. No verdict is false, but the coach is sent looking for lost reports.

### More for the owner to decide
Each of these follows a rule in README.md or NOTES.md. I tried each, and it could mislead a coach.

- **Should "Lifting at every pace" pass over a pace that's all close calls?** Two laps at 5:00 with gaps of -2 ms, and one at 4:10 with +20 ms, give "Lifting at every pace, even 4:10-4:14 /km". She had no flight in 959 strides at 5:00, and finding the pace where lifting starts is the collector's job.
- **Should "Lifting starts at" mention a slower pace that lifts?** An athlete lifts at 4:10, doesn't at 4:35, and then lifts for two tired laps at 5:00. Both `Pace:` and `At worst:` say "Lifting starts at 4:10-4:14 /km". Only `2nd half:` shows the rest.
- **Should the halves allow for lost splits?** In ten laps whose gaps go from -20 to +20 ms halfway, losing the first five splits turns 40.0 ms of fatigue into "no different", and laps 6 to 8 become the 1st half. `REPORT` doesn't say that half the strides are in no lap.
- **Should a sensor that bounces be noticed?** Let the left one break contact for 3 ms, 8 ms after each touchdown. An even walker who doesn't tire gets "The right leg's gaps are 249.0 ms longer than the left's" and 119.0 ms of fatigue, with only 2 strides undecided. If every gap is +50 ms, `RUNS` lists nothing for 1,597 flights.
- **Should a shoe's last check count for more than the quicker ones before it?** Every gap is +50 ms, and the right shoe's checks stop at 100 s. If the answer to that last one takes 600 ms, 1,039 strides are too close, and the table gives the legs +250.5 and -150.5. Without that check, none is too close, and both show +50.0.

### What else I tried, and found right
- The 2,400 walks above, with no limit and at `OVER 40`. None named a leg of an even walker, or cleared a pace at which she lifts.
- 2,000 walks with one jump of either clock, from 30 ms to 50 minutes in either direction, with quick checks 1 to 30 s apart, and some with a restart. No pace was false. One walk had 8 flights called grounded, when the left clock went back 77 s just before the collector was down for 20 s. That's close to README.md's limit on a clock that goes back while its checks are lost.
- `Balance:` through the whole collector at differences of 4.999, 5.000 and 5.050 ms.
- Writes that fail, under a limit on file size, which stood in for a full disk. Shoes got `down`, the coach could still read, and saving went on once the limit was lifted. Every acknowledged batch was there after a kill.
- Sixty walks of 48,000 strides, read by 90 coaches at once while ten were deleted. Each reply was whole and right, or `no such walk`, and memory peaked at about 170 MB. The other fifty read the same after a kill and a restart of 0.4 s.
- A coach who asks for long pages and doesn't read them, and a collector that's paused for 3 s. I didn't try a real sleep.
