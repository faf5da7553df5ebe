# Reviews

## 2027-01-08, at 4143254
Two bugs, both seen on the built collector. Each takes a shoe's clock that jumps. I found none with honest shoes.

Unless a case says otherwise, the walk is this one. All clocks show the true time. The feet take turns from 20 s, left first, with a touchdown every 250 ms. **Every gap is -20 ms, so she never leaves the ground.** Each shoe checks its clock every 10 s from 10 s, taking 1 ms each way. The left shoe reports a 400 m lap every 100 s.

### Bug 1: a jump that a shoe's own checks reveal has a grounded walker called airborne
**Input.** Send these two datagrams, and ask `STRIDES w`. The right shoe's checks 2 and 3 take 2 ms each, and are 10.0 s apart by the collector but 10.1 s apart by the shoe. So its clock jumped by 100 ms. The left shoe has no check in that run.

    BFG1 REPORTS 1 w L 1
    CLOCK 1 10000000 1 10001000 10002000
    STEP 1 45000000 45270000
    STEP 2 45500000 45770000

    BFG1 REPORTS 1 w R 2
    CLOCK 1 10000000 1 10001000 10002000
    CLOCK 2 30000000 2 5001000 30002000
    CLOCK 3 40100000 2 15001000 40102000
    STEP 1 44850000 45120000
    STEP 2 45350000 45620000

**Right answer.** L1, whose true gap is -20 ms, is `undecided (no clock)`. SPEC.md allows a flight only when its gap exceeds the uncertainty between the clocks. NOTES.md says that where checks contradict each other, the strides between them and within about four checks are undecided. README.md's limits don't cover it, since the jump is forward and the checks reveal it.

**What it did.** `L1  0:00.1  -  +80.001  6.540  airborne`.

Whole walks go wrong in the same way, and three of these four have no restart. In those three, `LAPS` gives the lap with the jump no pace, and still counts its flights.

| Input | What it did |
|-|-|
| A walk of 300 s. The collector restarts just after 60 s, and the left shoe's later checks are lost. The right clock jumps +100 ms at 105 s | 429 airborne, "Lifting at every pace", "The left leg pushes off into flight more often", and "The left leg's gaps are 200.0 ms longer than the right's". `RUNS w OVER 40` lists L171 to L599. No stride is "no clock". Lap 1 keeps its pace, which README.md also rules out |
| A walk of 800 s. The left shoe's checks after 60 s are lost. The right clock jumps +100 ms at 665 s | 300 airborne, in two runs of 150, from `R1140 +21.997 14.009`. Without the jump there are none |
| A walk of 300 s, with nothing lost. The left shoe's checks take 50 ms each way. The right clock jumps +90 ms at 165 s | 140 airborne, in two runs of 70 |
| A walk of 300 s, with nothing lost or slow. Both clocks jump +100 ms, the left at 151 s and the right at 159 s | 16 airborne at +80 ms, which `RUNS w OVER 40` lists, and "The right leg pushes off into flight more often" |

### Bug 2: when the left clock goes far back, the first lap is reported as the second half
**Input.** A walk of 600 s, with every gap +20 ms. The left clock starts 5,000 s ahead, and goes back by an hour at 155.4 s. The shoe leaves out lap 2, which would end before it began.

**Right answer.** Lap 1 is in the first half, and laps 5 and 6 are in the second. NOTES.md says that the halves are the first and second halves of the laps' distance, and the laps are numbered.

**What it did.** `LAPS` lists the laps as 3, 4, 5, 6, 1, and `PACES` counts lap 1's strides under `2nd`. Only lap 1 has decided strides, yet `REPORT` says:

    1st half:  No pace has enough decided strides yet.
    2nd half:  Lifting at every pace, even 4:10-4:14 /km (100% airborne).

So the coach reads that an athlete who lifted from the start did so when tired. If the right clock makes the same jump, the halves are right.

### For the owner to decide
Each of these follows a rule or a limit in README.md or NOTES.md. I tried each, and it could mislead a coach.

- **Should the rest of a walk be lost when the left clock goes far back?** In bug 2's walk, 2,098 of 2,400 strides are "no clock", against 443 if it's the right clock. Nine contacts in a row that are an hour late also cost the rest of the walk. README.md says that a gross fault doesn't cost the whole walk.
- **Should strides since a shoe's latest check be trusted without end?** If both shoes' checks stop at 200 s and the right clock jumps +100 ms at 205 s, there are 229 false flights and the left leg is blamed. Nothing tells the coach that the checks stopped.
- **A clock that goes back while its checks are lost** gets a leg blamed. The right one going back 60.1 s at 300 s, with no checks between 290 and 500 s, gives 8 false flights.
- **Should `Fatigue:` allow for chance?** It reported a change for 13 of 40 two-lap walks by an athlete who doesn't tire, whose gaps have a standard deviation of 10 ms.
- **Should `Balance:`?** With both legs' gaps alternating between +10 and +40 ms, changing two strides of 1,200 gives "The right leg's gaps are 30.0 ms longer than the left's", and 30.0 ms of fatigue.
- **Should a limp that the clocks could explain have its own sentence,** as NOTES.md asks? With checks of 4 ms each way, a real limp of 15 ms reads "Neither leg's gaps stand out", above a table that shows +35.0 and +20.0.
- **Should `Leg:` say when it has too few strides?** With 18 of 18 airborne from the left and none of 19 from the right, it says "Neither stands out by more than the clocks or chance could explain."
- **Is a long contact a stop if the other foot keeps stepping?** A left sensor that sticks for 10 s turns a 4:10 lap into 3:44, and grounds 20 real flights. And a left clock that jumps +60 s during a contact shows 60 s stopped, though the checks reveal the jump and the lap has no pace.
- **Paces can be false without warning.** Losing the two contacts of a 30 s stop turns a 4:10 lap into 5:25. A 70 s rest that's reported as 400 m becomes "not seen at the faster 2:55-2:59 /km".
- **Lost reports hide runs.** With every flight 60 ms and one left report in four lost, `REPORT w OVER 40` says `Runs: none`.
- **A clock fault can blank a whole walk.** A shoe that's 200 parts per million off leaves no verdicts, and `Timing:` then asks for contacts and checks that have arrived. A collector that's 1,500 off leaves no paces, and nor does a right clock that jumps +200 s during a restart halfway through six laps.
- **Anyone who can reach the shoes' port can take a foot first,** and the real shoe then gets `ERR shoe`.

### What else I tried, and found right
- 400 random honest walks against their true gaps, with and without a limit. They had drift, lopsided checks of up to 600 ms each way, restarts, shuffled reports and up to 30% lost. No verdict or pace was false, no stride was missing or doubled, no leg was wrongly named, and no limit changed `Balance:`.
- Empty, oversized, malformed and conflicting datagrams, the edges of the numbers, the collector's own replies sent back to it, odd walk names, a `DELETE` that's cut short, and HTTP on the coach's port.
- The largest walk, with good, noisy and random checks. Every page took about half a second or less, and `DELETE` took 2 s. Walk 10,001 gets `full`.
- Killing the collector five times while eight shoes were sending, which lost none of 51,040 acknowledged reports.
- A second collector on the same data, and data reached through a link, removed while in use, or cut short. Only a damaged journal lost reports, and the log said so.
