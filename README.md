# Solder oven profile chart

`reflow` checks a test board's trip through a soldering oven. It measures each probe's warming rate, soak time, peak and time molten, and prints whether the board passes. Its SVG chart has the curves over the oven's zones, each probe's phases, and every measurement in its allowed range, with a pointer to the tightest.

    stet build
    tmp/main examples/good.csv --oven examples/oven.json --solder examples/sac305.json --out tmp/good.svg

```
PASS: All 4 usable probes meet every limit. Loose, and not judged: Q5 DPAK.

probe         warming rate    soak time           peak  time molten
allowed       up to 3 °C/s  60 to 120 s  235 to 250 °C   45 to 90 s
U1 BGA           2.10 °C/s       92.3 s       244.9 °C       64.6 s
L2 inductor      2.23 °C/s       94.7 s       246.5 °C       65.9 s
J3 connector     2.43 °C/s       96.5 s       247.5 °C       66.8 s
C14 0402         2.65 °C/s       98.3 s       248.4 °C       67.6 s
Q5 DPAK              loose        loose          loose        loose

Tightest: C14 0402, peak 248.4 °C, 1.6 °C under the maximum of 250 °C.
Q5 DPAK came loose at 187 s: its temperature leapt faster than a part's can. It isn't judged.
```

Try examples/bad.csv for a board that melts twice and fails. Both logs are simulated. The exit code is 0 for a pass, 1 for a fail, and 2 if an input or the output can't be used.

## Inputs
- **The log** is CSV with a header. The first column is seconds, and each other is a probe in °C. Rows can't be further apart than the span that rates are measured over.
- **`--oven`** gives the belt's speed and the zones in order, as in [examples/oven.json](examples/oven.json). Names are optional.
- **`--solder`** gives the melting point, the span and the limits, as in [examples/sac305.json](examples/sac305.json). `warming` may also have `min_c_per_s`.
- **`--entry SECONDS`** is how long after the first row the board entered the oven, 0 by default. Trouble with a probe before then is noted, and doesn't make it loose.
- **`--leap-rate RATE`** is the °C/s above which a probe is taken to be loose, 10 by default.

The tightest measurement is the one with the least room to a limit, as a share of its allowed range. [NOTES.md](NOTES.md) defines the measurements and a loose probe.

## Predicting the next run
One logged run can predict another. **A prediction needs confirming by a real run.** It comes after the report, and never changes the measured verdict or the exit code.
- **`--try FILE`** predicts a run from a second oven file. That needs the same zone lengths in the same order, and a belt from half to twice as fast.
- **`--suggest`** tries 729 ovens and predicts the best, even if that would fail. It changes the belt by up to 20%, the zones before the first that's set above the melting point by up to 20 °C, and those set above it by up to 20 °C, all in steps of 5. It can't be given with `--try`.

With `--suggest`, the example above goes on like this.

```
Predicted for 59.5 cm/min, with the zones at 90, 140, 155, 165, 185, 245, 245, 140, 60 °C:
WOULD PASS: All 4 usable probes meet every limit. Loose, and not judged: Q5 DPAK.

probe         warming rate    soak time           peak  time molten
allowed       up to 3 °C/s  60 to 120 s  235 to 250 °C   45 to 90 s
U1 BGA           1.70 °C/s       89.8 s       240.8 °C       64.7 s
L2 inductor      1.83 °C/s       92.8 s       242.4 °C       67.0 s
J3 connector     1.79 °C/s       96.2 s       243.3 °C       68.7 s
C14 0402         1.93 °C/s      100.4 s       244.1 °C       70.1 s
Q5 DPAK              loose        loose          loose        loose

Tightest: C14 0402, soak time 100.4 s, 19.6 s under the maximum of 120 s.
```

The chart adds a lighter curve for each usable probe, at the same places in the zones, and a hollow mark for each predicted measurement. A "No prediction" line says why if no probe is usable, one was only partly measured, one doesn't follow the oven's zones, or the predicted run can't be measured. [NOTES.md](NOTES.md) gives the method.

On four cores, `--suggest` takes about a second for 12 probes and 4,000 rows, and half a minute for 100,000 rows.

## One line for the shift's log
**`--brief`** prints the report as one line, with the verdict, the tightest measurement and any note on what the log doesn't cover. For examples/bad.csv, that's:

    FAIL: 3 of 12 measurements miss their limits. Tightest: U1 BGA, peak 230.2 °C, 4.8 °C under the minimum of 235 °C.

Every probe that came loose is named. One that the verdict doesn't list keeps its "came loose" note, whether it counts against the board or came loose after the oven. The table and the other notes are left out.

With `--try` or `--suggest`, a second line has the predicted settings, verdict and tightest, or says why there's no prediction. The exit code and the chart are the same as without `--brief`.

## What it can get wrong
- **A prediction is only as good as its model.** Each part is taken to follow its zone's setting with one lag, and whatever the model misses in the log is carried over as it was. A real oven's air may not be at its setting, and blends between zones. Loose probes aren't predicted at all. Predictions have only been tried on simulated logs.
- **The signs of a loose probe can be wrong both ways.** Two noisy samples close together can get a good probe called loose, and so can a part that really warms faster than the leap rate. A loose probe can also go unnoticed, and is then judged like any other. With rows 2 s apart, the one in examples/good.csv fails the board, unless `--leap-rate` is lowered to about 6.
- **A board can pass with a loose probe.** The probe is named, but nobody knows how its part fared. It only counts against the board for a peak or a time molten that it had already read over the maximum.
- **A lifted probe can fail a good board.** If it reads hot air before it shows a sign of being loose, that counts as the part's temperature.
- **A very short burst of warming can read low,** since it looks like noise. With a row each second and a 2 s span, 3.6 °C/s for 2 s can pass as 2.95. With one noisy sample, 4 °C/s for 3 s can read as 3.25. Logging more often helps.
- **A rise that only the first span shows is missed,** since it looks like a noisy first reading. With rows and a span of 5 s, 5 and then 2.5 °C/s passes as 2.50. Logging more often helps.
- **A start that's faster than the leap rate looks like spikes.** The first readings are left out one after another. With rows 1 s apart, 22, 34 and 46 °C can pass with a note on two spikes, and a third makes the probe loose. Start the logger a few rows before the board goes in, and give `--entry`.
- **A wild reading with blanks on both sides can be believed.** With rows 1 s apart and two blanks on each side, it has to be over 30 °C from both neighbors to be a spike. A smaller one can fail a good board on its peak.
- **Two wild readings in a row that agree are believed,** even with blanks between them. They may make the probe loose. If not, they can end the soak and pass a bad board, or fail a good one on its peak.
- **Noise that's too small for a spike still moves the soak and the time molten,** by up to the time from the reading before it to the one after. With rows 5 s apart, one reading of 220 °C can get a 125 s soak passed as 117.3, with no note.

## What's proved
The proofs cover the working out of the measurements, the verdict and the exit code. Reading the files, printing the report and drawing the chart are only tested, unless a rule below says otherwise.

A probe's *measured readings* are all but its spikes, any from after it came loose, and any from before the board's entry if it had trouble then. A measurement is *partial* if the log missed some of it, and then it fails.

**The verdict**
- The board passes exactly when some probe is usable, all the usable ones meet every limit, and no other had read over a maximum when it came loose. Each measurement is held to the solder's own limits for it. A run that finishes exits with 0 for a pass and 1 for a fail.
- No probe in the log is dropped. One with no sign of coming loose is measured on all of its own column but the spikes, unless that's too little to hold a span.
- One that came loose in the oven isn't usable. One that came loose afterward, with its solder solid, is usable, and is measured on what came before.
- A probe that isn't usable counts against the board only for a peak or a time molten that was over the maximum by the time it came loose, spikes aside. Those always count, unless its first reading was already molten.
- A leap, a rattle (three spikes in 10 s) or a silence before the board's entry doesn't make a probe loose. All the rules here then apply to its readings from the entry on.
- A probe can't meet its limits if its measured readings go over the peak's maximum, reach its minimum fewer than two times, start above 50 °C or the soak's lower end, or end while it's molten or has a melting zone still to finish.

**Spikes and loose probes**
- The spikes are exactly what's found by leaving out every reading that's far above both its neighbors, or far below both, and searching what remains again until none is. Far is over 10 °C at the default leap rate, or 10 °C for each second to the nearer neighbor if that's over a second away. They're listed in time order, and every other reading is kept.
- No reading that's kept is a spike among the others that are kept. That's of all a probe's readings, before any are cut off because it came loose.
- Blanks on one side of a wild reading don't get it believed, if its other neighbor is within a second. Two readings in a row that are no more than 10 °C apart, at the default leap rate, are always kept.
- A leap, a rattle, a silence or never warming is only reported if the readings show it at that time. If they're in time order, no such sign is missed or passed over for a later one. The signs are those in NOTES.md. That a real loose probe shows one isn't proved, and has only been tried on simulated logs.

**The measurements**
- Time molten is all the time above the melting point, and the soak is all the time in its range up to the first of two molten readings in a row, or the highest if no two are. Both take straight lines between readings, with each crossing to the nearest millisecond.
- No one reading ends the soak of a part that goes on to be molten for two readings in a row.
- A usable probe's peak is its highest measured reading. If that alone reaches the minimum, and isn't over the maximum, the peak is the next highest. So one noisy sample can't meet the minimum, but two can, and one can still break the maximum.
- The warming rate is the rise over exactly the stated span, to the nearest thousandth, with the spikes and at most one other reading left out. Every measured reading starts a span, even the first, if that ends by the second last. So a fast rise into the last reading can be missed.
- No one reading sets it, even the first: whichever is left out, some span is still as steep. The spans that start before the second reading go with the first.
- If any of those spans is steeper than the rate, a single reading accounts for that: without it, neither that span nor its neighbors are left steeper. So a very short burst, or a rise in the first span alone, can read low.
- From the board's entry to the last reading that's measured, every gap in a probe's readings that's longer than the span is found. It's bridged with a straight line, which can hide a faster rise.
- The warming rate is partial, and fails, exactly when the first measured reading is above 50 °C, or the probe rose too far across such a gap. That's by more than the maximum rate times the span, with two or more rows missed.
- The board's tightest measurement belongs to the probe that's named with it. No measurement that counts is tighter, so if any is out of range, that one is. A board that fails only for a partial measurement can have a tightest that's fine.
- Rounding a measurement for display never moves it into or out of its range.

**Predictions**
- What's printed starts with the whole measured report, or its one line with `--brief`, and a run that finishes exits with the measured verdict's code. The other rules here are about the prediction that's worked out, and printing it is only tested.
- Trying the logged oven predicts exactly what was measured, or gives no prediction.
- There's no prediction if a measurement is partial, or a usable probe doesn't follow the zones. In a prediction, no probe is dropped, and one that isn't usable stays as it was.
- In d seconds, the model of a part closes d/(d+lag) of its distance to the air's temperature, to the nearest thousandth, and never overshoots.
- A probe gets the lag, from 1 to 200 s, whose model differs least from its readings in the oven, or the smaller in a tie. It follows the zones exactly when it has such readings and they differ by at most 12 °C on average. Finding each reading's air and adding up the differences are only tested.
- `--suggest` tries every combination of its three changes. Of those whose run can be measured, none is better than its choice: one that would pass comes first, and then the most room at the tightest measurement. `--try` accepts that oven and predicts the same run. How a change applies to the belt and the zones, and the order of changes in a tie, are only tested.

**`--brief`**
- The one line starts with PASS or FAIL just as the full report does, and a run that finishes exits with that verdict's code.
- Each piece that's chosen for that line is in the full report, word for word. Among them is every note on what the log doesn't cover. They name every probe that came loose, in the verdict's list or in a "came loose" note. Joining them is only tested.
- If no probe's name has a line break, the report is exactly one line, and so is a prediction, which starts with "Predicted for" or "No prediction". That reading a log replaces such breaks, and that nothing else is printed, are only tested.

## What's only tested
- Reading the files and the options, and working out the zones' times. Generated logs are read back cell by cell, with each row's time.
- The report and the chart, including that they name each loose probe, show what it had read over a maximum, and note each probe with a gap, a partial measurement or a lone high reading, where each mark and the pointer are drawn, and where a phase's bars start and end. The names, the marks and the pointer are read back from generated boards.
- That one noisy sample leaves the rate of a ramp, or of a 4 s burst over a 2 s span, exactly as it was, and that several which are apart don't raise a ramp's.
- That a rise which two spans in a row both show is never missed, that one noisy sample only changes a good run's soak by the two steps beside it, and that finding spikes stays quick when it takes thousands of searches.
- What's predicted for an oven other than the logged one, that there's a prediction when there should be, which reason is given when there isn't, and which ovens can be compared.
- That the report and the chart mark a prediction as one, and where its curves and marks are drawn.
- That `--brief` leaves the measurements, the chart and the refusals as they are, that it keeps no other notes, and that a prediction's line follows the report's, in the full output's words.
- Which measurement wins a tie for tightest, and that `--out` never replaces an input.

The spikes, the soak, time molten, the rate and the predicted readings are also compared with slow models on generated traces. slow/suggest.sh, which the gate doesn't run, tries `--suggest` on 100,000 rows.

## What's checked at run time
That a trace and the log's rows are in time order, that a tried oven can be compared with the logged one, and overflow and indexes where they aren't proved safe. The proofs cover runs that finish, and don't rule out a panic.
