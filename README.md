# Solder oven profile chart

An assembler sends a test board through a soldering oven, with temperature probes taped to its parts. This program reads the probes' log, and says whether the board stayed within the solder's limits for warming rate, soak time, peak and time molten. It can also draw an SVG chart of the curves over the oven's zones, with every measurement in its allowed range.

## Checking a board
`stet build` writes the program to tmp/main. It calls itself `reflow` in its help and its messages, and you can copy it to that name. Run this from the project's folder to check a simulated log.

    stet build
    tmp/main examples/good.csv --oven examples/oven.json --solder examples/sac305.json --out tmp/good.svg

It saves the chart as tmp/good.svg, and prints this report.

```
PASS: All 4 usable probes meet every limit. Loose, and not judged: Q5 DPAK.

probe         warming rate    soak time           peak  time molten
allowed       up to 3 °C/s  60 to 120 s  235 to 250 °C   45 to 90 s
U1 BGA           2.10 °C/s       92.3 s       244.9 °C       64.6 s
L2 inductor      2.23 °C/s       94.7 s       246.5 °C       65.9 s
J3 connector     2.43 °C/s       96.5 s       247.5 °C       66.8 s
C14 0402         2.65 °C/s       98.3 s       248.4 °C       67.6 s
Q5 DPAK              loose        loose          loose        loose

Tightest: C14 0402, peak 248.4 °C, 1.6 °C under the maximum of 250 °C.
Q5 DPAK came loose at 187 s: its temperature leapt faster than a part's can. It isn't judged.
```

The *tightest* measurement has the least room to a limit, as a share of its allowed range. A probe is *usable* unless it came loose before its part's run was over. A *spike* is a wild reading, which is left out as noise. [NOTES.md](NOTES.md) has the exact rules.

The exit code is 0 for a pass, 1 for a fail, and 2 if an input or the output can't be used. Try examples/bad.csv for a board that fails.

- **The log** is CSV with a header. The first column is seconds, and each other is a probe in °C.
- **`--oven`** gives the belt's speed and the zones in order, as in [examples/oven.json](examples/oven.json). Names are optional.
- **`--solder`** gives the melting point and the limits, as in [examples/sac305.json](examples/sac305.json). `warming` may also have `min_c_per_s`. Its *span* is the time that rates are measured over, and the log's rows can't be further apart than that.
- **`--out`** saves the chart. Without it, only the report is printed.
- **`--entry SECONDS`** says how long after the first row the board entered the oven. It's 0 by default.
- **`--leap-rate RATE`** is the °C/s above which a probe is taken to be loose. It's 10 by default.
- **`--brief`** prints the report as one line for the shift's log, and any prediction as one more.

## Predicting the next run
Either of these options prints a prediction after the report, and adds it to the chart. They can't be given together. **A prediction needs confirming by a real run.**
- **`--try FILE`** predicts a run from a second oven file. That needs the same zone lengths in the same order, and a belt from half to twice as fast. Otherwise the ovens "can't be compared", and it exits with 2, with no report or chart.
- **`--suggest`** tries 729 ovens near the logged one, and predicts the best, even if that would fail. On four cores, that takes a second or two for 12 probes and 4,000 rows, and under a minute for 100,000 rows.

## What it can get wrong
### Loose probes
- **The signs of a loose probe can be wrong both ways.** Two noisy samples close together can get a good probe called loose, and so can a part that really warms faster than the leap rate. A loose probe can also go unnoticed, and is then judged like any other. With rows 2 s apart, the one in examples/good.csv fails the board, unless `--leap-rate` is lowered to about 6.
- **A board can pass with a loose probe.** The probe is named, but only counts for a peak or a time molten that it had already read over the maximum. Its cold joint or fast warming is excused, and so is all that it reads after even a brief fault.
- **A lifted probe can fail a good board.** If it reads hot air before it shows a sign of being loose, that counts as the part's temperature.

### Warming
- **A very short burst can read low,** since it looks like noise. With a row each second and a 2 s span, 3.6 °C/s for 2 s can pass as 2.95. With one noisy sample, 4 °C/s for 3 s can read as 3.25. Logging more often helps.
- **A rise that only the first span shows is missed,** and a rise into the last reading can be too. With rows and a span of 5 s, 5 and then 2.5 °C/s passes as 2.50. Logging more often helps.
- **A start that's faster than the leap rate looks like spikes.** With rows 1 s apart, 22, 34 and 46 °C can pass with a note on two spikes, and a third makes the probe loose. Start the logger a few rows before the board goes in, and give `--entry`.
- **Blanks can hide a fast rise,** since a straight line bridges them. Across the entry, they can hide any that ends under 50 °C.
- **What happens before the entry can fail a good board.** Handling a probe counts as warming, and a board that's still warm then can look as if the log began too late.

### Noise
- **A wild reading with blanks on both sides can be kept.** With rows 1 s apart and two blanks on each side, it has to be over 30 °C from both neighbors to be a spike. A smaller one can fail a good board on its peak.
- **Two wild readings in a row that agree are kept,** even with blanks between them. They may make the probe loose. If not, they can end the soak and pass a bad board, or fail a good one on its peak.
- **Noise that's too small for a spike still moves the soak and the time molten,** by up to the time from the reading before it to the one after. With rows 5 s apart, one reading of 220 °C can get a 125 s soak passed as 117.3, with no note.

### Predictions and the chart
- **A prediction is only as good as its model.** Each part is taken to follow its zone's setting with one lag, and whatever the model misses in the log is carried over as it was. A real oven's air may not be at its setting, and blends between zones. Loose probes aren't predicted, and predictions have only been tried on simulated logs.
- **A forgotten `--entry` shifts a prediction, with no warning.** So do rows that are only a millisecond or two apart.
- **Long names that differ only in the middle can get the same label on the chart.**

## What's proved
These are the main rules that are proved, for every run that finishes. The proofs don't rule out a panic, since the order of the readings, and some sums and indexes, are only checked as the program runs.

- **The verdict.** A board passes exactly when some probe is usable, every usable one meets all of the solder's limits, and no other had read over the maximum peak or time molten when it came loose. Spikes don't count for that, and nor does a probe whose first reading was already molten. A measurement that the log only partly covers never meets its limit. The exit code follows the verdict, and no probe in the log is dropped.
- **Spikes.** They're exactly the readings that the rule in NOTES.md finds, and no reading that's kept is a spike among the others.
- **Loose probes.** A leap, a rattle, a silence or never warming is only reported if the readings show it at that time, and the earliest is never missed. A leap, a rattle or a silence before the entry doesn't make a probe loose. Its readings then start at the entry. A probe with no sign is measured on all its readings but the spikes, if they're enough for a rate.
- **Time molten and the soak.** Time molten is all the time above the melting point, and the soak is all the time in its range on the way up. No one reading ends the soak of a part that goes on to be molten for two readings in a row.
- **The peak.** A usable probe can't meet its limits unless two of its measured readings reach the minimum, and none is over the maximum.
- **The warming rate.** It's a rise over exactly the stated span, and no one reading sets it. If a measured span is steeper, a single reading accounts for that. Every gap longer than the span is found, from the entry to the last measured reading.
- **The tightest.** No measurement that counts is tighter, so if any is out of range, that one is. Rounding a measurement for display never moves it into or out of its range.
- **Predictions.** The output starts with the whole measured report, brief or full. Trying the logged oven predicts exactly what was measured, or gives no prediction. No oven that `--suggest` tries is better than its choice, and `--try` on that choice predicts the same run.
- **`--brief`.** Its line starts with the same verdict. Each piece that's chosen for it is in the full report word for word, and together they name every probe that came loose.

## What's only tested
- Reading the files and the options is only tested, and so are working out the zones' times and refusing to let `--out` replace an input.
- The rest of the report's text is only tested, as are printing a prediction, joining the pieces for `--brief`, and the whole chart.
- The signs of a loose probe have only been tried on simulated logs.
- Tests check that one noisy sample leaves a ramp's rate as it was, which measurement wins a tie for tightest, and that finding spikes stays quick.
- They also check what's predicted for another oven, that there's a prediction when there should be, and how `--suggest` changes the belt and the zones.

The spikes, the soak, time molten, the rate and the predicted readings are also compared with slow models on generated traces.

## Changing it
Run `stet prove` and `stet test --scripts`. Each module in src/ has a comment at its top that says what it does. The tests in src/main.tests and src/scenes/ run the whole program, and the others are beside their modules. After `stet build`, slow/suggest.sh tries `--suggest` on 100,000 rows.
