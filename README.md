# Solder oven profile chart

`reflow` checks a test board's trip through a soldering oven. It measures each probe's warming rate, soak time, peak and time molten, and prints whether the board passes. Its SVG chart has the curves over the oven's zones, each probe's phases, and every measurement in its allowed range, with a pointer to the tightest.

    stet build
    tmp/main examples/good.csv --oven examples/oven.json --solder examples/sac305.json --out tmp/good.svg

```
PASS: All 4 usable probes meet every limit. Loose, and not judged: Q5 DPAK.

probe         warming rate    soak time           peak  time molten
allowed       up to 3 °C/s  60 to 120 s  235 to 250 °C   45 to 90 s
U1 BGA           2.10 °C/s       92.3 s       244.9 °C       64.6 s
L2 inductor      2.20 °C/s       94.7 s       246.5 °C       65.9 s
J3 connector     2.43 °C/s       96.5 s       247.5 °C       66.8 s
C14 0402         2.53 °C/s       98.3 s       248.4 °C       67.6 s
Q5 DPAK              loose        loose          loose        loose

Tightest: C14 0402, peak 248.4 °C, 1.6 °C under the maximum of 250 °C.
Q5 DPAK came loose at 187 s: its temperature leapt faster than a part's can. It isn't judged.
```

Try examples/bad.csv for a board that melts twice and fails. Both logs are simulated. The exit code is 0 for a pass, 1 for a fail, and 2 if an input or the output can't be used.

## Inputs
- **The log** is CSV with a header. The first column is seconds, and each other is a probe in °C. Rows can't be further apart than the span that rates are measured over.
- **`--oven`** gives the belt's speed and the zones in order, as in [examples/oven.json](examples/oven.json). Names are optional.
- **`--solder`** gives the melting point, the span and the limits, as in [examples/sac305.json](examples/sac305.json). `warming` may also have `min_c_per_s`.
- **`--entry SECONDS`** is how long after the first row the board entered the oven, 0 by default.
- **`--leap-rate RATE`** is the °C/s above which a probe is taken to be loose, 10 by default.

The tightest measurement is the one with the least room to a limit, as a share of its allowed range. [NOTES.md](NOTES.md) defines the measurements and a loose probe.

## What's proved
These hold for the readings that a probe is judged by. Picking those out, without spikes or anything after a fault, is only tested.
- The verdict is a pass exactly when some probe is usable and all the usable ones meet every limit. No probe in the log is dropped, and one that's found to have come loose in the oven isn't measured.
- A probe can't meet its limits if it went over the peak's maximum, never reached its minimum, or was still molten at its last reading.
- Time molten is all the time above the melting point, with straight lines between readings and each crossing to the nearest millisecond.
- The warming rate is taken over exactly the stated span, and that stretch is at least as steep with any one reading left out.
- No measurement is tighter than the one that's chosen, so if any is out of range, that one is.
- Rounding a measurement for display never moves it into or out of its range.

## What's only tested
Reading the files and giving each measurement its limits, recognizing spikes and loose probes, the soak time, the arithmetic of a rate and that its stretch is the steepest, the zones' times, the report, the chart and the exit codes. The soak and the rate are compared with slow models on generated traces. Overflow and indexes are checked at run time where they aren't proved safe.
