# Notes

## Rules that must always hold
1. A board passes only if it has a usable probe, and every usable probe meets every limit.
2. Every probe that came loose is named, with or without `--brief`. One that isn't usable never helps a board pass, and counts against it only for a peak or a time molten that it had already read over the maximum.
3. Time molten adds up every spell above the melting point.
4. A rate is measured over the stated span, and no one reading sets it, even the first. It's lower than a span's own rate only by what one nearby reading accounts for.
5. No one reading ends the soak of a part that goes on to be molten for two readings in a row.
6. No reading that's kept is a spike among the others that are kept. That's of all a probe's readings, before any are cut off because it came loose.
7. A board passes only if each usable probe has two measured readings at or above the peak's minimum, and none over its maximum.
8. A board never passes if a usable probe's first measured reading is above 50 °C, or it rose too far across a gap.
9. The measurement that's pointed to is the tightest, so if any is out of range, that one is.
10. The chart shows every measurement where it lies in its range, and no number is rounded across a limit.
11. A prediction is always marked as one, and never changes the measured report, verdict or exit code.
12. Trying the logged oven predicts exactly what was measured, or gives no prediction.
13. No oven that `--suggest` tries is better than its choice, and `--try` on that choice prints the same.
14. `--brief` only cuts the output, to one line for the report and one for any prediction. Every sentence in it is in the full output word for word, and the verdict, the exit code and the chart are the same.

## Other rules

### Inputs
- A log may use commas, semicolons, tabs or bars, and decimal commas with the last three. It's read as Latin-1 if it isn't UTF-8.
- A cell that's blank, `OPEN`, `NaN`, `N/A`, or a number below absolute zero or above 100,000 is a missing reading. Any other cell that isn't a number is refused, and so is a number too large for a 64-bit float, such as `1e999`.
- A line break or other control character in a probe's name is replaced.
- Times count from the log's first row, for up to 10,000,000 s. The log's numbers are rounded to thousandths, and the JSON files' can't have more places than that.
- `--leap-rate` has to be above the solder's maximum warming rate, and `--out` can't be an input, the tried oven included.

### Which readings count
- A spike is a reading that's above both its neighbors, or below both, by more than the leap rate allows in the time to the nearer one, or in a second if that's longer. Its neighbors are the readings on each side, however many blanks lie between, or the two nearest for the first and last. All the spikes are left out at once, and what remains is searched again until none is found. The rest are kept. Spikes are noted in time order, and each is a spike for every rule, whichever search found it.
- A probe is loose if it leaps, rattles, goes silent, never warms or has too few readings. A leap is a move faster than the leap rate over a second, whichever reading is left out, and that second keeps clear of the first and last readings. A rattle is three spikes in 10 s. A silence lasts over 5 s and over two spans. A probe never warmed if it peaks less than 10 °C above its lowest reading, and has too few readings if no span fits between the second and the second last. With those two signs, it came loose at 0 s.
- A leap, a rattle or a silence that starts before the board goes in is noted. The probe's earlier readings are then set aside, and it's only loose if those from the entry on show a sign.
- A loose probe's kept readings are cut off after the time it came loose, and aren't searched for spikes again.
- A probe is usable unless it's loose. One that came loose after the oven, with its solder solid, is usable too. Its measured readings are those that are kept, and not set aside or cut off.
- A probe that isn't usable has its peak and time molten taken from the same readings, unless the first of them is molten. One that's over its maximum is shown with ≥, and the rest of the row as `loose`. It's in the verdict's totals and on the gauges, and can be the tightest. The probe's note says that it counts, and it isn't listed as "Loose, and not judged".

### Measurements
- Between two readings, the temperature is taken to follow a straight line, which crosses a level at the nearest millisecond.
- The warming rate is the steepest rise anywhere on the trace, among spans that start or end at a reading, from the first measured one on, and keep clear of the last. Spans are weighed in overlapping groups, of those that start from one reading to the second after it, and each group leaves out the one reading that lowers its steepest span the most. If that's the first reading, the spans that start before the second go with it. So two noisy readings in one group can raise the rate. It's taken to the nearest thousandth before it's judged. Cooling has no limit.
- The soak is all the time from `from_c` to `to_c` up to the first of two measured readings in a row that are above the melting point. If no two are, it ends at the highest reading, even if that one is noise.
- The peak is the highest measured reading. If that's the only one at or above the peak's minimum, and it isn't over the maximum, the peak is the next highest, on the chart too. The probe's last note says so, and the other measurements do use that reading.
- A wait for a reading that's too short for a silence is a gap if it's longer than the span, counting from the board's entry and with spikes left out. The report and the chart note it.
- A probe rose too far across a gap if that lies between two measured readings, with two or more of the log's rows between them (blank or spikes), and it rose from one to the other by more than the maximum rate times the span. If the board went in between those readings, the rows and the rise count from the earlier one.
- A measurement that the log only partly covers is shown with ≥, and fails. That's the warming rate under rule 8, the soak if the first measured reading is above `from_c`, and time molten if the last is molten or comes before the end of a zone that's set above the melting point.
- A value that's exactly on a limit meets it. A range with no minimum is as wide as from zero to its maximum, but zero isn't a limit. A tie for tightest goes to the earlier probe, and then the earlier column.

### Output
- A measurement that's too far out of range for its gauge is drawn as an arrowhead at the end.
- `--brief` joins, with single spaces, the verdict line, any "Tightest:" line, and these notes in the full report's order: each that begins "The log doesn't cover", and the "came loose" note of each probe that the verdict line doesn't list. A prediction's line joins its "Predicted for", verdict and "Tightest:" lines, or is the "No prediction" line.
- A strip under the chart's heading gives the predicted settings, verdict and tightest, or the "No prediction" line. A usable probe's predicted curve is lighter, is drawn at the same places in the logged oven's zones, and can stretch the scale. A predicted measurement is a hollow diamond on its gauge, which is red if it would fail, and a hollow arrowhead if it's too far out. The pointer is always on the measured tightest.

### Predictions
Times and temperatures are rounded to thousandths at each step, halves up.
- A measured reading's air is the setting of the zone that it was taken in. A zone includes its start but not its end. Outside the oven, the air is the first measured reading's temperature.
- A probe's model starts at that temperature. From one reading to the next, d seconds later, it closes d/(d+lag) of its distance to the earlier one's air. The lag is the whole number of seconds, 1 to 200, whose model has the least mean absolute difference from the readings in the oven. The smaller wins a tie. That mean isn't rounded, either between lags or against 12 °C.
- Each reading keeps its zone, and moves to the time when the new belt reaches the same place. Those before the entry stay, and those after the exit keep their time since it. It changes by the model for the new times and settings minus the old model. Of readings that land on one time, the model runs through all, and then the first is kept.
- Predicted readings are measured like any others, but aren't searched for spikes, gaps or loose probes. So a predicted time molten can be partial, and then it would fail. Loose probes stay loose and named, and a prediction has no notes.
- A "No prediction" line replaces the whole prediction for the first of these that applies, and names the first such probe: no probe is usable; a measured value has ≥, even a loose probe's; a usable probe's mean difference is over 12 °C, or it has no reading in the oven; the predicted run can't be measured, which names no probe. That's a run that's too short for a span, or has a time or a temperature beyond what a log can hold.
- `--suggest` tries every combination of three changes to the logged oven, each from −20 to +20 in steps of 5: the belt's speed in percent, every zone before the first that's set above the melting point (all, if none is), and every zone that's set above it. It passes over any that an oven file couldn't hold, or whose run can't be measured.
- It prefers an oven that would pass, then the most room at the tightest measurement as a share of the range, then the least sum of the changes' sizes, then the lowest changes in that order, with −20 the lowest.
