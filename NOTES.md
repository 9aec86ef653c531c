# Notes

## Open questions
None.

## Rules that must always hold
1. A board passes only if it has a usable probe, and every usable probe meets every limit.
2. A loose probe is always named, and never helps a board pass. It counts against one only for a peak or a time molten that it had already read over the maximum.
3. Time molten adds up every spell above the melting point.
4. A rate is measured over the stated span, and one noisy sample can't set it. It's lower than a span's own rate only by what one nearby reading accounts for.
5. The measurement that's pointed to is the tightest, so if any is out of range, that one is.
6. The chart shows every measurement where it lies in its range, and no number is rounded across a limit.
7. A board passes only if each usable probe has two measured readings at or above the peak's minimum, and none over its maximum.
8. A board never passes if a usable probe's first measured reading is above 50 °C, or it rose too far across a gap.

## Other rules
- A usable probe's measured readings are all but its spikes, any from before the entry if it had trouble then, and any from after it came loose.
- A value that's exactly on a limit meets it. A range with no minimum is as wide as from zero to its maximum, but zero isn't a limit. A tie for tightest goes to the earlier probe, and then the earlier column.
- The warming rate is the steepest rise anywhere on the trace, among spans that start or end at a reading and keep clear of the first and last. Spans are weighed in overlapping groups, of those that start from one reading to the second after it, and each group leaves out the one reading that lowers its steepest span the most. So two noisy readings in one group can raise the rate. It's taken to the nearest thousandth before it's judged. Cooling has no limit.
- The soak is all the time from `from_c` to `to_c` before the solder first melts, or before the highest reading if it never does.
- The peak is the highest measured reading. If that's the only one at or above the peak's minimum, and it isn't over the maximum, the peak is the next highest, on the chart too. The probe's last note says so, and the other measurements still use that reading.
- A spike is one reading that leaps away from both its neighbors, by more than the leap rate allows in a second (or between rows, if they're further apart). It's left out, and noted.
- A probe is loose if it moves faster than the leap rate over a second whichever reading is left out, has three spikes in 10 s, gives no reading for over 5 s and over two spans, peaks less than 10 °C above its lowest reading, or has too few readings for a rate.
- A wait for a probe's reading that's too short to make it loose is bridged with a straight line. If it's longer than the span, counting from the board's entry and with spikes left out, the report and the chart note it as a gap.
- A probe rose too far across a gap if that lies between two measured readings, with two or more of the log's rows between them (blank or spikes), and it rose from one to the other by more than the maximum rate times the span. If the board went in between those readings, the rows and the rise still count from the earlier one. Any other gap is only noted.
- A leap, a rattle or a silence that starts before the board goes in is noted. The probe is then examined from the entry on, and is only loose if those readings show a sign.
- A probe that comes loose after the oven, with its solder solid, is named but is still usable, and is judged in full on what came before. Rule 2 is about the other loose probes, including one that still reads as molten after the oven.
- What a loose probe had already read is its readings up to and including the time it came loose, without spikes, and from the entry if it had trouble before the oven. Nothing counts if the first of them is molten. A probe that never warmed, or has too few readings, came loose at 0 s.
- A loose probe's peak or time molten that counts is shown with ≥, and the rest of its row as `loose`. It's in the verdict's totals and on the gauges, and can be the tightest. The probe's note says that it counts, and it isn't listed as "Loose, and not judged". It still isn't usable.
- A measurement that the log only partly covers is shown with ≥, and fails. That's the warming rate under rule 8, the soak if the first measured reading is above `from_c`, and time molten if the last is molten or comes before the end of a zone that's set above the melting point.
- A measurement that's too far out of range for its gauge is drawn as an arrowhead at the end.
- A cell that's blank, `OPEN`, `NaN`, `N/A`, or a number below absolute zero or above 100,000 is a missing reading. Any other cell that isn't a number is refused.
- A log may use commas, semicolons, tabs or bars, and decimal commas with the last three. It's read as Latin-1 if it isn't UTF-8.
- Times count from the log's first row, for up to 10,000,000 s. The log's numbers are rounded to thousandths, and the JSON files' can't have more places than that.
- `--leap-rate` has to be above the solder's maximum warming rate, and `--out` can't be an input. Without `--out`, only the report is printed.
