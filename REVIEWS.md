# Reviews

## 2027-01-09, at 24db923
One bug, and six gaps for the owner. Unless it says otherwise, each case uses examples/oven.json and examples/sac305.json.

### What was tried
- 600 simulated runs with noise, blanks, lifted probes, uneven rows and extreme settings. None panicked or made a malformed chart. On the clean probes, the soak, peak and time molten matched a separate model. `--try` on the logged oven, `--try` on the suggested one and `--brief` all agreed with the full output.
- One noisy sample of eight sizes at 118 places in a good trace. It never got the probe called loose, or moved the rate by more than 0.05 °C/s.
- Logs cut short or doubled, other separators, line ends and encodings, odd names, `--out` on an input through links, and a full disk. Each was read correctly or refused. A cell of `1e999` is refused, where NOTES.md calls it missing, but no logger is likely to write that.
- 1,000,000 rows with `--try` (14 s), 100,000 rows of 12 probes with `--suggest` (49 s), and 2,000 probes (0.3 s).
- Predictions against a simulated run of the other oven. They were close up to 250 rows a second. At 1,000, a rate of 2.80 °C/s was predicted as 3.40.
- The two examples' charts, by eye.

### Bug: a spike next to blank cells is believed, and can pass a bad board or fail a good one
NOTES.md says that a spike is one reading that leaps away from both its neighbors "by more than the leap rate allows in a second (or between rows, if they're further apart)", and that it's left out and noted. The rows here are 1 s apart, so that's 10 °C, and each noisy reading below is over 25 °C from both neighbors. Even if "rows" was meant as "readings", no part jumps that far in a second, and a bad contact is just when a wild reading and blanks come together.

**A bad board passes.** This part soaks for 130 s, and the limit is 120. It has one reading of 220 °C at 160 s, between readings of 192 and 193 °C, and the two cells after it are blank.

    awk 'BEGIN { print "s,U1"; for (t = 0; t <= 340; t++) {
      c = t < 50 ? 25 + 2.5*t : t < 180 ? 150 + (t-50)*5/13 : t < 210 ? 200 + 1.4*(t-180) : t < 240 ? 242 : 242 - 2*(t-240)
      print t "," (t == 160 ? 220 : t == 161 || t == 162 ? "" : c) } }' > tmp/soak.csv

- Right: FAIL with a soak of 130.0 s, and a note on the spike. That's what it prints when the two cells aren't blank.
- Seen: PASS and exit code 0, with a soak of 109.3 s. The only note is on the gap.

**A good board fails.** In examples/good.csv, set U1 BGA to 266.8 at 200 s, and blank it from 201 to 204 s. Its neighbors are 226.1 and 230.7.
- Right: PASS, with U1's peak at 244.9 °C and a note on the spike, as without the blanks.
- Seen: FAIL, with "Tightest: U1 BGA, peak 266.8 °C".

**A loose probe counts for a spike,** though the ticket and NOTES.md say "without spikes". In examples/good.csv, set U1 BGA to 400 at 290 s, and blank it from 291 to 334 s. Its neighbors are 148.0 and 65.7, in the cooling zones.
- Right: PASS, with U1 named as loose and not judged.
- Seen: FAIL, with "peak ≥ 400.0 °C" and "It had already read over a maximum, so that counts."

### Gaps for the owner to decide
Each follows NOTES.md or README.md. The first four can pass a bad board.
1. **Fast warming at the very start of the log is missed, with no note.** No span starts at the first reading, yet by default that's when the board goes in, and when a part often warms fastest. With rows and a span of 5 s, a part that reads 24, 47.1, 64.0, 76.3 °C warms at 4.6 and then 3.4 °C/s, and passes with 2.92. No one noisy sample could explain both. With two rows of 24 °C in front and `--entry 10`, the same run fails with 3.38. With rows 2 s apart and the example solder, 24, 33, 40, 45 °C passes with 3.00, and fails with 3.50 after two idle rows. Should it fail, or be noted?
2. **A brief fault excuses all that the probe reads later.** A probe that's blank for 6 s in the soak, or has two noisy samples 2 s apart, and then draws a smooth curve up to 267 °C is "Loose, and not judged", and the board passes. So is a part that really warms at 12 °C/s. These signs were settled earlier, but nothing tells the assembler of the 267 °C.
3. **A cold joint is excused if its probe drops out while cooling.** A part that never gets above 210 °C, and goes silent at 299 s in the last zone, is named as loose and the board passes, though its whole trip through the hot zones was logged. Only maximums count, as settled earlier.
4. **A short burst reads low.** 3.6 °C/s for 2 s passes as 2.95, as README.md says and as settled earlier.
5. **`--brief` doesn't name a probe that came loose after the oven,** though SPEC.md says that a probe that came loose is named. Blank U1 BGA from 325 s in examples/good.csv, and the line doesn't change. This is the open question in NOTES.md.
6. **A forgotten `--entry` changes a prediction, with no warning.** For a board that waited 15 s, a belt of 84 cm/min is predicted to fail with 3.03 °C/s and a peak of 244.3 °C. With `--entry 15` it would pass with 2.70 and 241.6, and a simulated run gives 2.65 and 241.5.

## 2027-01-09, at 1fac22f
A second look at the same code, where the review above didn't go. One new bug, and six more gaps. The bug above is still open. The oven and the solder are the examples' again, unless a case says otherwise.

### What was tried
- Two wild readings in a row, in four shapes at 28 places, and probes that are unplugged or that read 1372 °C when open.
- One noisy sample on bad boards, and blanks, handling and a warm board around the entry.
- `--suggest` on 60 simulated ovens that don't match its model, with blended zones and parts that share heat. It predicted a pass for each, and a simulated run of each choice passed.
- Charts by eye, with 12 probes, a long idle log, a loose probe that counts, and a prediction that's far out of range.
- 300,000 rows full of gaps, spikes, spells or bursts of rows (0.2 s at most), and a day's wait before the entry with `--suggest` (2.5 s).
- Standard input and output as files, 20 runs saving one chart at once, repeated options and JSON keys, markup in names, and rows of units or extra cells. Each was read correctly or refused.

### Bug: of two wild readings in a row, the smaller is believed, and can pass a bad board or fail a good one
A spike often takes a second row to die away. NOTES.md leaves out a reading that "leaps away from both its neighbors" by more than 10 °C at these rows, and each reading below is over 25 °C from both. README.md asks for "far above both" or "far below both", and the program follows that. But the only pair that it says is kept is one that agrees, and that makes the probe loose. Here the probe stays usable, the verdict rests on a jump that no part could make, and the note says that the noise was left out. It takes no blank cells, so mending the bug above may not mend this one.

**A bad board passes.** This is the part above that soaks for 130 s, against a limit of 120. From 159 s, it reads 191.9, 300, 220 and 193.1 °C.

    awk 'BEGIN { print "s,U1"; for (t = 0; t <= 340; t++) {
      c = t < 50 ? 25 + 2.5*t : t < 180 ? 150 + (t-50)*5/13 : t < 210 ? 200 + 1.4*(t-180) : t < 240 ? 242 : 242 - 2*(t-240)
      print t "," (t == 160 ? 300 : t == 161 ? 220 : c) } }' > tmp/tail.csv

- Right: FAIL. With either wild reading alone it fails with a soak of 130.0 s, and with both at 220 it fails with U1 loose.
- Seen: PASS and exit code 0, with a soak of 109.6 s. The only note is "U1 had a spike of 300 °C at 160 s, left out as noise."

**A good board fails.** In examples/good.csv, set U1 BGA to 320 at 200 s and 260 at 201 s. It reads 226.1 before them and 228.5 after.
- Right: PASS, with both left out, or with U1 named as loose, as it is when both are 260.
- Seen: FAIL, with "Tightest: U1 BGA, peak 260.0 °C".

**Unplugging a probe after the oven fails a good board.** In examples/good.csv, set U1 BGA to 400 at 325 s, 1372 at 326 s, and `OPEN` from then on. It read 82.0 at 324 s, and the board left the oven at 317 s.
- Right: PASS, with U1 judged on what came before. It does that for 1372 and then `OPEN`, and for 400 and then 1372 to the end.
- Seen: FAIL, with "peak ≥ 400.0 °C" and "It had already read over a maximum, so that counts."

### More gaps for the owner to decide
Each follows NOTES.md, or isn't covered there. The first four can pass a bad board.
1. **One noisy sample that's too small for a spike can end the soak, with no note.** Log the 130 s soak above with rows and a span of 5 s, and one reading of 220 °C at 160 s. It passes with 106.6 s. With rows 1 s apart and a soak from 150 to 217 °C, one reading of 218 among readings near 210 cuts 133.3 s to 99.9, and passes. One reading can't meet the peak's minimum. Should it be able to end the soak?
2. **One more blank cell can turn a fail into a pass.** A part goes from 24 to 49 °C in the 5 s after `--entry 10`, and fails with 5.00 °C/s. Blank it from 11 to 14 s, and it still fails. Blank it from 10 to 14 s, and it passes with 2.25, since that's trouble before the oven, and the rise is no longer between measured readings. It also passes with no `--entry` if its first five cells are blank. The full report notes the gap, but `--brief` doesn't.
3. **README.md's cure for the first gap above fails if the probe had trouble while it waited.** Give that run (24, 47.1, 64.0, 76.3 °C) six idle rows and `--entry 30`, and it fails with 3.38 °C/s. Blank the first three, as for a probe that's plugged in late, and it passes with 2.92, though it read well for the last 15 s of the wait.
4. **A warming rate over the maximum is excused if the probe drops out later.** A part that warms at 5 °C/s for 25 s, and goes silent at 299 s, is "Loose, and not judged", and the board passes. Rule 2 counts only the peak and the time molten, and nothing tells the assembler of the rate.
5. **What happens before `--entry` can fail a good board.** A finger on a probe 20 s before the oven (24, 28, 32, 35, 36, 33 °C) fails it with 3.50 °C/s, and the report doesn't say when that was. A board that's logged while it cools from 55 °C, and goes in at 25, fails with "The log doesn't cover all of the warming rate", though it does.
6. **The chart can give different probes the same label.** "Thermocouple 1 temperature" to "Thermocouple 12 temperature" all become "Thermocoupl…ature" on the lanes and the gauges, and the last two have the first two's colors. Only their order and the tooltips tell them apart.
