# Reviews

## 2027-01-09, at 24db923
One bug, and six gaps for the owner. Unless it says otherwise, each case uses examples/oven.json and examples/sac305.json.

### What was tried
- 600 simulated runs with noise, blanks, lifted probes, uneven rows and extreme settings. None panicked or made a malformed chart. On the clean probes, the soak, peak and time molten matched a separate model. `--try` on the logged oven, `--try` on the suggested one and `--brief` all agreed with the full output.
- One noisy sample of eight sizes at 118 places in a good trace. It never got the probe called loose, or moved the rate by more than 0.05 °C/s.
- Logs cut short or doubled, other separators, line ends and encodings, odd names, `--out` on an input through links, and a full disk. Each was read correctly or refused. A cell of `1e999` is refused, where NOTES.md calls it missing, but no logger is likely to write that.
- 1,000,000 rows with `--try` (14 s), 100,000 rows of 12 probes with `--suggest` (49 s), and 2,000 probes (0.3 s).
- Predictions against a simulated run of the other oven. They were close up to 250 rows a second. At 1,000, a rate of 2.80 °C/s was predicted as 3.40.
- The two examples' charts, by eye.

### Bug: a spike next to blank cells is believed, and can pass a bad board or fail a good one
NOTES.md says that a spike is one reading that leaps away from both its neighbors "by more than the leap rate allows in a second (or between rows, if they're further apart)", and that it's left out and noted. The rows here are 1 s apart, so that's 10 °C, and each noisy reading below is over 25 °C from both neighbors. Even if "rows" was meant as "readings", no part jumps that far in a second, and a bad contact is just when a wild reading and blanks come together.

**A bad board passes.** This part soaks for 130 s, and the limit is 120. It has one reading of 220 °C at 160 s, between readings of 192 and 193 °C, and the two cells after it are blank.

    awk 'BEGIN { print "s,U1"; for (t = 0; t <= 340; t++) {
      c = t < 50 ? 25 + 2.5*t : t < 180 ? 150 + (t-50)*5/13 : t < 210 ? 200 + 1.4*(t-180) : t < 240 ? 242 : 242 - 2*(t-240)
      print t "," (t == 160 ? 220 : t == 161 || t == 162 ? "" : c) } }' > tmp/soak.csv

- Right: FAIL with a soak of 130.0 s, and a note on the spike. That's what it prints when the two cells aren't blank.
- Seen: PASS and exit code 0, with a soak of 109.3 s. The only note is on the gap.

**A good board fails.** In examples/good.csv, set U1 BGA to 266.8 at 200 s, and blank it from 201 to 204 s. Its neighbors are 226.1 and 230.7.
- Right: PASS, with U1's peak at 244.9 °C and a note on the spike, as without the blanks.
- Seen: FAIL, with "Tightest: U1 BGA, peak 266.8 °C".

**A loose probe counts for a spike,** though the ticket and NOTES.md say "without spikes". In examples/good.csv, set U1 BGA to 400 at 290 s, and blank it from 291 to 334 s. Its neighbors are 148.0 and 65.7, in the cooling zones.
- Right: PASS, with U1 named as loose and not judged.
- Seen: FAIL, with "peak ≥ 400.0 °C" and "It had already read over a maximum, so that counts."

### Gaps for the owner to decide
Each follows NOTES.md or README.md. The first four can pass a bad board.
1. **Fast warming at the very start of the log is missed, with no note.** No span starts at the first reading, yet by default that's when the board goes in, and when a part often warms fastest. With rows and a span of 5 s, a part that reads 24, 47.1, 64.0, 76.3 °C warms at 4.6 and then 3.4 °C/s, and passes with 2.92. No one noisy sample could explain both. With two rows of 24 °C in front and `--entry 10`, the same run fails with 3.38. With rows 2 s apart and the example solder, 24, 33, 40, 45 °C passes with 3.00, and fails with 3.50 after two idle rows. Should it fail, or be noted?
2. **A brief fault excuses all that the probe reads later.** A probe that's blank for 6 s in the soak, or has two noisy samples 2 s apart, and then draws a smooth curve up to 267 °C is "Loose, and not judged", and the board passes. So is a part that really warms at 12 °C/s. These signs were settled earlier, but nothing tells the assembler of the 267 °C.
3. **A cold joint is excused if its probe drops out while cooling.** A part that never gets above 210 °C, and goes silent at 299 s in the last zone, is named as loose and the board passes, though its whole trip through the hot zones was logged. Only maximums count, as settled earlier.
4. **A short burst reads low.** 3.6 °C/s for 2 s passes as 2.95, as README.md says and as settled earlier.
5. **`--brief` doesn't name a probe that came loose after the oven,** though SPEC.md says that a probe that came loose is named. Blank U1 BGA from 325 s in examples/good.csv, and the line doesn't change. This is the open question in NOTES.md.
6. **A forgotten `--entry` changes a prediction, with no warning.** For a board that waited 15 s, a belt of 84 cm/min is predicted to fail with 3.03 °C/s and a peak of 244.3 °C. With `--entry 15` it would pass with 2.70 and 241.6, and a simulated run gives 2.65 and 241.5.
