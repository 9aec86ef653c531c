# Notes

## Open questions
- **What does a loose probe look like?** The spec doesn't say. We take it to be one that leaps faster than a part can, stops reading, or never warms. A probe that's merely odd is still judged, since excusing it could pass a bad board.
- **Should a board pass with a loose probe?** The spec judges only usable probes, so it can, though nobody knows how that probe's part fared. The verdict names the probe.
- **Is the span enough to keep one noisy sample from setting a rate?** No: a sample that's 5 °C off at the end of a 2 s span adds 2.5 °C/s. So a rate also has to hold with any one reading left out. That reads a little low if the steepest part is no longer than the span.

## Rules that must always hold
1. A board passes only if it has a usable probe, and every usable probe meets every limit.
2. A probe that came loose is named, and counts neither for nor against the board.
3. Time molten adds up every spell above the melting point.
4. A rate is measured over the stated span, and one noisy sample can't set it.
5. The measurement that's pointed to is the tightest, so if any is out of range, that one is.
6. The chart shows every measurement where it lies in its range, and no number is rounded across a limit.
