# Notes

## What must always hold
1. A bare line sounds the pitch that its length, tension and weight predict, to within a cent.
2. Every pluck dies away, wherever the pegs are and whatever they weigh. The whole line's energy falls by at least 60 dB in each `--ring` time, though what I hear may fall by less from its own peak.
3. Pegs that are too close to each other or to a post to model are refused, and any that are far enough apart are accepted.
4. Pegs shift the note and its overtones as real weights on a real string would, apart from the error on high lines that README.md states.
5. The frequencies that I'm told about are really in the sound, and so is every overtone that `--follow` gives a level.
6. A longer or slacker line costs no more work per sample, and a minute with a dozen pegs takes a second or two at most.
7. I get a whole sound file that isn't clipped, or else my old file is left alone.
8. The same line and pluck give exactly the same sound and report on any number of cores, with or without `--follow`, and whether I give `--note` or give `--tension` the tension that it printed. The only differences are the lines that `--follow` and `--note` add.
9. `--follow` skips no overtone, and counts none twice. A peg never raises a number's frequency, nor takes it below where the number before it was.
10. Whenever the report says that the line is tuned, number 1 with all the pegs on is within a hundredth of a cent of that note.
11. When I'm told that the lowest frequency above X is Y, the simulated line has no mode between them, apart from any within a cent or 0.01 Hz of Y.
12. No row reads `faint` while another number is under five cycles from it.

## Other rules
- Distances are rounded to the micrometer, and the smallest gap is rounded up to a whole millimeter. A length that rounds to zero is refused with "this line has no length".
- Each pluck is scaled so that its loudest sample is 1 dB under full scale, so loudness can't be compared between plucks. Its last 5 ms are faded out.
- `--one-by-one` adds the pegs in the order given, and `--seconds` is then the length of each pluck. Otherwise their order doesn't matter.
- An existing output file is replaced. A pipe or a device can't be saved to, apart from /dev/null.
- A peak that's over a cent from every mode of the simulated line is reported at the nearest mode, with the level that was measured. It's left out if that mode is too low to measure, or has a peak of its own.
- In "The lowest frequency above X is Y", X and Y are compared before they're rounded, so the mode that X stands for can be up to 0.005 Hz above the printed figure.
- `--follow` gives its table whatever `--top` is, and even if the sound is too short to measure or no frequency is found. One pluck's table can end early without ending a later one's, which still has every shift.
- Shifts come from the unrounded frequencies, and never read -0.0.
- A row of the table of the strongest belongs to just one number, that of the simulated line's nearest mode. If a number has several, the nearest gives its level.
- When `--note`'s tension is rounded, a half goes up, and it's the rounded tension that has to be in range.
- `--note` with `--tension` is refused by a message that names both, even if that tension is out of range or isn't a number.
- With `--note`, a peg that's past the end of the line is refused first, since there's then no tension to work out. A tension that's out of range is refused next, before the line is judged, so a line of no length is refused for needing 0 N.
- With `--note`, a refusal of a peg that's too close ends "at the tuned tension of 1954.55 N, and moving a peg can change both, so leave some room to spare", with the tension as the report would write it.
