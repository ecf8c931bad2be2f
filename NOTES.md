# Notes

## Open questions
None.

## What must always hold
1. A bare line sounds the pitch that its length, tension and weight predict, to within a cent.
2. Every pluck dies away, wherever the pegs are and whatever they weigh. The whole line's energy falls by at least 60 dB in each `--ring` time, though what I hear may fall by less from its own peak.
3. Pegs that are too close to each other or to a post to model are refused, and any that are far enough apart are accepted.
4. Pegs shift the note and its overtones as real weights on a real string would, apart from the error on high lines that README.md states.
5. The frequencies that I'm told about are really in the sound.
6. A longer or slacker line costs no more work per sample, and a minute with a dozen pegs takes a second or two at most.
7. I get a whole sound file that isn't clipped, or else my old file is left alone.
8. The same command gives the same sound and the same report on any number of cores.
9. `--follow` skips no overtone, and counts none twice. A peg never raises a number's frequency, nor takes it below where the number before it was.
10. A row of `--follow` only has a level if that overtone is really in the sound.
11. The saved sound and the rest of the report are exactly the same with and without `--follow`.
12. Whenever the report says that the line is tuned, number 1 with all the pegs on is within a hundredth of a cent of that note.
13. Giving the printed tension to `--tension`, in place of `--note`, gives exactly the same sound and the rest of the report.
14. When I'm told that the lowest frequency above X is Y, the simulated line has no mode between them, apart from any within a cent or 0.01 Hz of Y.
15. No row reads `faint` while another number is under five cycles from it.

## Other rules
- Distances are rounded to the micrometer, and the smallest gap is rounded up to a whole millimeter.
- A length that rounds to zero is refused with "this line has no length". With `--note`, it's refused before that, for needing a tension of 0 N.
- The pluck has to be strictly between the posts, and may be on a peg.
- Each pluck is scaled so that its loudest sample is 1 dB under full scale, so loudness can't be compared between plucks. Its last 5 ms are faded out.
- `--one-by-one` adds the pegs in the order given, and `--seconds` is then the length of each pluck. Otherwise their order doesn't matter.
- An existing output file is replaced. A pipe or a device is refused, apart from /dev/null. A sound that's too long for a WAV file, about 12 hours, is refused.
- The report measures the start of each pluck: half the ring time, or 11 seconds, or the whole recording, whichever is shortest. Its levels are those of that part, relative to the strongest frequency.
- A peak that's over a cent from every mode of the simulated line is reported at the nearest mode, with the level that was measured. It's left out if that mode is too low to measure, or has a peak of its own.
- The report leaves out what's over 60 dB below the loudest part of the spectrum, or has fewer than five cycles in the measured part.
- In "The lowest frequency above X is Y", X and Y are compared before they're rounded, so the mode that X stands for can be up to 0.005 Hz above the printed figure.
- If the measured part has fewer than eight periods of the bare pitch, the sound is still saved, and the report says how long it needs to be in place of a table.
- `--follow` takes a count from 1 to 100, and any other is refused before anything is saved. Its table ends each pluck's report, whatever `--top` is, and even if the sound is too short to measure or nothing stands out.
- Number n is the nth lowest frequency of a real string with those weights on it, even if it's silent, below hearing or almost equal to the next. Shifts come from the unrounded frequencies, and never read -0.0.
- A row's `dB` is the first of these that applies: `too low` for under five cycles in the measured part, or a sound that's too short to measure; `blurred` if another number, even one beyond the count, is under four cycles away; its level in the table of the strongest, if `--top` had no limit; `blurred` if another number, even one that's too low or beyond the count, is under five cycles away; and `faint`.
- A row of the table of the strongest belongs to just one number, that of the simulated line's nearest mode. If a number has several, the nearest gives its level.
- A level goes by number, even where two overtones change places in the simulation, so each then has the other's. That's a stated limit. With `-l 0.5 -p 0.075 --follow 12 0.275:17.101 0.15:79.302 0.3:3.735`, a real string would sound number 11, but row 12 has the level and row 11 is `faint`.
- The table ends before the first number whose mode in the simulated line is over five cents from the real string's, and a sentence says so. Each pluck's table ends for itself, and a later one still has every shift.
- `--note` takes a capital from A to G, an optional `#` or `b`, and an octave from 0 to 8. A sharp or flat is a semitone from its letter in that octave, so `Cb4` is B3 and `B#3` is C4.
- It sets one tension for every pluck, which puts number 1 on the note with all the pegs on. That's rounded to six significant figures, with a half going up, and is refused if it's then outside `--tension`'s range.
- `--note` with `--tension` is refused by a message that names both, even if that tension is out of range or isn't a number.
- With `--note`, a peg that's past the end of the line is refused first, since there's then no tension to work out. The bare pitch and the gaps are judged at the tuned tension, just as if `--tension` had given it. A refusal of a peg that's too close then ends "at the tuned tension of 1954.55 N, and moving a peg can change both, so leave some room to spare", with the tension as the report would write it.
