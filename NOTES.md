# Notes

## Open questions
- The spec gives no figure for its "small tolerance". It's taken as one cent, a hundredth of a semitone.
- The spec doesn't say whether a peg may be too close to a post. A post ends a stretch just as a peg does, so that's refused too.
- The spec gives no tolerance for a pegged line. On the usual line the note is within a cent of a real string's, but on the highest, at 5,000 Hz, it can be 23 cents flat. Overtones are further out on high lines: on that one, the bare line's fourth harmonic is 50 cents flat, and with a peg a strong overtone can be two semitones out. That's accepted. Is it good enough? The alternative is a lower limit on the pitch, or a higher sample rate.
- Should `--ring` be a promise about what's heard? It's about the line's energy, and what's heard can fall by as little as 41 dB in that time, with `-r 0.5 -s 1.5 -p 1.999 0.1:3082 1.9:1 1.55:22 0.6:640 1.85:2669`. The alternative is to record for longer by default.
- Is the report sharp enough for heavy pegs? Modes within four cycles of each other in the measured part, which is 2 Hz by default, blur together. One can then be missing, or a faint one can get its neighbors' level, as 66.92 Hz does with `-l 10 -t 100 -d 10 -p 3.5 1.5:50 9.25:200 8:10 7.5:10 6.75:100`. The alternative is to work the levels out from theory, and not from the sound.
- Should Ctrl-C clean up? It leaves the old file alone, but the unfinished sound stays beside it in a hidden file, of up to 4 GB, until the next save to that name.

## What must always hold
1. A bare line sounds the pitch that its length, tension and weight predict, to within a cent.
2. Every pluck dies away, wherever the pegs are and whatever they weigh. The whole line's energy falls by at least 60 dB in each `--ring` time, though what I hear may fall by less from its own peak.
3. Pegs that are too close together to model are refused, and any that are far enough apart are accepted.
4. Pegs shift the note and its overtones as real weights on a real string would.
5. The frequencies that I'm told about are really in the sound.
6. A longer or slacker line costs no more work per sample, and a minute with a dozen pegs takes a second or two at most.
7. I get a whole sound file that isn't clipped, or else my old file is left alone.
8. The same command gives the same sound and the same report on any number of cores.

## Other rules
- Distances are rounded to the micrometer, and the smallest gap is rounded up to a whole millimeter.
- The pluck has to be strictly between the posts, and may be on a peg.
- Each pluck is scaled so that its loudest sample is 1 dB under full scale, so loudness can't be compared between plucks. Its last 5 ms are faded out.
- `--one-by-one` adds the pegs in the order given, and `--seconds` is then the length of each pluck. Otherwise their order doesn't matter.
- An existing output file is replaced. A pipe or a device is refused, apart from /dev/null. A sound that's too long for a WAV file, about 12 hours, is refused.
- The report measures the start of each pluck: half the ring time, or 11 seconds, or the whole recording, whichever is shortest. Its levels are those of that part, relative to the strongest frequency.
- A peak that's over a cent from every mode of the simulated line is reported at the nearest mode, with the level that was measured. It's left out if that mode is too low to measure, or has a peak of its own.
- The report leaves out what's over 60 dB below the loudest part of the spectrum, or has fewer than five cycles in the measured part. It says what that lowest measurable frequency is. If the line has a mode within four cycles above that which wasn't found, it gives that mode's frequency instead, since a lower one may have swamped it.
- If the measured part has fewer than eight periods of the bare pitch, the sound is still saved, and the report says how long it needs to be in place of a table.
