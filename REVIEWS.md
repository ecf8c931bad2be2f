# Reviews

## 2027-01-06, at 35a4c99

### Bug: the report says that nothing is lower, when a louder tone is

    $ harp -s 0.1 -p 1.8 0.4:10 0.5:1 0.6:10 0.8:10 1.3:1 1.4:10
    The lowest frequency above 60.08 Hz is 136.89 Hz (C#3 -21c). The strongest are:
        Hz  x bare  note       dB
    136.89   1.244  C#3 -21c  0.0  ##############################

The lowest above 60.08 Hz is 92.37 Hz (F#2). In the saved file it's 20 dB louder than 136.89 Hz. With `-s 1` the program agrees, and lists them at -16.9 and -37.0 dB. The report should name 92.37 Hz, or speak only for what's above it.

README.md lets the table miss a blurred tone, but this sentence says outright that the tone isn't there, with no warning. Nor have the two been reported as one: they're 44.5 Hz apart, and the blur here is 40 Hz.

It also happens at the default ring and length. `-l 10 -t 100 -d 10 -p 9.5 1:200 1.5:200 2.5:200 5:200 8:200 9:200` says "No frequency above 3.37 Hz stands out." The file has a clear peak at 4.84 Hz, which `-r 22` lists at -20.0 dB.

It's rare: 11 of 14,000 commands that were drawn to look for it, all with four pegs or more.

### Stated limits, for the owner to decide
- **"Tuned" can sound out of tune.** `--note C#5 -l 0.05 0.022:3` says "Tuned to C#5", and sounds 11 cents flat. The table shows that, but only `--follow` says that the sound isn't true to a real line. Should there be a warning? The worst note that I found was 24.5 cents flat, with `-l 0.045 0.0228:0.0707`. README.md's example is 23, and its tested bound is about 30.
- **A tone that's too low to list can hide those that could be listed.** The 60 dB cut counts from the loudest part of the spectrum, but levels count from the strongest row. With `-l 5 -d 10 -t 50 --follow 5 1.783295:3.992 0.373368:3173 2.5:0.2949`, number 3 is `faint` and isn't among the strongest, though in the file it's only 15 dB under the one row that is. Should the cut count from the strongest row?
- **The table of the strongest doesn't mark a blurred level.** README.md's example still lists a faint 66.92 Hz at -10.5 dB. Only `--follow` ever says `blurred`.

### What I tried, and found nothing wrong with
- 8,000 drawn commands over every range, with pegs at the smallest gap, from weightless to a tonne, and plucks on a peg or a micrometer from a post. None panicked or was wrongly refused. Bare pitches, listed frequencies under 1 kHz and `--follow`'s first 12 rows matched a separate model, and the advice for too short a sound always worked.
- 8,000 more, with the report compared to the saved file. That led to the bug and the second limit above. In 37, a listed level was over 1.5 dB from the file's. Most of those that I looked at were very short sounds, where tones blur, and I didn't count them as bugs.
- 3,000 drawn `--note` commands, of which 1,542 played. Every printed tension matched the separate model, and `--tension` gave the same bytes and report. Also odd spellings, and `--tension` with missing or bad values, before or after `--note`.
- 4,000 symmetrical lines, plucked in the middle. No silent overtone had a level.
- Saving through links, including dangling and looping ones, to folders, pipes, devices and a 254-byte name, four runs to one file at once, and Ctrl-C.
- The largest inputs. A minute with a dozen pegs took 0.1 s, or 0.5 s with 22,000 rows. 9,999 pegs with `--follow 100` took 9 s. The 12-hour limit falls where it should.

## 2027-01-06, a second review, at 6840283

The code hasn't changed since the review above, and its bug is still there.

### Bug: a clear overtone is left out and called `faint`, though it's outside the blur

    $ harp -l 10 -t 100 -d 10 -p 6.24 --follow 8 3.68:45 7.27:20 7.86:84
    ...
    #     Hz  note           from bare     dB
    1   2.95  below hearing     -914.8    0.0
    2   5.03  below hearing    -1190.7  faint

Number 2 should read -35.6, and be in the table of the strongest when `--top` has room. That's its level in the saved file, in the theory of a real string, and in the program's own report with `-r 4.4`. NOTES.md only leaves out what's 60 dB down or too low to measure. README.md also lets a tone go missing within four cycles of another, which is 2 Hz here, but these two are 2.08 Hz apart. So the row isn't marked `blurred`, and reads just like an overtone that the pluck left silent.

Two more cases:
- On the usual line, `-s 0.32 -p 0.23 --follow 6 1.07:65 1.24:1.3` calls 193.87 Hz `faint`. With `-s 0.4` it's -38.5 dB.
- The `faint` row can be the loudest one that isn't `too low`. With `-l 10 -t 100 -d 10 -r 6.32 --follow 6 0.3:3700 5.63:28 5.64:150 7.96:3400`, 2.82 Hz is `faint`, but in the file it's 8.8 dB louder than the row that reads 0.0.

It's rare: 4 of 9,599 drawn lines, and 18 of 7,462 that were drawn to look for it. In those that I looked at, the next number was 4 to 4.5 cycles away. It may be related to the bug above, so try both with any fix. But it needs only two pegs, and in the first case the sentence about the lowest frequency is true.

### Stated limits, for the owner to decide
- **With `--note`, the gap that a refusal asks for can be refused too.** `--note A3 0.01:50` says that the peg "needs a gap of 0.037 m". At 0.037 it needs 0.051, then 0.059, and it takes seven moves to reach 0.067, which plays. It happens with a usual peg too: `--note A4 0.05` asks for 0.074, and then 0.075. Each gap is true at that try's tension, as NOTES.md says, but the message mentions no tension. Should it say that moving the peg changes the gap?
- **What you hear may not have fallen at all after one `--ring` time, even with no pegs.** README.md puts a slow fall down to heavy pegs, and its worst example is 41 dB. But with `-l 10 -t 100 -d 10 -p 9.99 -r 0.1 -s 0.2`, the loudest sample of the file comes just after the ring time, when the pluck's kink reaches the left post. It dies away after that. At the default ring, the least fall that I found was 34 dB, with ten pegs on that line. Should README.md say so?

### What I tried, and found nothing wrong with
- **Loudness against a real pegged string,** worked out from its modes' shapes. On 4,586 lines, including plucks on or beside a peg or a post, 58,440 clear levels under 1.5 kHz were all within 2.4 dB, and on all but 36 lines within 0.5 dB. With a short ring, a harmonic that should be silent can show faintly, as number 20 does at -54 dB with `-r 0.2`, but it's really in the file.
- **`--one-by-one` against separate runs.** In 997 commands with up to 45 pegs, each of 12,347 plucks had the same bytes and report as its pegs played alone in a shuffled order. `STET_CORES` was from 1 to 16, and some lengths were at the edge of a block. `this peg` matched a separate model for the first five numbers.
- **Crowded lines.** 4,877 lines with up to 100 pegs, evenly spaced or not, and some weightless. On the usual line, every listed frequency was within 4 cents of one of a real string's.
- **Odd text:** commas, units, `nan`, `-0`, tiny weights, wide digits, repeated options, lines of no length, a bad `STET_CORES`, and file names with a newline or bytes that aren't UTF-8.
- **Saves that go wrong:** a limit on the file's size, a kill partway, the folder moved or the unfinished file deleted during a save, and `/dev/stdout` sent to a file. None lost an old file or left a cut one under its name, and a replaced file keeps its permissions. If the report can't be written, the sound is saved and the exit code is 101, which README.md doesn't list.
- **Speed, one by one.** 104 pegs took 0.4 s. Thirteen plucks of ten minutes took 1.8 s and 36 MB, and 100 plucks with 290,000 rows in all took 4 s.
