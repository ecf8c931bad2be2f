# Reviews

## 2027-01-06, at 35a4c99

### Bug: the report says that nothing is lower, when a louder tone is

    $ harp -s 0.1 -p 1.8 0.4:10 0.5:1 0.6:10 0.8:10 1.3:1 1.4:10
    The lowest frequency above 60.08 Hz is 136.89 Hz (C#3 -21c). The strongest are:
        Hz  x bare  note       dB
    136.89   1.244  C#3 -21c  0.0  ##############################

The lowest above 60.08 Hz is 92.37 Hz (F#2). In the saved file it's 20 dB louder than 136.89 Hz. With `-s 1` the program agrees, and lists them at -16.9 and -37.0 dB. The report should name 92.37 Hz, or speak only for what's above it.

README.md lets the table miss a blurred tone, but this sentence says outright that the tone isn't there, with no warning. Nor have the two been reported as one: they're 44.5 Hz apart, and the blur here is 40 Hz.

It also happens at the default ring and length. `-l 10 -t 100 -d 10 -p 9.5 1:200 1.5:200 2.5:200 5:200 8:200 9:200` says "No frequency above 3.37 Hz stands out." The file has a clear peak at 4.84 Hz, which `-r 22` lists at -20.0 dB.

It's rare: 11 of 14,000 commands that were drawn to look for it, all with four pegs or more.

### Stated limits, for the owner to decide
- **"Tuned" can sound out of tune.** `--note C#5 -l 0.05 0.022:3` says "Tuned to C#5", and sounds 11 cents flat. The table shows that, but only `--follow` says that the sound isn't true to a real line. Should there be a warning? The worst note that I found was 24.5 cents flat, with `-l 0.045 0.0228:0.0707`. README.md's example is 23, and its tested bound is about 30.
- **A tone that's too low to list can hide those that could be listed.** The 60 dB cut counts from the loudest part of the spectrum, but levels count from the strongest row. With `-l 5 -d 10 -t 50 --follow 5 1.783295:3.992 0.373368:3173 2.5:0.2949`, number 3 is `faint` and isn't among the strongest, though in the file it's only 15 dB under the one row that is. Should the cut count from the strongest row?
- **The table of the strongest doesn't mark a blurred level.** README.md's example still lists a faint 66.92 Hz at -10.5 dB. Only `--follow` ever says `blurred`.

### What I tried, and found nothing wrong with
- 8,000 drawn commands over every range, with pegs at the smallest gap, from weightless to a tonne, and plucks on a peg or a micrometer from a post. None panicked or was wrongly refused. Bare pitches, listed frequencies under 1 kHz and `--follow`'s first 12 rows matched a separate model, and the advice for too short a sound always worked.
- 8,000 more, with the report compared to the saved file. That led to the bug and the second limit above. In 37, a listed level was over 1.5 dB from the file's. Most of those that I looked at were very short sounds, where tones blur, and I didn't count them as bugs.
- 3,000 drawn `--note` commands, of which 1,542 played. Every printed tension matched the separate model, and `--tension` gave the same bytes and report. Also odd spellings, and `--tension` with missing or bad values, before or after `--note`.
- 4,000 symmetrical lines, plucked in the middle. No silent overtone had a level.
- Saving through links, including dangling and looping ones, to folders, pipes, devices and a 254-byte name, four runs to one file at once, and Ctrl-C.
- The largest inputs. A minute with a dozen pegs took 0.1 s, or 0.5 s with 22,000 rows. 9,999 pegs with `--follow 100` took 9 s. The 12-hour limit falls where it should.
