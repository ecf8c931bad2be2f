# Notes

## Open questions
- The spec gives no figure for its "small tolerance". It's taken as one cent, a hundredth of a semitone.
- The spec doesn't say whether a peg may be too close to a post. A post ends a stretch just as a peg does, so that's refused too.

## What must always hold
1. A bare line sounds the pitch that its length, tension and weight predict, to within a cent.
2. Every pluck dies away, wherever the pegs are and whatever they weigh.
3. Pegs that are too close together to model are refused, and any that are far enough apart are accepted.
4. Pegs shift the note and its overtones as real weights on a real string would.
5. The frequencies that I'm told about are really in the sound.
6. A longer or slacker line costs no more work per sample, and a minute with a dozen pegs takes a second or two at most.
7. I get a whole sound file that isn't clipped, or else my old file is left alone.
