# Reviews

## 2027-01-09, after sightings
I found one small bug, and nothing wrong with sightings. Each input below closes the guide first.

### Bug
1. **A cow's card loses its newest count when she's stirring the most.** Play `--seed 4586`, and press `2` and then `s` 26 times. At 6:27 Clover's last four steps, all in sight, have stirred 12, 11, 16 and 18.
   - **Right answer:** her card lists all four, since README.md says that it "lists how many grasshoppers her last steps stirred". The newest is the best guide to which cow to follow.
   - **What it did:** the row reads `stirs 5 4 0 9   stirs 12 11 16 …stirs 6 2 1 0`, so the 18 is missing. A wider window doesn't help.
   - It happens when all four counts are 10 or more. Riding Clover all morning, that's in 276 of the first 100,000 seeds, among them seed 2 at 7:46. When just three are, nothing is lost, but the card runs into the next, as in `stirs 6 14 14 26stirs ? ? ? ?`.

### For the owner to decide
- **Should a guard drive me off while it's coming for my own place?** It doesn't always. Play `--seed 3559` with `qqqqazcdqcdzezdedsqcdsacdzcqxxc3qqaccddx`. At 6:35 Pike is `[P]`, and wants my place. Then `e` ends diagonally beside him, and he walks off and leaves me there. README.md's "Playing" excuses a guard only if I'm riding or it's going for *another bird's* place, while NOTES.md says "another place". It's rare (54 times in 8 million minutes) and in my favor, so it may be the words that should change.
- **Should a save overwrite a FILE that's been replaced during play?** It does, with no warning. I put a text file in FILE's place while a week was open, and the next move overwrote it. A backup that's restored then would be lost in the same way. This is close to the question of a second copy, which you've answered: there, one move in a forgotten window took a week from day 2 back to day 1, as README.md warns.
- **Does "I lose at most my last key" cover keys that are typed ahead?** I sent 170 at once, and killed the program 10 ms later. It had saved 9, and shown none. No move that had been shown was lost, and Esc, Ctrl-C, SIGHUP and SIGTERM kept every key.
- **Should `?` work between mornings?** It does nothing there, and a week that's picked up skips the guide, so I can't read what a night does while I choose between `t` and `n`.

NOTES.md's open question stands: a guard's sighting is `(d>`, and not `[d]`.

### What I tried
- **On the built program, in a terminal:** the ticket's sightings, with and without color; other terminals' codes for the arrows and corner keys; windows from 1 by 1 to 500 by 300; the edges of `--seed`; and `t` and `n` pressed twice.
- **FILE:** odd and long names, links, a named pipe, devices, and contents that are cut short, doubled or added to. Also removing it or its folder during play, two copies, no terminal, a closed terminal, and signals during saves.
- **The build from before sightings:** 12 weeks of random keys, up to about 7:00 on their first day, saved the same bytes on both builds. Their last screens differed only by sightings, and the new build opened the old one's files with the sightings that they would have had.
- **In a scratch copy:** 8,000 weeks played by a bot with random slips, which is 8 million minutes. There was no panic, no drive-off without a warning or a guard in sight, and no news over 80 columns, and each week was picked up as it ended. No cow went more than 209 minutes without a drink. The first 500,000 seeds all start, in under a millisecond on average.
