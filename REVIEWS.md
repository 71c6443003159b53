# Reviews

## 2027-01-09, after sightings
I found one small bug, and nothing wrong with sightings. Each input below closes the guide first.

### Bug
1. **A cow's card loses its newest count when she's stirring the most.** Play `--seed 4586`, and press `2` and then `s` 26 times. At 6:27 Clover's last four steps, all in sight, have stirred 12, 11, 16 and 18.
   - **Right answer:** her card lists all four, since README.md says that it "lists how many grasshoppers her last steps stirred". The newest is the best guide to which cow to follow.
   - **What it did:** the row reads `stirs 5 4 0 9   stirs 12 11 16 …stirs 6 2 1 0`, so the 18 is missing. A wider window doesn't help.
   - It happens when all four counts are 10 or more. Riding Clover all morning, that's in 276 of the first 100,000 seeds, among them seed 2 at 7:46. When just three are, nothing is lost, but the card runs into the next, as in `stirs 6 14 14 26stirs ? ? ? ?`.

### For the owner to decide
- **Should a guard drive me off while it's coming for my own place?** It doesn't always. Play `--seed 3559` with `qqqqazcdqcdzezdedsqcdsacdzcqxxc3qqaccddx`. At 6:35 Pike is `[P]`, and wants my place. Then `e` ends diagonally beside him, and he walks off and leaves me there. README.md's "Playing" excuses a guard only if I'm riding or it's going for *another bird's* place, while NOTES.md says "another place". It's rare (54 times in 8 million minutes) and in my favor, so it may be the words that should change.
- **Should a save overwrite a FILE that's been replaced during play?** It does, with no warning. I put a text file in FILE's place while a week was open, and the next move overwrote it. A backup that's restored then would be lost in the same way. This is close to the question of a second copy, which you've answered: there, one move in a forgotten window took a week from day 2 back to day 1, as README.md warns.
- **Does "I lose at most my last key" cover keys that are typed ahead?** I sent 170 at once, and killed the program 10 ms later. It had saved 9, and shown none. No move that had been shown was lost, and Esc, Ctrl-C, SIGHUP and SIGTERM kept every key.
- **Should `?` work between mornings?** It does nothing there, and a week that's picked up skips the guide, so I can't read what a night does while I choose between `t` and `n`.

NOTES.md's open question stands: a guard's sighting is `(d>`, and not `[d]`.

### What I tried
- **On the built program, in a terminal:** the ticket's sightings, with and without color; other terminals' codes for the arrows and corner keys; windows from 1 by 1 to 500 by 300; the edges of `--seed`; and `t` and `n` pressed twice.
- **FILE:** odd and long names, links, a named pipe, devices, and contents that are cut short, doubled or added to. Also removing it or its folder during play, two copies, no terminal, a closed terminal, and signals during saves.
- **The build from before sightings:** 12 weeks of random keys, up to about 7:00 on their first day, saved the same bytes on both builds. Their last screens differed only by sightings, and the new build opened the old one's files with the sightings that they would have had.
- **In a scratch copy:** 8,000 weeks played by a bot with random slips, which is 8 million minutes. There was no panic, no drive-off without a warning or a guard in sight, and no news over 80 columns, and each week was picked up as it ended. No cow went more than 209 minutes without a drink. The first 500,000 seeds all start, in under a millisecond on average.

## 2027-01-09, a second look
I found no new bug. The card that loses its newest count, above, is still open. I looked mostly at whether the screen and the guide are enough to play by, and at the gaps that README.md names. Each input closes the guide first.

### For the owner to decide
- **Is "toward the pond" toward the water, or toward its middle cell?** The cows go by the middle, but the guide, README.md and NOTES.md never say so, and rule 4 says that I can work out their steps. Play `--seed 405` with `qqqsqsqcccxszds2cdz2ssd2weeassx3zxxscx1`. At 6:39 Dot is parched, and the cell straight ahead of her is the shore, where she'd drink. After `s` she has turned left instead, onto taller grass that's no nearer to the water. A player who goes by the water is wrong about 7% of the steps of thirsty and parched cows. Seed 331, with `q1ea1s` and then `s`, shows it for Bess at 6:06.
- **Should the guide say how "the nearest cow" is measured?** It's by cells across plus cells down. Only NOTES.md hints at that, with "paces", and the one measure that README.md gives is the straight line for birds. With `--seed 65` and `2`, Dot is lonely, and Clover looks nearest (4 left and 3 up). After `s` she has turned to Fern (2 left and 5 down). Going by eye is wrong about 5% of the steps of lonely and lost cows.
- **Should `\@/` mean that I'll miss the next landing?** The guide puts it beside "You miss a landing if you've just been shoved, or got down". That's so after a hoof: with `--seed 63` and `wwew`, `d` onto the `*` catches nothing. But a rival costs me only the landing that's already over when I see `\@/`. With `--seed 360` and `qzessaxdaxqc`, Duke has just driven me off, and `q` onto the `*` catches it. So I may pass up food that I could have had.
- **Should the underlined grass be explained, and be my own cow's when I ride?** It's what the cow with the nearest head is choosing from, and none of the guide, README.md and NOTES.md mentions it. With `--seed 8073` and `qzax5s` I'm on Hazel, and the underlines are Bess's. That's about 3% of minutes on a back.
- **May two guards drive me straight back to where I was?** With `--seed 11815` and `qqzaaqswssssssddssdsqqqqa`, the news says "Duke drives you off!", but I'm on the very cell that I stepped to, still beside Pike. Pike drove me to Duke, who drove me back. README.md's "more than 3 cells from where it stood" is true of each drive, and not of the minute. It's rare (38 of 109,000 minutes in which I was driven off).
- **Should Fern be red with only 16 colors?** With `TERM=linux` or `TERM=xterm`, she always has the red background that means a cow is about to step, and Bess, Clover and Dot are bright red. A white face and the card's dots still tell.

### What I tried
- **Input that isn't a move, on the built program:** pasted text, function keys, arrows with Shift, Ctrl and Alt, mouse and focus reports, a terminal's replies, and other alphabets. None moved me. An arrow whose bytes arrive 80 ms apart is read as Esc, which quits, or as a letter, and 40 ms is fine.
- **Running it:** Ctrl-Z, `bg`, `fg` and a kill while it's stopped; `NO_COLOR`, and several values of `TERM` and `LANG`; `n` from seed 4294967295, alone and in a week; and `--week -`, `--week ''` and options given twice.
- **FILE:** a limit on file size that's hit at the start or in play, a private mode, and a hard link. It was always left whole. I didn't try one that I may not write, since I ran as root.
- **Gaps that README.md names, in a scratch copy:**
  - In 12,000 mornings played by a bot, a hoof never left me more than about 4 cells off, and I never got down more than 6 cells away. In another such run, no rival that wanted my place stood still for over 6 minutes.
  - The bot's 7 worst mornings of 6,000 can all be won, by a search that knows the future. The hardest was seed 2658, and its 47 catches play out on the built program.
  - In 20,000 weeks of staying, no cow went over 11 minutes without a step, or 248 without a drink.
