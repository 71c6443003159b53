# Notes

## Open questions
None is open.

## Rules that must always hold
1. No grasshopper appears or vanishes, even overnight. Each is in the grass, in the air, or eaten by one bird for good.
2. A grasshopper stays still and unseen, even overnight, until a hoof comes down on it, and then it leaps away from the cow.
3. A grasshopper is caught only as it lands, by a bird that's standing there. I never get food on a cow's back.
4. I can work out a cow's next step from the grass, her thirst and her companions. At her last dot, if I can see the grass that she's choosing from, the guide and the screen are enough for that, unless another cow steps first. No dice are rolled, and she takes no notice of birds or insects.
5. A rival comes for my place only because of catches that it saw.
6. No two animals stand in one place, and only a bigger bird can drive another away.
7. If the screen gives no warning that a rival wants my place or has seen me eating, I'm driven off in the next minute only if I end my move beside a rival that's drawn as a guard.
8. The screen never follows a rival that I can't see, or tells me that it's guarding. Its sighting is always on a cell where I saw it in the last 10 minutes.
9. However the program is stopped, even if it's killed while saving, I never lose a move that's been shown. Of the keys that it has taken, I lose at most the last, though I may lose any that I typed ahead. The week goes on exactly as if I'd never stopped.
10. The same seed and keys give the same morning, so a week that's already saved goes on, sightings included.
11. My reserve is always 80, plus my catches on finished mornings, less 35 for each of those and 15 for each flight.
12. A card shows each of its counts whole, and never touches the next card.

## Other rules
These are the ones that neither SPEC.md nor README.md gives.

**A minute**
- You move, then the rivals from smallest to biggest (Sedge, Pike, Duke), then grasshoppers land, and then the cows step. So one cow's step can block another's, or change who's lonely.
- Birds' distances are in a straight line. How far one sees or is driven is to the nearest whole cell. Birds can wade in the pond.
- Rivals miss one landing after being driven off or nudged, just as you do.

**Cows**
- Grass counts 1 to 4, and bare ground 0. If a cow is thirsty, add 1 to a step toward the pond's middle cell and take 1 off any other, or 8 if she's parched. Do the same for the nearest cow, with 1 if she's lonely and 3 if she's lost. If steps tie, she goes ahead, or else to her left.
- She measures from her head, to the pond's middle or another cow's head, in cells across plus cells up or down, and a step is toward one if it makes that less. Of cows that are equally near, she turns to the next in number after her own, and after 5 comes 1.
- She's lonely at 6 cells from the nearest cow, and lost at 10.
- She's thirsty 70 minutes after drinking, and parched after 100. Either way, she drinks for 6 minutes once she steps onto the shore. Other cows don't make way for her, and can be in her way for a long time.
- Otherwise she stays 2 minutes on bare ground, 3 on short grass and 4 on tall, or only 2 if she's parched.
- The pond, the fence and other cows block her steps. Turning around takes 2 minutes, and stirs nothing.

**Grasshoppers**
- Grass doesn't grow back within a morning, and grasshoppers don't breed. Most start in a few patches that have nothing to do with the grass.
- On a pasture's first morning, at least 100 start where a cow will step in time for them to land. Beyond that, mornings needn't be equally hard.
- A leap ends 1 to 3 cells beyond the hoof and up to 1 to the side, at random, and just those that end 3 beyond take two minutes. If that's all fence or water, it ends 1 or 2 cells straight to the side.

**Rivals**
- A rival sees catches within 6 cells, and remembers them for 15 minutes. At dawn it remembers and guards nothing.
- It comes for any smaller bird, even another rival, whose catches in one spot are 4 more than its own. The spot is within 4 cells of that bird's latest catch that it saw.
- It drives that bird more than 3 cells off, if the bird is still on the ground near there. Either way it takes the place, forgets that bird's catches and follows the nearest cow.
- While it wants a place, it drives off nobody but that place's bird, and may pass even that one by. Otherwise a guard drives off any smaller bird that's beside it, even one that it never saw eat. A second guard may drive that bird back in the same minute.
- A guard's minutes run on while it goes for another place, and taking one starts the 15 again.
- A rival runs for a grasshopper that's landing close by, but chooses where to feed only by catches. It tries the next cow after 15 minutes without one.

**The field and the cards**
- Cattle and the pond show from anywhere. A rival shows where it is only while it's in sight.
- Only grass that's in sight is underlined. If you're on the ground and two heads are equally near, it's that of the cow with the lower number.
- Only the head of a cow that's about to step has a red background. Even with 16 colors, no coat is red or bright red.
- A card lists a cow's last four counts, oldest first, with `?` for a step that was out of sight. It leaves out the word `stirs` if the row would be over 15 columns.
- A rival flaps after being driven off or nudged, but you flap only after a nudge.
- A guard shows as one from the screen on which it takes a place, even while it swallows, flaps or goes for another. A landing mark takes its first column, as in `*S]`.
- A sighting has the pose that the rival had apart from guarding, as in `(d>`, `(d<` or `\d/`. It keeps the rival's color, on old grass's background, even in the pond. A cow or a landing mark takes its whole cell, while its minutes run on.
- A sighting's 10 minutes are the 10 screens after the last that showed the rival, and once it goes it doesn't come back. Only what's on a screen counts as seen, and not what you pass within a minute.

**The news, the guide and the results**
- The news ends with the minutes left to the nearest guard in sight, or in a tie the smallest. A warning that a rival wants your place, or has seen you eating, takes that sentence's place. The news never mentions a sighting.
- A refused move takes no time. It shows its reason, and then any warning that was showing, but not a guard's minutes. Before a warning, a far cow's reason is only "Clover is too far off."
- If several cows nudge you in one minute, or several rivals drive you off, only the last of each is named.
- Esc closes the guide from any page, and any other key goes on. In a week it has a third page, about the week.
- Caps Lock makes no difference, and nothing moves while the window is too small.
- Without `--week`, eating 50 is a feast. Results that show the grasshoppers have no sightings.

**A week**
- The day and the reserve are in the heading, where the bar of what you've eaten is shorter to make room.
- Between mornings, the results give each bird's catch, your reserve and your two choices, and `r` and `?` do nothing. The field stays as you saw it at nine, with its sightings and without landing marks, so a sighting that a mark covered shows.
- A grasshopper that's in the air at nine lands uncaught where it was going. The leaps' dice go on from where they were.
- At each dawn you start in the middle of the pond, and the rivals in their corners. If a cow covers one, that rival takes the nearest free cell: in a tie the topmost, then the leftmost. You remember no grass and no rival, and the cards list no stirs.
- Every bird's count of catches starts again each morning. The last results count a pasture's grasshoppers from your first dawn there.
- A week that's picked up shows the screen that you left, even the reason for a refused key. It's saved again at once, so a file that can't be written is reported before any move. A second copy of the program isn't stopped from opening it.
- If a save fails later, the program stops there with the same report, and the file has the week as it was before that key. If the disk fails only in confirming that save, the file may have that key too.
