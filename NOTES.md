# Notes

## Open questions
None is open.

## Rules that must always hold
1. No grasshopper appears or vanishes, even overnight. Each is in the grass, in the air, or eaten by one bird for good.
2. A grasshopper stays still and unseen, even overnight, until a hoof comes down on it, and then it leaps away from the cow.
3. A grasshopper is caught only as it lands, by a bird that's standing there. I never get food on a cow's back.
4. I can work out a cow's next step from the grass, her thirst and her companions. At her last dot, if I can see the grass that she's choosing from, the guide and the screen are enough for that, unless another cow steps first. No dice are rolled, and she takes no notice of birds or insects.
5. A rival comes for my place only because of catches that it saw.
6. No two animals stand in one place, and only a bigger bird can drive another away.
7. If the screen gives no warning that a rival wants my place or has seen me eating, I'm driven off in the next minute only if I end my move beside a rival that's drawn as a guard.
8. Nothing on the screen tells me that a rival out of my sight is guarding.
9. However the program is stopped, even if it's killed while saving, I never lose a move that's been shown. Of the keys that it has taken, I lose at most the last, and the week goes on exactly as if I'd never stopped.
10. My reserve is always 80, plus my catches on finished mornings, less 35 for each of those and 15 for each flight.
11. A sighting never follows a rival that I can't see. It's always on a cell where I saw that rival in the last 10 minutes.
12. The same seed and keys give the same morning, and a week that's already saved goes on from the screen that its keys lead to, sightings included.
13. A card shows each of its counts whole, and never touches the next card.

## Other rules
- In each minute you move, then the rivals from smallest to biggest, then grasshoppers land, and then the cows step in the order of their numbers. So one cow's step can block another's, or change who's lonely.
- A cow is thirsty 70 minutes after drinking, and parched after 100. Either way, she stops for 6 minutes to drink once she reaches the shore. Other cows don't make way for her, and can be in her way for a long time.
- She's lonely at 6 cells from the nearest cow, and lost at 10, measured as README.md says. In a tie between companions, the next in number after 5 is 1.
- She grazes a cell bare, and stays 2 minutes on bare ground, 3 on short grass and 4 on tall. A parched cow stays only 2. One that's boxed in turns around, which takes 2 minutes, and stirs nothing.
- Only the head of a cow that's about to step has a red background. Even with 16 colors, no coat is red or bright red.
- Her card lists her last four counts, oldest first, with `?` for a step that was out of sight. It leaves out the word `stirs` if the row would be over 15 columns.
- Grass doesn't grow back within a morning, and grasshoppers don't breed. Most start in a few patches that have nothing to do with the grass. On a pasture's first morning, at least 100 start where a cow will step in time for them to land. Beyond that, mornings needn't be equally hard.
- A leap ends 1 to 3 cells beyond the hoof and up to 1 to the side, at random. The longest take two minutes. If that's all fence or water, it ends 1 or 2 cells to the side.
- A bird catches all that land on its cell. Birds can wade in the pond.
- Rivals miss a landing after being driven off or nudged, just as you do. A rival flaps after either, but you're drawn as `\@/` just when a hoof has nudged you in the last minute.
- You see 4 cells from the ground and 11 from a back. Cattle and the pond show from anywhere, and grass that's out of sight shows as you last saw it. A rival shows where it is only while it's in sight, and a leap if it starts or ends in sight.
- Only grass that's in sight is underlined. If you're on the ground and two heads are equally near, it's that of the cow with the lower number.
- A rival that's out of sight leaves a sighting where you last saw it, on the 10 screens after that one. It goes sooner, and for good, once you see that rival or that cell. Only what's on a screen counts as seen, and not what you pass within a minute.
- A sighting has the rival's small letter and its color, dim on old grass's background, even in the pond. A cow or a landing mark takes its whole cell, while its minutes run on. The news doesn't mention it, and results that show the grasshoppers have none.
- A rival sees catches within 6 cells, and remembers them for 15 minutes. It comes for a smaller bird, even another rival, that it saw catch 4 more in one spot than it caught itself. The spot is within 4 cells of that bird's latest catch that it saw.
- It drives that bird more than 3 cells off, if the bird is still on the ground near there. Either way it takes the place, forgets that bird's catches and follows the nearest cow. For the next 15 minutes it drives off any smaller bird that's beside it, even one that it never saw eat, except while it's going for any place, even that bird's. A second guard may drive that bird back to where it was.
- A guard shows as one for 15 screens, from the one on which it takes any bird's place, even while it swallows, flaps or goes for another place. Taking another starts the 15 again. A landing mark takes its first column, as in `*S]`.
- The news ends with the minutes left to the nearest guard in sight, in a straight line, or in a tie the smallest. A warning that a rival wants your place, or has seen you eating, takes that sentence's place.
- A refused move shows its reason, and then any warning that was showing, but not a guard's minutes. Before a warning, a far cow's reason is only "Clover is too far off."
- A rival runs for a grasshopper that's landing close by, but chooses where to feed only by catches. It stands straight ahead of its cow, and tries the next cow after 15 minutes without a catch.
- Without `--week`, eating 50 is a feast. The results show where every uneaten grasshopper is, and then `n` plays the next seed and `r` the same one.
- The guide's second page is about a cow's step. Esc closes the guide from any page, and any other key goes on.
- A blocked move takes no time, and nothing moves while the window is too small. Nothing is saved without `--week`.
- If several cows nudge you in one minute, or several rivals drive you off, only the last of each is named. Caps Lock makes no difference.

In a week:
- A grasshopper that's in the air at nine lands uncaught where it was going. None is added, however few are left, and the leaps' dice go on from where they were.
- After a night, the birds start as on a first morning, remembering and guarding nothing. If a cow covers a rival's corner, it takes the nearest free cell in a straight line: in a tie the topmost, then the leftmost. You remember no grass and no rival, and the cards list no stirs.
- Every bird's count of catches starts again each morning. The last results count a pasture's grasshoppers from your first dawn there.
- While the week goes on, the results give each bird's catch, your reserve and your two choices, and `r` does nothing. The field stays as you saw it at nine, with its sightings and without landing marks, so a sighting that a mark covered shows. Nothing says where the uneaten grasshoppers are, or how many.
- The day and the reserve are in the heading, where the bar of what you've eaten is shorter to make room.
- The guide has a third page, about the week. `?` does nothing between mornings.
- A second copy of the program isn't stopped from opening a FILE that's being played.
- A week that's picked up shows the screen that you left, even the reason for a refused key. It's saved again at once, so a FILE that can't be written is reported before any move.
- If a save fails later, the program stops there with the same report, and FILE has the week as it was before that key. If the disk fails only in confirming that save, FILE may have that key too.
