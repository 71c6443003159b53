# Breakfast Among the Hooves
A game for the terminal. You're a cattle egret, and your breakfast is hidden in the grass until a hoof comes down on it. Pick a cow, guess where she'll step, and be standing where the grasshoppers land. Eat 35 between six and nine o'clock, while three bigger egrets watch how well you're doing.

    stet build
    tmp/main                 # a new morning
    tmp/main --seed 12       # the same morning each time
    tmp/main --week my.week  # seven mornings, saved as you go

It needs 80 columns and 24 rows, and looks best in full color.

## Playing
Each move takes a minute, and nothing happens until you make one.

| Key | What it does |
|-|-|
| `q w e`, `a d`, `z x c`, or the arrows with Home, End, Page Up and Page Down | Walk in eight directions, or get down from a cow |
| `s` or Space | Wait |
| `1` to `5` | Fly to the back of a cow that's in sight. You see much farther from there, but catch nothing |
| `?` | Show the guide, during a morning |
| Esc | Quit |

A cow steps ahead, left or right, to the tallest grass. From short to tall, that's `.`, `v`, `Y` and `\|/`, and she leaves it bare, as `_`. Her card below the field counts down to her next step, says if thirst or loneliness will sway her, and lists how many grasshoppers her last steps stirred. The underlined grass is what one cow is choosing from. That's your own cow while you ride, and on the ground it's the one whose head is nearest to you in a straight line.

Grass counts 1 to 4, and bare ground 0. If she's thirsty, add 1 to a step toward the pond and take 1 off any other, or 8 if she's parched. "Toward the pond" means toward its middle cell. Do the same for the nearest cow, with 1 if she's lonely and 3 if she's lost. She measures from her head, to the pond's middle or another cow's head, in cells across plus cells up or down, and a step is toward one if it makes that less. Of two cows that are equally near, she turns to the next in number after her own. If steps tie, she goes ahead, or else to her left. She never steps into the pond, the fence or another cow, and turns around if all three ways are blocked.

Wait two cells beyond where you think her hoof will fall. A `*` marks where a grasshopper will land after your next move, and a `+` the move after that. When a hoof has nudged you, you're drawn as `\@/`, and miss what lands on your next move. If you get down from a cow or are driven off, you miss what lands on that same move, but can catch on the next.

When a rival wants your place, move on to another cow, or ride until it loses interest. Once it has taken anyone's place, it guards for 15 minutes, and is drawn as `[S]`, `[P]` or `[D]`, on magenta. A guard drives you off if you end your move beside it, diagonals included, unless you're riding. One that's going for any bird's place, even yours, may pass you by. The news counts down the minutes of the nearest guard in sight.

A rival that's out of sight leaves a sighting where you last saw it. That looks much as the rival did then, but is dim and has a small letter, so Duke's is `(d>`, or `(d<` if he was swallowing. It never shows whether he was guarding. It stays put for 10 minutes, wherever he goes, and goes sooner if you see him or that cell. A cow or a landing mark is drawn in its place, while its minutes run on. Sightings stay in the results between a week's mornings, and none lasts into the next morning.

## A week
`--week FILE` plays seven mornings, starting with the one that `--seed` gives, or a random one. You start with a reserve of 80. At nine, it gains that morning's catch and loses 35. Below 0, the week is lost. Otherwise the seventh morning wins it, and the reserve is your score. After any other morning, you choose:

| Key | What it does |
|-|-|
| `t` | Stay here for tomorrow. No grasshopper is added, so worked ground stays poor. Each cell's grass grows by 1, up to its height on your first dawn here. The cows wake as they lay down, and the birds start afresh |
| `n` | Fly to the next seed's pasture. That costs 15, and is refused if you have less |

You aren't told what's left in the grass until the week is over. Then `r` starts the same week again, and `n` a new one from the seed after that pasture's. Either uses the same FILE.

The week is saved in FILE as it starts, and after every move and choice. If FILE exists, the week goes on from there, without the guide, and `--seed` is ignored. If FILE isn't a saved week when you start, or can't be read or written, the program says so, exits with 1 and leaves it as it was. While the week is open, each save replaces whatever is in FILE, so play a FILE in one window at a time. A kill may lose keys that you typed ahead, but never a move that's been shown. Without `--week`, nothing is saved.

## What's proved
These hold for every seed and every run of moves. They're about the game's rules, so how anything is drawn or saved is only tested. How far a bird sees, and how far it's driven, are measured in a straight line, to the nearest whole cell.

**Grasshoppers**
- None appears or vanishes, and one that's eaten stays eaten by the same bird.
- A hidden one stays where it is all minute, unless a cow steps on its cell. Then all that are there leap, onto dry ground and never back toward the cow.
- A leap ends 1 to 3 cells beyond the hoof and up to 1 to the side, or 1 or 2 straight to the side. Just those that end 3 beyond take two minutes.
- A bird eats only what's landing on the cell where it stands, and eats all of that unless it's flustered, as it is after getting down, being driven off or being nudged. One that's missed is hidden where it fell. If you end a minute on a cow's back, you ate nothing in it.

**Cattle**
- The cows step in the order of their numbers, exactly as they would with no birds or insects there, and with no dice.
- A cow takes the open step that rates highest by grass, thirst and company, with the numbers above and in NOTES.md. A tie goes ahead, or else left. If none is open, she turns around.
- She drinks just when she steps onto the shore thirsty or parched, and that takes 6 minutes. Otherwise she stays 2 to 4 minutes by the grass, or 2 if she's parched. She grazes her cell bare.

**Birds**
- No two animals stand in one place, and no cow stands in the pond. Only you can ride.
- A rival remembers each catch that's made within 6 cells of it, and no others. It forgets one after 15 minutes, and sooner only if it wanted the place of the bird that made it. At dawn it remembers nothing, and guards nothing.
- It wants a place only where it remembers a smaller bird eating, and only if it remembers that bird eating at least four more than itself.
- Once it reaches a place that it wants, it guards for its next 15 moves.
- It drives off only a smaller bird that's on the ground beside it, and only if it wants that bird's place or is guarding. That leaves the bird flustered, more than 3 cells from where it stood, though a second guard may drive it back in the same minute.
- While a rival wants a bird's place, it drives off no other bird. A guard that wants no place does drive you off if you're on the ground beside it when it moves.
- Unless a rival wanted your place, you're driven off only if you end your move on the ground beside a guard. That guard was in your sight, though this is only tested if you were getting down from a cow.
- A rival moves one cell at most. Unless it wants a place or is driving a bird off, it ends up either under a leap, or as near as it can get to the cell that's 3 ahead of its cow. That it prefers the leap is only tested.
- While you wait on the ground, nothing moves you but a rival that drives you off, or a hoof that comes down on your own cell.

**Your moves and your sight**
- A move takes a minute, and one that's refused changes nothing in the pasture. You can wait at any time until nine o'clock.
- Until then, a step on the ground is refused only by the fence or an animal, and a ride only if the cow is out of sight.
- You end a minute flustered just when a hoof has nudged you in it, and your pose is flapping just then. That the pose is drawn as `\@/` is only tested.
- You see 4 cells from the ground and 11 from a back. After each move, you know the grass in sight as it is, and the rest as you knew it before. You see just the leaps that start or end in sight.
- The guard that's chosen for the news is the nearest in sight, or in a tie the smallest. There's one just when a guard is in sight.
- A rival leaves a sighting just when it goes out of sight along with the cell where you last saw it. The sighting is on that cell, and never moves or changes.
- A sighting goes just when you see that rival or that cell, or when you last saw the rival over 10 minutes ago. There's none at dawn.
- A sighting never has a rival as a guard. Whether it has him standing, swallowing or flapping is only tested.

**A week**
- Your reserve is 80, plus your catches on finished mornings, less 35 for each of those and 15 for each flight. The move that reaches nine adds just what you ate that morning, and every bird's count starts at 0.
- The week is lost just when the reserve is below 0, and won just when it isn't after seven mornings. Between mornings you can always stay, and can fly just when you have 15. No morning starts below 0.
- Overnight, no grasshopper appears or vanishes. A hidden one stays where it is, and one in the air lands uncaught where it was going.
- Overnight, each cell's grass grows by 1, up to its height on the first dawn. The cows and the leaps' dice are unchanged. You start in the middle of the pond, and no rival remembers or guards anything.
- A bird that's moved from under a cow at dawn takes the nearest free cell: in a tie the topmost, then the leftmost. That rivals start from their corners is only tested.

`stet prove` lists one assumption, that a cow's minute returns when a claim plays it with no birds or insects there. The game plays that same minute itself.

## What's only tested
- The screen. At each minute of several whole mornings, tests compare every cell and every card with the pasture, so a hidden grasshopper or an unseen rival that showed would be noticed. They also foretell cows' steps from the screen alone, by rules that they look for in the guide, and try cards with counts of every length up to three digits.
- Whose grass is underlined, and that you miss a landing just when the screen and the guide say so. At each minute of 10 mornings, tests try every move that ends on a `*`.
- That sightings are drawn, dim and in the right pose, under cows and landing marks, and in just the results that don't show the grasshoppers. Tests work them out afresh from the last 10 minutes, at each minute of those mornings.
- That guards are drawn and counted down, and that a rival that wants your place gives a warning. At each minute of 20 mornings, tests try every move, and check that any that gets you driven off with no warning ends beside a guard's tile. They also check that the screen is the same whether or not unseen rivals are guarding.
- That no two tiles look alike without color, and that with only 16 colors none is lost in its background, and only the head of a cow that's about to step has a red one.
- The keys, the messages, the guide and the results. That includes that a refused move keeps its warning, and that the results between a week's mornings are the same whatever is left in the grass or the air.
- Saving. A week that's picked up is compared with the one that was saved, down to its dice and its sightings. Files that earlier versions saved are opened too. A simulated machine kills the program, cuts the power and fails the disk during saves, and a script plays a whole week on the built program, killing it each morning.
- That a flight leads to the next seed's pasture as it starts, that staying passes just one night, and that you remember no grass or stirs after a night.
- That you move first, and then each rival moves once, from smallest to biggest, before anything lands.
- Where a rival walks when it wants a place, and which leap it chooses. Also which catches count as one spot, that a raid does come, that nothing but its own moves runs its guard down, and which cow it follows.
- That leaps spread over the whole fan, and go to the side only when that's blocked.
- Where a rider gets down, how far a hoof nudges a bird, and that a bird is flustered for just one landing.
- Which of two equally near cows a lonely one turns to, and that every cow gets a drink in the end.
- The balance. Bots play whole mornings, to check that reading the grass and choosing cows both pay, and that worked ground runs out. Nothing shows that every morning can be won.

## What's checked as the game runs
Arithmetic and indexes that aren't proved safe, that the pond and the cows start inside the fence, and that a bird that's driven off has somewhere to go. The proofs say nothing of a move that fails one of those checks.

On a pasture's first dawn, the grasshoppers are placed again until at least 100 are where a cow will step in time. That the cows do then stir them, in time for them to land, is only tested.

FILE holds the first seed and your moves and choices, with a checksum. They're played again when it's opened, and it's refused unless the game accepts them all.
