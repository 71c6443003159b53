# Breakfast Among the Hooves
This is a game for the terminal. You're a cattle egret, and your breakfast is hidden in the grass until a hoof comes down on it. Pick a cow, guess where she'll step, and be standing where the grasshoppers land. You win by eating 35 between six and nine o'clock, while three bigger egrets watch how well you're doing.

It needs 80 columns and 24 rows, and looks best in full color.

## Your first catch
    stet build
    tmp/main --seed 1

The game opens at its guide. Press Esc to close that, and then `q` three times, to walk up and to the left. You'll see this:

    6:03 of 9:00  Eaten 0 of 35  ···································
    ║                                                                              ║
    ╫                                                                              ╫
    ║                                  v \|/ v \|/\|/                              ║
    ║                               Y  v  v  .  v \|/ Y                            ║
    ╫                            Y  v \|/ .  v  .  v  v  v                         ╫
    ║                            Y  .  Y  *  Y  . (:{ 2~ v  Y                      ║
    ║                            .  Y  v  Y (@> Y  .  v  v  v  .                   ║
    ╫                            v  v  Y (:{ 1~ .  v  Y  v  v  v  Y                ╫
    ║                            v  Y  v  Y  v  v  ~  ~  ~  v  v (3)               ║
    ║                               v  Y  . \|/ Y  ~  ~  ~  Y  Y \o/               ║
    ╫                                 \|/ v \|/ v  ~  ~  ~  .  v  v                ╫
    ║                                 (:{ 5~\|/ Y  v \|/ Y  Y  .  v                ║
    ║                                        v  Y  Y  v  v  Y  v                   ║
    ╫                                           v  Y \|/\|/~4 }:)                  ╫
    ║                                                                              ║
    ║                                                                              ║
    ╫                                                                              ╫
    ║                                                                              ║
    1 Bess •        2 Clover ••     3 Dot •••       4 Fern ••••     5 Hazel ••••
    grazing         grazing         grazing         grazing         grazing
    stirs           stirs 2         stirs ?         stirs ?         stirs ?

    qwe/a d/zxc or arrows walk   s wait   1-5 ride   ? guide   Esc quit

You're `(@>`, and `~` is the pond. Each cow has a face and a numbered back, and a card below the field. Clover, who is `(:{ 2~`, has just stirred a grasshopper, and the `*` shows where it will land. Press `q` once more to step there, and the line below the cards says "Snap! 1 grasshopper."

A seed always gives the same morning. Without `--seed`, you get one at random.

## Playing a morning
Each move takes a minute, and nothing happens until you make one.

| Key | What it does |
|-|-|
| `q w e`, `a d`, `z x c`, or the arrows with Home, End, Page Up and Page Down | Walk in eight directions, or get down from a cow |
| `s` or Space | Wait |
| `1` to `5` | Fly to the back of a cow that's in sight |
| `?` | Show the guide, during a morning |
| Esc | Quit |

**Where to stand.** Wait two cells beyond where you think a hoof will fall. A `*` marks where a grasshopper will land after your next move, and a `+` the move after that. Don't stand under the hoof itself. If it nudges you, you're drawn as `\@/`, and miss what lands on your next move.

**Where she'll step.** A cow steps ahead, left or right, to the tallest grass. From short to tall, that's `.`, `v`, `Y` and `\|/`, and she leaves it bare, as `_`. The underlined grass is what your cow is choosing from. That's the one you're riding, or else the one whose head is nearest in a straight line. The dots on her card count down to her step. The card also says if thirst or loneliness will sway her, and the guide's second page shows how to work that out.

**Which cow to follow.** Worked ground runs out, so follow a cow whose card shows that her last steps stirred plenty. You see 4 cells from the ground, and 11 from a back. You catch nothing while you ride, or on the move that gets you down.

**Rivals.** Sedge, Pike and Duke come for your place if they see you eat well, and you miss what lands as they drive you off. When the news warns you, move on to another cow, or ride until they lose interest. A rival that has taken anyone's place guards for 15 minutes, and is drawn as `[S]`, `[P]` or `[D]`, on magenta. It drives you off if you end your move on the ground beside it, diagonals included, unless it's going for some bird's place.

A rival that's out of sight leaves a sighting where you last saw it, which is dim and has a small letter, as in `(d>`. That stays for 10 minutes, or until you see that rival or that cell.

At nine, the results show where the uneaten grasshoppers are. Then `n` plays the next seed, and `r` the same one.

## Playing a week
    tmp/main --week my.week

A week is seven mornings, and the first is the one that `--seed` gives, or a random one. You start with a reserve of 80. At nine, it gains that morning's catch and loses 35. Below 0, the week is lost. Otherwise the seventh morning wins it, and the reserve is your score. After any other morning, you choose:

| Key | What it does |
|-|-|
| `t` | Stay here for tomorrow. No grasshopper is added. Each cell's grass grows by 1, up to its height on your first dawn here. The cows wake as they lay down, and the birds start afresh |
| `n` | Fly to the next seed's pasture. That costs 15, and is refused if you have less |

You aren't told what's left in the grass until the week is over. Then `r` starts the same week again, and `n` a new one from the seed after that pasture's, in the same file.

The week is saved as it starts, and after every move and choice. Give the same file again to go on, without the guide, and `--seed` is then ignored. If the file isn't a saved week when you start, or can't be read or written, the program says so, exits with 1 and leaves it as it was. While the week is open, each save replaces whatever is in the file, so play it in one window at a time. Without `--week`, nothing is saved.

## What's proved
These hold for every seed and every run of moves. They're about the game's rules, whose finer points are in NOTES.md.

**Grasshoppers**
- None appears or vanishes, even overnight, and one that's eaten stays eaten by the same bird.
- A hidden one stays where it is until a cow steps on its cell. Then it leaps 1 to 3 cells, onto dry ground and never back toward her.
- A bird eats only what's landing on its own cell, and eats all of that unless it's flustered, as it is after getting down, being driven off or being nudged. One that's missed is hidden where it fell. A rider eats nothing.

**Cattle**
- The cows step in the order of their numbers, with no dice, exactly as they would with no birds or insects there.
- Each takes the open step that counts most by grass, thirst and company, or turns around if none is open. She drinks, grazes and lingers as NOTES.md says.

**Birds**
- No two animals stand in one place, no cow stands in the pond, and only you can ride.
- A rival remembers only catches that it saw. It wants a place only where it remembers a smaller bird eating, and only if it remembers that bird eating four more than itself.
- It drives off only a smaller bird that's on the ground beside it, and only if it wants that bird's place or is guarding. Once it reaches a place that it wants, it guards for its next 15 moves.
- Unless a rival wanted your place, you're driven off only if you end your move on the ground beside a guard. If you began that move on the ground, the guard was in your sight.
- A rival moves one cell at most. Unless it wants a place or is driving a bird off, it gets under a leap, or as near as it can to the cell that's 3 ahead of its cow.

**You**
- A move takes a minute, and one that's refused changes nothing in the pasture. Until nine you can always wait, a step on the ground is refused only by the fence or an animal, and a ride only if the cow is out of sight.
- While you wait on the ground, nothing moves you but a rival or a hoof. You end a minute flustered just when a hoof has nudged you in it.
- You know the grass in sight as it is, and the rest as you last saw it. You see just the leaps that start or end in sight.
- The guard that's chosen for the news is the nearest in sight.
- A sighting is on the cell where you last saw that rival. It never moves, never has the rival as a guard, and lasts just as long as described above.

**A week**
- The reserve, winning and losing, and which choices you have are as described above.
- Overnight, the grass grows as described above, the cows stay as they were, and each rival forgets its catches and its guarding.

`stet prove` lists one assumption, that a cow's minute returns when a claim plays it with no birds or insects there. The game plays that same minute itself.

## What's only tested
- All drawing is only tested, along with the keys, the messages, the guide and the results. At each minute of whole mornings, tests compare every cell and card with a slow model, and foretell cows' steps from the screen and the guide alone. They also try the tiles with 16 colors, and with none.
- Tests try every move from each screen of those mornings. They check that you miss a landing just when the screen says so, and that you're driven off only after a warning or beside a guard that's drawn, even as you get down from a cow.
- Saving is only tested. A week that's picked up is compared with the one that was saved, and files from earlier versions are opened. A simulated machine kills the program, cuts the power and fails the disk, and a script plays a whole week on the built program.
- So is the order within a minute, apart from the cows', and where a flight leads. So are the corners that rivals start from, what you forget overnight, and that staying passes just one night.
- So are a rival's finer choices: its way to a place, which catches count as one spot, which cow it follows, and that it prefers a leap. Tests show that raids do come, and that only a guard's own moves run its minutes down.
- So are the spread of leaps, where a rider gets down, how far a hoof nudges a bird, that a bird is flustered for just one landing, which of two equally near cows a lonely one turns to, and that every cow gets a drink in the end.
- Bots play whole mornings, to check that reading the grass and choosing cows both pay, and that worked ground runs out. Nothing shows that every morning can be won.

## What's checked as the game runs
The game checks arithmetic and indexes that aren't proved safe, that the pond and the cows start inside the fence, and that a bird that's driven off has somewhere to go. The proofs say nothing of a move that fails one of those checks.

On a pasture's first dawn, the grasshoppers are placed again until enough are in the herd's path. That the cows do then stir them in time is only tested.

A saved week is its first seed and your moves and choices, with a checksum. They're played again when it's opened, and it's refused unless the game accepts them all.
