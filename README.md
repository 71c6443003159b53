# Breakfast Among the Hooves
A game for the terminal. You're a cattle egret, and your breakfast is hidden in the grass until a hoof comes down on it. Pick a cow, guess where she'll step, and be standing where the grasshoppers land. Eat 35 between six and nine o'clock, while three bigger egrets watch how well you're doing.

    stet build
    tmp/main              # a new morning
    tmp/main --seed 12    # the same morning each time

It needs 80 columns and 24 rows, and looks best in full color.

## Playing
Each move takes a minute, and nothing happens until you make one.

| Key | What it does |
|-|-|
| `q w e`, `a d`, `z x c`, or the arrows with Home, End, Page Up and Page Down | Walk in eight directions, or get down from a cow |
| `s` or Space | Wait |
| `1` to `5` | Fly to the back of a cow that's in sight. You see much farther from there, but catch nothing |
| `?` | Show the guide |
| Esc | Quit |

A cow steps ahead, left or right, to the tallest grass. From short to tall, that's `.`, `v`, `Y` and `\|/`. Her card below the field counts down to her next step, says if thirst or loneliness will sway her, and lists how many grasshoppers her last steps stirred.

Wait two cells beyond where you think her hoof will fall. A `*` marks where a grasshopper will land after your next move, and a `+` the move after that. When a rival wants your place, move on to another cow, or ride until it loses interest.

## What's proved
- No grasshopper appears or vanishes, and one that's eaten stays eaten by the same bird.
- A step can only stir the grasshoppers under its hoof, and they leap ahead or aside onto dry ground, never back toward the cow.
- A bird eats only what's landing on the cell where it stands. One that's missed is hidden where it fell. If you end a minute on a cow's back, you ate nothing in it.
- A cow never chooses a step into the pond or another cow, and takes the open step that she rates highest.
- A rival remembers only catches within its sight. It only wants a spot where it remembers a smaller bird eating, and only if it remembers that bird eating at least four more than itself.
- A move that's refused changes nothing in the pasture.

## What's only tested
- That a hoof stirs all that are under it, and that hidden ones can't be seen.
- How a cow rates a step by grass, thirst and company, and that birds and insects don't affect her.
- How distances are measured, how rivals walk, raid and guard, which bird they drive off, and that no two animals stand in one cell.
- The balance. Bots play whole mornings, to check that reading the grass and choosing cows both pay, and that worked ground runs out.
- The screen and the keys.

Arithmetic and indexes that aren't proved safe are checked as the game runs.
