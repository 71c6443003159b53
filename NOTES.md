# Notes

## Open questions
SPEC.md is a brief, so these were decided here.
- **Turns or real time?** Turns. Reading the grass takes thought, so nothing moves until a key is pressed.
- **How does it end?** Breakfast lasts one morning, and is won by eating enough before it's over.
- **Can a rival see a grasshopper in the air?** Yes, and it runs for one that's landing close by. But it chooses where to feed only by catches.

## Rules that must always hold
1. No grasshopper appears or vanishes. Each is in the grass, in the air, or eaten by one bird for good.
2. A grasshopper stays still and unseen until a hoof comes down on it, and then it leaps away from the cow.
3. A grasshopper is caught only as it lands, by a bird that's standing there. I never get food on a cow's back.
4. I can work out a cow's next step from the grass, her thirst and her companions. No dice are rolled, and she takes no notice of birds or insects.
5. A rival comes for my place only because of catches that it saw.
6. No two animals stand in one place, and only a bigger bird can drive another away.
