# Notes

## Open questions
- SPEC.md says that the tilt comes from everything aboard, "including what just fell off". We take that to mean that a fall changes the tilt: the item's weight stops counting at once, and the cot takes about a second to swing to its new balance.
- SPEC.md doesn't say what becomes of the mug and the pan once they're used. They can't be eaten, so they stay aboard, and can still be dropped.

## Rules that must always hold
1. The cot leans toward the weight. Both climbers and every item aboard count, by weight and position, and nothing that's eaten or lost does.
2. An item at rest stays put until the slope overcomes its own grip. Nothing else moves it, not even a bump.
3. Every item is always aboard, eaten or lost. What's aboard is on the cot, and what's eaten or lost never comes back.
4. A course is served only by getting each of its items to where it's needed.
5. The score lists exactly the courses that I served and the things that I dropped.
6. Breakfast ends when there's nothing left that I could serve, and not before.

## Other rules
- Courses can be served in any order, whichever one is marked. There's no time limit.
- A course is off the menu as soon as too few of the items that it still needs are aboard.
- The mug fills, and the pan heats, in a second and a half. Sliding away loses none of that, though the menu only shows the progress while the item is in place.
- An item that's already sliding keeps going down to four fifths of its grip.
- The hem stops an item that hits it at 20 cm a second or less, and holds one that's resting against it on any slope.
- Beyond a slope of 60%, items slide no faster.
- Items glance off climbers and each other. The player steps over items, and can't shuffle into Sam. Neither climber can fall.
- Sam gives two seconds of warning before each move, and can roll onto items or the player without moving them.
- No course needs the water. It's 8 kg of loose ballast, and counts as dropped if it falls.
- The stove is clamped to the cot. The kettle hangs from the bolt, so its weight doesn't tilt the cot.
- The whole cot is always in sight, so the camera pulls back on a steep tilt. Names on the cot move aside rather than hide one another.
- Once breakfast is over, everything stands still, so the score can't change. The score card waits up to a second and a half, so that the last thing that happened can be seen.
- Quitting prints the score of the morning that's on the screen. Ctrl-C does too, and exits with 130.
