# Notes

## Open questions
None.

## Rules that must always hold
1. The cot leans toward the weight. Both climbers and every item aboard count, by weight and position, and nothing that's eaten or lost does.
2. An item at rest stays put until the slope overcomes its own grip. Nothing else moves it, not even a bump.
3. Every item is always aboard, eaten or lost. What's aboard is on the cot, and what's eaten or lost never comes back.
4. A course is served only by getting each of its items to where it's needed.
5. The score lists exactly the courses that I served and the things that I dropped.
6. Breakfast ends when there's nothing left that I could serve, and not before.
7. All through a climb, each thing that we packed is in just one place: in the bag, aboard, eaten or lost. What's eaten or lost never comes back.
8. Every rule of a morning holds on each day of a climb, with that day's weights, grips and menu.
9. The climb's score lists each course served and each thing dropped once, under the day when it happened.
10. However often I start over, the starting places and Sam's moves are the same as the first time.
11. A breakfast that's under way only starts over when I press `r` in a pause.
12. Quitting prints every climb that I've finished since starting the game, once each and in order, with the score that its fifth card showed.
13. In a climb, Oranges is served just when Sam has eaten two oranges that day, and Sam never eats a third.
14. The kettle pours only while the mug is being filled for a Tea that's on the menu.

## Other rules
These are the ones that neither SPEC.md nor README.md gives.

### The cot and the items
- The cot takes about a second to swing to a new balance, and a fallen item's weight stops counting at once. The stove is clamped to the cot, and neither the kettle nor the bag tilts it.
- An item that's already sliding keeps going down to four fifths of its grip. Beyond a slope of 60%, items slide no faster.
- The hem stops an item that hits it at 20 cm a second or less, and holds one that's resting against it on any slope. Frost halves the grip for sliding on too, but the hem stops as much as ever.
- Items glance off climbers and each other. I step over items, and Sam can roll onto them or me without moving anything.
- A used mug or pan stays aboard, and can still be dropped. The water is loose ballast, and counts as dropped if it falls. It weighs 8 kg in a single morning too, and Tea can still be made there after it falls.

### The screen
- A `!` goes only by an item's speed toward the front or either end. It stays in a pause, and goes once breakfast is over. Once in a while, something may fall with no `!` first.
- The menu only shows the mug's or the pan's progress while that item is in place. The first course that's on the menu is marked at first, and Tab skips those that are served or off.
- A pause freezes the picture, so a stream from the kettle stays in it, as a falling thing does. The line that says "Paused." offers `r` when that would work, and says what a `!` means, with room for Sam's warning beside it.
- The whole cot is always in sight, so the camera pulls back on a steep tilt. Names on the cot move aside rather than hide one another.
- A morning's opening screen shows the ▼ and the + that it speaks of, and gives the tip about parking the egg. At 80 by 24, its line about `c` ends before the column of instructions begins.
- Each day of a climb waits for a key, and meanwhile shows the bag, the water's weight, any frost, and why any course is off, going by what's still aboard. Day 1 also says how to play, with the tip about the egg, unless a course is off.
- A frosty cot is blue with a white hem, or without colors has a border of `*`.

### Mornings and days
- Mornings and climbs count on from the largest number, 4294967295, to 0. So do the mornings that give a climb's days their places and Sam's moves.
- At each dawn and after starting over, I start where the cot hangs level, and the place of an item that's gone stays empty.
- I can start over as often as I like, even to save something that's about to fall, and Sam then begins again from the first rest. But a climb's day can't be replayed once its breakfast is over, even from a pause just before its card.
- Quitting prints the morning that's on the screen, or each day of the climb up to the one on the screen, even if that hasn't begun. Each finished climb before it is printed as `q` on its fifth card would have, with an empty line after it. Ctrl-C exits with 130, and nothing is saved between runs.
