# Notes

## Open questions
None.

## Rules that must always hold
1. The cot leans toward the weight. Both climbers and every item aboard count, by weight and position, and nothing that's eaten or lost does.
2. An item at rest stays put until the slope overcomes its own grip. Nothing else moves it, not even a bump.
3. Every item is always aboard, eaten or lost. What's aboard is on the cot, and what's eaten or lost never comes back.
4. A course is served only by getting each of its items to where it's needed.
5. The score lists exactly the courses that I served and the things that I dropped.
6. Breakfast ends when there's nothing left that I could serve, and not before.
7. All through a climb, each thing that we packed is in just one place: in the bag, aboard, eaten or lost. What's eaten or lost never comes back.
8. Every rule of a morning holds on each day of a climb, with that day's weights, grips and menu.
9. The climb's score lists each course served and each thing dropped once, under the day when it happened.
10. However often I start over, the starting places and Sam's moves are the same as the first time.
11. A breakfast that's under way only starts over when I press `r` in a pause.
12. Quitting prints every climb that I've finished since starting the game, once each and in order, with the score that its fifth card showed.
13. In a climb, Oranges is served just when Sam has eaten two oranges that day, and Sam never eats a third.
14. The kettle pours only while the mug is being filled for a Tea that's on the menu.

## Other rules
- Courses can be served in any order, whichever one is marked. There's no time limit.
- A course is off the menu as soon as too few of the items that it still needs are aboard.
- A fallen item's weight stops counting at once, and the cot takes about a second to swing to its new balance.
- A used mug or pan stays aboard, and can still be dropped.
- The mug fills, and the pan heats, in a second and a half. Sliding away loses none of that, though the menu only shows the progress while the item is in place.
- An item that's already sliding keeps going down to four fifths of its grip.
- The hem stops an item that hits it at 20 cm a second or less, and holds one that's resting against it on any slope.
- An item has a `!` while it's moving toward the front or either end at more than that, counting only its speed toward that side. The `!` stays in a pause, and goes once breakfast is over. Once in a while, something may fall with no `!` first.
- Beyond a slope of 60%, items slide no faster.
- Items glance off climbers and each other. The player steps over items, and can't shuffle into Sam. Neither climber can fall.
- Sam rests for 8 seconds at first, and then for 4 to 9 between moves. Sam gives two seconds of warning before each move, and can roll onto items or the player without moving them.
- The water is 8 kg of loose ballast, and counts as dropped if it falls. That morning's Tea can still be made, since the kettle is full.
- A pause freezes the picture, so a stream from the kettle stays in it, as a falling thing does.
- The stove is clamped to the cot. The kettle hangs from the bolt, so its weight doesn't tilt the cot.
- The whole cot is always in sight, so the camera pulls back on a steep tilt. Names on the cot move aside rather than hide one another.
- A morning's opening screen shows the ▼ and the + that it speaks of, and gives the tip about parking the egg.
- At 80 by 24, the opening screen's line about `c` ends before the column of instructions begins.
- The line that says "Paused." offers `r` and says what a `!` means, with room for Sam's warning beside it.
- In a pause, `r` starts over, as often as I like: the cot hangs level, Sam starts from the first rest, the clock reads 0:00, and the game waits for a key. In a single morning that's a new game, just like `r` on the score card.
- Starting over may save something that's about to fall, as often as I like.
- Once breakfast is over, everything stands still, so the score can't change. The score card waits up to a second and a half, so that the last thing that happened can be seen.
- Quitting prints the score of the morning that's on the screen. Ctrl-C does too, and exits with 130.

## Other rules of a climb
- A climb is five days. Day 1 plays exactly as the morning with the climb's number. Each later day takes its places and Sam's moves from the next number, with 0 after the largest.
- `c` starts a climb only from a single morning's opening screen, and the climb has that morning's number.
- We pack 12 oranges, 5 eggs, 5 jams, 5 breads, 2 mugs, the pan and the water. The bag tilts nothing, and nothing leaves it during breakfast.
- Each dawn, what's still aboard is laid out afresh, and topped up from the bag to three oranges and one of everything else. The place of an item that has run out stays empty.
- Each dawn, half-made courses start over, and I start where the cot hangs level. A course that's short of an item is off the menu from dawn, and the first one that isn't is marked.
- Each Tea served makes the water 1.5 kg lighter from the next dawn. After the day when the water falls, Tea is off the menu.
- On days 3 and 5, frost halves every grip, for starting and for sliding on. The hem stops as much as ever.
- Each day Sam's rests, including the first, are another second shorter, but never under one second. On days 4 and 5 the warning lasts one second.
- Each day waits for a key, and meanwhile shows the bag, the water's weight, any frost, and why any course is off. Day 1 also says how to play, with the tip about the egg.
- A frosty cot is blue with a white hem, or without colors has a border of `*`.
- Starting over keeps the day, with its frost, water weight and Sam. What's aboard goes back to its place at dawn, and I start where the cot now hangs level. It undoes nothing that was eaten, dropped or served. The place of what's gone stays empty, and nothing comes out of the bag.
- Starting over empties a filled mug and cools a hot pan, and never takes a course off the menu. An orange that Sam has eaten today still counts, however many are aboard and however often I start over.
- After starting over, the waiting screen goes by what's still aboard. Day 1 leaves out how to play if it has to say why a course is off.
- A day can't be replayed once its breakfast is over, even from a pause just before its card. On the fifth card, `r` starts the same climb again, and `n` the one numbered five higher, with 0 after the largest.
- The total is always out of 20 courses. Quitting prints every day up to the one on the screen, even if that one hasn't begun.
- Before that, quitting prints each climb that I left by `r` or `n` on its fifth card, just as `q` on that card would have, and an empty line after each. Ctrl-C does too. Nothing is saved between runs.
