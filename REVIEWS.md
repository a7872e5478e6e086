# Reviews

## 2027-01-08, at 58b0c37
**No bug found.**

### For the owner to decide
Each of these follows the rules as written, but can cost a player something.

1. **An item can fall without ever having a `!`.** In morning 42, press ← twice and ↑ ten times, and wait. Two oranges roll along the left hem toward the cliff, glance off the pan and go over by 0:03, and no `!` appears at any time. The `!` rightly ignores speed toward the cliff, but a glance turns that speed outward in the very tick of the fall. An item that passes 20 cm a second just as it reaches the hem gets no `!` either, as in 8 of the computer player's 624 drops in 300 mornings. Should the `!` warn of these, or the hem hold an item that's sliding along it?
2. **Starting over in a climb can waste an orange.** In climb 0, roll one orange to Sam, pause and press `r`. The orange stays eaten but no longer counts, so Oranges takes all three. The bag has only two to spare for the whole climb, and the pause doesn't mention this cost. Should the first orange always count? This goes with the open question in NOTES.md.
3. **The keys for starting a day over can wipe a whole climb.** On day 5, press Space and `r` just after the card has appeared by itself. Space does nothing, and `r` starts the climb again at once. With 16 served, quitting then printed "Total: served 0 of 20", and the five days' score was gone. The ticket keeps the cards' keys. Should this one ask first, or the last finished climb be printed too?

### What was tried
- The built game in a terminal: starting over, stray keys on the card, six seconds of nonstop keys, resizing from 2 by 2 to 200 columns in play, a 480 by 135 screen, no colors, Ctrl-C, Ctrl-Z, SIGTERM, redirected output and bad arguments.
- Random keys in 40 sessions, mostly climbs whose numbers are near the largest, with 718 presses of `r` in a pause and 484 looks at a card. Nothing panicked or was cut off at 80 by 24. Starting over always left the cot balanced, and never changed a climb's score.
- 1,500 random mornings, looking for an item that stays put on too steep a slope with a clear way downhill. There was none.
- README.md's gap about steering. The player that looks ahead served all that was on the menu, with no drops, on 24 days: eight climbs' day 1, day 4 with light water, and frosty day 3 with none.

## 2027-01-08, second review, at 70f0956
**One bug found.** It's in the picture, and doesn't change the score.

### Bug: the kettle pours on a day with no water
- **Input.** In a terminal with 256 colors or more, run `tmp/main --climb 15`. Hold ↓ until the card appears, with the water among the drops, and press `n`. Day 2 says "Water: none" and "Tea is off: no water". Press → four times, and wait nine seconds for the mug to slide under the kettle.
- **Right answer.** Nothing pours. NOTES.md takes Tea off the menu after the day when the water falls, and the game has just said that there's no water. The stream is the picture's sign that the mug is filling.
- **What it did.** The kettle poured tea into the mug, just as on a day with water, and was pouring at both 0:09 and 0:18. The menu beside it said that Tea was off. A player could keep the mug there, waiting for a Tea that can't come.

### For the owner to decide
Both follow the rules as written, and go with the open question in NOTES.md.

1. **Starting over can cost a whole course, as well as an orange.** In climb 3, press ↓ three times, and when Sam eats an orange, pause and press `r`. Press → six times, and one orange falls. Oranges goes off the menu, though Sam has eaten one and another is aboard. Had that orange fallen before `r`, the first would still count. Should it always count?
2. **Starting over saves anything that has a `!`.** In climb 42, press → twelve times, pause at the first `!` and press `r`. Nothing is dropped, however often that's done, and served courses stay served. On 100 first days, the computer player dropped 213 things, and none when it started over at each `!`, though it then served about half as much in five minutes. Is it meant to be this easy to avoid a climb's losses?

### What was tried
- The picture itself, as pixels from the built game: a day with no water, an item in mid-fall, and frost in 256 colors.
- 4,096 screens at 80 by 24 without colors, on days 2 to 5, with every mix of kinds lost. Half were at dawn, and half after a hard tilt, a pause and `r`. Nothing was cut off.
- Eight values of TERM, NO_COLOR, `LANG=C`, a terminal of size 0 or 1, and closing the terminal in play. Esc, Ctrl-S, Ctrl-D, a click, invalid bytes and a pasted " r c q" did nothing. A paste that's begun and never ended swallows `q`, but that took a forged escape sequence.
- 500 mornings left alone for ten minutes after waking. Nothing panicked, and nothing fell before Sam's first move. Mornings 72 and 400 serve three courses by themselves.
- 200 mornings in the front corner by Sam's feet. The player could always move.
- The game uses no measurable CPU while it waits or is paused, and about 3% of a core and 3 MB in play.
