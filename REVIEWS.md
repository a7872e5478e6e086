# Reviews

## 2027-01-08, at 58b0c37
**No bug found.**

### For the owner to decide
Each of these follows the rules as written, but can cost a player something.

1. **An item can fall without ever having a `!`.** In morning 42, press ← twice and ↑ ten times, and wait. Two oranges roll along the left hem toward the cliff, glance off the pan and go over by 0:03, and no `!` appears at any time. The `!` rightly ignores speed toward the cliff, but a glance turns that speed outward in the very tick of the fall. An item that passes 20 cm a second just as it reaches the hem gets no `!` either, as in 8 of the computer player's 624 drops in 300 mornings. Should the `!` warn of these, or the hem hold an item that's sliding along it?
2. **Starting over in a climb can waste an orange.** In climb 0, roll one orange to Sam, pause and press `r`. The orange stays eaten but no longer counts, so Oranges takes all three. The bag has only two to spare for the whole climb, and the pause doesn't mention this cost. Should the first orange always count? This goes with the open question in NOTES.md.
3. **The keys for starting a day over can wipe a whole climb.** On day 5, press Space and `r` just after the card has appeared by itself. Space does nothing, and `r` starts the climb again at once. With 16 served, quitting then printed "Total: served 0 of 20", and the five days' score was gone. The ticket keeps the cards' keys. Should this one ask first, or the last finished climb be printed too?

### What was tried
- The built game in a terminal: starting over, stray keys on the card, six seconds of nonstop keys, resizing from 2 by 2 to 200 columns in play, a 480 by 135 screen, no colors, Ctrl-C, Ctrl-Z, SIGTERM, redirected output and bad arguments.
- Random keys in 40 sessions, mostly climbs whose numbers are near the largest, with 718 presses of `r` in a pause and 484 looks at a card. Nothing panicked or was cut off at 80 by 24. Starting over always left the cot balanced, and never changed a climb's score.
- 1,500 random mornings, looking for an item that stays put on too steep a slope with a clear way downhill. There was none.
- README.md's gap about steering. The player that looks ahead served all that was on the menu, with no drops, on 24 days: eight climbs' day 1, day 4 with light water, and frosty day 3 with none.
