# Notes

## Open questions
- SPEC.md says that the tilt comes from everything aboard, "including what just fell off". We take that to mean that a fall changes the tilt: the item's weight stops counting at once, and the cot takes about a second to swing to its new balance.
- SPEC.md doesn't say what becomes of the mug and the pan once they're used. They can't be eaten, so they stay aboard, and can still be dropped.

## Rules that must always hold
1. The cot leans toward the weight. Both climbers and every item aboard count, by weight and position, and nothing that's eaten or lost does.
2. An item at rest stays put until the slope overcomes its own grip. Nothing else moves it, not even a bump.
3. Every item is always aboard, eaten or lost. What's aboard is on the cot, and what's eaten or lost never comes back.
4. A course is served only by getting each of its items to where it's needed.
5. The score lists exactly the courses that I served and the things that I dropped.
6. Breakfast ends when there's nothing left that I could serve, and not before.
