# Notes

## Open questions about the spec
- It doesn't say how the two parts of the score are weighed. Here a vehicle is worth as much as a second of the longest nap.
- It doesn't say what makes a spot "worse". Here it's how much traffic would have to go around her.
- It doesn't say where a vehicle goes when it's backed out. Here it reverses to its own stop line, and so does anyone stuck behind it.

## Rules that must always hold
1. No vehicle is ever on the cow, or on another vehicle.
2. The game calls gridlock when, and only when, a closed chain of vehicles each waits on the next, and that chain is what it highlights.
3. Nobody crosses a stop line that I've halted.
4. I'm never stuck for good: by backing vehicles out, I can always empty the junction.
5. Only drivers who have waited too long honk, and only enough honking wakes the cow. Then she lies down somewhere else.
6. My score counts each vehicle that got through once, and the longest nap that she really took. No vehicle vanishes.
