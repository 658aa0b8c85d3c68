# Notes

## Open questions about the spec
- It doesn't say how the two parts of the score are weighed. Here a vehicle is worth as much as a second of the longest nap.
- It doesn't say what makes a spot "worse". Here it's the number of places where a cart's or a bus's route would meet another route nose to nose. That follows how many gridlocks a careful officer meets, but one who waves everyone in clears more at most of her later spots than at her first. She starts just off the center, so that there's somewhere worse to go. From the worst spot, she moves to the next worst.
- It doesn't say where a vehicle goes when it's backed out. Here it reverses to its own stop line, and so does anyone stuck in its way. Only the approach of the one that was picked is halted, though the others' could be too.
- It doesn't say whether a vehicle that's still behind its stop line can be in a gridlock. Here it can't, even nose to tail with one that's backing in, since its queue rolls back to make way.
- It doesn't say how long a chain has to last. Here it's called at once, so one that undoes itself can flash for a tenth of a second. The game could wait a moment first.
- It doesn't say who gives way when she walks. Here she does, so traffic can keep her up for most of a rush. Drivers could stop for her instead.

## Rules that must always hold
1. No vehicle is ever on the cow, or on another vehicle.
2. The game calls gridlock when, and only when, a closed chain of vehicles each waits on the next, and that chain is what it highlights.
3. Nobody crosses a stop line that I've halted.
4. I'm never stuck for good: by backing vehicles out, I can always empty the junction.
5. Only drivers who have waited too long honk, and only enough honking wakes the cow. Then she lies down somewhere else.
6. My score counts each vehicle that got through once, and the longest nap that she really took. No vehicle vanishes.

## Other rules
- Every approach starts halted. A vehicle whose nose is over the line keeps going after a halt.
- Traffic keeps left. Scooters queue in the curb lane, and carts and buses in the inner one.
- A driver picks a route on reaching the stop line, and its dots then change only if the cow moves, or it swerves or backs out.
- Traffic builds for two minutes and then eases. Every 20 seconds, one approach is picked to be twice as busy.
- A vehicle is cleared when all of it has left the screen. Those still on the road at the end don't count.
- Scooters honk after waiting 12 seconds, buses after 15 and carts after 18, and then every 2.5 seconds. Waiting inside the junction counts eight times over, and each cell of progress takes a little off. Buses are the loudest, and drivers off the screen aren't heard, and don't grow impatient.
- An approach's yellow bar follows its most impatient driver, even one who has crossed and is driving away.
- Noise fades with time, and is forgotten when she lies down again.
- She walks a cell at a time, and waits only if vehicles block each step that would bring her nearer. She isn't napping until she gets there. Vehicles go around her, and she always leaves them room to.
- A blocked scooter swerves into a gap if that's a better way, up to 12 times in a crossing. So a scooter, or the cow's moving, can sometimes undo a gridlock.
- If there are several gridlocks, one is shown at a time, and its numbers stay put until it's broken.
- Backing a vehicle out halts its approach. It reverses at half speed, and its queue waits and rolls back to make room.
- If a vehicle is picked while it's already reversing, or has no way to reverse, bystanders push it off the road and it rejoins the back of its queue.
- The game pauses in a terminal that's too small, and takes no key there but Q.
- At the result, Enter starts the rush hour with the next number, and R repeats this one. The best score lasts until the program ends, and nothing is saved.
