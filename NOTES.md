# Notes

## Rules that must always hold
1. No vehicle is ever on the cow, or on another vehicle.
2. Whatever is highlighted as a gridlock is a chain of vehicles, each waiting on the next, that's closed right now and has been for half a second. Whenever some chain has stayed closed for that long, one is highlighted.
3. Nobody crosses a stop line that I've halted.
4. I'm never stuck for good: by backing vehicles out, I can always empty the junction.
5. Only drivers who have waited too long honk, and only enough honking wakes the cow. Then she lies down somewhere else.
6. My score counts each vehicle that got through once, the longest nap that she really took, and the ambulances' bonuses. No vehicle vanishes.
7. A driver who has crossed never starts a honk or fills a bar.
8. Each ambulance earns its bonus once if it crosses in time, and never otherwise, however often it's backed out or pushed off.
9. Each ambulance arrives when and where it was announced, whatever I do.
10. An approach never goes again by itself while one of its vehicles is reversing, or less than two seconds after one was.
11. A sign says GO just when its approach is beckoned, and one that says WAIT lets nobody over its line.
12. A sign shows REVERSING just when one of its approach's vehicles is reversing.
13. No digit backs anyone out within half a second of the shown gridlock undoing itself. At any other time in play, a digit backs out the vehicle that has its number.
14. The first press of an approach's key during its WAIT, or within half a second of its going by itself, never halts it.

## Other rules
- Every approach starts halted, in a retry too. A vehicle whose nose is over the line keeps going after a halt or a WAIT.
- Traffic keeps left. Scooters queue in the curb lane, and carts, buses and ambulances in the inner one.
- A driver picks a route on reaching the stop line, and its dots then change only if the cow moves, or it swerves or backs out.
- Traffic builds for two minutes and then eases. Every 20 seconds, one approach is picked to be twice as busy.
- A vehicle is cleared when all of it has left the screen. Those still on the road at the end don't count.
- A vehicle is worth as much as a second of the longest nap.
- In a queue, ambulances sound their sirens after waiting 5 seconds. Scooters honk after 12, buses after 15 and carts after 18, and all go on every 2.5 seconds. Waiting inside the junction counts eight times over, and each cell of progress takes a little off. Buses have the loudest horns, and a siren is a horn that's twice as loud. Drivers off the screen aren't heard, and don't grow impatient.
- A driver has crossed once the vehicle's nose has left the junction on its way out, even if its tail hasn't. One that reverses to its own stop line hasn't crossed.
- An approach's yellow bar follows its most impatient driver who hasn't crossed.
- A honk that began before its driver crossed ends as usual, and the approach's sign says HONK HONK! until it does.
- Noise fades with time, and is forgotten when she lies down again.
- A spot is "worse" if it has more places where a cart's or a bus's route would meet another route nose to nose, leaving out ambulances'. She starts just off the center, so that there's somewhere worse to go. From the worst spot, she moves to the next worst.
- The walking cow gives way, and making room for her is the officer's job. She walks a cell at a time, and waits only if vehicles block each step that would bring her nearer. She isn't napping until she gets there. Vehicles go around her, and she always leaves them room to.
- A blocked scooter swerves into a gap if that's a better way, up to 12 times in a crossing. So a scooter, or the cow's moving, can sometimes undo a gridlock.
- A vehicle behind its stop line is never in a gridlock.
- A gridlock is called once the same chain, with each vehicle waiting on the same next one, has stayed closed for five ticks after it first closed. Paused time doesn't count. Until then nothing marks it, and the digits and Tab do nothing to it. The wait changes only what's shown and what can be picked.
- The call ends the moment that the chain is broken, by a tick or by a key. If it closes again, or closes with other vehicles, the wait starts afresh.
- Each chain has its own wait, which runs while another is shown. One is shown at a time, and its numbers stay put until it's broken.
- A backed-out vehicle reverses to its own stop line at half speed, and so does anyone stuck in its way. A queue waits and rolls back to make room for one that's reversing into it.
- Only the picked vehicle's approach is stopped. Unless I've halted it, its sign says WAIT, in yellow. It has a halt's red stop line, and its drivers queue and grow impatient as at a halt.
- An approach that says WAIT is beckoned once none of its vehicles has been reversing for 20 ticks, and its first vehicle can go in the tick after that. Each approach has its own wait, and paused time doesn't count.
- Those ticks start afresh when another of its vehicles is picked, or reverses for any reason. If the picked vehicle is pushed off, they run from the pick. One that's pushed off only because it's in someone's way, and can't reverse, doesn't restart them.
- An approach's key ends its wait and beckons it at once, even while one of its vehicles is reversing.
- REVERSING has a row of its own on each sign, so it hides no road and nothing else that the sign says.
- Off the screen, a newcomer may get ahead of a vehicle that was rolled back, but an ambulance never does.
- If a vehicle is picked while it's already reversing, or has no way to reverse, bystanders push it off the road and it rejoins its queue, at the back unless it's an ambulance. The line under the map says so for three seconds of play. If there are more than it can name, it names the latest and counts the rest.
- An ambulance's trip depends only on the rush's number, and all twelve are equally likely. Ambulances are extra, and change no other arrival.
- An ambulance counts as waiting from its arrival. It joins its lane ahead of all who are waiting for room there, except ambulances that arrived before it, and so does one that was pushed off.
- An ambulance is three cells long and as fast as a scooter. It picks its route as a bus does, and never swerves.
- An ambulance's eight seconds run from its arrival, even off the screen, and only a pause stops them. Exactly eight is on time, and the bonus comes as it crosses.
- An approach's sign is marked from an ambulance's announcement until that one has crossed.
- The panel follows the latest ambulance to be announced, in whole seconds rounded up. It never shows 0: one that hasn't crossed when its eight seconds are up is "Late", until it crosses or the next is announced. "On time +300" stays for three seconds from the crossing.
- In a gridlock, an ambulance turns red and has a number like the others, but keeps its crosses.
- Esc acts, and then the next key, however close they are. So Alt with a letter counts as Esc and that letter. But three or more quick keys that spell one of the terminal's own codes, as Esc [ A does, are read as that code.
- A card hides the whole of the rows that it's on.
- The game pauses in a terminal that's too small, and takes no key there but Q.
- At the result, Enter starts the rush hour with the next number, and R repeats this one. The best score lasts until the program ends, and nothing is saved.
