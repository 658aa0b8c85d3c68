# Notes

## Rules that must always hold
1. No vehicle is ever on the cow, or on another vehicle.
2. Whatever is highlighted as a gridlock is a chain of vehicles, each waiting on the next, that's closed right now and has been for half a second. Whenever some chain has stayed closed for that long, one is highlighted.
3. Nobody crosses a stop line that I've halted.
4. I'm never stuck for good: by backing vehicles out, I can always empty the junction.
5. Only drivers who have waited too long honk, and only enough honking wakes the cow. Then she lies down somewhere else.
6. My score counts each vehicle that got through once, the longest nap that she really took, and the ambulances' bonuses. No vehicle vanishes.
7. A driver who has crossed never starts a honk or fills a bar.
8. Each ambulance earns its bonus once if it crosses in time, and never otherwise, however often it's backed out or pushed off.
9. Each ambulance arrives when and where it was announced, whatever I do.
10. An approach never goes again by itself while one of its vehicles is reversing, or less than two seconds after one was.
11. A sign says GO just when its approach is beckoned, and one that says WAIT lets nobody over its line.
12. A sign shows REVERSING just when one of its approach's vehicles is reversing.
13. No digit backs anyone out within half a second of the shown gridlock undoing itself. At any other time in play, a digit backs out the vehicle that has its number.
14. The first press of an approach's key during its WAIT, or within half a second of its going by itself, never halts it.

## Other rules
These are the ones that neither SPEC.md nor README.md gives. A tick is a tenth of a second of play.

### Traffic
- Traffic builds for two minutes and then eases. Every 20 seconds, one approach is picked to be twice as busy.
- Traffic keeps left. Scooters queue in the curb lane, and everyone else in the inner one.
- Every approach starts halted, in a retry too. A vehicle whose nose is over the line keeps going after a halt or a WAIT.
- A driver picks a route on reaching the stop line, and its dots then change only if the cow moves, or it backs out or swerves. Only a blocked scooter swerves, into a gap that's a better way, and up to 12 times in a crossing.
- A driver has crossed once the vehicle's nose has left the junction on its way out, but not by reversing. The vehicle is cleared once all of it has left the screen, so those still on the road at the end don't count.

### Horns and the cow
- In a queue, scooters honk after 12 seconds, buses after 15 and carts after 18, and buses are the loudest of the three. Horns and sirens go on every 2.5 seconds. Each cell of progress restores a little patience. Drivers off the screen aren't heard, and don't grow impatient.
- An approach's yellow bar follows its most impatient driver who hasn't crossed. It says HONK HONK! until each honk ends, even if that driver has crossed since it began.
- Noise fades with time, and is forgotten when she lies down again.
- A spot is "worse" if it has more places where a cart's or a bus's route would meet another route nose to nose, leaving out ambulances'. She starts just off the center, so that there's somewhere worse to go. From the worst spot, she moves to the next worst.
- The cow walks a cell at a time, and isn't napping until she gets there. She stands only if vehicles block each step that would bring her nearer, and making room for her is the officer's job. Vehicles go around her, and she always leaves them room to.

### Gridlocks and backing out
- Each closed chain is timed separately, even while another is shown, and starts afresh if any of its vehicles stops waiting on the same next one. A vehicle behind its stop line is never part of one.
- One gridlock is shown at a time, and the digits and Tab act only on that. Only Tab moves its numbers. It's shown until a pick, a scooter's swerve or the cow's moving breaks it.
- A backed-out vehicle reverses to its own stop line at half speed, and so does anyone stuck in its way. Its queue rolls back to make room. Off the screen, a newcomer may get ahead of a vehicle that was rolled back, but an ambulance never does.
- If a vehicle is picked while it's already reversing, or has no way to reverse, bystanders push it off the road and it rejoins its queue, at the back unless it's an ambulance. The line under the map says so for three seconds of play. If there are more than it can name, it names the latest and counts the rest.
- Only the picked vehicle's approach gets a WAIT, and each approach has its own. It has a halt's red stop line, its drivers grow impatient as at a halt, and the first can go in the tick after it ends. Its key ends it at once, even while one of its vehicles is reversing.
- Being pushed off isn't reversing. So if the picked vehicle is pushed off, the WAIT runs from the pick, and one that's pushed off only because it's in someone's way doesn't restart a WAIT.

### Ambulances
- An ambulance's trip depends only on the rush's number, and all twelve are equally likely. It comes on top of the other traffic.
- An ambulance is three cells long, is as fast as a scooter, and picks its route as a bus does. In a gridlock, it turns red and has a number like the others, but keeps its crosses.
- An ambulance counts as waiting, and its eight seconds run, from its arrival, even off the screen. Exactly eight is on time, and the bonus comes as it crosses.
- Ambulances that are waiting for room join their lane in the order that they arrived, even if one has been pushed off since.
- An approach's sign stays marked until each ambulance that was announced there has crossed. The panel follows just the latest to be announced, in whole seconds rounded up. It never shows 0: one that hasn't crossed when its eight seconds are up is "Late", until it crosses or the next is announced. "On time +300" stays for three seconds from the crossing.

### The screen and the keys
- REVERSING has a row of its own on each sign, so it hides no road and nothing else that the sign says. A card hides the whole of the rows that it's on.
- Paused time counts toward nothing. The game pauses in a terminal that's too small, and takes no key there but Q.
- Esc acts, and then the next key, however close they are. So Alt with a letter counts as Esc and that letter. But three or more quick keys that spell one of the terminal's own codes, as Esc [ A does, are read as that code.
- Rush 0 comes after rush 4294967295. The best score lasts until the program ends, and nothing is saved.
