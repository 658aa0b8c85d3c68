# Reviews

## 2027-01-08, at 27d4757 (after WAIT)
**No bug found.**

### What I tried
- 6,000 whole rushes (0 to 1499, under four officers, from prompt to erratic), with about 140,000 picks, and the screen drawn after each pick and every seventh tick. Nothing panicked, with chains of up to 16, and no ambulance was jumped by a newcomer.
- The project's own models on rushes that its tests don't play: 180 plays for the rules, 90 for the noise, 200 for the signals and 8 for the screen. No rule was broken.
- The built program on a real terminal: a digit pressed twice, Ctrl-Z during a WAIT, shrinking the window and restoring it, and seeds that are out of range. Rush 4294967295, with keys pressed all through it, took 180 seconds. Its score added up, and Enter started another.
- Three deliberate slips, in a copy, that every claim allows: a digit that backs out of some other chain, a rush's tick that ends a wait early, and a pick that beckons a halted road. The tests catch all three. README.md called those things proved, and now says that they're only tested.

### For the owner to decide
Each of these follows the rules as they're written, but could cost a player. In 1 to 3, all four approaches are beckoned at tick 0.
1. **A key that's meant to end a WAIT halts the road if it's a moment late.** In rush 8, press 1 at tick 87 and S at tick 132, just as the south turns to GO. It says HALT, and still does 30 seconds later. That's the forgotten road that WAIT was meant to prevent. Should a key that soon after a WAIT leave it at GO?
2. **A pick from a road that you've halted never says WAIT.** In rush 8, press S and then 1 at tick 80. The south says HALT, and still does 30 seconds later. The ticket makes no such exception. This is the open question in NOTES.md.
3. **A road can say GO and let nobody in for half a minute.** Both of its lanes stand while any of its vehicles is reversing, even one that's only making way, and the sign doesn't say why. Press 1 a second after each gridlock is called: in rush 813, the east stands at GO for 32 seconds after the pick at tick 1295. Played the same way, rush 167 has a WAIT of 37 seconds, and in rush 682 the cow is on her feet for the last 88.
4. **A later move of the cow's can make the junction a little easier,** as README.md allows. Her only move from (11, 10) is to (8, 10), which brings the tests' careful officer 237 gridlocks in 20 rushes, down from 245. Every spot that she can move to is still worse than her first, with 161 or more against 139.

## 2027-01-08, at 20bc47c (a second look)
**No bug found.** The first review was mostly about WAIT, so this one looked at the cow's walk, the horns, Tab and the terminal.

### What I tried
- 2,400 whole rushes (2000 to 2799, under three officers), with checks of my own at each tick. No route looped, no vehicle strayed onto a third road, and no driver who had crossed came back. Only scooters swerved, and at most 12 times. Tab gave the number 1 to each vehicle in turn, in chains of up to 17.
- In those rushes, the whole junction never stood for more than 8 ticks without a gridlock being called, and the cow never lingered over a step that was free. The ambulances' twelve trips came up evenly, 372 to 429 times each.
- The built program on a real terminal, for ten seconds each: 13,800 keys, 418 resizes, and a window of 500 by 150. The clock kept time to within a second. Pausing over and over took no extra time off it.
- A paste, function keys, control keys, letters that aren't ASCII and the other code for an arrow. Also NO_COLOR, TERM=vt100, TERM=dumb, no terminal, and closing the terminal during a rush, which leaves nothing running.

### For the owner to decide
In 1 and 2, all four approaches are beckoned at tick 0. Their counts are from 800 rushes, pressing 1 a second after each gridlock is called.
1. **A siren can sound after 0.7 seconds of waiting, where the instructions and README.md say five.** Waiting in the junction counts eight times over, which only NOTES.md says. In rush 2081, with no more keys, the ambulance arrives at tick 250 and sounds its siren at tick 273. Of 3,065 first sirens, 895 came after less than two seconds of standing. Should the player be told?
2. **The numbers can pass to another gridlock just as you press one.** If the chain that's shown undoes itself, the next takes over in the same tick. In rush 196, with no more keys, 1 is a west cart for over five seconds, through tick 328. Press 1 at tick 329, and it backs out a west bus on the other side of the junction. One chain replaced another like that 231 times. Should the digits do nothing for a moment afterward?
3. **Esc doesn't pause if another key follows at once.** During a rush, press Esc and then W 30 ms later. Both keys are lost and the clock runs on, since a terminal sends Alt-W that way. With 80 ms between them it pauses, and P pauses at either gap. The game has no Alt keys, so should Esc always pause?
