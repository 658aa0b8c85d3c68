# Reviews

## 2027-01-08, at 27d4757 (after WAIT)
**No bug found.**

### What I tried
- 6,000 whole rushes (0 to 1499, under four officers, from prompt to erratic), with about 140,000 picks, and the screen drawn after each pick and every seventh tick. Nothing panicked, with chains of up to 16, and no ambulance was jumped by a newcomer.
- The project's own models on rushes that its tests don't play: 180 plays for the rules, 90 for the noise, 200 for the signals and 8 for the screen. No rule was broken.
- The built program on a real terminal: a digit pressed twice, Ctrl-Z during a WAIT, shrinking the window and restoring it, and seeds that are out of range. Rush 4294967295, with keys pressed all through it, took 180 seconds. Its score added up, and Enter started another.
- Three deliberate slips, in a copy, that every claim allows: a digit that backs out of some other chain, a rush's tick that ends a wait early, and a pick that beckons a halted road. The tests catch all three. README.md called those things proved, and now says that they're only tested.

### For the owner to decide
Each of these follows the rules as they're written, but could cost a player. In 1 to 3, all four approaches are beckoned at tick 0.
1. **A key that's meant to end a WAIT halts the road if it's a moment late.** In rush 8, press 1 at tick 87 and S at tick 132, just as the south turns to GO. It says HALT, and still does 30 seconds later. That's the forgotten road that WAIT was meant to prevent. Should a key that soon after a WAIT leave it at GO?
2. **A pick from a road that you've halted never says WAIT.** In rush 8, press S and then 1 at tick 80. The south says HALT, and still does 30 seconds later. The ticket makes no such exception. This is the open question in NOTES.md.
3. **A road can say GO and let nobody in for half a minute.** Both of its lanes stand while any of its vehicles is reversing, even one that's only making way, and the sign doesn't say why. Press 1 a second after each gridlock is called: in rush 813, the east stands at GO for 32 seconds after the pick at tick 1295. Played the same way, rush 167 has a WAIT of 37 seconds, and in rush 682 the cow is on her feet for the last 88.
4. **A later move of the cow's can make the junction a little easier,** as README.md allows. Her only move from (11, 10) is to (8, 10), which brings the tests' careful officer 237 gridlocks in 20 rushes, down from 245. Every spot that she can move to is still worse than her first, with 161 or more against 139.
