# Let the Cow Sleep

A terminal game. A cow is dozing in a junction, and you're the traffic officer. Wave scooters, carts and buses around her through a three-minute rush hour. Drivers who wait too long honk, and enough noise sends her somewhere worse. You score 10 for each vehicle cleared, 10 for each second of her longest nap, and 300 for each ambulance that's on time.

    stet build
    tmp/main              # plays a random rush hour
    tmp/main --seed 42    # plays rush hour 42, which always brings the same traffic

It needs a terminal of at least 80 by 24.

| Key | What it does |
|-|-|
| ↑ → ↓ ← or W D S A | Beckons the approach on that side, or halts it if it says GO (but see WAIT) |
| Space | Halts every approach, even one that says WAIT |
| 1 to 9 | Backs out the vehicle with that number in a gridlock, and makes its approach WAIT |
| Tab | Moves the numbers along the chain, for one that's longer than nine |
| P, Esc or Q | Pauses. Then Enter, P or Esc resumes, and Q quits |

Dots show where each driver means to go, and the yellow bars show who's about to honk. Scooters dart through gaps, carts keep left the long way round, and buses swing wide. A gridlock turns red once it has lasted half a second, and a driver who has crossed is content. It pays to keep the junction down to two or three carts and buses at a time.

If the gridlock that's shown undoes itself, the digits do nothing for half a second of play, so that one which was meant for it can't back a vehicle out of the next. Your own pick brings no such delay.

## WAIT
Backing a vehicle out stops its approach, whose sign says WAIT in yellow. It goes again by itself once none of its vehicles has been reversing for two seconds, and its key beckons it sooner. Those two seconds start afresh if another of its vehicles is picked or has to reverse.

For half a second of play after an approach goes by itself, the first press of its key leaves it at GO, in case you meant to end the WAIT. A second press halts it, and Space halts it at once. A GO that came from your own key has no such grace.

Your own halts last until you end them. An approach that says HALT stays that way when one of its vehicles is picked, and Space turns a WAIT into a HALT.

## REVERSING
A sign also shows REVERSING while any of its approach's vehicles is reversing, whether you picked it or it's only making way. Its queue stands until the reversing ends, even if the sign says GO, so there's no need to press its key again. GO, WAIT and HALT mean what they always do.

## Ambulances
A rush brings six ambulances (`++++>>`, with `*` for dots), one every 25 seconds. Five seconds before each arrives, its approach's sign is marked and the panel starts counting down. Get its nose out of the junction within eight seconds of its arrival, and it earns 300. A late one costs nothing, and either is worth the usual 10 once it's cleared.

An ambulance joins the inner lane ahead of those who are waiting for room, but jumps nobody who's on the road, so get that lane moving before it comes. It obeys halts and gets gridlocked like anyone else, and backing it out doesn't restart its clock. Every driver loses patience eight times as fast in the junction, so an ambulance's siren comes after five seconds in the queue, or under one in the junction. It's twice as loud as a bus.

## What's proved
These are numbered as the rules in NOTES.md are. A tick is a tenth of a second of play.

For all of them, what the screen shows, which key does what, and that a pause stops the ticks are only tested. Halts and waits (3, 10, 11 and 14) are proved for the traffic's own steps, such as moving the vehicles or backing one out. That no other part of the game beckons an approach for you is only tested.

1. No vehicle is ever on the cow, or on another vehicle, and no vehicle's route goes through her. Which six cells she covers is only tested.
2. A chain is called a gridlock only if it's closed: each vehicle in it has left its queue, and needs a cell that the next is on. Each must also have waited on that same vehicle for five ticks, and whenever there's such a chain, one is called. A vehicle's count of those ticks starts at 0, goes up by one each tick, and is dropped when it stops waiting on that vehicle. No key adds to it. A digit does nothing unless the called chain has that number. That the numbers stay put, and that the counts add up to half a second for a whole chain, are only tested.
3. Nobody crosses a halted stop line, and a halt lasts until that approach is beckoned. That a beckoned queue goes is only tested.
4. With everyone halted and the cow asleep, backing a vehicle out of each gridlock empties the junction, whichever ones you pick. Each pick brings it nearer to empty, and so does each tick with no closed chain. No tick sets it back, and one that gains nothing brings each closed chain nearer to being called, and doesn't delay the digits. How long that takes is only tested, and so is emptying it while she walks.
5. The cow hears just the horns that were sounded, and each is from a driver on the screen who's standing, and whose patience has run out. She wakes exactly when the noise reaches her limit, and sleeps again only on the spot that she picked. That an impatient driver does honk, how long drivers put up with waiting, how loud they are, and that her spot is a new and worse one are only tested.
6. As many vehicles have arrived as are waiting, on the road or cleared. Her longest nap is her longest unbroken run of sleep, and the score is worked out from that, the number cleared and the ambulances that were on time. A finished rush replaces the best score only by beating it. That a vehicle is counted just as it leaves the screen is only tested.
7. A driver whose nose is on the road out starts no honk. An approach's bar measures the most impatient of its drivers who haven't crossed. That a driver who has crossed stays so, and that a honk which has begun ends as usual, are only tested.
8. An ambulance has crossed at the first tick that ends with its nose on its road out. The score has 300 for each one that crossed within eight seconds of its planned arrival, and no bonus for any other. A bonus is never taken back. That it's still the same ambulance after backing out or being pushed off is only tested.
9. A rush starts with six ambulances planned, 25 seconds apart, and that plan never changes. Each arrives at its planned tick, on its planned trip, and no ambulance comes at any other tick or on any other trip. The countdowns run to that arrival and to its deadline. That each arrives only once, and its priority in the queue, are only tested.
10. Backing a vehicle out starts a fresh wait on its own approach, unless that's halted, and changes no other signal. The wait starts afresh at each tick that begins or ends with one of that approach's vehicles reversing. Unless the approach is beckoned or halted first, it turns to GO after exactly 20 ticks in a row with no such reversing. That a new rush has no wait is only tested.
11. Nobody crosses the stop line of an approach that's waiting, even in the tick that ends its wait.
12. REVERSING is only tested.
13. The digits' delay starts just when a tick breaks the chain that's called. For five ticks from then, a digit changes nothing. At any other time, it picks just the vehicle with that number to be backed out. A pick starts no delay, and a retry or the next rush begins with none. That the picked vehicle then reverses, or is pushed off, is only tested.
14. An approach that goes by itself has five ticks of grace, and each tick takes one off. Its key halts it just when it's going with no grace left, and otherwise leaves it going with none. A retry or the next rush begins with every approach halted.

## What's checked at run time
The proofs are about calls that return. Indexes and arithmetic that the compiler can't prove safe are checked as the game runs, and so are a few assumptions, such as that a queued vehicle always has a route and that a route is joined up. Tests cover those two for every trip and every spot of the cow's.

## What's only tested
These play whole rush hours with a careless officer, and check each tick against a separate, plain reading of the rules:
- src/rules.tests checks each move, that vehicles keep to their dots, each vehicle that's cleared, the chain's numbers, and each ambulance's arrival, priority and bonus. It notes when each whole chain closed, and checks after every tick and key that one is highlighted just when one has lasted half a second. It tries a digit at each tick that shows a gridlock. It also checks that the junction can be emptied within a minute, with the cow still or free to move.
- src/noise.tests works out who has crossed, who should honk, what the cow should hear and when she should wake, and checks that she lies down somewhere else.
- src/signal.tests works out when each approach should be halted, waiting or going, and checks after every tick and key, including keys that come just after a wait.
- src/view_tests/whole_rush.tests reads each cell of the road back from the screen, with the yellow bars, the signs' words, colors, counts, marks and REVERSING, and the panel's scores, countdown and list of the chain.

Other tests cover the routes, swerving and reversing, how the traffic builds and which approach is busiest, her choice of a worse spot, that ambulances change no other arrival, the pushed-off notice, the keys, Esc with another key straight after it, what the instructions say of patience, the pause and the result. They also check that careful play which heeds the ambulances beats waving everyone in, and that each spot she moves to brings a careful officer more gridlocks than her first. That each later move is worse than the last is only checked by her own count.

## Where things are
| In src/ | What it has |
|-|-|
| grid, vehicle, street | The map, and who is on each cell |
| routes, chains | Finding a way across, and finding a closed chain |
| signal | What an approach's sign says, and how its wait and its grace run down |
| watch | How long each vehicle has waited on the next |
| gridlock | The gridlock that's shown, its numbers, and when a digit may pick from it |
| pushes | Who has just been pushed off the road |
| traffic, backing, horns | How drivers move, reverse and honk |
| blockers | Who is blocked by whom, and the closed chains that they make |
| course, proofs/ | Terms and lemmas for the proofs. None of it runs |
| ambulances | When and where the ambulances come, and which are on time |
| cow, game | Her naps and walks, and the rush hour's clock and score |
| app, view, main | The interface's state, its keys, and the terminal |
| board, panel, cards, palette | Drawing |
