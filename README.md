# Let the Cow Sleep

A terminal game. A cow is dozing in a junction, and you're the traffic officer. Wave scooters, carts and buses around her through a three-minute rush hour. Drivers who wait too long honk, and enough noise sends her somewhere worse. You score 10 for each vehicle cleared, and 10 for each second of her longest nap.

    stet build
    tmp/main              # plays a random rush hour
    tmp/main --seed 42    # plays rush hour 42, which always brings the same traffic

It needs a terminal of at least 80 by 24.

| Key | What it does |
|-|-|
| ↑ → ↓ ← or W D S A | Beckons the approach on that side, or halts it |
| Space | Halts every approach |
| 1 to 9 | Backs out the vehicle with that number in a gridlock |
| Tab | Moves the numbers along the chain, for one that's longer than nine |
| P, Esc or Q | Pauses. Then Enter resumes, and Q quits |

Dots show where each driver means to go, and the yellow bars show who's about to honk. Scooters dart through gaps, carts keep left the long way round, and buses swing wide. It pays to keep the junction down to two or three carts and buses at a time.

## What's proved
- No vehicle is ever on the cow, or on another vehicle.
- The chain that's picked for highlighting is closed: each vehicle in it needs a cell that the next is on, and none is being held by the officer. Whenever there's such a chain, one is picked. Drawing it, and who counts as held, are only tested.
- Every vehicle that has arrived is waiting, on the road or counted as cleared. That it's counted only as it leaves the screen is tested.
- A sleeping cow wakes exactly when the noise reaches her limit, and her longest nap is her longest unbroken run of sleep.
- The rule for honking makes no noise until a driver's patience has run out. Passing the noise on to the cow is only tested.

## What's only tested
src/rules.tests plays whole rush hours with a careless officer, and checks each move against a separate, plain reading of the rules:
- Nobody crosses a halted stop line.
- Halting everyone and backing vehicles out empties the junction within a minute.
- The score matches the vehicles that left and the naps that she took.

Other tests cover the routes, her choice of a worse spot, the keys and the screen, and check that careful play beats waving everyone in. Indexes and arithmetic that the compiler can't prove safe are checked at run time.

## Where things are
| In src/ | What it has |
|-|-|
| grid, vehicle, street | The map, and who is on each cell |
| routes, chains | Finding a way across, and finding a closed chain |
| traffic, backing, horns | How drivers move, reverse and honk |
| cow, game | Her naps and walks, and the rush hour's clock and score |
| app, view, main | The interface's state, its keys, and the terminal |
| board, panel, cards, palette | Drawing |
