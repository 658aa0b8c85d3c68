# Let the Cow Sleep

This is a game for the terminal. A cow is dozing in a junction, and you're the traffic officer. Wave scooters, carts and buses around her through a three-minute rush hour. Drivers who wait too long honk, and enough noise sends her somewhere worse. You score 10 for each vehicle cleared, 10 for each second of her longest nap, and 300 for each ambulance that's on time.

## Build it and try it
You need the Stet toolchain, and a terminal of at least 80 columns by 24 rows. Run these commands in this folder:

    stet build
    tmp/main --seed 8

That plays rush hour 8, which always brings the same traffic. A rush's number can be from 0 to 4294967295, and without `--seed` the game picks one at random.

Press Enter to start, and then straight away press W, A, S and D to beckon all four approaches. Eight seconds into the rush, a cart and a bus are stuck nose to nose:

       &%&                ▏            ▼▼▼▼▼▼     LET THE COW SLEEP
      %&&%&                             CHAI            z Z
        ┃      &%&        ##                         ^__^  _________
              %&&%&       \/   ↑ North  GO           (--)\/  @@   @ \
                ┃         []   2 waiting             (__)\___@_______)~
                          []   ■■■■■·······       Fast asleep.
     ← West   GO          []\/                    Noise        ····················
     2 waiting            \/·
     ············         XX·                     Time left    2:52
                    ^__^z XX·                     Cleared      0
    =>##=>  ▁▁  ▁▁  (--)@)XX· · ·                 This nap     0:08
                  \/· · 1→←2·     ▔▔  ▔▔  ▔▔  ▔▔  Longest nap  0:08
                  · · · XX· ·                     Ambulances   0 on time
                  ·   o>· · \/     → East   GO    Score        80
                  · · <o· · ·      0 waiting
                         ▕         ············    GRIDLOCK!
        ↓ South  GO                               Press a number to back one out.
        0 waiting        ▕                         1  south cart waits on 2
        ■■■·········                      &%&      2  north bus waits on 1
                         ▕        &%&    %&&%&
      ▼▼▼▼▼▼▼▼▼                  %&&%&     ┃
       MANGOES           ▕         ┃

Press 1 to back the cart out. The south's sign says WAIT, and the cart reverses toward its stop line. Press Q twice when you want to quit.

## How to play
| Key | What it does |
|-|-|
| Enter | Starts the rush hour, once you've read the instructions |
| ↑ → ↓ ← or W D S A | Beckons the approach on that side, or halts it if it says GO (but see WAIT) |
| Space | Halts every approach, even one that says WAIT |
| 1 to 9 | Backs out the vehicle with that number in a gridlock |
| Tab | Moves the numbers along the gridlock, which helps if it has more than nine vehicles |
| P, Esc or Q | Pauses. Then Enter, P or Esc resumes |
| Enter, at the result | Starts the rush hour with the next number |
| R, at the result | Plays the same rush hour again |
| Q, at the instructions, a pause or the result | Quits |

Dots show where each driver means to go, and the yellow bars show who's about to honk. Scooters dart through gaps, carts keep left the long way round, and buses swing wide. A driver who has crossed the junction is content, and won't honk. It pays to keep the junction down to two or three carts and buses at a time.

### Gridlocks
A gridlock is a closed chain of vehicles, each blocked by the next, that has lasted half a second. Its vehicles turn red and get numbers, so that you can pick one to back out.

If the gridlock that's shown undoes itself, the digits do nothing for half a second of play, so that one which was meant for it can't back a vehicle out of the next. Your own pick brings no such delay.

### WAIT
Backing a vehicle out stops its approach, whose sign says WAIT in yellow. It goes again by itself once none of its vehicles has been reversing for two seconds, and its key beckons it sooner. Those two seconds start afresh if another of its vehicles is picked or has to reverse.

For half a second of play after an approach goes by itself, the first press of its key leaves it at GO, in case you meant to end the WAIT. A second press halts it, and Space halts it at once. A GO that came from your own key has no such grace.

Your own halts last until you end them. An approach that says HALT stays that way when one of its vehicles is picked, and Space turns a WAIT into a HALT.

### REVERSING
A sign also shows REVERSING while any of its approach's vehicles is reversing, whether you picked it or it's only making way. Its queue stands until the reversing ends, even if the sign says GO, so there's no need to press its key again. GO, WAIT and HALT mean what they always do.

### Ambulances
A rush brings six ambulances (`++++>>`, with `*` for dots), one every 25 seconds. Five seconds before each arrives, its approach's sign is marked and the panel starts counting down. Get its nose out of the junction within eight seconds of its arrival, and it earns 300. A late one costs nothing, and either is worth the usual 10 once it's cleared.

An ambulance joins the inner lane ahead of those who are waiting for room, but jumps nobody who's on the road, so get that lane moving before it comes. It obeys halts and gets gridlocked like anyone else, and backing it out doesn't restart its clock. Every driver loses patience eight times as fast in the junction, so an ambulance's siren comes after five seconds in the queue, or under one in the junction. It's twice as loud as a bus.

## What's proved
`stet prove --thorough` proves the following of the game's logic, for every rush and every way of playing. The proofs stop short of the screen and the keys, which are only tested. The game moves in ticks, ten to the second.

- **Nothing collides.** No vehicle is ever on the cow or on another vehicle, and no route goes through her.
- **No vehicle vanishes.** As many have arrived as are waiting for room, on the road or cleared.
- **Stop lines hold.** Nobody crosses the line of an approach that's at HALT or WAIT. Neither moving the traffic nor backing a vehicle out ends a HALT.
- **A gridlock is real, and none is missed.** The game counts the ticks for which each vehicle has been blocked by the same other one. It declares a gridlock exactly when some closed chain has a count of five or more for every vehicle, and what it declares is such a chain.
- **A digit picks the vehicle that has its number.** It changes nothing if no vehicle has that number, or in the five ticks after a gridlock undoes itself. A pick starts no such delay.
- **You can always make progress.** Suppose that you halt every approach, and the cow stays asleep. Until the junction is empty, every pick brings that nearer, and so does every tick in which no chain is closed. No tick sets you back. If a tick gains nothing, every closed chain is a tick nearer to being declared a gridlock, and no delay of the digits starts.
- **A WAIT ends on time.** Backing a vehicle out starts a WAIT on its own approach, unless that's halted, and changes no other signal. Left alone, the WAIT turns to GO after exactly 20 ticks in a row in which none of that approach's vehicles reverses.
- **A late key is forgiven.** An approach that goes by itself has five ticks of grace. Waving at an approach halts it only if it's at GO with no grace left. Otherwise it leaves the approach at GO, and ends any grace.
- **Only impatient drivers are heard.** Each horn comes from a driver who's on the screen, is standing still, has run out of patience and hasn't crossed. An approach's bar measures the most impatient of its drivers who haven't crossed.
- **Only noise wakes the cow.** She hears just the horns that were sounded, and wakes exactly when the noise reaches her limit. She sleeps again only on the spot that she picked.
- **Ambulances keep to their plan.** Six are planned, 25 seconds apart, and the plan never changes. Each arrives at its planned time and on its planned trip, and no other comes. The countdowns run to its arrival and to its deadline.
- **The score adds up.** It has 10 for each vehicle that's counted as cleared, 10 for each whole second of her longest unbroken sleep, and 300 for each ambulance whose nose was out of the junction within eight seconds. A bonus is never taken back.
- **Another rush starts afresh.** A retry or the next rush begins with every approach halted, and no delay of the digits. The best score is kept, and only a finished rush that beats it replaces it.

The proofs don't rule out a crash. Indexes and arithmetic that the compiler can't prove safe are checked as the game runs. So are a few assumptions, such as that a queued vehicle always has a route and that a route is joined up. Tests cover those two for every trip and every spot of the cow's.

## What's only tested
`stet test --thorough --scripts` runs the tests. Several of them play whole rush hours, and check every tick against a separate, plain model of the rules. These things are tested, and not proved:

- **The screen and the keys.** Tests read back the road, the signs and their REVERSING, the panel, the pushed-off notice and the result. They check which key does what, that a pause stops the clock, and that the instructions are right about patience.
- **The traffic.** Tests check how it builds and which approach is busiest, how vehicles choose routes, swerve and reverse, and that each is counted as cleared just as it leaves the screen.
- **The signals.** Tests check that a beckoned queue goes, and that nothing but your key or the end of a WAIT ever beckons an approach.
- **Gridlocks.** Tests check that the vehicles' counts come to half a second for the whole chain, that its numbers stay put, and that the picked vehicle then reverses or is pushed off. They check that the junction can be emptied within a minute, even if the cow gets up.
- **Horns.** Tests check that an impatient driver does honk, how soon and how loudly, that a honk which has begun ends as usual, and that a driver who has crossed never comes back.
- **The cow.** Tests check which six cells she covers, and that she moves to a new and worse spot. Each spot that she moves to brings a careful officer more gridlocks than her first. That each later move is worse than the last is checked only by her own measure.
- **Ambulances.** Tests check that each arrives only once, has priority in the queue, changes no other arrival, and is still the same ambulance after backing out or being pushed off.
- **The game's balance.** Tests check that careful play which heeds the ambulances beats waving everyone in.

## Where things are
SPEC.md is the owner's brief. NOTES.md has the rules that must always hold, and the finer ones that this page leaves out.

| In src/ | What it has |
|-|-|
| grid, vehicle, street | The map, and who is on each cell |
| routes | How each kind of driver finds a way across |
| traffic, backing, horns | How drivers move, reverse and honk |
| signal | HALT, WAIT and GO, and how a key, a pick or a tick changes them |
| blockers, chains | Who is blocked by whom, and finding a closed chain |
| watch | How long each vehicle has been blocked by the next |
| gridlock | The gridlock that's shown, its numbers, and when a digit may pick from it |
| pushes | Who has just been pushed off the road |
| ambulances | When and where they come, and which are on time |
| cow, game | Her naps and walks, and the rush hour's clock and score |
| app, view, main | The interface's state, its keys, and the terminal |
| board, panel, cards, palette | Drawing |
| course, proofs/ | Terms and lemmas for the proofs. None of it runs |

A module's tests are at its end, or beside it in a .tests file. These others span several modules:

| Tests | What they have |
|-|-|
| src/rules.tests, noise.tests, signal.tests | Whole rushes, checked against models of the moves and gridlocks, the horns and the signals |
| src/view_tests/ | What the player sees, with a file for each subject. They share `player`, which presses keys, `screen`, which reads the screen back, and `model`, which says what it should show |
| test/run.stet | A few keys, typed into the built program on a real terminal |
