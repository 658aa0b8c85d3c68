// Plays whole rush hours, and checks the rules in NOTES.md after every move. The checks are written
// from the rules' words, and only read the game's state.
import random
import ./app { App, check_pick, numbered_ids }
import ./game
import ./grid { Cell, Side }
import ./traffic { Traffic, vehicle_with_id }
import ./vehicle { Trip, Vehicle }

fn cow_cells(flow: Traffic) -> List<Cell> {
  List.filled_by(6, i => Cell { x: flow.street.cow.x + i % 3, y: flow.street.cow.y + i / 3 })
}

fn is_joined(cells: [Cell]) -> Bool {
  every i in 1..cells.size {
    (cells[i].x - cells[i - 1].x).abs() + (cells[i].y - cells[i - 1].y).abs() == 1
  }
}

// Returns the id of the vehicle that's on each cell.
fn check_ground(flow: Traffic) -> Map<Cell, Int> {
  cow = cow_cells(flow)
  var owners = Map<Cell, Int>()
  for driven in flow.street.vehicles {
    expect driven.cells.size == driven.driver.trip.kind.length and is_joined(driven.cells)
    expect is_joined([driven.cells[0]] + driven.driver.route)
    expect not driven.driver.route.any(cell => cow.has(cell))
    for cell in driven.cells {
      expect cell.is_paved() and not cow.has(cell) and not owners.has(cell)
      owners[cell] = driven.driver.id
    }
  }

  owners
}

// Returns every closed chain, as ids from the lowest, in the order that they wait on each other.
fn closed_chains(flow: Traffic) -> List<List<Int>> {
  owners = check_ground(flow)
  var blockers = Map<Int, Int>()
  for driven in flow.street.vehicles {
    // Someone who's still in a queue can make way by rolling back.
    if driven.is_queued() { continue }
    if owners.get(driven.driver.route[0]) is some(other) { blockers[driven.driver.id] = other }
  }

  var closed = List<List<Int>>()
  for first, _ in blockers {
    var chain: List<Int> = [first]
    while blockers.get(chain[chain.size - 1]) is some(next) {
      if next == first and chain.min() == first { closed.push(chain) }
      if chain.has(next) { break }
      chain.push(next)
    }
  }

  closed
}

// Turns a chain so that it starts as those from `closed_chains` do.
fn from_lowest(ids: [Int]) -> List<Int> {
  lowest = ids.find_min_by(id => id) else return []
  ids[lowest..] + ids[..lowest]
}

fn has_come_apart(shown: [Int], flow: Traffic) -> Bool {
  not shown.is_empty() and not closed_chains(flow).has(from_lowest(shown))
}

// Follows whole chains, where the game times each link.
data Referee {
  now: Int = 0,
  // Each chain that's closed, and the tick that it has been closed since.
  closed_at: Map<List<Int>, Int> = Map(),
  // The tick when each ambulance was first seen on its road out, by its number.
  crossed_at: Map<Int, Int> = Map(),
}

// This is called after every tick and every key.
fn Referee.check_gridlock(edit self, state: App) {
  closed = closed_chains(state.game.traffic)
  @closed_at = Map.of(closed, chain => (chain, @closed_at.get(chain) else @now))
  due = closed.filter(chain => @closed_at.get(chain) is some(tick) and @now >= tick + 5)

  shown = numbered_ids(state)
  expect shown.is_empty() == due.is_empty()
  expect shown.is_empty() or due.has(from_lowest(shown))
}

// Each ambulance is about just once, on the trip that was planned, from its arrival until it has
// crossed. Returns the bonus that they have earned.
fn Referee.check_ambulances(edit self, flow: Traffic, planned: [Trip]) -> Int {
  for driven in flow.street.vehicles {
    trip = driven.driver.trip
    if trip.kind is :ambulance and driven.cells.any(cell => cell.road() == trip.to) {
      _ = @crossed_at.get_or_insert(trip.serial, @now)
    }
  }

  about = flow.backlog + flow.street.vehicles.map(driven => driven.driver.trip)
  expect about.all(trip => trip.kind is not :ambulance or planned.has(trip))
  var bonus = 0
  for index, arrival in [250, 500, 750, 1000, 1250, 1500] {
    copies = about.count(trip => trip == planned[index])
    if @crossed_at.get(index + 1) is some(tick) {
      expect copies <= 1 and not flow.backlog.has(planned[index])
      if tick - arrival <= 80 { bonus += 300 }
    } else {
      expect copies == if @now >= arrival { 1 } else { 0 }
    }
  }

  bonus
}

fn cells_after_move(driven: Vehicle) -> List<Cell> {
  [driven.driver.route[0]] + driven.cells[..driven.cells.size - 1]
}

fn check_moves(before: Traffic, after: Traffic) {
  var left_screen = 0
  for was in before.street.vehicles {
    now = vehicle_with_id(after, was.driver.id) else {
      if was.cells.all(cell => not cell.is_in_junction()) {
        expect was.cells[0].road() == was.driver.trip.to
        expect cells_after_move(was).all(cell => not cell.is_on_screen())
        left_screen += 1
      }

      continue
    }

    // It's cleared as soon as none of it can be seen.
    expect now.cells.any(cell => cell.is_on_screen() or cell.road() == now.driver.trip.from)

    was_behind_line = was.cells.all(cell => cell.road() == was.driver.trip.from)
    if was_behind_line and not before.is_beckoned(was.driver.trip.from) {
      expect not now.cells.any(cell => cell.is_in_junction())
    }
  }

  expect after.cleared == before.cleared + left_screen
}

// Nobody joins a lane before an ambulance that's waiting for room, except an earlier one. An
// ambulance neither jumps anyone who's on the road, nor is jumped there.
fn check_newcomers(before: Traffic, after: Traffic) {
  for newcomer in after.street.vehicles {
    trip = newcomer.driver.trip
    if trip.kind is :scooter or vehicle_with_id(before, newcomer.driver.id) is not none { continue }
    for waiting in before.backlog {
      if waiting.kind is :ambulance and waiting.from == trip.from {
        expect trip.kind is :ambulance and trip.serial <= waiting.serial
      }
    }

    line = grid.way_in(trip.from, :inner, 0)
    for other in after.street.vehicles {
      kind = other.driver.trip.kind
      if kind is :scooter or other.cells[0].road() != trip.from { continue }
      if other.driver.trip.from == trip.from and (kind is :ambulance or trip.kind is :ambulance) {
        expect other.cells[0].distance(line) <= newcomer.cells[0].distance(line)
      }
    }
  }
}

// Once its dots are shown, a vehicle keeps to them, unless it swerves or backs out or the cow
// moves.
fn check_dots(before: Traffic, after: Traffic) {
  if after.street.cow != before.street.cow { return }
  for was in before.street.vehicles {
    now = vehicle_with_id(after, was.driver.id) else continue
    if not (has_dots(was) and has_dots(now)) { continue }
    if now.driver.swerves > was.driver.swerves { continue }
    if now.driver.is_backing != was.driver.is_backing { continue }

    if now.cells == was.cells {
      expect now.driver.route == was.driver.route
    } else {
      expect now.cells == cells_after_move(was) and now.driver.route == was.driver.route[1..]
    }
  }
}

fn has_dots(driven: Vehicle) -> Bool { driven.is_at_stop_line() or not driven.is_queued() }

// If the chain that was shown is still closed, it's still shown, with the same numbers.
fn check_numbers(shown: [Int], state: App) {
  for place, id in shown {
    waiting = vehicle_with_id(state.game.traffic, id) else return
    next = vehicle_with_id(state.game.traffic, shown[(place + 1) % shown.size]) else return
    if waiting.is_queued() or not next.cells.has(waiting.driver.route[0]) { return }
  }

  expect shown.is_empty() or numbered_ids(state) == shown
}

fn checked_tick(edit state: App, edit referee: Referee) {
  before = state.game.traffic
  shown = numbered_ids(state)
  state.tick()
  check_numbers(shown, state)
  check_moves(before, state.game.traffic)
  check_newcomers(before, state.game.traffic)
  check_dots(before, state.game.traffic)
  referee.now += 1
  referee.check_gridlock(state)
}

// Halts everyone, and backs vehicles out of any gridlock, until the junction is empty. This has its
// own clock and its own copy of the cow, so that it can run past the end of the rush.
fn check_can_empty(start: App, take referee: Referee, edit whims: random.Rng, can_cow_move: Bool) {
  var state = copy start, cow = copy start.game.cow
  state.halt_all()
  for _ in 0..600 {
    if state.game.traffic.street.vehicles.all(driven => driven.is_queued()) { return }
    if not state.chain().is_empty() {
      state.back_out(1 + whims.below(state.chain().size))
      referee.check_gridlock(state)
    }

    (shown, links) = (numbered_ids(state), state.gridlock.links(state.game.traffic))
    noise = state.game.traffic.tick()
    if can_cow_move { cow.tick(edit state.game.traffic, noise) }
    state.gridlock.note_tick(state.game.traffic, links, started: referee.now, now: referee.now + 1)
    referee.now += 1
    game.skip_to(edit state.game, referee.now)
    expect (state.gridlock.undone_at == referee.now) == has_come_apart(shown, state.game.traffic)
    referee.check_gridlock(state)
  }

  panic("the junction is still blocked after a minute")
}

test "the rules hold under a careless officer, who can always empty the junction" {
  set_time_limit(120s)
  seed = each(0..4)

  // These are the average ticks between waves, and before a gridlock is dealt with.
  wave_ticks = each(5, 60)
  reaction_ticks = each(1, 30, 300)

  var state = App(seed), whims = random.new(seed), nap = 0, longest_nap = 0, gridlocks = 0
  var referee = Referee {}
  planned = state.game.ambulances.map(ambulance => ambulance.trip)
  for side in Side.all { state.wave(side) }
  while not state.game.is_over() {
    if whims.below(wave_ticks) == 0 {
      shown = numbered_ids(state)
      state.wave(Side.all[whims.below(4)])
      expect numbered_ids(state) == shown
      referee.check_gridlock(state)
    }

    if not state.chain().is_empty() and whims.below(reaction_ticks) == 0 {
      state.back_out(1 + whims.below(state.chain().size))
      referee.check_gridlock(state)
      gridlocks += 1
    }

    was_asleep = state.game.cow.is_asleep()
    checked_tick(edit state, edit referee)
    nap = if was_asleep and state.game.cow.is_asleep() { nap + 1 } else { 0 }
    longest_nap = max(longest_nap, nap)
    bonus = referee.check_ambulances(state.game.traffic, planned)
    expect state.game.score() == 10 * state.game.traffic.cleared + 10 * (longest_nap / 10) + bonus

    if state.game.ticks % 200 == 0 {
      for can_cow_move in [false, true] {
        check_can_empty(state, referee, edit whims, can_cow_move)
      }
    }
  }

  expect gridlocks > 0
}

test "a digit backs out its vehicle, except for five ticks after the shown gridlock undoes itself" {
  set_time_limit(120s)
  reaction_ticks = each(3, 30)
  var dropped = 0
  for seed in 0..8 {
    var state = App(seed), whims = random.new(seed), undone_at: Int? = none
    for side in Side.all { state.wave(side) }
    for now in 1..game.rush_ticks {
      shown = numbered_ids(state)
      state.tick()
      if has_come_apart(shown, state.game.traffic) { undone_at = now }

      // The officer may pick several times in a tick, or press Tab.
      is_dropped = undone_at is some(tick) and now - tick < 5
      while not state.chain().is_empty() {
        number = 1 + whims.below(state.chain().size)
        var tried = copy state
        tried.back_out(number)
        check_pick(state, tried, number, is_dropped)
        if is_dropped { dropped += 1 }
        if whims.below(reaction_ticks) > 0 { break }
        if whims.below(4) == 0 { state.shift_numbers() } else { state.back_out(number) }
      }
    }
  }

  expect dropped > 0
}
