// Follows rules 3, 10, 11 and 14 through whole rush hours. The model notes when things happened,
// where the game counts down, and learns who is reversing by watching the vehicles.
import random
import ./app { App }
import ./grid { Side }
import ./traffic { Traffic }

data Approach {
  sign: Text = "HALT",
  is_reversing: Bool = false,
  // The tick of its latest pick, or when its vehicles were first seen to have stopped reversing.
  quiet_since: Int = 0,
  // When it last went by itself. It's none once its key has been pressed since.
  gone_at: Int? = none,
  // For each first press of its key after it went by itself, the ticks in between.
  late_by: List<Int> = [],
  times_gone: Int = 0,
  // Counts the waits that were started afresh by a vehicle that nobody had picked.
  times_put_back: Int = 0,
}

fn Approach.note_key(edit self, now: Int) {
  var is_meant_to_beckon = @sign != "GO"
  if @gone_at.take() is some(gone) and @sign == "GO" {
    @late_by.push(now - gone)
    is_meant_to_beckon = now - gone < 5
  }

  @sign = if is_meant_to_beckon { "GO" } else { "HALT" }
}

fn Approach.note_pick(edit self, now: Int) {
  if @sign != "HALT" { @sign = "WAIT" }
  (@is_reversing, @quiet_since) = (true, now)
}

fn Approach.look(edit self, is_reversing: Bool, now: Int) {
  if @is_reversing and not is_reversing { @quiet_since = now }
  if @sign == "WAIT" and is_reversing and not @is_reversing { @times_put_back += 1 }
  @is_reversing = is_reversing
  if @sign == "WAIT" and not is_reversing and now == @quiet_since + 20 {
    (@sign, @gone_at) = ("GO", now)
    @times_gone += 1
  }
}

// This is called after every tick and every key.
fn check_signals(edit approaches: [Approach], state: App) {
  flow = state.game.traffic
  for side in Side.all {
    own = flow.street.vehicles.filter(driven => driven.driver.trip.from == side)
    edit approach = approaches[Int(side)]
    approach.look(own.any(driven => driven.driver.is_backing), state.game.ticks)
    expect approach.sign == match flow.signal(side) {
      :halt => "HALT"
      :wait(_) => "WAIT"
      :go(_) => "GO"
    }
  }
}

// Returns the ids of this side's vehicles that aren't wholly behind its line.
fn over_line(flow: Traffic, side: Side) -> Set<Int> {
  over = flow.street.vehicles.filter(
    driven => driven.driver.trip.from == side and driven.cells.any(cell => cell.road() != side)
  )
  Set.of(over.map(driven => driven.driver.id))
}

// Plays a rush with about `wave_ticks` between waves, and returns what the model saw. An officer
// who `is_late` also waves a lot at any approach that has just gone by itself.
fn play_checked(seed: Int, wave_ticks: Int, is_late: Bool = false) -> List<Approach> {
  var state = App(seed), whims = random.new(seed), approaches = List.filled(4, Approach {})
  while not state.game.is_over() {
    for side in Side.all {
      // Halted approaches are soon beckoned, so that there are plenty of gridlocks.
      edit approach = approaches[Int(side)]
      var gap = if approach.sign == "HALT" { 10 } else { wave_ticks }
      if is_late and 20 <= state.game.ticks - approach.quiet_since < 30 { gap = 5 }
      if whims.below(gap) == 0 {
        state.wave(side)
        approach.note_key(state.game.ticks)
        check_signals(edit approaches, state)
      }
    }

    if whims.below(4 * wave_ticks) == 0 {
      state.halt_all()
      for edit approach in approaches { approach.sign = "HALT" }
      check_signals(edit approaches, state)
    }

    is_dropped = state.gridlock.undone_at is some(tick) and state.game.ticks - tick < 5
    while not state.chain().is_empty() and whims.below(4) == 0 {
      place = whims.below(state.chain().size)
      from = state.game.traffic.street.vehicles[state.chain()[place]].driver.trip.from
      state.back_out(place + 1)
      if not is_dropped { approaches[Int(from)].note_pick(state.game.ticks) }
      check_signals(edit approaches, state)
    }

    before = state.game.traffic
    state.tick()
    for side in Side.all.filter(from => approaches[Int(from)].sign != "GO") {
      expect over_line(before, side).has_all(over_line(state.game.traffic, side))
    }

    check_signals(edit approaches, state)
  }

  approaches
}

test "each approach waits and goes just when it should, and lets nobody over its line until then" {
  set_time_limit(120s)
  wave_ticks = each(60, 1000)
  seen = List.filled_by(10, seed => play_checked(seed, wave_ticks)).flat_map(rush => rush)
  expect seen.sum(approach => approach.times_gone) > 0
  expect seen.sum(approach => approach.times_put_back) > 0
}

test "a key never halts an approach at its first press in the five ticks after a wait" {
  set_time_limit(120s)
  seen = List.filled_by(8, seed => play_checked(seed, 60, is_late: true)).flat_map(rush => rush)
  for ticks in 0..=6 { expect seen.any(approach => approach.late_by.has(ticks)) }
}
