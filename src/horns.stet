// When a driver honks. An ambulance's siren is its horn. Times are in ticks.
import ./vehicle { Kind }

// Standing in the junction is this many times as trying as standing in a queue.
const junction_strain = 8

// Each cell of progress makes up for this much waiting.
const relief = 8

const between_honks = 25
const honk_ticks = 6

pub table patience(kind: Kind) -> Size {
  :scooter   => 120
  :cart      => 180
  :bus       => 150
  :ambulance => 50
}

pub table loudness(kind: Kind) -> Size {
  :scooter   => 20
  :cart      => 25
  :bus       => 50
  :ambulance => 100
}

// A driver honks once `impatience` has reached their patience.
pub type Temper { pub readonly impatience: Size = 0, until_next_honk: Size = 0 }

pub fn Temper.new() -> Temper { Temper {} }

// Passes a tick that doesn't try the driver's patience: on the move, off the screen, or once
// across.
pub fn Temper.roll(edit self, has_gained_cell: Bool) {
  if @until_next_honk > 0 { @until_next_honk -= 1 }
  if has_gained_cell { @impatience = max(@impatience - relief, 0) }
}

// Passes a tick at a standstill, and returns the noise that the driver makes.
pub fn Temper.stand(edit self, kind: Kind, is_in_junction: Bool) -> Size {
  claim if result > 0 { @impatience >= patience(kind) }
  claim if @impatience >= patience(kind) { result > 0 or @until_next_honk < old @until_next_honk }

  @impatience += if is_in_junction { junction_strain } else { 1 }
  if @until_next_honk > 0 { @until_next_honk -= 1 }
  if @impatience < patience(kind) or @until_next_honk > 0 { return 0 }

  @until_next_honk = between_honks
  loudness(kind)
}

pub fn Temper.is_honking(self) -> Bool { @until_next_honk > between_honks - honk_ticks }

test "a driver first honks when patience runs out, and then at intervals" {
  kind = each(Kind.all)
  var temper = Temper(), honks = List<Int>()
  for tick in 1..=patience(kind) + between_honks {
    if temper.stand(kind, is_in_junction: false) > 0 { honks.push(tick) }
  }

  expect honks == [patience(kind), patience(kind) + between_honks] and temper.is_honking()
}

test "creeping forward by a cell only buys a little time" {
  var temper = Temper()
  for _ in 0..patience(:bus) - 1 { expect temper.stand(:bus, is_in_junction: false) == 0 }
  temper.roll(has_gained_cell: true)
  for _ in 0..relief { expect temper.stand(:bus, is_in_junction: false) == 0 }
  expect temper.stand(:bus, is_in_junction: false) > 0
}
