// The ambulances that a rush brings. Times are in ticks from the start of the rush.
import random
import ./grid { Side }
import ./vehicle { Trip }

const calls_per_rush = 6
const between_calls = 250

pub data Call { trip: Trip }

pub fn schedule(edit dice: random.Rng) -> List<Call> {
  var planned = List<Call>()
  for index in 0..calls_per_rush {
    from = dice.choice(Side.all) else panic("there are four sides")
    to = dice.choice(Side.all.filter(side => side != from)) else panic("three sides are left")
    planned.push(Call { trip: Trip { kind: :ambulance, from, to, call: index + 1 } })
  }

  planned
}

pub fn Call.arrival(self) -> Int { between_calls * @trip.call }
