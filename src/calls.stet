// The ambulances that a rush brings. Times are in ticks from the start of the rush.
import random
import ./grid { Side }
import ./traffic { Traffic }
import ./vehicle { Trip }

const calls_per_rush = 6
const between_calls = 250
const time_allowed = 80

// This is kept apart from the vehicle, so that nothing on the road can restart its clock or have it
// cross twice.
pub data Call { trip: Trip, crossed_at: Size? = none }

pub fn schedule(edit dice: random.Rng) -> List<Call> {
  var planned = List<Call>()
  for index in 0..calls_per_rush {
    from = dice.choice(Side.all) else panic("there are four sides")
    to = dice.choice(Side.all.filter(side => side != from)) else panic("three sides are left")
    planned.push(Call { trip: Trip { kind: :ambulance, from, to, call: index + 1 } })
  }

  planned
}

pub fn Call.arrival(self) -> Int { between_calls * @trip.call }

pub fn Call.deadline(self) -> Int { @arrival() + time_allowed }

pub fn Call.is_on_time(self) -> Bool { @crossed_at is some(tick) and tick <= @deadline() }

// Notes the time if this ambulance has just crossed.
pub fn Call.look(edit self, flow: Traffic, now: Size) {
  if @crossed_at is not none { return }
  if flow.street.vehicles.any(driven => driven.driver.trip == @trip and driven.has_crossed()) {
    @crossed_at = now
  }
}
