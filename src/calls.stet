// The ambulances that a rush brings. Times are in ticks from the start of the rush.
import random
import ./grid { Side }
import ./traffic { Traffic }
import ./vehicle { Trip }

const calls_per_rush = 6
const between_calls = 250
const warning_ticks = 50
const time_allowed = 80
const praise_ticks = 30

// This is kept apart from the vehicle, so that nothing on the road can restart its clock or have it
// cross twice.
pub data Call { trip: Trip, crossed_at: Size? = none }

pub fn schedule(edit dice: random.Rng) -> List<Call> {
  var planned = List<Call>()
  for index in 0..calls_per_rush {
    from = dice.choice(Side.all) else panic("there are four sides")
    to = dice.choice(Side.all.filter(side => side != from)) else panic("three sides are left")
    planned.push(Call { trip: Trip { kind: :ambulance, from, to, call: index + 1 } })
  }

  planned
}

pub fn Call.arrival(self) -> Int { between_calls * @trip.call }

pub fn Call.deadline(self) -> Int { @arrival() + time_allowed }

pub fn Call.is_on_time(self) -> Bool { @crossed_at is some(tick) and tick <= @deadline() }

pub fn Call.is_announced(self, now: Size) -> Bool { now >= @arrival() - warning_ticks }

// Says whether it has been announced, and has yet to cross.
pub fn Call.is_awaited(self, now: Size) -> Bool { @is_announced(now) and @crossed_at is none }

// The numbers are the ticks that are left.
pub type News = arrives_in(Int) | deadline_in(Int) | on_time | late

// Returns none once there's no more to say of an ambulance that was announced.
pub fn Call.news(self, now: Size) -> News? {
  if @crossed_at is some(tick) {
    return if @is_on_time() and now < tick + praise_ticks { :on_time } else { none }
  }

  if now < @arrival() { return :arrives_in(@arrival() - now) }
  if now < @deadline() { :deadline_in(@deadline() - now) } else { :late }
}

// Notes the time if this ambulance has just crossed.
pub fn Call.look(edit self, flow: Traffic, now: Size) {
  if @crossed_at is not none { return }
  if flow.street.vehicles.any(driven => driven.driver.trip == @trip and driven.has_crossed()) {
    @crossed_at = now
  }
}
