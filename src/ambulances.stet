// The ambulances that a rush brings. Times are in ticks from the start of the rush.
import random
import ./course
import ./grid { Side }
import ./traffic { Traffic }
import ./vehicle { Trip }

const ambulances_per_rush = 6
const between_arrivals = 250
const warning_ticks = 50
const time_allowed = 80
const praise_ticks = 30

// This is kept apart from the vehicle, so that nothing on the road can restart its clock or have it
// cross twice.
pub data Ambulance { trip: Trip, crossed_at: Size? = none }

pub fn schedule(edit dice: random.Rng) -> List<Ambulance> {
  claim is_fresh_schedule(result)

  var planned = List<Ambulance>()
  for index in 0..ambulances_per_rush {
    from = dice.choice(Side.all) else panic("there are four sides")
    to = dice.choice(Side.all.filter(side => side != from)) else panic("three sides are left")
    planned.push(Ambulance { trip: Trip { kind: :ambulance, from, to, serial: index + 1 } })
  }

  planned
}

// There are six ambulances, numbered in order, and none has crossed.
pub spec fn is_fresh_schedule(planned: [Ambulance]) -> Bool {
  planned.size == 6 and every i in 0..6 {
    Ambulance { trip, crossed_at } = planned[i]
    trip.kind is :ambulance and trip.serial == i + 1 and crossed_at is none
  }
}

pub fn Ambulance.arrival(self) -> Int { between_arrivals * @trip.serial }

pub fn Ambulance.deadline(self) -> Int { @arrival() + time_allowed }

pub fn Ambulance.is_on_time(self) -> Bool { @crossed_at is some(tick) and tick <= @deadline() }

pub fn Ambulance.is_announced(self, now: Size) -> Bool { now >= @arrival() - warning_ticks }

// Says whether it has been announced, and has yet to cross.
pub fn Ambulance.is_awaited(self, now: Size) -> Bool { @is_announced(now) and @crossed_at is none }

// The numbers are the ticks that are left.
pub type News = arrives_in(Int) | deadline_in(Int) | on_time | late

// Returns none once there's no more to say of an ambulance that was announced.
pub fn Ambulance.news(self, now: Size) -> News? {
  claim if result is some(:arrives_in(ticks)) { now + ticks == 250 * @trip.serial }
  claim if result is some(:deadline_in(ticks)) { now + ticks == 250 * @trip.serial + 80 }

  if @crossed_at is some(tick) {
    return if @is_on_time() and now < tick + praise_ticks { :on_time } else { none }
  }

  if now < @arrival() { return :arrives_in(@arrival() - now) }
  if now < @deadline() { :deadline_in(@deadline() - now) } else { :late }
}

// Notes the time for each ambulance that has just crossed.
pub fn note_crossings(edit planned: [Ambulance], flow: Traffic, now: Size) {
  claim every i in 0..planned.size { planned[i].has_looked((old planned)[i], flow, now) }

  for edit ambulance in planned { ambulance.look(flow, now) }
}

fn Ambulance.look(edit self, flow: Traffic, now: Size) {
  claim @has_looked(old self, flow, now)

  if @crossed_at is not none { return }
  if flow.street.vehicles.any(driven => driven.driver.trip == @trip and driven.has_crossed()) {
    @crossed_at = now
  }
}

// It's the same trip, and the time is that of the first look which found it across.
pub spec fn Ambulance.has_looked(self, before: Ambulance, flow: Traffic, now: Int) -> Bool {
  @trip == before.trip
    and if before.crossed_at is none and is_across(@trip, flow) {
      @crossed_at is some(tick) and tick == now
    } else {
      @crossed_at == before.crossed_at
    }
}

pub spec fn is_across(trip: Trip, flow: Traffic) -> Bool {
  any driven in flow.street.vehicles { driven.driver.trip == trip and course.has_crossed(driven) }
}

pub spec fn Ambulance.has_earned_bonus(self) -> Bool {
  @crossed_at is some(tick) and tick - 250 * @trip.serial <= 80
}
