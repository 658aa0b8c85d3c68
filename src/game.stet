// One rush hour: its clock, and the traffic that it brings.
import random
import ./ambulances { Ambulance }
import ./cow { Cow }
import ./grid { Side }
import ./traffic { Traffic }
import ./vehicle { Kind, Trip }

pub const ticks_per_second = 10
pub const rush_ticks = 180 * ticks_per_second

// One approach at a time is twice as busy as the others, for this long.
const surge_ticks = 20 * ticks_per_second

pub type Game {
  pub traffic: Traffic,
  pub readonly cow: Cow,
  pub readonly ticks: Size = 0,
  // The ambulances are planned at the start, from their own stream, and change no other arrival.
  pub readonly ambulances: List<Ambulance>,
  // Nothing that the player does draws from this, so a seed always brings the same traffic.
  arrivals: random.Rng,
  busiest: Side = :north,
}
  // No ambulance is added, dropped or sent another way, and no bonus is taken back.
  claim every method {
    @ambulances.size == old @ambulances.size and every i in 0..@ambulances.size {
      (was, now) = ((old @ambulances)[i], @ambulances[i])
      now.trip == was.trip and if was.has_earned_bonus() { now.has_earned_bonus() }
    }
  }

pub fn Game.new(seed: Int) -> Game {
  claim ambulances.is_fresh_schedule(result.ambulances) and result.ticks == 0

  var dice = random.stream(seed, 2)
  Game {
    traffic: Traffic(cow.first_spot),
    cow: Cow(random.stream(seed, 1)),
    ambulances: ambulances.schedule(edit dice),
    arrivals: random.stream(seed, 0),
  }
}

pub fn Game.is_over(self) -> Bool { @ticks >= rush_ticks }

const points_per_vehicle = 10
const points_per_second = 10
pub const ambulance_bonus = 300

pub fn Game.vehicle_points(self) -> Int { points_per_vehicle * @traffic.cleared }

pub fn Game.nap_points(self) -> Int { points_per_second * (@cow.longest_nap / ticks_per_second) }

pub fn Game.ambulances_on_time(self) -> Int {
  @ambulances.count(ambulance => ambulance.is_on_time())
}

pub fn Game.ambulance_points(self) -> Int { ambulance_bonus * @ambulances_on_time() }

pub fn Game.score(self) -> Int {
  claim result
    == 10 * @traffic.cleared
      + 10 * (@cow.longest_nap / 10)
      + 300 * @ambulances.count(ambulance => ambulance.has_earned_bonus())

  @vehicle_points() + @nap_points() + @ambulance_points()
}

pub fn Game.tick(edit self) {
  claim @traffic.keeps_stop_lines(old @traffic)

  // Time alone changes no sign but a WAIT. One that ends has five ticks of grace, which run down.
  claim every side: Side {
    (was, now) = ((old @traffic).signal(side), @traffic.signal(side))
    match was {
      :halt => now is :halt
      :wait(_) => now is :wait(_) | :go(5)
      :go(grace) => now is :go(rest) and rest == max(grace - (@ticks - old @ticks), 0)
    }
  }

  // The cow hears just the noise that the traffic made in this tick.
  claim before Cow.tick(noise: heard) { last Traffic.tick returned made and heard == made }
  claim Cow.tick.calls.size == if (old self).is_over() { 0 } else { 1 }
  claim Traffic.tick.calls.size == Cow.tick.calls.size

  // With everyone halted and the cow asleep, the junction is emptying unless a chain is closed.
  claim if not (old self).is_over() and (old @cow).is_asleep() and (old @traffic).is_all_halted() {
    @traffic.is_all_halted()
      and not (old @traffic).is_emptier(@traffic)
      and if (old @traffic).should_flow() { @traffic.is_emptier(old @traffic) }
  }

  // If it's no emptier, any closed chain is still there.
  claim if (old @cow).is_asleep() and (old @traffic).is_all_halted() {
    @traffic.is_emptier(old @traffic) or @traffic.keeps_places(old @traffic)
  }

  // The clock skips no tick. Each ambulance arrives at its own, and at no other.
  claim @ticks == old @ticks + if (old self).is_over() { 0 } else { 1 }
  claim before Traffic.arrive(trip: arriving) {
    if arriving.kind is :ambulance {
      old @ticks + 1 == 250 * arriving.serial
        and any ambulance in old @ambulances { ambulance.trip == arriving }
    }
  }

  claim every ambulance in @ambulances {
    if not (old self).is_over() and @ticks == 250 * ambulance.trip.serial {
      @traffic.backlog.has(ambulance.trip)
    }
  }

  // Each crossing is noted at the end of its tick, and only once.
  claim if (old self).is_over() {
    @ambulances == old @ambulances
  } else {
    every i in 0..@ambulances.size {
      @ambulances[i].has_looked((old @ambulances)[i], @traffic, @ticks)
    }
  }

  // No bonus goes to an ambulance that's still waiting, reversing or in the junction, or is late.
  claim every i in 0..@ambulances.size {
    ambulance = @ambulances[i]
    if ambulance.has_earned_bonus() and not (old @ambulances)[i].has_earned_bonus() {
      ambulances.is_across(ambulance.trip, @traffic) and @ticks <= 250 * ambulance.trip.serial + 80
    }
  }

  if @is_over() { return }
  if @ticks % surge_ticks == 0 { @busiest = Side.all[@arrivals.below(Side.all.size)] }
  if @arrivals.chance(vehicles_per_second(@ticks) / F64(ticks_per_second)) {
    trip = @next_trip()
    @traffic.arrive(trip)
  }

  noise = @traffic.tick()
  @cow.tick(edit @traffic, noise)
  @ticks += 1
  ambulances.note_crossings(edit @ambulances, @traffic, @ticks)
  for ambulance in @ambulances {
    if ambulance.arrival() == @ticks { @traffic.arrive(ambulance.trip) }
  }
}

// The traffic builds for two thirds of the rush, and then eases a little.
fn vehicles_per_second(ticks: Size) -> F64 {
  progress = F64(ticks) / F64(rush_ticks)
  2.5 - 2.2 * (progress - 2.0 / 3.0).abs()
}

fn Game.next_trip(edit self) -> Trip {
  from = @arrivals.choice(Side.all[..] + [@busiest]) else panic("there are four sides")
  to = @arrivals.choice(Side.all.filter(side => side != from)) else panic("three sides are left")
  Trip { kind: kind_for(@arrivals.below(100)), from, to }
}

table kind_for(percentile: Int) -> Kind {
  0..=49  => :scooter
  50..=77 => :cart
  else    => :bus
}
