// The cow: how she sleeps, what wakes her, and where she goes next. Times are in ticks.
import random
import ./grid { Cell, Side }
import ./routes
import ./street { Spot, Street }
import ./traffic { Traffic }
import ./vehicle { Kind, Trip, Vehicle }

pub const first_spot = Spot { x: 8, y: 9 }

// She wakes when the din reaches this. It fades by `fade` each tick.
pub const waking_din = 400
const fade = 2

const ticks_per_step = 8

// She picks among this many of the spots that are worse, the least bad first.
const choices = 4

pub type Cow {
  pub readonly din: Size = 0,
  pub readonly nap: Size = 0,
  pub readonly longest_nap: Size = 0,
  pub readonly times_woken: Size = 0,
  // Where she's walking to. It's none while she sleeps.
  pub readonly target: Spot? = none,
  until_next_step: Size = 0,
  whims: random.Rng,
}
  claim @nap <= @longest_nap
  claim if @target is not none { @nap == 0 }

pub fn Cow.new(whims: random.Rng) -> Cow { Cow { whims } }

pub fn Cow.is_asleep(self) -> Bool { @target is none }

pub type Mood = deep_asleep | stirring | one_eye_open | up

pub fn Cow.mood(self) -> Mood {
  if not @is_asleep() { return :up }
  if @din < waking_din / 4 { return :deep_asleep }
  if @din < waking_din * 2 / 3 { :stirring } else { :one_eye_open }
}

// Passes a tick in which the horns made this much noise.
pub fn Cow.tick(edit self, edit traffic: Traffic, noise: Size) {
  // She wakes when the din gets too loud, and at no other time.
  claim if (old self).is_asleep() {
    @is_asleep() == (max(old @din - fade, 0) + noise < waking_din)
  }

  // The din is the noise since she lay down, less what has faded.
  claim if (old self).is_asleep() { @din == max(old @din - fade, 0) + noise }
  claim if old @target is some(target) and @is_asleep() {
    @din == 0 and traffic.street.cow == target
  }

  // She doesn't change her mind on the way.
  claim if not (old self).is_asleep() and not @is_asleep() { @target == old @target }

  // A nap is an unbroken run of ticks that she slept through.
  claim @nap == if (old self).is_asleep() and @is_asleep() { old @nap + 1 } else { 0 }
  claim @longest_nap == max(old @longest_nap, @nap)

  // She doesn't move in her sleep.
  claim if (old self).is_asleep() { traffic.street.cow == old traffic.street.cow }

  if @target is some(target) { return @walk(edit traffic, target) }

  @din = max(@din - fade, 0) + noise
  if @din < waking_din {
    @longest_nap = max(@longest_nap, @nap + 1)
    @nap += 1
  } else {
    @nap = 0
    @times_woken += 1
    @until_next_step = ticks_per_step
    @target = worse_spot(traffic.street.cow, edit @whims)
  }
}

// Takes a step toward the target as soon as the traffic leaves room, and lies down when she's
// there.
fn Cow.walk(edit self, edit traffic: Traffic, target: Spot) {
  if @until_next_step > 0 {
    @until_next_step -= 1
    return
  }

  here = traffic.street.cow
  if here == target {
    (@target, @din) = (none, 0)
    return
  }

  across = Spot { ..here, x: here.x + (target.x - here.x).sign() }
  along = Spot { ..here, y: here.y + (target.y - here.y).sign() }
  for step in [across, along] {
    if step != here and traffic.move_cow(step) {
      @until_next_step = ticks_per_step
      return
    }
  }
}

// Every spot and its trouble, from the least to the most.
const ranking: List<(Spot, Int)> =
  street.spots().map(spot => (spot, trouble(spot))).sorted_by(((_, amount)) => amount)

// Counts the places where a cart or a bus would meet another trip nose to nose with the cow here.
// A scooter can usually dodge, so it counts only as something that they meet. Ambulances don't
// count at all.
fn trouble(spot: Spot) -> Int {
  var moves = Map<(Cell, Cell), Int>(), stubborn_moves = List<(Cell, Cell)>()
  for kind in [Kind.scooter, Kind.cart, Kind.bus] {
    for from in Side.all {
      for to in Side.all.filter(side => side != from) {
        driven = Vehicle(0, Trip { kind, from, to }, 0)
        route = routes.plan(Street(spot), driven) else panic("there's room around the cow")
        for i in 1..route.size {
          moves.increment((route[i - 1], route[i]))
          if kind is not :scooter { stubborn_moves.push((route[i - 1], route[i])) }
        }
      }
    }
  }

  stubborn_moves.sum(((from, to)) => moves.get((to, from)) else 0)
}

// If she's already in the worst of spots, this is the worst of the others.
fn worse_spot(here: Spot, edit whims: random.Rng) -> Spot {
  (_, now) = ranking.first_where(((spot, _)) => spot == here) else panic("she lies on a spot")
  worse = ranking.filter(((_, amount)) => amount > now)
  chosen =
    whims.choice(worse.first_items(choices)) else ranking.last_where(((spot, _)) => spot != here)
  (chosen else panic("there's more than one spot")).0
}
