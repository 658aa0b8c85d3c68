fn Cow.run(edit self, edit traffic: Traffic, ticks: Int, noise: Size = 0) {
  for _ in 0..ticks { @tick(edit traffic, noise) }
}

test "she sleeps through a horn now and then" {
  var cow = Cow(random.new(1)), traffic = Traffic(first_spot)
  for _ in 0..20 {
    cow.tick(edit traffic, 50)
    cow.run(edit traffic, 29)
  }

  expect cow.times_woken == 0 and cow.longest_nap == 600 and traffic.street.cow == first_spot
}

test "a din wakes her, and she walks off and starts a new nap" {
  var cow = Cow(random.new(each(0..5))), traffic = Traffic(first_spot)
  cow.run(edit traffic, 300)
  cow.tick(edit traffic, waking_din - 1)
  expect cow.is_asleep()
  cow.tick(edit traffic, fade + 1)
  expect not cow.is_asleep() and cow.nap == 0

  cow.run(edit traffic, 100)
  expect cow.is_asleep() and cow.din == 0 and cow.times_woken == 1
  expect trouble(traffic.street.cow) > trouble(first_spot)
  expect 0 < cow.nap < 100 and cow.longest_nap == 301
}

test "she steps toward her spot the other way if a vehicle blocks one, and otherwise waits" {
  (across, along) = (Spot { x: 9, y: 9 }, Spot { x: 8, y: 10 })
  var traffic = Traffic(Spot { x: 8, y: 9 })
  traffic.beckon(:north)
  traffic.arrive(Trip { kind: :cart, from: :north, to: :south })
  traffic.tick()
  while not across.covers(traffic.street.vehicles[0].cells[0]) { traffic.tick() }

  (target, next) = each((Spot { x: 9, y: 11 }, along), (across, traffic.street.cow))
  var cow = Cow { whims: random.new(0), target }
  cow.tick(edit traffic, 0)
  expect traffic.street.cow == next and cow.target == target
}

test "her next spot is always worse, unless there's none that's worse" {
  here = street.spots()[each(0..street.spots().size)]
  most_elsewhere = street.spots().filter(spot => spot != here).map(spot => trouble(spot)).max()
  var whims = random.new(0)
  for _ in 0..20 {
    next = worse_spot(here, edit whims)
    expect next != here and street.spots().has(next)
    expect trouble(next) > trouble(here) or trouble(next) == most_elsewhere
  }
}

test "ambulances don't change which spots are worse" {
  expect street.spots().map(spot => trouble(spot)) == [
    106, 72, 77, 91, 206, 228, 233, 177, 262, 174, 174, 233, 216, 233, 228, 164, 138, 77, 72, 92,
  ]
}
