import ./vehicle { Kind }

const middle = Spot { x: 10, y: 10 }

fn Traffic.run(edit self, ticks: Int) {
  for _ in 0..ticks { @tick() }
}

test "a vehicle waits at its stop line until it's beckoned, and is counted once it has left" {
  kind = each(Kind.all)
  from = each(Side.all)
  var traffic = Traffic(middle)
  for other in Side.all.filter(side => side != from) { traffic.beckon(other) }
  traffic.arrive(Trip { kind, from, to: from.opposite() })
  traffic.run(200)
  expect traffic.street.vehicles[0].cells[0] == grid.way_in(from, kind.lane, 0)
  expect traffic.queue_size(from) == 1 and traffic.cleared == 0

  traffic.beckon(from)
  traffic.run(200)
  expect traffic.street.vehicles.is_empty() and traffic.cleared == 1
}

test "a bus that has started across keeps going after a halt, and the next one stops" {
  var traffic = Traffic(middle)
  for _ in 0..2 { traffic.arrive(Trip { kind: :bus, from: :west, to: :east }) }
  traffic.run(100)
  traffic.beckon(:west)
  traffic.tick()
  traffic.halt(:west)
  traffic.run(200)
  expect traffic.cleared == 1 and traffic.street.vehicles[0].is_at_stop_line()
}

test "a queue that's longer than the screen is served in order" {
  var traffic = Traffic(middle)
  for _ in 0..30 {
    traffic.arrive(Trip { kind: :cart, from: :east, to: :north })
  }

  traffic.arrive(Trip { kind: :bus, from: :east, to: :west })
  traffic.run(100)
  expect traffic.queue_size(:east) == 31 and traffic.backlog.size == 27

  traffic.beckon(:east)
  while not traffic.backlog.is_empty() { traffic.tick() }
  expect traffic.street.vehicles.last()?.driver.trip.kind == :bus
  traffic.run(200)
  expect traffic.cleared == 31
}

test "scooters are the quickest, and carts the slowest" {
  ticks = [Kind.scooter, Kind.bus, Kind.cart].map(kind => {
    var traffic = Traffic(Spot { x: 8, y: 8 }), count = 0
    traffic.beckon(:north)
    traffic.arrive(Trip { kind, from: :north, to: :south })
    while traffic.cleared == 0 {
      traffic.tick()
      count += 1
    }

    count
  })

  expect ticks[0] < ticks[1] < ticks[2]
}
