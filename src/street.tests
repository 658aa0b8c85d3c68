import ./vehicle { Trip }

fn at(x: Int, y: Int) -> Cell { Cell { x, y } }

fn cart(front: Cell, back: Cell) -> Vehicle {
  trip = Trip { kind: :cart, from: :west, to: :east }
  Vehicle { cells: [front, back], driver: Driver { id: 0, trip } }
}

// The cart's nose touches the cow's left side.
fn street_with_cart() -> Street {
  var street = Street.new(Spot { x: 10, y: 10 })
  expect street.add(cart(at(9, 10), at(8, 10)))
  street
}

test "the cow takes up three cells by two" {
  street = Street.new(Spot { x: 10, y: 10 })
  x = each(8..15)
  y = each(8..15)
  expect street.is_free(at(x, y)) == not (x is 10 | 11 | 12 and y is 10 | 11)
}

test "a vehicle's body follows its nose around a corner" {
  var street = street_with_cart()
  expect street.advance(0, at(9, 9))
  expect street.vehicles[0].cells == [at(9, 9), at(9, 10)]
  expect street.is_free(at(8, 10))
}

test "nothing moves onto the cow or a vehicle" {
  var street = street_with_cart()
  expect street.add(cart(at(9, 9), at(8, 9)))
  before = street
  expect not street.advance(0, at(10, 10))
  expect not street.advance(0, at(9, 9))
  expect not street.add(cart(at(8, 10), at(7, 10)))
  expect not street.move_cow(Spot { x: 9, y: 10 })
  expect street == before
}

test "a vehicle that has left frees its cells" {
  var street = street_with_cart()
  _ = street.remove(0)
  expect street.move_cow(Spot { x: 9, y: 10 })
}
