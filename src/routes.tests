// Draws the junction, with the cow as C and the route as stars.
fn picture(road: Street, kind: Kind, from: Side, to: Side) -> Text {
  route = plan(road, Vehicle(0, Trip { kind, from, to }, 0)) else panic("there's no route")
  rows = List.filled_by(junction_size, row => {
    List
      .filled_by(junction_size, column => {
        cell = Cell { x: junction_start + column, y: junction_start + row }
        if route.has(cell) { "*" } else if road.cow.covers(cell) { "C" } else { "." }
      })
      .join("")
  })

  rows.join("\n")
}

test "every trip has an unbroken route around the cow, wherever she lies" {
  cow = street.spots()[each(0..street.spots().size)]
  for kind in Kind.all {
    for from in Side.all {
      for to in Side.all.filter(side => side != from) {
        driven = Vehicle(0, Trip { kind, from, to }, 3)
        route = plan(Street(cow), driven) else panic("there's no route")
        var cell = driven.cells[0]
        for next in route {
          expect cell.distance(next) == 1 and next.is_paved() and not cow.covers(next)
          expect route.count(other => other == next) == 1
          cell = next
        }

        expect cell.road() == to
        expect route.last_items(kind.length).all(last => not last.is_on_screen())
      }
    }
  }
}

test "a bus that has curled into a corner has no route" {
  var bus = Vehicle(0, Trip { kind: :bus, from: :north, to: :south }, 0)
  bus.cells = [(7, 7), (8, 7), (8, 8), (7, 8)].map(((x, y)) => Cell { x, y })
  expect plan(Street(Spot { x: 10, y: 10 }), bus) is none
}

test "a scooter cuts the corner, on the wrong side of the cow" {
  expect picture(Street(Spot { x: 10, y: 10 }), :scooter, :north, :west) == """
    .....*..
    .....*..
    ******..
    *..CCC..
    *..CCC..
    *.......
    ........
    ........
    """
}

test "a cart keeps left, the long way round" {
  expect picture(Street(Spot { x: 10, y: 10 }), :cart, :north, :west) == """
    ....*...
    ....***.
    ......*.
    ...CCC*.
    *..CCC*.
    *******.
    ........
    ........
    """
}

test "a bus keeps its distance from the cow" {
  expect picture(Street(Spot { x: 10, y: 10 }), :bus, :north, :west) == """
    ....*...
    .****...
    .*......
    .*.CCC..
    **.CCC..
    ........
    ........
    ........
    """
}

test "only a scooter steers around a vehicle that's in its way" {
  kind = each(Kind.all)
  driven = Vehicle(0, Trip { kind, from: :north, to: :south }, 0)
  var road = Street(Spot { x: 8, y: 8 })
  usual = plan(road, driven) else panic("there's no route")
  expect road.add(Vehicle { ..driven, cells: [usual[3]] })
  route = plan(road, driven) else panic("there's no route")
  expect route.has(usual[3]) == (kind != :scooter)
}

test "an ambulance picks its route as a bus does" {
  road = Street(street.spots()[each(0..street.spots().size)])
  for from in Side.all {
    for to in Side.all.filter(side => side != from) {
      expect picture(road, :ambulance, from, to) == picture(road, :bus, from, to)
    }
  }
}
