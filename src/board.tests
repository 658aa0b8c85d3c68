import ./vehicle { Trip }

test "each vehicle in a long chain points at the next, and the first nine have numbers" {
  ring = [(7, 7), (8, 7), (9, 7), (10, 7), (11, 7), (11, 8), (10, 8), (9, 8), (8, 8), (7, 8)]
  cells = ring.map(((x, y)) => Cell { x, y })
  var frame = Frame((columns, rows))
  for place, cell in cells {
    var scooter = Vehicle(place, Trip { kind: :scooter, from: :north, to: :south }, 0)
    scooter.cells = [cell]
    scooter.driver.route = [cells[(place + 1) % cells.size]]
    draw_gridlocked(edit frame, scooter, place + 1)
  }

  expect frame.text().contains("1→2→3→4→5↓") and frame.text().contains("+↑←9←8←7←6")
}
