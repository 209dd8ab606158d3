test "one stall can have a cross for each bolt, and each is rubbed out alone" {
  var drawn = Chalk([])
  for (bolt, stall) in [(0, 4), (1, 4), (2, 4), (1, 7), (1, 4)] { drawn.toggle(bolt, stall) }
  expect drawn.crosses.map(it => (it.bolt, it.stall)) == [(0, 4), (2, 4), (1, 7)]
  drawn.redraw_twin([7, 8])
  expect drawn.crosses.map(it => (it.bolt, it.stall)) == [(2, 4), (1, 7), (0, 7), (0, 8)]
}
