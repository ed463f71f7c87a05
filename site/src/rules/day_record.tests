test "a stroke counts each time the rod goes all the way out from home" {
  stops = [24, 0, 12, 24, 12, 24, 0, 23, 0, 24]
  expect stroke_ends(stops.map(stroke => Reading { stroke })) == [3, 9]
}
