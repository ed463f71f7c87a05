// Moves the lever from home to each stop in turn, a step at a time.
fn teeth_after(gearing: Gearing, stops: [Stroke]) -> Int {
  var ratchet = Ratchet(gearing), stroke = 0
  for stop in stops {
    for step in stroke..stop { ratchet = ratchet.pushed_to(step + 1) }
    for step in reverse stop..stroke { ratchet = ratchet.drawn_back_to(step) }
    stroke = stop
  }

  ratchet.teeth
}

test "each full stroke gains as many teeth as the gearing" (gearing: Gearing) {
  expect teeth_after(gearing, [24, 0, 24, 0, 24]) == 3 * gearing
}

test "a part of a tooth counts for nothing" {
  expect teeth_after(4, [5, 0, 5, 0, 5]) == 0
  expect teeth_after(4, [17, 0]) == 2
}

test "trembling at the edge of a tooth gains it only once" {
  expect teeth_after(4, [6, 5, 6, 1, 6, 5, 7]) == 1
}

test "every tooth is paid for by outward travel" (gearing: Gearing, stops: List<Stroke>) {
  var outward = 0, last = 0
  for stop in stops {
    outward += max(stop - last, 0)
    last = stop
  }

  expect teeth_after(gearing, stops) * full_stroke <= outward * gearing
}
