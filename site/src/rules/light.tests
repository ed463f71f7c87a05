const overhead = Sun { slant: 0, light: 800 }
const bulb = Surface { x: 60, depth: 300, radius: 20 }

test "the edge of the beam lights part of a surface" {
  expect reaching(bulb, overhead, []) == 800
  expect reaching(Surface { ..bulb, x: 140 }, overhead, []) == 400
  expect reaching(Surface { ..bulb, x: 161 }, overhead, []) == 0
}

test "only what's above a surface shades it" {
  expect reaching(bulb, overhead, [Surface { x: 40, depth: 200, radius: 20 }]) == 400
  expect reaching(bulb, overhead, [bulb, Surface { ..bulb, depth: 340 }]) == 800
}

test "two shadows in one place take no more than one does" {
  half = Surface { x: 40, depth: 200, radius: 20 }
  expect reaching(bulb, overhead, [half, Surface { ..half, depth: 100 }]) == 400
}

test "a shadow falls along the beam" {
  afternoon = Sun { slant: 500, light: 800 }
  expect reaching(bulb, afternoon, [Surface { x: 60, depth: 200, radius: 20 }]) == 800
  expect reaching(bulb, afternoon, [Surface { x: 10, depth: 200, radius: 20 }]) == 0
}

test "a point is lit just when the drawn ray gets that far" (x: i8, places: List<(i8, u8, u8)>) {
  sun = Sun { slant: 500, light: 800 }
  obstacles = places.map(it => Surface { x: it.0, depth: it.1, radius: it.2 / 4 })
  point = Surface { x: Int(x) + 100, depth: 200, radius: 0 }
  is_drawn_lit = (stopping_depth(x, sun, obstacles) else 999) >= 200
  expect reaching(point, sun, obstacles) == (if is_drawn_lit { 800 } else { 0 })
}

test "a shadow's edge takes an eighth of the light as it reaches the middle of each eighth" {
  // The bulb reaches from 40 to 80, so those middles are at 42.5, 47.5 and so on.
  lights = [42, 43, 47, 48, 77, 78].map(edge => {
    reaching(bulb, overhead, [Surface { x: 0, depth: 200, radius: edge }])
  })

  expect lights == [800, 700, 700, 600, 100, 0]
}

test "an eighth's light is taken by the highest thing in its way, and then by the furthest left" {
  (left, right) =
    (Surface { x: 30, depth: 200, radius: 30 }, Surface { x: 80, depth: 200, radius: 30 })
  expect takers(bulb, overhead, [left, right]) == [0, 0, 0, 0, 1, 1, 1, 1]
  expect takers(bulb, overhead, [right, left]) == [1, 1, 1, 1, 0, 0, 0, 0]
  expect takers(bulb, overhead, [left, Surface { ..right, depth: 199 }]) == [0, 0, 1, 1, 1, 1, 1, 1]
}

test "nothing takes the light of an eighth that's outside the beam, or from beside or below it" {
  edge = Surface { ..bulb, x: 140 }
  expect takers(edge, overhead, [Surface { ..edge, depth: 200 }]) == [0, 0, 0, 0]
  expect takers(bulb, overhead, [bulb, Surface { ..bulb, depth: 340 }]) == []
}
