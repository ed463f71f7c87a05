const air = 14 * degree

test "a minute in the sun closes a part of the gap, and less of it while the wax melts" {
  expect Piston {}.warmed(air, 600, air) == 15_500
  expect Piston {}.warmed(44 * degree, 600, air) == 44_281
  expect Piston { bore: :stout }.warmed(air, 1000, air) == 15 * degree
}

test "a night is long enough to cool even a stout piston" {
  var temperature = 90 * degree
  for _ in 0..720 {
    temperature = Piston { bore: :stout }.warmed(temperature, 0, air)
  }

  expect air <= temperature < air + degree
}

test "the spring wins while the wax is solid, and grows stiffer along the stroke" {
  expect Piston {}.thrust(air, 0) == -20
  expect Piston {}.thrust(air, full_stroke) == -40
  expect Piston {}.thrust(44 * degree, 12) == 20
  expect Piston {}.thrust(90 * degree, 0) == 80
}

test "a harder wax and a stouter bore are stronger" {
  expect Wax.all.map(wax => Piston { wax }.strength()) == [36, 60, 78]
  expect Piston { bore: :stout }.strength() == 120
}
