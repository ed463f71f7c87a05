import ./part { Device }
import ./peg { Peg }
import ./piston { degree }

const air = 14 * degree
const paraffin = Device.piston(Piston {})

// The first two devices are under the mouth, and any others are outside a noon beam.
fn linked(devices: [Device]) -> Linkage {
  var parts = List<Part>()
  for i, device in devices {
    parts.push(Part { number: i + 1, peg: Peg { column: [-1, 1, 4, 5][i], tier: 1 }, device })
  }

  Linkage(parts, air)
}

fn Linkage.left_in(take self, sunlight: Light, bucket_kg: Size = 10) -> Linkage {
  conditions = Conditions { sun: Sun { slant: 0, light: sunlight }, obstacles: [], air, bucket_kg }
  var linkage = self
  for _ in 0..900 { linkage = linkage.after_minute(conditions) }
  linkage
}

test "a piston goes out in the sun, and home in the dark, and its ratchet keeps the teeth" {
  hot = linked([paraffin, :ratchet(3)]).left_in(1000)
  expect (hot.stroke, hot.teeth()) == (24, 3)
  cold = hot.left_in(0)
  expect (cold.stroke, cold.teeth()) == (0, 3)
}

test "a piston stalls where its thrust only equals its load" {
  // The thrust starts at 80 N, and has fallen to 70 N by half way. The two parts drag by 2 N.
  expect linked([paraffin, :ratchet(1)]).left_in(1000, bucket_kg: 78).stroke == 0
  stalled = linked([paraffin, :ratchet(4)]).left_in(1000, bucket_kg: 17)
  expect (stalled.stroke, stalled.teeth()) == (12, 2)
}

test "two hot pistons lift what one can't, but a cold one holds its partner back" {
  expect linked([paraffin, paraffin, :ratchet(1)]).left_in(1000, bucket_kg: 100).teeth() == 1
  expect linked([paraffin, :ratchet(1)]).left_in(1000, bucket_kg: 50).teeth() == 1
  expect linked([paraffin, :ratchet(1), paraffin]).left_in(1000, bucket_kg: 50).teeth() == 0
}

test "every part drags by a newton each way, and every ratchet bears the bucket on the way out" {
  linkage = linked([paraffin, :ratchet(3), :latch, :ratchet(5)])
  expect (linkage.outward_load(10), linkage.homeward_load()) == (84, 4)
}

fn Linkage.shade_stroke(self) -> Stroke { @stroke_of(@parts[1]) }

// This light settles the wax just under 43 degrees, which leaves the rod part of the way out.
const half_warming = 360

test "a shade follows its piston" {
  linkage = linked([paraffin, :shade(:opens)]).left_in(half_warming)
  expect 0 < linkage.stroke < 24 and linkage.shade_stroke() == linkage.stroke
}

test "a latch holds the shade until the piston gets to the far end, each way" {
  latched = linked([paraffin, :shade(:opens), :latch])
  going_out = latched.left_in(half_warming)
  expect going_out.stroke > 0 and going_out.shade_stroke() == 0
  coming_home = latched.left_in(1000).left_in(half_warming)
  expect coming_home.stroke < 24 and coming_home.shade_stroke() == 24
  expect coming_home.left_in(0).shade_stroke() == 0
}

test "a latch snaps over in the four minutes after the rod gets to an end" {
  var latch = Latch {}, positions = List<Stroke>()
  for stroke in [23, 24, 23, 22, 21, 20, 1, 0, 0, 1, 2, 3] {
    latch = latch.following(stroke)
    positions.push(latch.position)
  }

  expect positions == [0, 6, 12, 18, 24, 24, 24, 18, 12, 6, 0, 0]
}
