import ./part { Kind }

fn lost_to(kind: Kind, number: Int, amount: Int) -> Loss {
  Loss { caster: :part(PartId { kind, number }), amount }
}

fn listed(received: Int, losses: [Loss]) -> Text {
  shares = Shares(received, losses)
  "{shares.received}" + shares.shadows.map(it => ", {it.caster.name()} {it.percent}").join("")
}

test "a leftover point never goes to Received, however near it came" {
  expect listed(6999, [lost_to(:shade, 1, 3001)]) == "69, Shade 1 31"
  expect listed(7000, [lost_to(:shade, 1, 3000)]) == "70, Shade 1 30"
  expect listed(99_999, [lost_to(:shade, 1, 0), lost_to(:latch, 1, 1)]) == "99, Latch 1 1"
  expect listed(1, [lost_to(:shade, 1, 0)]) == "100"
}

test "leftover points go one each to the largest fractions, and a shadow with 0% is left out" {
  losses = [
    lost_to(:piston, 1, 3), lost_to(:shade, 1, 108), lost_to(:shade, 2, 404), lost_to(:latch, 1, 6),
  ]
  expect listed(479, losses) == "47, Shade 2 41, Shade 1 11, Latch 1 1"
}

test "ties go to the bucket, the pistons, the shades and the latches, however they were added" {
  tied: List<Loss> = [
    lost_to(:latch, 1, 1),
    lost_to(:shade, 2, 1),
    lost_to(:shade, 1, 1),
    lost_to(:piston, 3, 1),
    Loss { caster: :bucket, amount: 1 },
  ]
  losses = each(tied, tied.reversed())
  expect listed(1, losses) == "16, Bucket 17, Piston 3 17, Shade 1 17, Shade 2 17, Latch 1 16"
  expect listed(2, losses) == "28, Bucket 15, Piston 3 15, Shade 1 14, Shade 2 14, Latch 1 14"
}
