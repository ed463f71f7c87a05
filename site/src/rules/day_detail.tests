import ./design { Placement }
import ./engine { Site }
import ./part { slim }
import ./samples { deep_site, run }

test "a day's detail has when the beam came, even behind a shade, and its strokes and its heat" {
  first_light = Site { ..deep_site, bucket_kg: 14 }
  lit = day_detail(run([[(slim(:paraffin), -2, 1), (:ratchet(3), -2, 0)]], site: first_light), 0, 1)
  expect (lit.beam_at, lit.strokes_at, lit.hottest / 1000) == (93, [172], 92)

  shades: List<Placement> = [(:shade(:folds), -2, 2), (:shade(:folds), -1, 2)]
  shaded = day_detail(run([[(slim(:paraffin), -2, 1)], shades]), 0, 1)
  expect shaded == DayDetail { beam_at: 93, strokes_at: [], hottest: 14_000 }
}
