// The caves to be solved. Each starts with a machine that shows what's hard about that cave.
import ./calendar { Minute }
import ./design { Design, Kit, Placement }
import ./engine { Site }
import ./part { slim, stout }
import ./piston { degree }

// A bucket that's out by the end of `gold_day` earns a gold medal. Monday is day 0.
pub data Cave {
  title: Text,
  story: Text,
  hint: Text,
  site: Site,
  kit: Kit,
  gold_day: Int,
  starter: List<List<Placement>>,
}

pub fn Cave.starting_design(self) -> Design {
  design.assemble(@starter, @kit) catch _ { panic("a cave's first machine doesn't fit its kit") }
}

// What a machine is up against here, with the cloud taken away or not.
pub fn Cave.site_with(self, has_clear_skies: Bool) -> Site {
  claim if has_clear_skies { result.has_clear_skies() } else { result == @site }
  claim result.depth_cm == @site.depth_cm and result.bucket_kg == @site.bucket_kg
  claim result.air == @site.air

  if has_clear_skies { Site { ..@site, cloudy_days: [] } } else { @site }
}

pub table Medal | label: Str {
  silver        | "Silver"
  gold          | "Gold"
}

pub fn Cave.medal(self, out_at: Minute) -> Medal {
  if calendar.day_of(out_at) <= @gold_day { :gold } else { :silver }
}

// Progress is saved under these names.
pub table CaveId | cave: Cave {
  first_light    | first_light
  cloudy_hollow  | cloudy_hollow
  ore_pit        | ore_pit
  warm_grotto    | warm_grotto
  blinker        | blinker
  great_deep     | great_deep
}

const first_light = Cave {
  title: "First Light",
  story: "Lift the bucket out within a week. Each day the sunbeam melts this piston's wax, and its rod winds the ratchet by three teeth. Run it and watch, and then build what's missing.",
  hint: "Put a second piston on the floor and a second ratchet on the shaft, and link the two. For gold, put the new piston next to the first, fill both with beeswax, and give each ratchet as many teeth as its piston can push.",
  site: Site { depth_cm: 360, bucket_kg: 14, air: 14 * degree, cloudy_days: [3] },
  kit: Kit { pistons: 2, ratchets: 2, bores: [:slim] },
  gold_day: 3,
  starter: [[(slim(:paraffin), -2, 1), (:ratchet(3), -3, 0)]],
}

const cloudy_hollow = Cave {
  title: "Cloudy Hollow",
  story: "Five afternoons in seven are overcast here, and the last inventor built on the afternoon side.",
  hint: "Mornings are always clear, and they light the left of the cave. Beeswax pushes hardest but needs strong sun, while soft wax melts even under cloud.",
  site: Site { depth_cm: 900, bucket_kg: 14, air: 14 * degree, cloudy_days: [0, 1, 3, 4, 6] },
  kit: Kit { pistons: 4, ratchets: 4, bores: [:slim] },
  gold_day: 4,
  starter: [
    [(slim(:paraffin), 3, 1), (:ratchet(3), 2, 0)],
    [(slim(:soft), 4, 1), (:ratchet(2), 5, 0)],
  ],
}

const ore_pit = Cave {
  title: "Ore Pit",
  story: "This bucket is full of ore, and there's only one ratchet. No piston can wind it fast enough alone.",
  hint: "Pistons on one ratchet add up their push, but a cold one drags. Link all three, make them stout, and keep them close enough to share the beam without shading each other.",
  site: Site { depth_cm: 350, bucket_kg: 50, air: 14 * degree, cloudy_days: [2, 5] },
  kit: Kit { pistons: 3, ratchets: 1, top_tier: 2 },
  gold_day: 4,
  starter: [[(stout(:paraffin), -2, 1), (:ratchet(5), -1, 0)]],
}

const warm_grotto = Cave {
  title: "Warm Grotto",
  story: "A hot spring keeps this cave at 30 °C, day and night. A piston that never cools only strokes once.",
  hint: "Soft wax never sets in air this warm, so it can't draw back for another stroke. The warmth gives beeswax a head start, though.",
  site: Site { depth_cm: 700, bucket_kg: 30, air: 30 * degree, cloudy_days: [1, 2, 5] },
  kit: Kit { pistons: 3, ratchets: 3, top_tier: 2 },
  gold_day: 4,
  starter: [
    [(stout(:soft), -2, 2), (:ratchet(2), -4, 0)],
    [(stout(:paraffin), -2, 1), (:ratchet(3), -1, 0)],
  ],
}

const blinker = Cave {
  title: "The Blinker",
  story: "You have one piston, and one stroke a day won't do. But a piston that shades itself can cool, draw back and fire again.",
  hint: "Alone, the shade just holds the piston half way out. Link a latch to the piston, and the shade will wait for each end of the stroke before it snaps over.",
  site: Site { depth_cm: 560, bucket_kg: 11, air: 12 * degree, cloudy_days: [2, 5] },
  kit: Kit { pistons: 1, ratchets: 1, shades: 1, latches: 1, top_tier: 2, bores: [:slim] },
  gold_day: 4,
  starter: [[(slim(:paraffin), -2, 1), (:ratchet(4), -3, 0), (:shade(:opens), -2, 2)]],
}

const great_deep = Cave {
  title: "Great Deep",
  story: "Here are twenty-two meters of rope, an empty scaffold and the whole workshop. Build your masterpiece.",
  hint: "High pegs stay in the sun longest, but shade what's below them. Try a blinker on each side of the rope, and a team of stout pistons on the morning side.",
  site: Site { depth_cm: 2200, bucket_kg: 18, air: 12 * degree, cloudy_days: [1, 4] },
  kit: Kit { pistons: 6, ratchets: 6, shades: 3, latches: 3, top_tier: 3 },
  gold_day: 5,
  starter: [],
}
