// The kit, the sites and the machines that several files' tests build with.
import random { Rng }
import ./design { Design, Kit, Placement }
import ./engine { Site }
import ./part { Device, Fold, Kind }
import ./peg { all_pegs }
import ./piston { Bore, Piston, Wax }
import ./week { Week }

pub const large_kit = Kit { pistons: 8, ratchets: 6, shades: 4, latches: 4, top_tier: 3 }
pub const deep_site = Site { depth_cm: 100_000, bucket_kg: 10, air: 14_000, cloudy_days: [] }

pub fn run(groups: [List<Placement>], site: Site = deep_site) -> Week {
  Week(design.assemble(groups, large_kit), site)
}

fn pick<T: Copy>(edit rng: Rng, choices: [T]) -> T { choices[rng.below(choices.size)] }

fn random_device(edit rng: Rng, kind: Kind) -> Device {
  match kind {
    :piston => :piston(Piston { wax: pick(edit rng, Wax.all), bore: pick(edit rng, Bore.all) })
    :ratchet => :ratchet(1 + rng.below(8))
    :shade => :shade(pick(edit rng, Fold.all))
    :latch => :latch
  }
}

// Its parts are on every tier and in any order, and its links make teams, chains and rings.
pub fn random_machine(seed: Int) -> (Design, Site) {
  var rng = random.new(seed), built = Design()
  for _ in 0..4 + rng.below(15) {
    kind =
      pick(edit rng, [Kind.piston, :piston, :piston, :ratchet, :ratchet, :shade, :shade, :latch])
    if built.spares(kind, large_kit) == 0 { continue }
    free = all_pegs(3).filter(peg => large_kit.has_place(kind, peg) and built.part_at(peg) is none)
    _ = built.place(random_device(edit rng, kind), pick(edit rng, free), large_kit)
  }

  ids = built.parts.map(it => it.id())
  for _ in 0..ids.size + rng.below(2 * ids.size) {
    (a, b) = (pick(edit rng, ids), pick(edit rng, ids))
    if a.kind.can_link_to(b.kind) { built.toggle_link(a, b) }
  }

  site = Site {
    depth_cm: 1 + rng.below(600),
    bucket_kg: rng.below(20),
    air: 5000 + rng.below(30_000),
    cloudy_days: [0, 1, 2, 3, 4, 5, 6].filter(_ => rng.chance(0.3)),
  }

  (built, site)
}
