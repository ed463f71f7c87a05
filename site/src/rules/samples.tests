// The kit and the site that several files' tests build with.
import ./design { Kit, Placement }
import ./engine { Site }
import ./week { Week }

pub const large_kit = Kit { pistons: 8, ratchets: 6, shades: 4, latches: 4, top_tier: 3 }
pub const deep_site = Site { depth_cm: 100_000, bucket_kg: 10, air: 14_000, cloudy_days: [] }

pub fn run(groups: [List<Placement>], site: Site = deep_site) -> Week {
  Week(design.assemble(groups, large_kit), site)
}
