// A machine at work in its cave, a minute at a time.
import ./calendar { Minute, week_minutes }
import ./design { Design, is_partition }
import ./light { Surface }
import ./linkage { Conditions, Linkage }
import ./part { Part }
import ./peg { floor_depth }
import ./piston { Air }
import ./sky

// Each tooth winds in this much rope.
pub const tooth_cm = 10

pub const bucket_radius = 20
pub const bucket_height = 40

pub type Depth = Int where it > 0

// What a machine is up against. The bucket is out once it has risen by `depth_cm`.
pub data Site { depth_cm: Depth, bucket_kg: Size, air: Air, cloudy_days: List<Int> }

pub fn Site.has_clear_skies(self) -> Bool { @cloudy_days.is_empty() }

// The bucket's rim. It starts with its base on the floor, and ends with that just above the mouth.
pub fn Site.bucket_at(self, height_cm: Int) -> Surface {
  claim result == @exact_bucket_at(height_cm)

  risen = (floor_depth + 4) * height_cm / @depth_cm
  Surface { x: 0, depth: floor_depth - bucket_height - risen, radius: bucket_radius }
}

// The same for proofs, which need an answer even for a height that would overflow.
pub spec fn Site.exact_bucket_at(self, height_cm: Int) -> Surface {
  Surface { x: 0, depth: Int.of(300 - 344 * height_cm / @depth_cm) else 0, radius: 20 }
}

pub type Engine {
  pub readonly linkages: List<Linkage>,
  pub readonly minute: Minute = 0,
  pub readonly height_cm: Int = 0,
}
  // The bucket's height always matches the teeth gained.
  claim @height_cm == tooth_cm * @linkages.sum(linkage => linkage.teeth())

pub spec fn Engine.groups(self) -> [List<Part>] { @linkages.map(linkage => linkage.parts) }

pub fn Engine.new(design: Design, site: Site) -> Engine {
  claim result.height_cm == 0
  claim result.minute == 0
  claim every linkage in result.linkages { linkage.is_at_rest(site.air) }

  // It's the machine that was designed, with each part in just one linkage.
  claim result.groups() == design.linked_groups()
  claim is_partition(result.groups(), design.parts)

  Engine { linkages: design.linked_groups().map(group => Linkage(group, site.air)) }
}

pub fn Engine.teeth(self) -> Int {
  claim result == @linkages.sum(linkage => linkage.exact_teeth())

  @linkages.sum(linkage => linkage.teeth())
}

// Everything that casts a shadow: the bucket, and each part as it now stands.
pub fn Engine.obstacles(self, site: Site) -> List<Surface> {
  claim result.has(site.exact_bucket_at(@height_cm))
  claim every linkage in @linkages {
    every part in linkage.parts { result.has(part.surface(linkage.stroke_of(part))) }
  }

  // Nothing else casts one.
  claim every surface in result {
    surface == site.exact_bucket_at(@height_cm) or any linkage in @linkages {
      any part in linkage.parts { surface == part.surface(linkage.stroke_of(part)) }
    }
  }

  var surfaces: List<Surface> = [site.bucket_at(@height_cm)]
  for linkage in @linkages {
    for part in linkage.parts { surfaces.push(part.surface(linkage.stroke_of(part))) }
  }

  surfaces
}

pub fn Engine.next_conditions(self, site: Site) -> Conditions {
  Conditions {
    sun: sky.sun_at(@minute + 1, site.cloudy_days),
    obstacles: @obstacles(site),
    air: site.air,
    bucket_kg: site.bucket_kg,
  }
}

// Whether `next` is a minute later, with each linkage moved on under the same conditions.
pub spec fn Engine.turns_into(self, next: Engine, site: Site) -> Bool {
  next.minute == @minute + 1
    and next.groups() == @groups()
    and @next_conditions(site) returns _
    and every i, linkage in @linkages {
      linkage.after_minute(@next_conditions(site)) returns _
        and next.linkages[i] == linkage.after_minute(@next_conditions(site))
    }
}

pub fn Engine.after_minute(self, site: Site) -> Engine {
  require @minute < week_minutes
  claim result.linkages == @linkages.map(linkage => linkage.after_minute(@next_conditions(site)))
  claim @turns_into(result, site)

  // The bucket never sinks.
  claim result.height_cm >= @height_cm

  conditions = @next_conditions(site)
  var linkages = List<Linkage>(), height_cm = @height_cm
  for at, linkage in @linkages {
    invariant height_cm - @height_cm
      == tooth_cm * (linkages.sum(it => it.teeth()) - @linkages[..at].sum(it => it.teeth()))

    next = linkage.after_minute(conditions)
    height_cm += tooth_cm * (next.teeth() - linkage.teeth())
    linkages.push(next)
  }

  Engine { linkages, minute: @minute + 1, height_cm }
}
