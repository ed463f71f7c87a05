part of linkage

// The load that's added up from the wheels is the one that the parts call for.
proof fn wheels_bear_the_burden(wheels: [Wheel], parts: [Part], bucket_kg: Size) {
  require are_wheels_of(wheels, parts)
  claim parts.sum(part => burden(part, bucket_kg))
    == parts.size + bucket_kg * wheels.sum(wheel => wheel.ratchet.gearing)

  ratchets = of_kind(parts, :ratchet)
  prove every n in 0..=parts.size {
    parts[..n].sum(part => burden(part, bucket_kg))
      == n + bucket_kg * of_kind(parts[..n], :ratchet).sum(gearing_of)
  }

  prove every n in 0..=wheels.size {
    ratchets[..n].sum(gearing_of) == wheels[..n].sum(wheel => wheel.ratchet.gearing)
  }
}

spec fn gearing_of(part: Part) -> Int {
  if part.device is :ratchet(gearing) { gearing } else { 0 }
}
