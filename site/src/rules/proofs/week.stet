part of week

// A part's state is that of its own cylinder or wheel, since no other is on its peg.
proof fn states_are_found(linkage: Linkage) {
  require linkage.parts.all_distinct(part => part.peg)
  claim every i, part in of_kind(linkage.parts, :piston) {
    state_in(linkage, part).temperature == linkage.cylinders[i].temperature
      and state_in(linkage, part).light == linkage.cylinders[i].light
  }

  claim every i, part in of_kind(linkage.parts, :ratchet) {
    state_in(linkage, part).teeth == linkage.wheels[i].ratchet.teeth
  }

  prove of_kind(linkage.parts, :piston).all_distinct(part => part.peg)
  prove of_kind(linkage.parts, :ratchet).all_distinct(part => part.peg)
}

proof fn pegs_stay_distinct(engine: Engine, built: Design) {
  require is_partition(engine.groups(), built.parts)
  claim every linkage in engine.linkages { linkage.parts.all_distinct(part => part.peg) }

  prove built.parts.all_distinct(part => part.peg)

  permutation_distinct(engine.groups().flat_map(group => group), built.parts, part => part.peg)
  pieces_stay_distinct(engine.groups())
  prove every i, linkage in engine.linkages { linkage.parts == engine.groups()[i] }
}

proof fn pieces_stay_distinct(groups: [List<Part>]) {
  require groups.flat_map(group => group).all_distinct(part => part.peg)
  claim every group in groups { group.all_distinct(part => part.peg) }

  if groups.size > 0 { pieces_stay_distinct(groups[..groups.size - 1]) }
}

proof fn readings_are_in_order(frame: Frame, built: Design) {
  require frame.readings.size == built.parts.size
  claim every i, part in built.parts { frame.reading_of(part, built.parts) == frame.readings[i] }
}

proof fn sums_agree<A: Exact, B: Exact>(xs: [A], f: fn(A) -> Int, ys: [B], g: fn(B) -> Int) {
  require xs.size == ys.size, every i, x in xs { f(x) == g(ys[i]) }
  claim xs.sum(f) == ys.sum(g)

  prove every n in 0..=xs.size { xs[..n].sum(f) == ys[..n].sum(g) }
}

proof fn only_one_kind_counts(parts: [Part], kind: Kind, f: fn(Part) -> Int) {
  require every part in parts { part.device.kind() == kind or f(part) == 0 }
  claim parts.sum(f) == of_kind(parts, kind).sum(f)
}

proof fn teeth_add_up(frame: Frame, engine: Engine, built: Design) {
  require frame.shows(engine, built.parts)
  claim laws.height_matches_teeth(frame, built.parts)

  parts = built.parts
  pegs_stay_distinct(engine, built)
  readings_are_in_order(frame, built)
  prove every linkage in engine.linkages {
    linkage.parts.sum(part => frame.reading_of(part, parts).teeth) == linkage.exact_teeth()
  } by {
    states_are_found(linkage)
    only_one_kind_counts(linkage.parts, :ratchet, part => frame.reading_of(part, parts).teeth)
    sums_agree(
      of_kind(linkage.parts, :ratchet),
      part => frame.reading_of(part, parts).teeth,
      linkage.wheels,
      wheel => wheel.ratchet.teeth,
    )
  }

  whole = engine.groups().flat_map(group => group)
  sums_agree(
    engine.groups(),
    group => group.sum(part => frame.reading_of(part, parts).teeth),
    engine.linkages,
    linkage => linkage.exact_teeth(),
  )
  sum_by_pieces(whole, engine.groups(), part => frame.reading_of(part, parts).teeth)
  permutation_sum(whole, parts, part => frame.reading_of(part, parts).teeth)
  sums_agree(
    parts,
    part => frame.reading_of(part, parts).teeth,
    frame.readings,
    reading => reading.teeth,
  )
}
