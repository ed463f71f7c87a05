// Carries what's proved of the engine's linkages over to the frames that show them, one law at a
// time. The last lemma puts them together.
part of week

import ../ratchet

// A part's state is that of its own cylinder or wheel, since no other is on its peg.
proof fn states_are_found(linkage: Linkage) {
  require linkage.parts.all_distinct(part => part.peg)
  claim every i, part in of_kind(linkage.parts, :piston) {
    state_in(linkage, part).temperature == linkage.cylinders[i].temperature
      and state_in(linkage, part).light == linkage.cylinders[i].light
  }

  claim every i, part in of_kind(linkage.parts, :ratchet) {
    state_in(linkage, part).teeth == linkage.wheels[i].ratchet.teeth
  }
}

proof fn pegs_stay_distinct(engine: Engine, built: Design) {
  require is_partition(engine.groups(), built.parts)
  claim every linkage in engine.linkages { linkage.parts.all_distinct(part => part.peg) }

  pieces_stay_distinct(engine.groups())
}

proof fn pieces_stay_distinct(groups: [List<Part>]) {
  require groups.flat_map(group => group).all_distinct(part => part.peg)
  claim every group in groups { group.all_distinct(part => part.peg) }

  if groups.size > 0 { pieces_stay_distinct(groups[..groups.size - 1]) }
}

proof fn readings_are_in_order(frame: Frame, built: Design) {
  require frame.readings.size == built.parts.size
  claim every i, part in built.parts { frame.reading_of(part, built.parts) == frame.readings[i] }
}

proof fn sums_agree<A: Exact, B: Exact>(xs: [A], f: fn(A) -> Int, ys: [B], g: fn(B) -> Int) {
  require xs.size == ys.size, every i, x in xs { f(x) == g(ys[i]) }
  claim xs.sum(f) == ys.sum(g)
}

proof fn only_one_kind_counts(parts: [Part], kind: Kind, f: fn(Part) -> Int) {
  require every part in parts { part.device.kind() == kind or f(part) == 0 }
  claim parts.sum(f) == of_kind(parts, kind).sum(f)
}

// The ratchets' teeth have the same sum by linkage as they do in the design's order.
proof fn teeth_add_up(frame: Frame, engine: Engine, built: Design) {
  require frame.shows(engine, built.parts)
  claim laws.height_matches_teeth(frame, built.parts)

  parts = built.parts
  pegs_stay_distinct(engine, built)
  readings_are_in_order(frame, built)
  prove every linkage in engine.linkages {
    linkage.parts.sum(part => frame.reading_of(part, parts).teeth) == linkage.exact_teeth()
  } by {
    states_are_found(linkage)
    only_one_kind_counts(linkage.parts, :ratchet, part => frame.reading_of(part, parts).teeth)
    sums_agree(
      of_kind(linkage.parts, :ratchet),
      part => frame.reading_of(part, parts).teeth,
      linkage.wheels,
      wheel => wheel.ratchet.teeth,
    )
  }

  whole = engine.groups().flat_map(group => group)
  sums_agree(
    engine.groups(),
    group => group.sum(part => frame.reading_of(part, parts).teeth),
    engine.linkages,
    linkage => linkage.exact_teeth(),
  )
  sum_by_pieces(whole, engine.groups(), part => frame.reading_of(part, parts).teeth)
  permutation_sum(whole, parts, part => frame.reading_of(part, parts).teeth)
  sums_agree(
    parts,
    part => frame.reading_of(part, parts).teeth,
    frame.readings,
    reading => reading.teeth,
  )
}

spec data Snapshot { engine: Engine, frame: Frame }

// The frames show an engine at the start of a minute, and at its end.
spec fn is_minute(before: Snapshot, now: Snapshot, built: Design, site: Site) -> Bool {
  before.frame.shows(before.engine, built.parts)
    and now.frame.shows(now.engine, built.parts)
    and before.engine.turns_into(now.engine, site)
}

proof fn parts_are_in_linkages(engine: Engine, parts: [Part]) {
  require is_partition(engine.groups(), parts)
  claim every part in parts {
    any linkage in engine.linkages { linkage.parts.has(part) }
  }

  claim every linkage in engine.linkages {
    every part in linkage.parts { parts.has(part) }
  }
}

// The engine lists its obstacles by linkage, and the frame in the design's order.
proof fn shadows_are_shown(
  frame: Frame,
  engine: Engine,
  parts: [Part],
  site: Site,
  target: Surface,
  sun: Sun,
) {
  require frame.shows(engine, parts), engine.obstacles(site) returns _
  claim light_on(target, sun, engine.obstacles(site))
    == light_on(target, sun, laws.shadows(frame, parts, site))

  parts_are_in_linkages(engine, parts)
  (listed, shown) = (engine.obstacles(site), laws.shadows(frame, parts, site))
  prove every i, part in parts {
    shown[i + 1] == part.surface(frame.reading_of(part, parts).stroke)
  }

  prove every surface in shown { listed.has(surface) }
  light.shadows_never_add_light(target, sun, listed, shown)
  light.shadows_never_add_light(target, sun, shown, listed)
}

proof fn warming_is_shown(before: Snapshot, now: Snapshot, built: Design, site: Site) {
  require is_minute(before, now, built, site)
  claim laws.light_warms_pistons(before.frame, now.frame, now.engine.minute, built.parts, site)

  (parts, conditions) = (built.parts, before.engine.next_conditions(site))
  pegs_stay_distinct(before.engine, built)
  parts_are_in_linkages(before.engine, parts)
  prove every i, linkage in before.engine.linkages {
    every part in linkage.parts {
      (was, reading) = (before.frame.reading_of(part, parts), now.frame.reading_of(part, parts))
      if part.device is :piston(piston) {
        reading.light
            == light_on(part.surface(0), conditions.sun, laws.shadows(before.frame, parts, site))
          and reading.temperature == piston.warmed(was.temperature, reading.light, site.air)
      }
    }
  } by {
    piston_is_exposed(linkage, now.engine.linkages[i], conditions, part)
    shadows_are_shown(before.frame, before.engine, parts, site, part.surface(0), conditions.sun)
  }
}

proof fn piston_is_exposed(before: Linkage, now: Linkage, conditions: Conditions, part: Part) {
  require before.after_minute(conditions) returns _, now == before.after_minute(conditions)
  require before.parts.all_distinct(it => it.peg), before.parts.has(part)
  claim if part.device is :piston(piston) {
    (was, reading) = (state_in(before, part), state_in(now, part))
    reading.light == light_on(part.surface(0), conditions.sun, conditions.obstacles)
      and reading.temperature == piston.warmed(was.temperature, reading.light, conditions.air)
  }

  states_are_found(before)
  states_are_found(now)
  at = of_kind(before.parts, :piston).find(part) else return
  prove now.cylinders[at] == before.cylinders[at].exposed_to(conditions)
}

proof fn linkage_moves(before: Linkage, now: Linkage, conditions: Conditions) {
  require before.after_minute(conditions) returns _, now == before.after_minute(conditions)
  require before.parts.all_distinct(it => it.peg)

  spec push = now.parts.sum(it => thrust_of(it, state_in(now, it).temperature, before.stroke))
  claim now.stroke
    == before.stroke + laws.step_for(now.parts, before.stroke, push, conditions.bucket_kg)

  states_are_found(now)
  sums_agree(
    of_kind(now.parts, :piston),
    it => thrust_of(it, state_in(now, it).temperature, before.stroke),
    now.cylinders,
    it => it.piston.thrust(it.temperature, before.stroke),
  )
}

proof fn moving_is_shown(before: Snapshot, now: Snapshot, built: Design, site: Site, at: Int) {
  require is_minute(before, now, built, site), 0 <= at < now.engine.linkages.size
  claim laws.thrust_moves_group(before.frame, now.frame, now.engine.groups()[at], built.parts, site)

  (was, moved) = (before.engine.linkages[at], now.engine.linkages[at])
  pegs_stay_distinct(before.engine, built)
  linkage_moves(was, moved, before.engine.next_conditions(site))
  prove every part in moved.parts {
    before.frame.reading_of(part, built.parts) == state_in(was, part)
  }

  prove every part in moved.parts {
    now.frame.reading_of(part, built.parts) == state_in(moved, part)
  }

  sum_same(
    moved.parts,
    it => thrust_of(it, state_in(moved, it).temperature, was.stroke),
    it => thrust_of(it, now.frame.reading_of(it, built.parts).temperature, was.stroke),
  )
}

proof fn wheel_holds(before: Linkage, now: Linkage, conditions: Conditions, part: Part) {
  require before.after_minute(conditions) returns _, now == before.after_minute(conditions)
  require before.parts.all_distinct(it => it.peg), before.parts.has(part)
  claim laws.holds(part, state_in(before, part), state_in(now, part))

  states_are_found(before)
  states_are_found(now)
  at = of_kind(before.parts, :ratchet).find(part) else return
  ratchet.gains_only_at_an_edge(
    before.wheels[at].ratchet,
    now.wheels[at].ratchet,
    before.stroke,
    now.stroke,
  )
}

proof fn gains_are_shown(before: Snapshot, now: Snapshot, built: Design, site: Site) {
  require is_minute(before, now, built, site)
  claim laws.ratchets_hold(before.frame, now.frame, built.parts)

  parts = built.parts
  pegs_stay_distinct(before.engine, built)
  parts_are_in_linkages(before.engine, parts)
  prove every i, linkage in before.engine.linkages {
    every part in linkage.parts {
      laws.holds(part, before.frame.reading_of(part, parts), now.frame.reading_of(part, parts))
    }
  } by {
    wheel_holds(linkage, now.engine.linkages[i], before.engine.next_conditions(site), part)
  }
}

proof fn a_minute_keeps_the_laws(
  frames: [Frame],
  before: Snapshot,
  now: Snapshot,
  built: Design,
  site: Site,
) {
  spec minute = now.engine.minute

  require is_minute(before, now, built, site), frames.size == minute + 1
  require frames[minute - 1] == before.frame, frames[minute] == now.frame
  require laws.are_kept(frames[..minute], built.parts, now.engine.groups(), site)

  claim laws.are_kept(frames, built.parts, now.engine.groups(), site)

  teeth_add_up(now.frame, now.engine, built)
  warming_is_shown(before, now, built, site)
  gains_are_shown(before, now, built, site)
  prove every at, group in now.engine.groups() {
    laws.thrust_moves_group(before.frame, now.frame, group, built.parts, site)
  } by {
    moving_is_shown(before, now, built, site, at)
  }
}
